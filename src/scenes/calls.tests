// A call from its first question to its report.
import server/scenarios { run_command, start_command }
import ../main { at_desk }
import ../samples
import ./helpers/at_the_desk { interview_with, listed_facts, straight, verdict }
import ./helpers/sample_calls { february_charge, finish, never_came, refer, statement }

test "the lamp never came" with scenarios {
  at_desk(() => {
    result = interview_with(never_came + statement + finish)
    expect result.exit_code == 0
    expect result.stderr == """
      Transaction date (YYYY-MM-DD):
      Amount:
      Merchant:
      What does the cardholder say happened?
        1. It never came
        2. I was charged twice, or the wrong amount
        3. It came broken, or isn't what I ordered
        4. I canceled it or sent it back, and I'm still charged
        5. I didn't make this purchase
        6. Something else
      Number:
      Was a delivery date promised? [y/n]
      Promised delivery date (YYYY-MM-DD or ?):
      Has the cardholder contacted the merchant about it? [y/n]
      Cardholder's statement:

      Code: C1 (Goods or services not received)
      Filing deadline: 2026-06-01
      What next?
        1. Finish with code C1
        2. Review or correct the facts
        3. Polish the statement in your editor
        4. Refer for another reason
      Number:

      """
    expect result.stdout == """
      Code: C1 (Goods or services not received)
      Filing deadline: 2026-06-01
      Interview date: 2026-03-20

      Facts:
        Transaction date: 2026-02-01 (47 days ago)
        Amount: 49.90
        Merchant: Lamp Shop
        Complaint: It never came
        Promised delivery: 2026-03-01 (19 days ago)
        Merchant contacted: yes

      Statement:
        It never came.

      """
  })
}

table Call       | answers: Str            | expected: Str {
  no_promise     | "1\nn\ny\n"             | "Code: C1 (Goods or services not received)"
  just_due       | "1\ny\n2026-03-04\ny\n" | "Code: C1 (Goods or services not received)"
  a_day_early    | "1\ny\n2026-03-05\n"    | "Referral: no code's conditions are met"
  not_contacted  | "1\nn\nn\n"             | "Referral: no code's conditions are met"
  charged_twice  | "2\n1\ny\n"             | "Code: P1 (Duplicate charge)"
  paid_in_cash   | "2\n2\ny\ny\n"          | "Code: P2 (Paid by other means)"
  subscription   | "4\n1\n2026-01-15\n"    | "Code: C3 (Canceled recurring payment)"
  stolen_number  | "5\nn\n2\n"             | "Code: F2 (Fraud, card not present)"
  something_else | "6\n"                   | "Referral: no code covers this complaint"
}

test "each call ends as it should" with scenarios {
  at_desk(() => {
    for call in Call.all {
      result = interview_with(february_charge + call.answers + statement + finish)
      expect verdict(result) == call.expected and result.exit_code == 0
    }
  })
}

test "a promised date that the cardholder can't recall doesn't skip the wait" with scenarios {
  at_desk(() => {
    printed = straight(february_charge + "1\ny\n?\n")
    expect printed.starts_with("Referral: no code's conditions are met")
    expect printed.contains(`"Promised delivery" must be known, by the deadline of 2026-06-01`)
    expect printed.contains("Promised delivery: not known")
  })
}

test "of two waits, a referral gives the one that ends later" with scenarios {
  at_desk(() => {
    short = `{"question": "promised_date", "must": {"wait_full_days": 15}},`
    long = short.replace("15", "90")
    scenarios.write_file("codes", samples.codes_text().replace(short, short + long))
    reason = straight(february_charge + "1\ny\n2026-03-10\n").lines()[1]
    expect reason.ends_with("and by then the deadline of 2026-06-01 will have passed")
  })
}

test "two codes that both qualify are referred" with scenarios {
  at_desk(() => {
    expect run_command(
      "overlapping",
      input: february_charge + "5\nn\n3\n" + statement + finish,
    ).stdout.lines()[..3]
      == [
        "Referral: more than one code qualifies",
        "  F1 (Fraud, card present) qualifies, until 2026-06-01",
        "  F2 (Fraud, card not present) qualifies, until 2026-06-01",
      ]
  })
}

test "the interviewer can refer a call that has a code" with scenarios {
  at_desk(() => {
    result = interview_with(never_came + statement + "4\nSounds coached\n")
    expect result.exit_code == 0
    expect result.stdout.lines()[..2] == [
      "Referral: the interviewer's decision: Sounds coached",
      "  C1 (Goods or services not received) qualifies, until 2026-06-01",
    ]
  })
}

test "today is the desk's own date" with scenarios {
  at_desk(() => {
    input = february_charge + "1\ny\n2026-03-05\ny\n" + statement + finish
    expect verdict(run_command("TZ=NZDT-13 codes", input: input)).starts_with("Code: C1")
    expect run_command("TZ=Nowhere/Land codes", input: input).exit_code == 2
  })
}

test "an answer that won't do is asked for again" with scenarios {
  at_desk(() => {
    clumsy = concat([
      "2026-03-21\n2026-02-30\n 2026-02-01 \r\n0\n49,90\n49.9\n\n",
      [0xff, '\n'],
      "Lamp Shop\n0\n7\n\n1\n\nmaybe\nYES\nsoon\n2026-03-01\nY\n \n" + statement + finish,
    ])

    expect run_command("codes", input: clumsy).stdout
      == interview_with(never_came + statement + finish).stdout
  })
}

test "a merchant or a statement that has only invisible spaces is asked for again" with scenarios {
  at_desk(() => {
    unseen = "\u{200b}\n"
    input = never_came.replace("Lamp Shop", unseen + "Lamp Shop") + unseen + statement + finish
    expect interview_with(input).stdout == straight(never_came)
  })
}

test "an amount with a point between its thousands is asked for again" with scenarios {
  at_desk(() => {
    broken = february_charge + "3\ny\nn\n"
    printed = straight(broken.replace("49.90", "1.500\n1500"))
    expect printed.starts_with("Code: C2") and printed.contains("Amount: 1500.00\n")
  })
}

test "control characters that are typed reach neither the screen nor the report" with scenarios {
  at_desk(() => {
    odd = never_came.replace("Lamp Shop", "Lamp\u{1b}[2J\rShop")
    result = interview_with(odd + statement + "2\n1\n" + refer + "Odd\u{1b}[2J\rCode: C1\n")
    for printed in [result.stdout, result.stderr] {
      expect printed.contains("Merchant: Lamp\u{fffd}[2J\u{fffd}Shop\n")
      expect not printed.contains("\u{1b}") and not printed.contains("\r")
    }
  })
}

test "with no editor, the statement can be kept or typed again" with scenarios {
  at_desk(() => {
    polish = never_came + statement + "3\n"
    expect interview_with(polish + "n\n" + finish).stdout == straight(never_came)
    expect interview_with(polish + "y\nNo lamp.\n" + finish).stdout
      .ends_with("Statement:\n  No lamp.\n")
  })
}

test "a call that's cut short at any question is referred, with what's known" with scenarios {
  // Each line that's typed, and the fact that it adds to the report.
  steps: [(Str, Text?)] = [
    ("2026-02-01", "Transaction date: 2026-02-01 (47 days ago)"),
    ("49.90", "Amount: 49.90"),
    ("Lamp Shop", "Merchant: Lamp Shop"),
    ("1", "Complaint: It never came"),
    ("y", none),
    ("2026-03-01", "Promised delivery: 2026-03-01 (19 days ago)"),
    ("y", "Merchant contacted: yes"),
    ("It never came.", none),
  ]

  at_desk(() => {
    for given in 0..=steps.size {
      result = interview_with(steps[..given].map(step => "{step.0}\n").join(""))
      expect verdict(result) == "Referral: the interview was cut short" and result.exit_code == 1
      expect listed_facts(result.stdout) == steps[..given].filter_map(step => step.1)
      expect result.stdout.contains("Facts:") == (given > 0)
      expect result.stdout.ends_with("Statement:\n  It never came.\n") == (given == steps.size)
    }
  })
}

test "a report that can't be written is an error, and is shown with the questions" with scenarios {
  input = each(
    never_came + statement + finish,
    never_came + statement + refer + "Odd\n",
    february_charge,
    "",
  )
  at_desk(() => {
    desk = start_command("codes")
    desk.close_output()
    desk.type_text(input)
    desk.close_input()
    expect desk.wait_for_exit(1m) == 3

    written = interview_with(input)
    why = `intake: the report couldn't be written: "standard output": it's closed`
    expect desk.stderr() == "{written.stderr}{why}\n{written.stdout}"
  })
}
