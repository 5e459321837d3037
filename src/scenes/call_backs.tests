// Resuming a case when the cardholder calls back.
import server/scenarios { run_command, start_command }
import ../main { go_to, in_january }
import ./helpers/at_the_desk { change_codes, listed_facts, refusal, verdict }
import ./helpers/in_the_folder {
  case_of, cut_in_half, keep, lamp_account, listed, ready, report_with, resume, still_true, stored,
  waits, with_cases, with_ready_case,
}
import ./helpers/sample_calls {
  call_back_for_c1, charged_wrongly, cut_short_call, finish, january_charge, later_promise,
  promised_for, statement, waiting_call,
}

const is_dropped = "is dropped, since the codes file no longer has it as it was asked.\n"

test "a resumed case asks only for what's missing, and a code closes it" with scenarios {
  with_ready_case(() => {
    result = resume(1, "\ny\ny\n" + finish)
    expect result.stderr.starts_with(
      lamp_account
        + still_true
        + "Answer y or n.\n"
        + still_true
        + "Has the cardholder contacted the merchant about it? [y/n]\n\nCode: C1"
    )
    expect result.stdout
      == report_with(promised_for + "2027-01-06\ny\n" + statement + finish, "Case: 1")
    expect result.exit_code == 0 and result.stdout.starts_with("""
      Code: C1 (Goods or services not received)
      Filing deadline: 2027-05-02
      Interview date: 2027-01-22
      Case: 1
      """)

    closed = stored(1)
    expect listed() == []
    expect resume(1, "y\n" + finish) == refusal(
      `case 1 is closed. It ended on 2027-01-22 with "Code: C1 (Goods or services not received)"`
    )
    expect stored(1) == closed
  })
}

test "a case that's resumed too early stays open, and too late is refused" with scenarios {
  with_ready_case(() => {
    go_to("2027-01-21")
    expect resume(1, "y\n" + finish).stdout == report_with(waiting_call, "Case: 1")
    expect listed() == [waits(1)]

    go_to("2027-05-03")
    expect resume(1, "y\n" + finish).stdout.lines()[..2] == [
      "Referral: no code's conditions are met",
      "  C1 (Goods or services not received) is refused: its filing deadline was 2027-05-02",
    ]
  })
}

test "a case whose date wasn't known isn't listed, but can be resumed with that date"
    with scenarios {
  in_january(() => {
    _ = keep("2026-12-01\n49.90\nLamp Shop\n1\ny\n?\n" + statement + finish)
    expect listed() == []

    result = resume(1, "n\n6\ny\n2026-12-10\ny\ny\n" + finish)
    expect result.stdout.starts_with(
      "Code: C1 (Goods or services not received)\nFiling deadline: 2027-03-31\n"
    )
    expect case_of(result.stdout) == "1" and result.exit_code == 0
  })
}

test "after a no, a fact is corrected, and the facts are shown again" with scenarios {
  with_ready_case(() => {
    result = resume(1, "n\n1\n" + later_promise + "y\n" + finish)
    menu = """
      Which is wrong?
        1. Nothing, go back
        2. Transaction date: 2027-01-02 (20 days ago)
        3. Amount: 49.90
        4. Merchant: Lamp Shop
        5. Complaint: It never came
        6. Promised delivery: 2027-01-06 (16 days ago)
        7. Refer for another reason
      Number:

      """
    expect result.stderr.starts_with(
      (lamp_account + still_true + menu).repeat(2)
        + "Was a delivery date promised? [y/n]\nPromised delivery date (YYYY-MM-DD or ?):\n"
        + lamp_account.replace("06 (16 days", "20 (2 days")
        + still_true
        + "\nReferral: "
    )
    expect verdict(result) == "Referral: no code's conditions are met" and result.exit_code == 0
    expect listed() == [waits(1, until: "2027-02-05")]
  })
}

test "a call that's cut short replaces its case only after the yes" with scenarios {
  with_ready_case(() => {
    before = stored(1)
    for input in ["", "n\n", "n\n6\ny\n", "n\n7\n", later_promise] {
      result = resume(1, input)
      expect verdict(result) == "Referral: the interview was cut short" and result.exit_code == 1
      expect case_of(result.stdout) == "1" and stored(1) == before
    }

    expect listed() == [ready(1)]
    expect resume(1, later_promise + "y\n").exit_code == 1
    expect listed() == [waits(1, until: "2027-02-05")]
  })
}

test "a correction before the yes is in the report, but isn't kept if the line drops"
    with scenarios {
  in_january(() => {
    _ = keep("2026-01-02\n49.90\nLamp Shop\n1\n" + statement + finish)
    before = stored(1)
    result = resume(1, "n\n2\n2027-01-02\n")
    expect result.exit_code == 1
      and result.stdout.lines()[..4] == [
        "Referral: the interview was cut short",
        "  C1 (Goods or services not received) isn't ruled out, until 2027-05-02",
        "Interview date: 2027-01-07",
        "Case: 1",
      ]
    expect listed_facts(result.stdout)[0] == "Transaction date: 2027-01-02 (5 days ago)"
    expect stored(1) == before and listed() == []
  })
}

test "a referral in place of the yes closes the case" with scenarios {
  with_ready_case(() => {
    result = resume(1, "n\n7\nIt came\n")
    referral = "Referral: the interviewer's decision: It came"
    expect verdict(result) == referral and result.exit_code == 0 and listed() == []
    expect resume(1) == refusal("case 1 is closed. It ended on 2027-01-22 with \"{referral}\"")
  })
}

test "a case that has no statement is asked for one, however it ends" with scenarios {
  (input, ending) = each(
    ("y\n1\ny\nTwice.\n" + finish, "Code: P1 (Duplicate charge)"),
    ("n\n6\nOdd\nTwice.\n", "Referral: the interviewer's decision: Odd"),
  )

  in_january(() => {
    _ = keep(january_charge + "2\n")
    expect resume(1, "y\n").stderr
      .contains("Statement:\n  (none taken)\n\n{still_true}What is wrong with the charge?\n")
    result = resume(1, input)
    expect verdict(result) == ending and result.stdout.ends_with("Statement:\n  Twice.\n")
  })
}

test "a dropped answer is asked for again, after the yes" with scenarios {
  with_ready_case(() => {
    change_codes("Promised delivery date", "Date promised")
    result = resume(1, "y\nn\ny\n" + finish)
    expect result.stderr.starts_with(
      "The answer for \"Promised delivery\" {is_dropped}"
        + lamp_account.replace("  Promised delivery: 2027-01-06 (16 days ago)\n", "")
        + still_true
        + "Was a delivery date promised? [y/n]\n"
    )
    expect listed_facts(result.stdout)[4..]
      == ["Promised delivery: none", "Merchant contacted: yes"]
  })
}

test "a dropped complaint is asked for first" with scenarios {
  with_ready_case(() => {
    before = stored(1)
    change_codes("It never came", "It didn't come")
    cut_short = resume(1)
    expect cut_short.stderr.starts_with(
      "The complaint \"It never came\" {is_dropped}What does the cardholder say"
    )
    expect cut_short.exit_code == 1 and listed_facts(cut_short.stdout).size == 3
    expect cut_short.stdout.ends_with("Statement:\n  It never came.\n") and stored(1) == before

    result = resume(1, "1\ny\ny\n" + finish)
    expect result.stderr.contains(
      lamp_account.replace(": It never came", ": It didn't come") + still_true
    )
    expect verdict(result).starts_with("Code: C1")
  })
}

test "an answer that no code needs today is still shown, and can be corrected" with scenarios {
  with_ready_case(() => {
    go_to("2027-05-03")
    expect resume(1, "n\n").stderr.contains("  6. Promised delivery: 2027-01-06 (117 days ago)\n")
  })
}

test "a desk that's a day behind gives no code for tomorrow's transaction" with scenarios {
  in_january(() => {
    tomorrow = charged_wrongly.replace("01-07", "01-08") + "1\ny\n" + statement
    _ = run_command("TZ=NZDT-13 {with_cases}", input: tomorrow)
    result = resume(1, "y\n" + finish)
    expect result.stderr.contains(
      "{still_true}The transaction date can't be later than today.\nWhich is wrong?"
    )
    expect result.exit_code == 1

    go_to("2027-01-08")
    expect verdict(resume(1, "y\n" + finish)) == "Code: P1 (Duplicate charge)"
  })
}

test "a resumed case that can't be kept stays as it was" with scenarios {
  with_ready_case(() => {
    scenarios.set_disk_fault(:full)
    result = resume(1, "y\ny\n" + finish)
    expect verdict(result).starts_with("Code: C1") and case_of(result.stdout) == "not kept"
    expect result.exit_code == 4 and listed() == [ready(1)]
  })
}

test "a call back whose report can't be written shows it, and still closes the case"
    with scenarios {
  in_january(() => {
    _ = keep(cut_short_call)
    desk = start_command("{with_cases} --resume 1")
    desk.close_output()
    desk.type_text(call_back_for_c1)
    expect desk.wait_for_exit(1m) == 3

    why = `intake: the report couldn't be written: "standard output": it's closed`
    report = report_with(cut_short_call + "n\ny\n" + statement + finish, "Case: 1")
    expect desk.stderr().ends_with("{why}\n{report}")
    expect report.starts_with(
      "Code: C1 (Goods or services not received)\nFiling deadline: 2027-05-02\n"
    )
    expect resume(1).stderr.contains("case 1 is closed") and listed() == []
  })
}

test "a case that's unknown or damaged is refused, and so are options that don't go together"
    with scenarios {
  with_ready_case(() => {
    cut_in_half(1)
    expect resume(1) == refusal("case 1 is damaged")
    for number in [9, 0] { expect resume(number) == refusal("there's no case {number}") }
    expect run_command("codes --cases absent --resume 1")
      == refusal(`"absent": no such file or folder`)

    for (arguments, why) in [
      ("codes --resume 1", "--resume needs --cases"),
      ("{with_cases} --resume 1 --list", "--resume and --list exclude each other"),
    ] {
      result = run_command(arguments)
      expect result.exit_code == 2 and result.stdout == "" and result.stderr.contains(why)
    }
  })
}

test "whatever fails in a resumed call, its case is as it was or as the call ended" with scenarios {
  in_january(() => {
    for _ in 0..3 { _ = keep(waiting_call) }
    go_to("2027-01-22")
    _ = resume(2, "y\ny\n")
    _ = resume(3, "y\ny\n" + finish)
    (as_it_was, cut_short, closed) = (stored(1), stored(2), stored(3))

    // After a jump in the date, it would rightly be a call on another day.
    result = simulate(except: [:clock_jump], () => resume(1, "y\ny\n" + finish))
    scenarios.power_loss()

    expect [as_it_was, cut_short, closed].has(stored(1))
    if result.exit_code == 0 { expect stored(1) == closed }
    if result.exit_code == 1 {
      is_contacted = result.stdout.contains("Merchant contacted: yes")
      expect stored(1) == if is_contacted { cut_short } else { as_it_was }
    }

    // Nothing is left that would keep the next call out.
    expect resume(1).exit_code == if stored(1) == closed { 2 } else { 1 }
  })
}
