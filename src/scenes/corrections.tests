// Correcting a fact before the call is finished.
import server/scenarios
import ../main { at_desk, in_january }
import ./helpers/at_the_desk { interview_with, listed_facts, straight, verdict }
import ./helpers/sample_calls { charged_wrongly, february_charge, finish, never_came, statement }

// Gives the answers and the statement, opens the list of facts, types `fix` and finishes.
fn corrected(answers: Str, fix: Str) -> Text {
  result = interview_with(answers + statement + "2\n" + fix + finish)
  expect result.exit_code == 0
  result.stdout
}

test "a corrected call ends as if the right answer had been given at first" with scenarios {
  at_desk(() => {
    right = straight(never_came)
    expect corrected(never_came, "1\n") == right
    expect corrected(never_came.replace("02-01", "02-11"), "2\n2026-02-01\n") == right
    expect corrected(never_came.replace("49.90", "4.99"), "3\n49.90\n") == right
    expect corrected(never_came.replace("Lamp", "Lamb"), "4\nLamp Shop\n") == right

    // A question that now matters is asked, and one that was answered already isn't.
    expect corrected(february_charge + "1\ny\n2026-03-10\n", "6\ny\n2026-03-01\ny\n") == right
    expect corrected(february_charge + "3\ny\nn\n", "5\n1\ny\n2026-03-01\n") == right
  })
}

test "a correction can take a code away, with the facts that no longer matter" with scenarios {
  at_desk(() => {
    too_early = corrected(never_came, "6\ny\n2026-03-10\n")
    expect too_early == straight(february_charge + "1\ny\n2026-03-10\n")
      and too_early.starts_with("Referral")
    expect corrected(never_came, "2\n2025-02-01\n").contains("its filing deadline was 2025-06-01")
  })
}

test "after a correction, nothing is asked for a code that an earlier answer rules out"
    with scenarios {
  at_desk(() => {
    // It came broken and the merchant wasn't contacted. No, it never came.
    result = interview_with(february_charge + "3\nn\n" + statement + "2\n5\n1\n" + finish)
    expect not result.stderr.contains("Was a delivery date promised?") and result.exit_code == 0
    expect result.stdout.contains(`is refused: "Merchant contacted" must be yes`)
    expect listed_facts(result.stdout)[3..]
      == ["Complaint: It never came", "Merchant contacted: no"]
  })
}

test "nobody is told to try again on a day when their answers would still refuse them"
    with scenarios {
  at_desk(() => {
    // The merchant wasn't contacted, and then a promised date turns up whose wait isn't over.
    not_contacted = corrected(february_charge + "1\nn\nn\n", "6\ny\n2026-03-10\n")
    expect not_contacted.lines()[1].ends_with(`is refused: "Merchant contacted" must be yes`)
    expect listed_facts(not_contacted).has("Merchant contacted: no")
  })
}

test "a call that's cut short after a correction keeps the answers that still matter"
    with scenarios {
  at_desk(() => {
    result = interview_with(february_charge + "3\ny\nn\n" + statement + "2\n5\n1\n")
    expect result.exit_code == 1
    expect listed_facts(result.stdout)[3..]
      == ["Complaint: It never came", "Merchant contacted: yes"]
  })
}

// Corrects the error in the charge to "The amount isn't the one agreed".
const to_wrong_amount = "2\n6\n3\n"

test "proof of another payment doesn't pass for a receipt with the agreed amount" with scenarios {
  in_january(() => {
    paid_otherwise = charged_wrongly + "2\ny\ny\n"
    expect straight(paid_otherwise).starts_with("Code: P2")
    result = interview_with(paid_otherwise + statement + to_wrong_amount + "n\n" + finish)
    expect verdict(result) == "Referral: no code's conditions are met" and result.exit_code == 0
    expect listed_facts(result.stdout)[4..]
      == ["Error in the charge: The amount isn't the one agreed", "Receipt for agreed amount: no"]

    expect listed_facts(straight(paid_otherwise)).has("Proof of other payment: yes")
    expect result.stderr.lines().filter(line => line.starts_with("Does the cardholder have")) == [
      "Does the cardholder have proof of the other payment? [y/n]",
      "Does the cardholder have a receipt that shows the agreed amount? [y/n]",
    ]
  })
}

test "having no proof of another payment doesn't refuse a wrong amount" with scenarios {
  in_january(() => {
    input = charged_wrongly + "2\nn\n" + statement + to_wrong_amount + "y\n" + finish
    expect interview_with(input).stdout
      .starts_with("Code: P3 (Incorrect amount)\nFiling deadline: 2027-04-07\n")
  })
}
