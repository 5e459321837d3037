// The query about a follow-up date that's before the transaction.
import server/scenarios { CommandResult }
import ../main { in_january }
import ./helpers/at_the_desk { interview_with, listed_facts, verdict }
import ./helpers/in_the_folder { keep, resume }
import ./helpers/sample_calls {
  finish, january_charge, not_contacted_call, promised_for, statement,
}

// Gives the answers and the statement, and finishes. The call has to bring just these queries.
fn with_queries(answers: Str, distances: [Str]) -> Text {
  result = interview_with(answers + statement + finish)
  expect queries(result) == distances.map(query) and result.exit_code == 0
  result.stdout
}

fn queries(result: CommandResult) -> List<Text> {
  result.stderr.lines().filter(line => line.starts_with("That is")).map(line => "{line}")
}

fn query(distance: Str) -> Text {
  "That is {distance} before the transaction. Is it right? [y/n]"
}

test "a mistyped year is queried, and just the date is asked for again" with scenarios {
  in_january(() => {
    result = interview_with(promised_for + "2026-01-06\n\nn\n2027-01-06\n" + statement + finish)
    expect result.stderr.contains("""
      Number:
      Was a delivery date promised? [y/n]
      Promised delivery date (YYYY-MM-DD or ?):
      That is 361 days before the transaction. Is it right? [y/n]
      Answer y or n.
      That is 361 days before the transaction. Is it right? [y/n]
      Promised delivery date (YYYY-MM-DD or ?):
      Cardholder's statement:
      """)
    expect verdict(result) == "Referral: no code's conditions are met" and result.exit_code == 0
    expect result.stdout.contains("Try again from 2027-01-22, and by the deadline of 2027-05-02\n")
  })
}

test "a call that's cut short at a query hasn't answered that question" with scenarios {
  in_january(() => {
    at_first = interview_with(promised_for + "2026-01-06\n")
    expect verdict(at_first) == "Referral: the interview was cut short" and at_first.exit_code == 1
    expect listed_facts(at_first.stdout)[3..] == ["Complaint: It never came"]

    correcting = interview_with(promised_for + "2027-01-06\n" + statement + "2\n6\ny\n2026-01-06\n")
    expect queries(correcting) == [query("361 days")] and correcting.exit_code == 1
    expect listed_facts(correcting.stdout)[4..] == ["Promised delivery: 2027-01-06 (1 day ago)"]
  })
}

test "an early date is kept after a yes, at first and as a correction" with scenarios {
  in_january(() => {
    early = promised_for + "2026-12-20\ny\ny\n"
    expect with_queries(early, ["13 days"])
      .starts_with("Code: C1 (Goods or services not received)\nFiling deadline: 2027-05-02\n")

    result = interview_with(early + statement + "2\n6\ny\n2027-01-01\ny\n" + finish)
    expect queries(result) == [query("13 days"), query("1 day")] and result.exit_code == 0
    expect verdict(result) == "Referral: no code's conditions are met"
    expect result.stdout.contains("Try again from 2027-01-17,")
  })
}

test "the transaction's own date isn't queried, and nor is one that isn't known" with scenarios {
  in_january(() => {
    expect with_queries(promised_for + "2027-01-02\n", []).contains("Try again from 2027-01-18,")
    expect with_queries(promised_for + "?\n", []).contains("Promised delivery: not known")
  })
}

test "an early date is queried only if a code that remains has a wait on it" with scenarios {
  in_january(() => {
    expect with_queries(january_charge + "4\n1\n2026-12-01\n", [])
      .starts_with("Code: C3 (Canceled recurring payment)\nFiling deadline: 2027-05-02\n")
    expect with_queries(january_charge + "4\n2\ny\n2026-12-01\ny\n", ["32 days"])
      .starts_with("Code: C4 (Refund not processed)\nFiling deadline: 2027-05-02\n")
  })
}

test "correcting another fact brings no query" with scenarios {
  in_january(() => {
    result =
      interview_with(promised_for + "2027-01-03\n" + statement + "2\n2\n2027-01-05\n" + finish)
    expect queries(result).is_empty() and result.exit_code == 0
    expect result.stdout.contains("Try again from 2027-01-19, and by the deadline of 2027-05-05\n")
  })
}

test "a kept date isn't queried again, but a corrected one is" with scenarios {
  contacted = "n\n7\ny\n"
  in_january(() => {
    expect queries(keep(not_contacted_call + statement + finish)) == [query("10 days")]
    expect queries(resume(1, contacted + "n\n6\ny\n2026-12-11\n")) == [query("9 days")]

    result = resume(1, contacted + "y\n" + finish)
    expect queries(result) == [] and result.exit_code == 0
    expect result.stdout.starts_with(
      "Code: C1 (Goods or services not received)\nFiling deadline: 2027-04-19\n"
    )
  })
}
