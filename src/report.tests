import ./samples { book, date, lamp }

fn filed(facts: Facts) -> Outcome {
  :offer(filing) =
    narrowing.next_step(book().codes, facts, date("2026-03-20")) else panic("these facts qualify")
  :filed(filing)
}

fn late_lamp(promised: Str) -> Facts {
  lamp("not_received", [("promised_date", :date(date(promised))), ("merchant_contacted", :yes)])
}

fn referral_lines(reason: Reason, facts: Facts, today: Str) -> List<Text> {
  verdict_lines(book(), :referred(Referral { reason, facts, today: date(today) }))
}

test "a filing's report has the code, the deadline, the facts and the statement" {
  expect text(book(), filed(late_lamp("2026-03-01")), "It never came.\n\nI wrote twice.\n") == """
    Code: C1 (Goods or services not received)
    Filing deadline: 2026-06-01
    Interview date: 2026-03-20

    Facts:
      Transaction date: 2026-02-01 (47 days ago)
      Amount: 49.90
      Merchant: Lamp Shop
      Complaint: It never came
      Promised delivery: 2026-03-01 (19 days ago)
      Merchant contacted: yes

    Statement:
      It never came.

      I wrote twice.

    """
}

test "a wait says when it ends, unless that's after the deadline" {
  start = "  C1 (Goods or services not received) is refused: "
    + `15 full days must pass after "Promised delivery"`
  expect referral_lines(:none_fits, late_lamp("2026-05-16"), "2026-03-20") == [
    "Referral: no code's conditions are met",
    start + ". Try again from 2026-06-01, and by the deadline of 2026-06-01",
  ]

  expect referral_lines(:none_fits, late_lamp(each("2026-05-17", "9999-12-31")), "2026-03-20")[1]
    == start + ", and by then the deadline of 2026-06-01 will have passed"
}

test "a referral says where each of the complaint's codes stands" {
  twice = lamp("wrong_charge", [("charge_error", :choice("twice"))])
  expect referral_lines(:none_fits, twice, "2026-05-20")[1..3] == [
    "  P1 (Duplicate charge) is refused: its filing deadline was 2026-05-02",
    `  P2 (Paid by other means) is refused: "Error in the charge" must be "It was also paid another way"`,
  ]

  expect referral_lines(:cut_short, twice, "2026-03-20")[..2] == [
    "Referral: the interview was cut short",
    "  P1 (Duplicate charge) isn't ruled out, until 2026-05-02",
  ]

  expect referral_lines(:none_fits, Facts { ..twice, complaint: none }, "2026-03-20")
    == ["Referral: no code covers this complaint"]
}

test "nothing that's typed can pass for a second verdict" (merchant: Text, statement: Text) {
  forged = "\nCode: F1\r\nReferral: none\rCode: F2\u{1b}[2J"
  var facts = late_lamp("2026-03-01")
  facts.transaction.merchant = merchant + forged
  printed = text(book(), filed(facts), statement + forged)

  verdicts =
    printed.lines().filter(line => line.starts_with("Code") or line.starts_with("Referral"))
  expect verdicts == ["Code: C1 (Goods or services not received)"]
  expect not printed.contains("\r") and not printed.contains("\u{1b}")
}
