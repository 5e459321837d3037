import ./samples { book, date, lamp }

fn filed(facts: Facts) -> Outcome {
  :offer(filing) =
    narrowing.next_step(book().codes, facts, date("2026-03-20")) else panic("these facts qualify")
  :filed(filing)
}

fn late_lamp(promised: Str) -> Facts {
  lamp("not_received", [("promised_date", :date(date(promised))), ("merchant_contacted", :yes)])
}

fn referral_lines(reason: Reason, facts: Facts, today: Str) -> List<Text> {
  verdict_lines(book(), :referred(Referral { reason, known: :facts(facts), today: date(today) }))
}

test "a filing's report has the code, the deadline, the facts and the statement" {
  expect text(book(), filed(late_lamp("2026-03-01")), "It never came.\n\nI wrote twice.\n") == """
    Code: C1 (Goods or services not received)
    Filing deadline: 2026-06-01
    Interview date: 2026-03-20

    Facts:
      Transaction date: 2026-02-01 (47 days ago)
      Amount: 49.90
      Merchant: Lamp Shop
      Complaint: It never came
      Promised delivery: 2026-03-01 (19 days ago)
      Merchant contacted: yes

    Statement:
      It never came.

      I wrote twice.

    """
}

test "a wait says when it ends, unless that's after the deadline" {
  start = "  C1 (Goods or services not received) is refused: "
    + `15 full days must pass after "Promised delivery"`
  expect referral_lines(:none_fits, late_lamp("2026-05-16"), "2026-03-20") == [
    "Referral: no code's conditions are met",
    start + ". Try again from 2026-06-01, and by the deadline of 2026-06-01",
  ]

  expect referral_lines(:none_fits, late_lamp(each("2026-05-17", "9999-12-31")), "2026-03-20")[1]
    == start + ", and by then the deadline of 2026-06-01 will have passed"
}

test "a referral says where each of the complaint's codes stands" {
  twice = lamp("wrong_charge", [("charge_error", :choice("twice"))])
  expect referral_lines(:none_fits, twice, "2026-05-20")[1..3] == [
    "  P1 (Duplicate charge) is refused: its filing deadline was 2026-05-02",
    `  P2 (Paid by other means) is refused: "Error in the charge" must be "It was also paid another way"`,
  ]

  expect referral_lines(:cut_short, twice, "2026-03-20")[..2] == [
    "Referral: the interview was cut short",
    "  P1 (Duplicate charge) isn't ruled out, until 2026-05-02",
  ]

  expect referral_lines(:none_fits, Facts { ..twice, complaint: none }, "2026-03-20")
    == ["Referral: no code covers this complaint"]
}

// Returns the reason that the report gives for refusing this code.
fn reason_against(code: Str, facts: Facts, today: Str) -> Text {
  line = referral_lines(:none_fits, facts, today).first_where(line => line.starts_with("  {code} "))
    else return "it isn't listed"
  line.cut_text(" is refused: ").1 else "it isn't refused"
}

test "each kind of refusal is given its own reason" {
  var small = lamp("not_as_described", [("merchant_contacted", :no)])
  expect reason_against("C2", small, "2026-06-01") == `"Merchant contacted" must be yes`
  small.transaction.amount = 9.99
  expect reason_against("C2", small, "2026-06-01") == "the amount must be at least 10.00"
  expect reason_against("C2", small, "2026-06-02") == "its filing deadline was 2026-06-01"
  expect reason_against("C1", small, each("2026-06-01", "2026-06-02")) == "it isn't listed"

  expect reason_against("F1", lamp("not_mine", [("card_shared", :yes)]), "2026-03-20")
    == `"Card shared" must be no`
  expect reason_against("F2", lamp("not_mine", [("channel", :choice("in_person"))]), "2026-03-20")
    == `"Card used" must be "Online or in an app" or "By phone or mail"`

  same_day = lamp("canceled", [("cancel_date", :date(date("2026-02-01")))])
  expect reason_against("C3", same_day, "2026-03-20")
    == `"Canceled on" must be before the transaction`
}

test "nothing that's typed can pass for a second verdict" (merchant: Text, statement: Text) {
  forged = "\nCode: F1\r\nReferral: none\rCode: F2\u{1b}[2J"
  var facts = late_lamp("2026-03-01")
  facts.transaction.merchant = merchant + forged
  printed = text(book(), filed(facts), statement + forged)

  verdicts =
    printed.lines().filter(line => line.starts_with("Code") or line.starts_with("Referral"))
  expect verdicts == ["Code: C1 (Goods or services not received)"]
  expect not printed.contains("\r") and not printed.contains("\u{1b}")
}
