import ./samples { code, date, lamp }

fn never_came(promised: Answer) -> Facts {
  lamp("not_received", [("promised_date", promised), ("merchant_contacted", :yes)])
}

test "non-receipt waits fifteen full days after the promised date" {
  late = never_came(:date(date("2026-03-01")))
  too_early = date(each("2026-02-20", "2026-03-01", "2026-03-16"))
  expect standing(code("C1"), late, too_early) == :refused(:unmet(code("C1").conditions[0]))
  expect standing(code("C1"), late, date("2026-03-17")) == :qualified
  expect end_of_wait(date("2026-03-01"), 15) == date("2026-03-17")
}

test "there's no wait if no date was promised" {
  expect standing(code("C1"), never_came(:no_date), date("2026-02-01")) == :qualified
}

test "a promise for the calendar's last day is never due" {
  last_day = date("9999-12-31")
  expect standing(code("C1"), never_came(:date(last_day)), date("2026-03-01")) is :refused(_)
  expect end_of_wait(last_day, 15) is none
}

test "the deadline counts calendar days" {
  expect deadline(code("C1"), date("2026-02-01")) == date("2026-06-01")
  expect deadline(code("C1"), date("2028-02-01")) == date("2028-05-31")
  expect deadline(code("P1"), date("2026-12-31")) == date("2027-03-31")
}

test "a code can be filed on its deadline, but not a day later" {
  expect standing(code("C1"), never_came(:no_date), date("2026-06-01")) == :qualified
  expect standing(code("C1"), never_came(:no_date), date("2026-06-02"))
    == :refused(:deadline_passed)
}

test "a code is open until every question is answered, or one answer rules it out" {
  today = date("2026-03-01")
  expect standing(code("C1"), lamp("not_received", [("merchant_contacted", :yes)]), today) == :open
  expect standing(code("C1"), lamp("not_received", [("merchant_contacted", :no)]), today)
    == :refused(:unmet(code("C1").conditions[1]))
  expect standing(code("C1"), lamp("not_mine", []), today) == :refused(:other_complaint)
}

test "the smallest amount is itself enough" {
  var broken = lamp("not_as_described", [])
  broken.transaction.amount = 10.00
  expect standing(code("C2"), broken, date("2026-03-01")) == :open
  broken.transaction.amount = 9.99
  expect standing(code("C2"), broken, date("2026-03-01")) == :refused(:amount_too_small)
}

fn subscription_canceled(on: Answer) -> Standing {
  answers: List<(Text, Answer)> = [("canceled_what", :choice("subscription")), ("cancel_date", on)]
  standing(code("C3"), lamp("canceled", answers), date("2026-03-01"))
}

test "only an earlier day is before the transaction" {
  expect subscription_canceled(:date(date("2026-01-31"))) == :qualified
  expect subscription_canceled(:date(date("2026-02-01"))) is :refused(:unmet(_))
  expect subscription_canceled(:no_date) is :refused(:unmet(_))
}
