import ./report { Reason, Referral }
import ./samples { book, date, lamp }

fn referred(reason: Reason, complaint: Str, statement: Str) -> Case {
  facts = lamp(complaint, [("charge_error", :choice("twice")), ("promised_date", :unknown)])
  referral = Referral { reason, known: :facts(facts), today: date("2026-03-20") }
  of_call(book(), :referred(referral), statement) else panic("the complaint was chosen")
}

test "a case stays open only if it was cut short, or no code's conditions are met" {
  expect referred(each(Reason.cut_short, Reason.none_fits), "wrong_charge", "").closing is none
  expect referred(:several_fit, "wrong_charge", "").closing
    == Closing { date: date("2026-03-20"), verdict: "Referral: more than one code qualifies" }
  expect referred(:by_interviewer("Odd"), "wrong_charge", "").closing?.verdict
    == "Referral: the interviewer's decision: Odd"
}

test "a complaint that's in the file, but that no code covers, closes its case" {
  facts = lamp("not_received", [])
  outcome: Outcome =
    :referred(Referral { reason: :none_fits, known: :facts(facts), today: date("2026-03-20") })
  without_c1 = Rulebook { ..book(), codes: book().codes[1..] }
  expect of_call(without_c1, outcome, "")?.closing?.verdict
    == "Referral: no code covers this complaint"
}

test "a case reads back as it was written" (statement: Text, why: Text) {
  case = referred(each(Reason.cut_short, Reason.by_interviewer(why)), "wrong_charge", statement)
  expect decode(case.encode()) == case
}

test "a case that's cut off, added to or changed in any bit is damaged" {
  stored = referred(:cut_short, "wrong_charge", "Twice.").encode()
  expect decode(stored + stored) is none
  for at in 0..stored.size {
    expect decode(stored[..at]) is none
    for bit in 0..8 {
      var changed = copy stored
      changed[at] ^= u8(1 << bit)
      expect decode(changed) is none
    }
  }
}

// The answers that are dropped once the sample file has `to` in place of `from`.
fn dropped_after(from: Str, to: Str) -> List<Text> {
  changed = json.decode<Rulebook>(samples.codes_text().replace(from, to))
  recalled = referred(:cut_short, "wrong_charge", "").recall(changed)
  expect recalled.facts.answers.size + recalled.dropped_answers.size == 2
  recalled.dropped_answers
}

test "an answer is dropped if its id, wording or kind has changed" {
  (from, to) = each(
    ("promised_date", "due_date"),
    ("Promised delivery date", "Date of delivery"),
    ("Was a delivery date promised?", "Was no date promised?"),
    (`{"date_if": "Was a delivery date promised?"}`, `"date"`),
    (`{"date_if": "Was a delivery date promised?"}`, `{"menu": {"a": "A"}}`),
  )

  expect dropped_after(from, to) == ["Promised delivery"]
}

test "a menu's answer is dropped only if its own choice has changed" {
  expect dropped_after(each(`"twice"`, `"It is on this card twice"`), `"other"`)
    == ["Error in the charge"]
  expect dropped_after(each(`"paid_otherwise"`, `"It was also paid another way"`), `"other"`) == []
}

test "a new name in the report drops nothing" {
  expect dropped_after(each(`"Promised delivery"`, `"Error in the charge"`), `"Other"`) == []
}

test "a complaint is dropped if its id or wording has changed" {
  changed = samples.codes_text().replace(each("not_received", "It never came"), "other")
  recalled = referred(:cut_short, "not_received", "").recall(rulebook.parse(changed))
  expect recalled.dropped_complaint == "It never came" and recalled.facts.complaint is none
  expect recalled.facts.answers.size == 2
}

test "a closed case is old from the day after it was closed, whatever the windows" {
  case = referred(:several_fit, "wrong_charge", "")
  expect not case.is_old(book().codes, date(each("0001-01-01", "2026-03-19", "2026-03-20")))
  expect case.is_old(book().codes, date(each("2026-03-21", "9999-12-31")))
}

test "an open case is old from the day after the longest window, wherever that is in the file" {
  case = referred(:cut_short, "wrong_charge", "")
  var codes = book().codes
  expect not case.is_old(codes, date("2026-06-01")) and case.is_old(codes, date("2026-06-02"))

  codes[each(0..codes.size)].window_days = 121
  expect not case.is_old(codes, date("2026-06-02")) and case.is_old(codes, date("2026-06-03"))
}

test "a transaction whose window runs off the calendar is never old" {
  var case = referred(:cut_short, "wrong_charge", "")
  case.transaction.date = date("9999-12-30")
  expect not case.is_old(book().codes, date(each("0001-01-01", "9999-12-31")))
}
