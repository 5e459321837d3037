import ./facts { Answer }
import ./samples { code, date, lamp }

// Answers each question as it's asked. Returns the questions, and then the code or the referral.
fn narrow(codes: [Code], take facts: Facts, today: Date, answer: fn(Str) -> Answer) -> List<Text> {
  loop {
    ending: Text = match next_step(codes, facts, today) {
      :ask(question) => {
        facts.answers[question] = answer(question)
        continue
      }
      :offer(filing) => filing.code.code
      :several_fit => "several"
      :none_fits => "none"
    }

    return facts.answers.keys() + [ending]
  }
}

fn charged_twice(codes: [Code], today: Str) -> List<Text> {
  narrow(codes, lamp("wrong_charge", []), date(today), question => {
    if question == "charge_error" { :choice("twice") } else { :yes }
  })
}

test "only the questions that decide are asked" {
  expect charged_twice(samples.book().codes, "2026-03-01") == ["charge_error", "one_purchase", "P1"]
}

test "nothing is asked for the sake of a code whose deadline has passed" {
  expect charged_twice(samples.book().codes, "2026-05-20") == ["charge_error", "none"]
  expect charged_twice(samples.book().codes, "2026-06-02") == ["none"]
}

test "a tie is referred, without asking about a third code" {
  catch_all = Code { ..code("P3"), code: "X", conditions: [] }
  expect charged_twice([catch_all, code("P1"), code("P1"), code("C1")], "2026-03-01")
    == ["charge_error", "one_purchase", "several"]
  expect charged_twice([catch_all, catch_all, code("P1")], "2026-03-01") == ["several"]
  expect charged_twice([catch_all, code("P2")], "2026-03-01") == ["charge_error", "X"]
}

test "with no codes, everyone is referred" { expect charged_twice([], "2026-03-01") == ["none"] }

// A model of codes.json, written from the desk's point of view with everything known at once.
// Its dates are counted in days after the transaction.
type Complaint = not_received | wrong_charge | not_as_described | canceled | not_mine
type ChargeError = twice | paid_otherwise | amount
type Canceled = subscription | order
type Channel = in_person | online | phone
type Offset = Int where -20 <= it <= 130

data Story {
  complaint: Complaint,
  age: Offset,
  is_small: Bool,
  promised: Offset?,
  returned: Offset?,
  canceled_on: Offset,
  error: ChargeError,
  canceled: Canceled,
  channel: Channel,
  contacted: Bool,
  one_purchase: Bool,
  can_show_payment: Bool,
  can_show_amount: Bool,
  refund_promised: Bool,
  card_shared: Bool,
}

fn Story.has_waited(self, since: Offset?) -> Bool {
  day = since else return true
  var full_days = 0
  for _ in day + 1..@age { full_days += 1 }
  full_days >= 15
}

fn Story.expected(self) -> Str {
  if @age > 120 { return "none" }
  match @complaint {
    :not_received if @contacted and @has_waited(@promised) => "C1"
    :not_as_described if not @is_small and @contacted and @has_waited(@returned) => "C2"
    :canceled if @canceled == :subscription and @canceled_on < 0 => "C3"
    :canceled if @canceled == :order and @refund_promised and @has_waited(@canceled_on) => "C4"
    :wrong_charge if @error == :twice and @one_purchase and @age <= 90 => "P1"
    :wrong_charge if @error == :paid_otherwise and @can_show_payment and @contacted => "P2"
    :wrong_charge if @error == :amount and @can_show_amount and @age <= 90 => "P3"
    :not_mine if not @card_shared => if @channel == :in_person { "F1" } else { "F2" }
    else => "none"
  }
}

fn after_charge(days: Offset) -> Date {
  date("2026-02-01").plus_days(days) else panic("that's within a year")
}

fn dated(day: Offset?) -> Answer { :date(after_charge(day else return :no_date)) }

fn said(is_so: Bool) -> Answer {
  if is_so { :yes } else { :no }
}

fn Story.answer(self, question: Str) -> Answer {
  match question {
    "promised_date" => dated(@promised)
    "return_date" => dated(@returned)
    "cancel_date" => dated(@canceled_on)
    "charge_error" => :choice(@error.name)
    "canceled_what" => :choice(@canceled.name)
    "channel" => :choice(@channel.name)
    "merchant_contacted" => said(@contacted)
    "one_purchase" => said(@one_purchase)
    "payment_proof" => said(@can_show_payment)
    "amount_receipt" => said(@can_show_amount)
    "refund_promised" => said(@refund_promised)
    "card_shared" => said(@card_shared)
    else => panic("codes.json has no other question")
  }
}

test "the sample codes agree with a plain model, in either order" (story: Story) {
  codes = samples.book().codes
  for complaint in Complaint.all {
    told = Story { ..story, complaint }
    var facts = lamp(complaint.name, [])
    if told.is_small { facts.transaction.amount = 9.99 }
    for order in [codes, codes.reversed()] {
      steps = narrow(order, facts, after_charge(told.age), question => told.answer(question))
      expect steps.last() == told.expected()
    }
  }
}

// An answer outlives a correction, so a question that two codes share has to mean one thing.
test "a wrong choice in the sample's menus, once corrected, doesn't change the code" (
  story: Story,
) {
  codes = samples.book().codes
  today = after_charge(story.age)
  for misheard in story.with_each_choice() {
    asked = narrow(codes, lamp(misheard.complaint.name, []), today, id => misheard.answer(id))
    for told in story.with_each_choice() {
      kept = asked[..asked.size - 1].map(id => {
        is_corrected = id is "charge_error" | "canceled_what"
        (id, if is_corrected { told.answer(id) } else { misheard.answer(id) })
      })

      steps = narrow(codes, lamp(told.complaint.name, kept), today, id => told.answer(id))
      expect steps.last() == told.expected()
    }
  }
}

// The same cardholder, with each choice in the menus that come before a shared question.
fn Story.with_each_choice(self) -> List<Story> {
  story = Story { ..self, is_small: false }
  Complaint.all.map(complaint => Story { ..story, complaint })
    + ChargeError.all.map(error => Story { ..story, complaint: :wrong_charge, error })
    + Canceled.all.map(canceled => Story { ..story, complaint: :canceled, canceled })
}
