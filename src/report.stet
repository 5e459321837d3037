// How an interview ends, and the words for it.
import printf
import time { Date }
import ./eligibility { Refusal }
import ./facts { Answer, Fact, Facts, Opening, Transaction }
import ./narrowing { Filing }
import ./rulebook { Code, Condition, Rulebook }

pub type Reason = none_fits | several_fit | by_interviewer(Text) | cut_short

// A call that ends before the complaint is chosen has only its opening.
pub type Known = opening(Opening) | facts(Facts)

pub data Referral { reason: Reason, known: Known, today: Date }

pub type Outcome = filed(Filing) | referred(Referral)

// What became of the call's case.
pub type Keeping = no_case | kept(Int) | not_kept

// A fact as the report and the menu of corrections word it.
pub data FactLine { fact: Fact, text: Text }

// The day for which the outcome was decided.
pub fn Outcome.today(self) -> Date {
  match self {
    :filed(filing) => filing.today
    :referred(referral) => referral.today
  }
}

pub fn Outcome.is_cut_short(self) -> Bool {
  self is :referred(referral) and referral.reason is :cut_short
}

pub fn Outcome.known(self) -> Known {
  match self {
    :filed(filing) => :facts(filing.facts)
    :referred(referral) => referral.known
  }
}

// The whole report. Only its own headings start a line, so nothing typed can pass for a code.
pub fn text(book: Rulebook, outcome: Outcome, statement: Str, keeping: Keeping = :no_case) -> Text {
  var lines = verdict_lines(book, outcome)
  lines.push("Interview date: {outcome.today()}")
  match keeping {
    :no_case => {}
    :kept(number) => lines.push("Case: {number}")
    :not_kept => lines.push("Case: not kept")
  }

  lines += account_lines(book, outcome.known(), statement, outcome.today())
  lines.map(line => printf.replace_control_chars(line) + "\n").join("")
}

// The facts and the statement, each under its heading and after a blank line.
pub fn account_lines(book: Rulebook, known: Known, statement: Str, today: Date) -> List<Text> {
  listed = match known {
    :opening(opening) => opening_lines(opening, today)
    :facts(facts) => fact_lines(book, facts, today)
  }

  var lines = List<Text>()
  if not listed.is_empty() { lines += ["", "Facts:"] }
  for line in listed { lines.push("  {line.text}") }

  lines += ["", "Statement:"]
  if statement.is_blank() { lines.push("  (none taken)") }
  for line in statement.trim().lines() { lines.push("  {line.replace("\t", " ")}".trim_end()) }
  lines
}

// The code and its deadline, or else the referral and where each of the complaint's codes stands.
pub fn verdict_lines(book: Rulebook, outcome: Outcome) -> List<Text> {
  match outcome {
    :filed(filing) => ["Code: {name(filing.code)}", "Filing deadline: {filing.deadline}"]
    :referred(referral) => {
      codes: List<Text> = if referral.known is :facts(facts) {
        book.codes.filter_map(code => standing_line(book, code, facts, referral.today))
      } else {
        []
      }

      ["Referral: {reason_text(referral.reason, has_codes: not codes.is_empty())}"] + codes
    }
  }
}

fn name(code: Code) -> Text { "{code.code} ({code.title})" }

fn reason_text(reason: Reason, has_codes: Bool) -> Text {
  match reason {
    :none_fits if has_codes => "no code's conditions are met"
    :none_fits => "no code covers this complaint"
    :several_fit => "more than one code qualifies"
    :by_interviewer(why) => "the interviewer's decision: {why}"
    :cut_short => "the interview was cut short"
  }
}

// Returns none for a code that belongs to other complaints.
fn standing_line(book: Rulebook, code: Code, facts: Facts, today: Date) -> Text? {
  deadline = eligibility.deadline(code, facts.transaction.date)
  words: Text = match eligibility.standing(code, facts, today) {
    :qualified => "qualifies, until {deadline}"
    :open => "isn't ruled out, until {deadline}"
    :refused(:other_complaint) => return none
    :refused(:deadline_passed) => "is refused: its filing deadline was {deadline}"
    :refused(:amount_too_small) => "is refused: the amount must be at least {code.min_amount}"
    :refused(:unmet(condition)) => "is refused: {unmet_text(book, condition, facts, deadline)}"
  }

  "  {name(code)} {words}"
}

fn unmet_text(book: Rulebook, condition: Condition, facts: Facts, deadline: Date) -> Text {
  question = book.question(condition.question)
  fact = "\"{question.fact}\""
  if facts.answers.get(condition.question) is some(:unknown) {
    return "{fact} must be known, by the deadline of {deadline}"
  }

  match condition.must {
    :be_yes => "{fact} must be yes"
    :be_no => "{fact} must be no"
    :be_one_of(ids) => "{fact} must be {ids.map(id => "\"{question.choice(id)}\"").join(" or ")}"
    :be_before_transaction => "{fact} must be before the transaction"
    :wait_full_days(days) => {
      some(:date(since)) =
        facts.answers.get(condition.question) else panic("only a date can break a wait")
      wait = "{days.with_noun("full day", "full days")} must pass after {fact}"
      if eligibility.end_of_wait(since, days) is some(first_day) and first_day <= deadline {
        "{wait}. Try again from {first_day}, and by the deadline of {deadline}"
      } else {
        "{wait}, and by then the deadline of {deadline} will have passed"
      }
    }
  }
}

fn opening_lines(opening: Opening, today: Date) -> List<FactLine> {
  var lines = List<FactLine>()
  if opening.date is some(date) {
    lines.push(FactLine { fact: :date, text: "Transaction date: {date_text(date, today)}" })
  }

  if opening.amount is some(amount) {
    lines.push(FactLine { fact: :amount, text: "Amount: {amount}" })
  }

  if opening.merchant is some(merchant) {
    lines.push(FactLine { fact: :merchant, text: "Merchant: {merchant}" })
  }

  lines
}

// The transaction's three facts and the complaint, and then the answers in the order of asking.
pub fn fact_lines(book: Rulebook, facts: Facts, today: Date) -> List<FactLine> {
  claim result.size == 4 + facts.answers.size

  complaint: Text = if facts.complaint is some(id) { book.complaint(id) } else { "(none listed)" }
  Transaction { date: charged, amount, merchant } = facts.transaction
  var lines = opening_lines(Opening { date: charged, amount, merchant }, today)
  lines.push(FactLine { fact: :complaint, text: "Complaint: {complaint}" })

  for id, answer in facts.answers {
    question = book.question(id)
    words: Text = match answer {
      :yes => "yes"
      :no => "no"
      :choice(choice) => question.choice(choice)
      :date(date) => date_text(date, today)
      :no_date => "none"
      :unknown => "not known"
    }

    lines.push(FactLine { fact: :answer(id), text: "{question.fact}: {words}" })
  }

  lines
}

// The distance from today makes a mistyped year or month stand out.
fn date_text(date: Date, today: Date) -> Text {
  age = time.days_between(date, today)
  days = age.abs().with_noun("day", "days")
  if age == 0 {
    "{date} (today)"
  } else if age > 0 {
    "{date} ({days} ago)"
  } else {
    "{date} (in {days})"
  }
}
