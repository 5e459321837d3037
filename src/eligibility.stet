// Whether the facts allow one code. The spec functions state the rules, and the code is proved to
// follow them.
import time { Date, epoch_day }
import ./facts { Answer, Facts }
import ./rulebook { Code, Condition, Requirement }

// The days that lie strictly between two dates. Neither end is a full day of waiting.
spec fn full_days_between(since: Date, to: Date) -> Int { epoch_day(to) - epoch_day(since) - 1 }

spec fn satisfies(answer: Answer, must: Requirement, charged: Date, today: Date) -> Bool {
  match answer {
    :yes => must is :be_yes
    :no => must is :be_no
    :choice(id) => must is :be_one_of(accepted) and accepted.has(id)
    :date(date) => (must is :wait_full_days(days) and full_days_between(date, today) >= days)
      or (must is :be_before_transaction and epoch_day(date) < epoch_day(charged))
    :no_date => must is :wait_full_days(_)
    :unknown => false
  }
}

pub spec fn is_met(condition: Condition, facts: Facts, today: Date) -> Bool {
  facts.answers.get(condition.question) is some(answer)
    and satisfies(answer, condition.must, facts.transaction.date, today)
}

pub spec fn is_broken(condition: Condition, facts: Facts, today: Date) -> Bool {
  facts.answers.has(condition.question) and not is_met(condition, facts, today)
}

// Nothing that is known so far stands against the code.
pub spec fn is_possible(code: Code, facts: Facts, today: Date) -> Bool {
  facts.complaint is some(complaint)
    and code.complaints.has(complaint)
    and epoch_day(today) <= epoch_day(facts.transaction.date) + code.window_days
    and facts.transaction.amount >= code.min_amount
    and every condition in code.conditions { not is_broken(condition, facts, today) }
}

pub spec fn qualifies(code: Code, facts: Facts, today: Date) -> Bool {
  is_possible(code, facts, today)
    and every condition in code.conditions { is_met(condition, facts, today) }
}

pub type Refusal = other_complaint | deadline_passed | amount_too_small | unmet(Condition)

// Once waiting has met this condition, no answer that was given stands against the code.
spec fn is_last_obstacle(condition: Condition, code: Code, facts: Facts) -> Bool {
  every day: Date {
    if is_met(condition, facts, day) {
      every other in code.conditions { not is_broken(other, facts, day) }
    }
  }
}

// Each reason is stated from the cardholder's side, who will be told it.
spec fn is_true_of(refusal: Refusal, code: Code, facts: Facts, today: Date) -> Bool {
  is_covered = facts.complaint is some(complaint) and code.complaints.has(complaint)
  age = epoch_day(today) - epoch_day(facts.transaction.date)
  match refusal {
    :other_complaint => not is_covered
    :deadline_passed => is_covered and age > code.window_days
    :amount_too_small => is_covered and facts.transaction.amount < code.min_amount
    // The words for an unmet condition invite another try, so nothing final may stand in the way.
    :unmet(condition) => is_covered
      and age <= code.window_days
      and facts.transaction.amount >= code.min_amount
      and code.conditions.has(condition)
      and is_broken(condition, facts, today)
      and is_last_obstacle(condition, code, facts)
  }
}

pub type Standing =
  | qualified
  | open  // Some of its questions haven't been answered.
  | refused(Refusal)

// The last day on which the dispute can be filed under this code.
pub fn deadline(code: Code, charged: Date) -> Date {
  claim epoch_day(result) == epoch_day(charged) + code.window_days

  charged.plus_days(code.window_days) else panic("no transaction is dated after the year 9898")
}

// The first day on which `days` full days have passed, or none if that's after the year 9999.
pub fn end_of_wait(since: Date, days: rulebook.Days) -> Date? {
  claim if result is some(first_day) { full_days_between(since, first_day) == days }
  claim (result is none)
    == (full_days_between(since, Date { year: 9999, month: 12, day: 31 }) < days)

  since.plus_days(days + 1)
}

// A cardholder who is told when to try again isn't turned away by the same wait on that day or any
// later one, and couldn't have come sooner.
pub proof fn a_wait_ends_on_the_day_given(
  since: Date,
  days: rulebook.Days,
  charged: Date,
  day: Date,
) {
  claim satisfies(:date(since), :wait_full_days(days), charged, day)
    == (end_of_wait(since, days) is some(first_day) and not day.is_before(first_day))
}

fn accepts(must: Requirement, answer: Answer, charged: Date, today: Date) -> Bool {
  claim result == satisfies(answer, must, charged, today)

  match must {
    :be_yes => answer is :yes
    :be_no => answer is :no
    :be_one_of(accepted) => answer is :choice(id) and accepted.has(id)
    :wait_full_days(days) =>
      answer is :no_date or (answer is :date(since) and time.days_between(since, today) > days)
    :be_before_transaction => answer is :date(date) and date.is_before(charged)
  }
}

// The condition is a wait that's over this many days from today, and no sooner.
spec fn is_met_in(days_left: Int, condition: Condition, facts: Facts, today: Date) -> Bool {
  condition.must is :wait_full_days(days)
    and facts.answers.get(condition.question) is some(:date(since))
    and full_days_between(since, today) + days_left == days
}

// The first broken condition that waiting won't meet, or else the wait that ends last.
fn last_obstacle(code: Code, facts: Facts, today: Date) -> Condition? {
  claim (result is none) == every each in code.conditions { not is_broken(each, facts, today) }
  claim if result is some(condition) {
    code.conditions.has(condition)
      and is_broken(condition, facts, today)
      and is_last_obstacle(condition, code, facts)
  }

  var longest_wait: Condition? = none, most_days_left = 0
  for i, condition in code.conditions {
    invariant most_days_left >= 0 and (longest_wait is none) == (most_days_left == 0)
    invariant if longest_wait is some(wait) {
      code.conditions.has(wait) and is_met_in(most_days_left, wait, facts, today)
    }

    invariant every earlier in code.conditions[..i] {
      every day: Date {
        if epoch_day(day) >= epoch_day(today) + most_days_left {
          not is_broken(earlier, facts, day)
        }
      }
    }

    answer = facts.answers.get(condition.question) else continue
    if accepts(condition.must, answer, facts.transaction.date, today) { continue }

    (:wait_full_days(days), :date(since)) = (condition.must, answer) else return condition
    days_left = days + 1 - time.days_between(since, today)
    if days_left > most_days_left {
      longest_wait = condition
      most_days_left = days_left
    }
  }

  longest_wait
}

pub fn standing(code: Code, facts: Facts, today: Date) -> Standing {
  claim (result is :qualified) == qualifies(code, facts, today)
  claim (result is :refused(_)) == not is_possible(code, facts, today)
  claim if result is :refused(refusal) { is_true_of(refusal, code, facts, today) }

  charged = facts.transaction.date
  complaint = facts.complaint else return :refused(:other_complaint)
  if not code.complaints.has(complaint) { return :refused(:other_complaint) }
  if deadline(code, charged).is_before(today) { return :refused(:deadline_passed) }
  if facts.transaction.amount < code.min_amount { return :refused(:amount_too_small) }
  if last_obstacle(code, facts, today) is some(condition) { return :refused(:unmet(condition)) }

  if code.conditions.all(condition => facts.answers.has(condition.question)) {
    :qualified
  } else {
    :open
  }
}

// The first day, from today on, on which nothing that's known stands against the code. Time helps
// only with a wait, so a code that's refused once its waits are over is refused for good.
pub fn first_possible_day(code: Code, facts: Facts, today: Date) -> Date? {
  claim if result is some(first) {
    epoch_day(first) >= epoch_day(today) and is_possible(code, facts, first)
  }

  claim every day: Date {
    if epoch_day(day) >= epoch_day(today) and is_possible(code, facts, day) {
      result is some(first) and epoch_day(first) <= epoch_day(day)
    }
  }

  var waited_out = today
  for i, condition in code.conditions {
    invariant epoch_day(waited_out) >= epoch_day(today)
    invariant every day: Date {
      if epoch_day(day) >= epoch_day(today) and is_possible(code, facts, day) {
        epoch_day(waited_out) <= epoch_day(day)
          and every earlier in code.conditions[..i] { not is_broken(earlier, facts, waited_out) }
      }
    }

    :wait_full_days(days) = condition.must else continue
    some(:date(since)) = facts.answers.get(condition.question) else continue
    wait_ends = try end_of_wait(since, days)
    if waited_out.is_before(wait_ends) { waited_out = wait_ends }
  }

  if standing(code, facts, waited_out) is :refused(_) { none } else { waited_out }
}

// Nothing stands against the code, unless it's the answer to this question.
spec fn is_otherwise_possible(code: Code, question: Str, facts: Facts, today: Date) -> Bool {
  is_possible(Code { ..code, conditions: [] }, facts, today)
    and every condition in code.conditions {
      condition.question == question or not is_broken(condition, facts, today)
    }
}

pub spec fn could_skip_a_wait(
  date: Date,
  question: Str,
  codes: [Code],
  facts: Facts,
  today: Date,
) -> Bool {
  epoch_day(date) < epoch_day(facts.transaction.date) and any code in codes {
    is_otherwise_possible(code, question, facts, today) and any condition in code.conditions {
      condition.question == question and condition.must is :wait_full_days(_)
    }
  }
}

// A date before the transaction can be true, but it can also be a mistyped year, which would skip
// a wait. An earlier answer to the question doesn't count, as it's being replaced.
pub fn needs_query(date: Date, question: Str, codes: [Code], heard: Facts, today: Date) -> Bool {
  claim result == could_skip_a_wait(date, question, codes, heard, today)

  if not date.is_before(heard.transaction.date) { return false }

  var others = heard
  others.answers.swap_remove(question)
  codes.any(code => waits_on(code, question) and standing(code, others, today) is not :refused(_))
}

fn waits_on(code: Code, question: Str) -> Bool {
  code.conditions.any(each => each.question == question and each.must is :wait_full_days(_))
}
