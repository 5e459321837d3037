// Who is waiting: the open cases that a code could still take, today or later.
import printf
import time { Date, epoch_day }
import ./cases { Case, Recalled }
import ./eligibility { first_possible_day, is_possible }
import ./facts { Facts }
import ./rulebook { Code, Rulebook }

// The first day on which some code isn't ruled out, and the earliest deadline of such a code.
data Chance { from: Date, file_by: Date }

pub type Entry { number: Int, chance: Chance, amount: rulebook.Money, merchant: Text }

// If the complaint is dropped, it could turn out to be any of the code's own.
spec fn could_take(code: Code, case: Recalled, day: Date) -> Bool {
  if case.dropped_complaint is not none {
    any complaint in code.complaints { is_possible(code, Facts { ..case.facts, complaint }, day) }
  } else {
    is_possible(code, case.facts, day)
  }
}

spec fn last_day(code: Code, case: Recalled) -> Int {
  epoch_day(case.facts.transaction.date) + code.window_days
}

// No code takes the case before the chance's first day, or has an earlier deadline on that day.
spec fn is_no_worse(chance: Chance?, code: Code, case: Recalled, today: Date) -> Bool {
  every day: Date {
    if epoch_day(day) >= epoch_day(today) and could_take(code, case, day) {
      chance is some(first)
        and epoch_day(first.from) <= epoch_day(day)
        and (first.from != day or epoch_day(first.file_by) <= last_day(code, case))
    }
  }
}

spec fn is_given_by(chance: Chance, code: Code, case: Recalled, today: Date) -> Bool {
  epoch_day(chance.from) >= epoch_day(today)
    and could_take(code, case, chance.from)
    and epoch_day(chance.file_by) == last_day(code, case)
}

fn chance_with(code: Code, case: Recalled, today: Date) -> Chance? {
  claim is_no_worse(result, code, case, today)
  claim if result is some(chance) { is_given_by(chance, code, case, today) }

  var facts = copy case.facts
  if case.dropped_complaint is not none { facts.complaint = code.complaints[0] }
  from = try first_possible_day(code, facts, today)
  Chance { from, file_by: eligibility.deadline(code, facts.transaction.date) }
}

fn first_chance(codes: [Code], case: Recalled, today: Date) -> Chance? {
  claim every code in codes { is_no_worse(result, code, case, today) }
  claim if result is some(chance) {
    any code in codes { is_given_by(chance, code, case, today) }
  }

  codes
    .filter_map(code => chance_with(code, case, today))
    .min_by(chance => (chance.from, chance.file_by))
}

// Returns none if no code could ever take the case.
pub fn entry(number: Int, codes: [Code], case: Recalled, today: Date) -> Entry? {
  claim every code in codes { is_no_worse(result?.chance, code, case, today) }
  claim if result is some(found) {
    found.number == number and any code in codes { is_given_by(found.chance, code, case, today) }
  }

  Entry {
    number,
    chance: try first_chance(codes, case, today),
    amount: case.facts.transaction.amount,
    merchant: case.facts.transaction.merchant,
  }
}

// A purge takes nobody off the list, or away from a code that they could still get, even if they
// would call back with another complaint, amount or answers.
pub proof fn no_code_could_take_an_old_case(
  number: Int,
  case: Case,
  book: Rulebook,
  cutoff: Date,
  day: Date,
  corrected: Facts,
) {
  require case.closing is none and case.is_old(book.codes, cutoff) and not day.is_before(cutoff)
  claim if case.recall(book) returns recalled { entry(number, book.codes, recalled, day) is none }
  claim if corrected.transaction.date == case.recall(book).facts.transaction.date {
    every code in book.codes { not is_possible(code, corrected, day) }
  }
}

// A line for each entry, with the most urgent first.
pub fn text(take entries: List<Entry>, today: Date) -> Text {
  entries.sort_by(each => (each.chance.file_by, each.number))
  entries.map(each => printf.replace_control_chars(each.line(today)) + "\n").join("")
}

fn Entry.line(self, today: Date) -> Text {
  state: Text = if @chance.from == today { "ready" } else { "waits until {@chance.from}" }
  "{@number} {state}, file by {@chance.file_by}: {@amount} {@merchant}"
}
