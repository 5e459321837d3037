// Narrows a complaint to one code, by choosing the next question or ending the questions.
import time { Date, epoch_day }
import ./eligibility { is_possible, qualifies, standing }
import ./facts { Facts }
import ./rulebook { Code, Condition, Days }

// A code that may be offered. Only this module can make one.
pub type Filing {
  pub readonly code: Code,
  pub readonly facts: Facts,
  pub readonly today: Date,
  pub readonly deadline: Date,
}
  claim qualifies(@code, @facts, @today)
  claim epoch_day(@deadline) == epoch_day(@facts.transaction.date) + @code.window_days

pub type Step = ask(question: Text) | offer(Filing) | several_fit | none_fits

pub spec fn depends_on(code: Code, question: Str) -> Bool {
  any condition in code.conditions { condition.question == question }
}

pub spec fn is_only_fit(codes: [Code], index: Int, facts: Facts, today: Date) -> Bool {
  0 <= index < codes.size
    and qualifies(codes[index], facts, today)
    and every other in 0..codes.size {
      other == index or not is_possible(codes[other], facts, today)
    }
}

pub fn next_step(codes: [Code], facts: Facts, today: Date) -> Step {
  // A code is offered exactly when it qualifies and every other code has been ruled out.
  claim if result is :offer(filing) {
    identical(filing.facts, facts) and filing.today == today and any i in 0..codes.size {
      codes[i] == filing.code and is_only_fit(codes, i, facts, today)
    }
  }

  claim every i in 0..codes.size {
    if is_only_fit(codes, i, facts, today) { result is :offer(_) }
  }

  // A question is new, and a code that's still possible depends on it.
  claim if result is :ask(question) {
    not facts.answers.has(question) and any code in codes {
      is_possible(code, facts, today) and depends_on(code, question)
    }
  }

  // Nobody is referred without cause.
  claim (result is :none_fits) == every code in codes { not is_possible(code, facts, today) }
  claim (result is :several_fit) == any j in 0..codes.size {
    qualifies(codes[j], facts, today) and any i in 0..j { qualifies(codes[i], facts, today) }
  }

  var fit: Size? = none, first_open: Size? = none
  for i, code in codes {
    invariant if fit is some(at) { at < i and qualifies(codes[at], facts, today) }
    invariant every k in 0..i {
      if qualifies(codes[k], facts, today) { fit == k }
    }

    // An open code is still possible but lacks an answer, so there is a question to ask for it.
    invariant if first_open is some(at) {
      at < i and is_possible(codes[at], facts, today) and not qualifies(codes[at], facts, today)
    }

    invariant if first_open is none {
      every k in 0..i { fit == k or not is_possible(codes[k], facts, today) }
    }

    match standing(code, facts, today) {
      :qualified => if fit is none { fit = i } else { return :several_fit }
      :open => first_open = first_open else i
      :refused(_) => {}
    }
  }

  // Even if one code qualifies, an open one has to be settled, since it might qualify too.
  if first_open is some(open) {
    unasked = codes[open].conditions.first_where(each => not facts.answers.has(each.question))
      else panic("an open code has an unanswered question")
    return :ask(unasked.question)
  }

  code = codes[fit else return :none_fits]
  :offer(Filing {
    code,
    facts,
    today,
    deadline: eligibility.deadline(code, facts.transaction.date),
  })
}

// The same facts, though perhaps with fewer answers.
pub spec fn is_excerpt(part: Facts, whole: Facts) -> Bool {
  part.transaction == whole.transaction
    and part.complaint == whole.complaint
    and every id, answer in part.answers { whole.answers.get(id) == answer }
}

// The excerpt rules the code out, or else has all that was heard about it.
spec fn tells_enough(part: Facts, whole: Facts, code: Code, day: Date) -> Bool {
  not is_possible(code, part, day) or every condition in code.conditions {
    if whole.answers.has(condition.question) { part.answers.has(condition.question) }
  }
}

// From this day on, the excerpt rules the code out whenever the whole does.
spec fn holds_from(part: Facts, whole: Facts, code: Code, day: Date) -> Bool {
  every later: Date {
    if epoch_day(later) >= epoch_day(day) and is_possible(code, part, later) {
      is_possible(code, whole, later)
    }
  }
}

// Nothing that's left out could change where a code stands, or disappoint a cardholder who tries
// again on a later day.
pub spec fn stands_in_for(part: Facts, whole: Facts, codes: [Code], day: Date) -> Bool {
  every code in codes {
    is_possible(code, part, day) == is_possible(code, whole, day)
      and qualifies(code, part, day) == qualifies(code, whole, day)
      and holds_from(part, whole, code, day)
  }
}

// Leaves out the answers that a correction has made needless. It keeps those that a code depends on
// before it's ruled out, on any of these days, in the order in which they'd be asked, and the one
// that each refusal rests on.
pub fn relevant_facts(codes: [Code], heard: Facts, days: [Date]) -> Facts {
  claim is_excerpt(result, heard)

  claim every day in days { stands_in_for(result, heard, codes, day) }

  var relevant = Facts { ..heard, answers: Map() }
  for d, day in days {
    invariant every earlier in days[..d] {
      every code in codes {
        tells_enough(relevant, heard, code, earlier) and holds_from(relevant, heard, code, earlier)
      }
    }

    add_for_day(codes, heard, day, edit relevant)
  }

  relevant
}

fn add_for_day(codes: [Code], heard: Facts, day: Date, edit relevant: Facts) {
  proved require is_excerpt(relevant, heard)
  claim is_excerpt(old relevant, relevant) and is_excerpt(relevant, heard)
  claim every code in codes { tells_enough(relevant, heard, code, day) }
  claim every code in codes { holds_from(relevant, heard, code, day) }

  for i, code in codes {
    invariant every earlier in codes[..i] { tells_enough(relevant, heard, earlier, day) }

    add_for_code(code, heard, day, edit relevant)
  }

  // These come last, so as not to upset the order of asking.
  for i, code in codes {
    invariant every each in codes { tells_enough(relevant, heard, each, day) }
    invariant every earlier in codes[..i] { holds_from(relevant, heard, earlier, day) }

    add_obstacle(code, heard, day, edit relevant)
  }
}

// A code that's ruled out by a wait may have an answer against it that outlasts the wait.
fn add_obstacle(code: Code, heard: Facts, day: Date, edit relevant: Facts) {
  proved require is_excerpt(relevant, heard)
  claim is_excerpt(old relevant, relevant) and is_excerpt(relevant, heard)
  claim holds_from(relevant, heard, code, day)

  :refused(:unmet(condition)) = standing(code, heard, day) else return
  relevant.answers[condition.question] =
    heard.answers.get(condition.question) else panic("only an answer can break a condition")
}

fn add_for_code(code: Code, heard: Facts, day: Date, edit relevant: Facts) {
  proved require is_excerpt(relevant, heard)
  claim is_excerpt(old relevant, relevant) and is_excerpt(relevant, heard)
  claim tells_enough(relevant, heard, code, day)

  for condition in code.conditions {
    if standing(code, relevant, day) is :refused(_) { return }
    if heard.answers.get(condition.question) is some(answer) {
      relevant.answers[condition.question] = answer
    }
  }
}

// The harm to a cardholder is a dispute that the network throws out, for being late or early.
pub proof fn a_filing_is_never_late(filing: Filing) {
  claim not filing.deadline.is_before(filing.today)
}

pub proof fn a_filing_is_never_early(
  filing: Filing,
  condition: Condition,
  days: Days,
  since: Date,
) {
  require filing.code.conditions.has(condition), condition.must == :wait_full_days(days)
  require filing.facts.answers.get(condition.question) == :date(since)

  // Today isn't the date that was given, or one of the days of the wait, or any day before them.
  claim every waited in 0..=days { epoch_day(since) + waited < epoch_day(filing.today) }
}

// Two calls on one day that agree on the facts can't get different verdicts, though each may have
// heard only some of the answers. So a cardholder gains and loses nothing by calling back.
pub proof fn calls_that_agree_get_one_code(
  codes: [Code],
  index: Int,
  one: Facts,
  other: Facts,
  truth: Facts,
  today: Date,
) {
  require is_excerpt(one, truth), is_excerpt(other, truth), is_only_fit(codes, index, one, today)
  claim is_possible(codes[index], other, today)
  claim every i in 0..codes.size { i == index or not qualifies(codes[i], other, today) }
}
