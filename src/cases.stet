// What's kept of a call, and its form on the disk.
import crc
import json { Json }
import time { Date, epoch_day }
import ./facts { Answer, Facts, Transaction }
import ./report { Outcome }
import ./rulebook { Code, Rulebook }

type Kind =
  | yes_no
  | menu(Text)  // The wording of the choice that was made.
  | date
  | date_if(Text)

// The words that an answer was given to.
data Wording { ask: Text, kind: Kind }

data KeptAnswer { answer: Answer, wording: Wording, fact: Text }

data KeptComplaint { id: Text, wording: Text }

// `verdict` is the first line of the report that closed the case.
pub data Closing { date: Date, verdict: Text }

pub type Case {
  transaction: Transaction,
  complaint: KeptComplaint?,  // This is none for "Something else".
  answers: Map<Text, KeptAnswer>,
  statement: Text,
  pub readonly closing: Closing?,
}

Case is Json { is_saved = true }

// A case as today's codes file sees it.
pub data Recalled {
  facts: Facts,                 // Just those that still count.
  dropped_complaint: Text?,     // The wording that it had.
  dropped_answers: List<Text>,  // The names that these had in the report.
  statement: Text,
}

// Returns none if the call ended before its complaint was chosen.
pub fn of_call(book: Rulebook, outcome: Outcome, statement: Str) -> Case? {
  claim (result is none) == (outcome.known() is :opening(_))

  // With the same file, the next call recalls just what this one's report lists.
  claim if result is some(case) and outcome.known() is :facts(listed) {
    case.recall(book).facts == listed and case.recall(book).statement == statement
  }

  // A dispute that has its code can't be taken up and filed again.
  claim if outcome is :filed(_) { result is some(case) and case.closing is not none }

  :facts(facts) = outcome.known() else return none

  var answers = Map<Text, KeptAnswer>()
  for id, answer in facts.answers {
    invariant every done, given in facts.answers {
      _rest.has(done) or answers.get(done)?.answer == given
    }

    invariant every done, kept in answers {
      facts.answers.get(done) == kept.answer and still_counts(kept, done, book)
    }

    wording = wording_of(book, id, answer) else panic("the answer was given to this file")
    answers[id] = KeptAnswer { answer, wording, fact: book.question(id).fact }
  }

  Case {
    transaction: facts.transaction,
    complaint: facts.complaint.map(id => KeptComplaint { id, wording: book.complaint(id) }),
    answers,
    statement,
    closing: closing_of(book, outcome),
  }
}

// A case stays open if the call was cut short, or if no code's conditions are met. That isn't the
// verdict if no code covers the complaint.
fn closing_of(book: Rulebook, outcome: Outcome) -> Closing? {
  if outcome.is_cut_short() { return none }
  if outcome is :referred(referral)
      and referral.reason is :none_fits
      and referral.known is :facts(facts)
      and facts.complaint is some(id)
      and book.codes.any(code => code.complaints.has(id)) {
    return none
  }

  verdict = report.verdict_lines(book, outcome).first() else panic("a report has a verdict")
  Closing { date: outcome.today(), verdict }
}

// The file still has the answer's id, wording and kind, and its choice's id and wording.
spec fn still_counts(kept: KeptAnswer, id: Str, book: Rulebook) -> Bool {
  book.questions.get(id) is some(question)
    and question.ask == kept.wording.ask
    and match kept.wording.kind {
      :yes_no => question.answer is :yes_no
      :menu(wording) => question.answer is :menu(choices)
        and kept.answer is :choice(choice)
        and choices.get(choice) == wording
      :date => question.answer is :date
      :date_if(wording) => question.answer is :date_if(is_there_one) and is_there_one == wording
    }
}

pub fn Case.recall(self, book: Rulebook) -> Recalled {
  claim result.facts.transaction == @transaction and result.statement == @statement
  claim match @complaint {
    some(kept) if book.complaints.get(kept.id) != kept.wording =>
      result.dropped_complaint == kept.wording and result.facts.complaint is none
    else => result.dropped_complaint is none and result.facts.complaint == @complaint?.id
  }

  claim every id, kept in @answers { result.facts.answers.has(id) == still_counts(kept, id, book) }
  claim every id, answer in result.facts.answers { @answers.get(id)?.answer == answer }

  var facts = Facts { transaction: @transaction, complaint: none }, dropped_complaint: Text? = none
  if @complaint is some(kept) {
    if book.complaints.get(kept.id) == kept.wording {
      facts.complaint = kept.id
    } else {
      dropped_complaint = kept.wording
    }
  }

  var dropped_answers = List<Text>()
  for id, kept in @answers {
    if wording_of(book, id, kept.answer) == kept.wording {
      facts.answers[id] = kept.answer
    } else {
      dropped_answers.push(kept.fact)
    }
  }

  Recalled { facts, dropped_complaint, dropped_answers, statement: @statement }
}

// Returns none if the file lacks the question, or the choice that was made.
fn wording_of(book: Rulebook, id: Str, answer: Answer) -> Wording? {
  question = try book.questions.get(id)
  kind: Kind = match question.answer {
    :yes_no => :yes_no
    :menu(choices) => {
      :choice(choice) = answer else return none
      :menu(try choices.get(choice))
    }
    :date => :date
    :date_if(is_there_one) => :date_if(is_there_one)
  }

  Wording { ask: question.ask, kind }
}

// Whether the case was closed before the cutoff, or is open and lapsed before it. Every code's
// window counts, since a call back could correct the complaint.
pub fn Case.is_old(self, codes: [Code], cutoff: Date) -> Bool {
  claim result == match @closing {
    some(closing) => epoch_day(closing.date) < epoch_day(cutoff)
    none => every code in codes {
      epoch_day(@transaction.date) + code.window_days < epoch_day(cutoff)
    }
  }

  if @closing is some(closing) { return closing.date.is_before(cutoff) }
  age = time.days_between(@transaction.date, cutoff)
  codes.all(code => code.window_days < age)
}

// A line of JSON, and then its checksum, since damage to a date or an amount could still be JSON.
pub fn Case.encode(self) -> List<u8> {
  line = json.encode(self)
  concat([line, "\n", checksum_line(line)])
}

// Returns none if the case is damaged.
pub fn decode(stored: [u8]) -> Case? {
  (line, some(checksum)) = stored.cut('\n') else return none
  if checksum != checksum_line(line).bytes { return none }
  json.decode_saved<Case>(line) catch _ { return none }
}

pub proof fn a_case_reads_back(case: Case) { claim decode(case.encode()) == case }

fn checksum_line(line: [u8]) -> Text { "{Int(crc.crc32(0, line)).hex(8)}\n" }
