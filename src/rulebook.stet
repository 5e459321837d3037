// The issuer's file of reason codes: its types, and the checks that it has to pass.
import json { Json }
import unicode

pub type Money = Decimal(2)

type Minimum = Money where it >= 0, "can't be negative"

// A window or a wait. The limit of a century keeps a deadline inside the calendar.
pub type Days = Int where 0 <= it <= 36_500

pub type Label = Text where not it.is_blank(), "can't be blank"

// Maps each choice's id to the words that the menu shows for it, in the menu's order.
pub type Choices = Map<Text, Label> where it.size > 0, "can't be empty"

pub type Ids = List<Text> where it.size > 0, "can't be empty"

pub type AnswerKind =
  | yes_no
  | menu(Choices)
  | date
  | date_if(Label)  // A date that there may not be. This yes-or-no question is asked first.

// `ask` is what the interviewer sees, and `fact` is what the report calls the answer.
pub data Question { ask: Label, fact: Label, answer: AnswerKind }

pub type Requirement =
  | be_yes
  | be_no
  | be_one_of(Ids)
  | wait_full_days(Days)
  | be_before_transaction

pub data Condition { question: Text, must: Requirement }

pub data Code {
  code: Label,
  title: Label,
  complaints: Ids,
  window_days: Days,
  min_amount: Minimum = 0,
  conditions: List<Condition>,
}

pub data Rulebook { complaints: Choices, questions: Map<Text, Question>, codes: List<Code> }

pub Rulebook is Json

pub data InvalidFile { message: Text }

// What the report calls the facts that every call has.
const fixed_names: List<Text> = ["Transaction date", "Amount", "Merchant", "Complaint"]

spec fn suits(must: Requirement, kind: AnswerKind) -> Bool {
  match kind {
    :yes_no => must is :be_yes | :be_no
    :menu(choices) => must is :be_one_of(accepted) and every id in accepted { choices.has(id) }
    :date | :date_if(_) => must is :wait_full_days(_) | :be_before_transaction
  }
}

// Some answer gives the code all that it needs of this question.
spec fn has_good_answer(code: Code, id: Str, kind: AnswerKind) -> Bool {
  match kind {
    :yes_no => any wanted: Bool {
      every each in code.conditions {
        if each.question == id {
          each.must != if wanted { :be_no } else { :be_yes }
        }
      }
    }
    :menu(choices) => any choice in choices.keys() {
      every each in code.conditions {
        if each.question == id and each.must is :be_one_of(accepted) { accepted.has(choice) }
      }
    }
    :date | :date_if(_) => true  // A date that's early enough meets both kinds of condition.
  }
}

spec fn is_usable(code: Code, book: Rulebook) -> Bool {
  code.min_amount >= 0
    and every id in code.complaints { book.complaints.has(id) }
    and every condition in code.conditions {
      book.questions.get(condition.question) is some(question)
        and suits(condition.must, question.answer)
        and has_good_answer(code, condition.question, question.answer)
    }
}

spec fn all_read_differently(labels: [Text]) -> Bool {
  every j in 0..labels.size {
    every i in 0..j { as_read(labels[i]) != as_read(labels[j]) }
  }
}

spec fn has_clear_menus(book: Rulebook) -> Bool {
  all_read_differently(book.complaints.values() + ["Something else"])
    and every _, question in book.questions {
      if question.answer is :menu(choices) { all_read_differently(choices.values()) }
    }
}

spec fn is_sound(book: Rulebook) -> Bool {
  book.codes.size > 0
    and every code in book.codes { is_usable(code, book) }
    and all_read_differently(book.codes.map(code => code.code))
    and has_clear_menus(book)
    and all_read_differently(
      ["Transaction date", "Amount", "Merchant", "Complaint"]
        + book.questions.values().map(question => question.fact)
    )
}

// Nobody can see the spaces at a label's ends. They include those with no width.
fn as_read(label: Str) -> Text { unicode.trim_where(label, char => "{char}".is_blank()) }

// Unknown names are errors, since a misspelled one would otherwise drop a rule without a word.
pub fn parse(source: Str) -> Rulebook {
  claim if succeeds { is_sound(result) }
  claim if json.decode_strict<Rulebook>(source) returns written {
    if is_sound(written) { succeeds and identical(result, written) }
  }

  book = json.decode_strict<Rulebook>(source) catch e { fail InvalidFile { message: "{e}" } }
  if book.codes.is_empty() { fail InvalidFile { message: "it has no codes" } }
  if first_repeat(book.codes.map(code => code.code)) is some(name) {
    fail InvalidFile { message: "code {name}: it's listed twice" }
  }

  for code in book.codes {
    what = book.mistake_in(code) else continue
    fail InvalidFile { message: "code {code.code}: {what}" }
  }

  check_menu("complaints", book.complaint_menu())
  for id, question in book.questions {
    if question.answer is :menu(choices) { check_menu("\"{id}\"", choices.values()) }
  }

  names = fixed_names + book.questions.values().map(question => question.fact)
  if first_repeat(names) is some(name) {
    if fixed_names.has(name) {
      fail InvalidFile { message: "a question is named \"{name}\", like the report's own line" }
    }

    fail InvalidFile { message: "two questions are named \"{name}\" in the report" }
  }

  book
}

fn check_menu(name: Str, choices: [Text]) {
  claim succeeds == all_read_differently(choices)

  wording = first_repeat(choices) else return
  fail InvalidFile { message: "the menu of {name} has two choices worded \"{wording}\"" }
}

// The first label that reads the same as an earlier one.
fn first_repeat(labels: [Text]) -> Text? {
  claim (result is none) == all_read_differently(labels)

  var seen = Set<Text>()
  for label in labels {
    wording = as_read(label)
    if not seen.add(wording) { return wording }
  }

  none
}

fn Rulebook.mistake_in(self, code: Code) -> Text? {
  claim (result is none) == is_usable(code, self)

  for id in code.complaints {
    if not @complaints.has(id) { return "there's no complaint \"{id}\"" }
  }

  for condition in code.conditions {
    id = condition.question
    question = @questions.get(id) else return "there's no question \"{id}\""
    if not can_test(condition.must, question.answer) {
      return "the condition on \"{id}\" doesn't suit that kind of answer"
    }

    if condition.must is :be_one_of(accepted) and question.answer is :menu(choices) {
      for choice in accepted {
        if not choices.has(choice) { return "\"{id}\" has no choice \"{choice}\"" }
      }
    }

    if code.contradicts_itself(id, question.answer) {
      return "no answer to \"{id}\" meets all of its conditions"
    }
  }

  none
}

// Such a code could never be offered, so those who should get it would all be referred.
fn Code.contradicts_itself(self, id: Str, kind: AnswerKind) -> Bool {
  claim result == not has_good_answer(self, id, kind)

  match kind {
    :yes_no => @needs(id, :be_yes) and @needs(id, :be_no)
    :menu(choices) => choices.keys().all(choice => @rules_out(id, choice))
    :date | :date_if(_) => false
  }
}

fn Code.needs(self, id: Str, must: Requirement) -> Bool {
  @conditions.any(each => each.question == id and each.must == must)
}

fn Code.rules_out(self, id: Str, choice: Str) -> Bool {
  @conditions.any(
    each => each.question == id and each.must is :be_one_of(accepted) and not accepted.has(choice)
  )
}

fn can_test(requirement: Requirement, kind: AnswerKind) -> Bool {
  match requirement {
    :be_yes | :be_no => kind is :yes_no
    :be_one_of(_) => kind is :menu(_)
    :wait_full_days(_) | :be_before_transaction => kind is :date | :date_if(_)
  }
}

// The wording of the file's complaints, and then of a choice for any other.
pub fn Rulebook.complaint_menu(self) -> List<Text> { @complaints.values() + ["Something else"] }

// These three look up an id that came from the file, which `parse` has checked.
pub fn Rulebook.complaint(self, id: Str) -> Text {
  @complaints.get(id) else panic("the file has this complaint")
}

pub fn Rulebook.question(self, id: Str) -> read Question {
  @questions.get(id) else panic("the file has this question")
}

pub fn Question.choice(self, id: Str) -> Text {
  :menu(choices) = @answer else panic("this question is a menu")
  choices.get(id) else panic("the menu has this choice")
}
