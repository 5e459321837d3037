// The issuer's file of reason codes: its types, and the checks that it has to pass.
import json { Json }

pub type Money = Decimal(2)

// A window or a wait. The limit of a century keeps a deadline inside the calendar.
pub type Days = Int where 0 <= it <= 36_500

pub type Label = Text where not it.is_blank(), "can't be blank"

// Maps each choice's id to the words that the menu shows for it, in the menu's order.
pub type Choices = Map<Text, Label> where it.size > 0, "can't be empty"

pub type Ids = List<Text> where it.size > 0, "can't be empty"

pub type AnswerKind =
  | yes_no
  | menu(Choices)
  | date
  | date_if(Label)  // A date that there may not be. This yes-or-no question is asked first.

// `ask` is what the interviewer sees, and `fact` is what the report calls the answer.
pub data Question { ask: Label, fact: Label, answer: AnswerKind }

pub type Requirement =
  | be_yes
  | be_no
  | be_one_of(Ids)
  | wait_full_days(Days)
  | be_before_transaction

pub data Condition { question: Text, must: Requirement }

pub data Code {
  code: Label,
  title: Label,
  complaints: Ids,
  window_days: Days,
  min_amount: Money = 0,
  conditions: List<Condition>,
}

pub data Rulebook { complaints: Choices, questions: Map<Text, Question>, codes: List<Code> }

pub Rulebook is Json

pub data InvalidFile { message: Text }

// Unknown names are errors, since a misspelled one would otherwise drop a rule without a word.
pub fn parse(source: Str) -> Rulebook {
  book = json.decode_strict<Rulebook>(source) catch e { fail InvalidFile { message: "{e}" } }

  var seen = Set<Text>()
  for code in book.codes {
    mistake = if seen.add(code.code) { book.mistake_in(code) } else { "it's listed twice" }
    if mistake is some(what) { fail InvalidFile { message: "code {code.code}: {what}" } }
  }

  book
}

fn Rulebook.mistake_in(self, code: Code) -> Text? {
  for id in code.complaints {
    if not @complaints.has(id) { return "there's no complaint \"{id}\"" }
  }

  for condition in code.conditions {
    id = condition.question
    question = @questions.get(id) else return "there's no question \"{id}\""
    if not can_test(condition.must, question.answer) {
      return "the condition on \"{id}\" doesn't suit that kind of answer"
    }

    if condition.must is :be_one_of(accepted) and question.answer is :menu(choices) {
      for choice in accepted {
        if not choices.has(choice) { return "\"{id}\" has no choice \"{choice}\"" }
      }
    }
  }

  none
}

fn can_test(requirement: Requirement, kind: AnswerKind) -> Bool {
  match requirement {
    :be_yes | :be_no => kind is :yes_no
    :be_one_of(_) => kind is :menu(_)
    :wait_full_days(_) | :be_before_transaction => kind is :date | :date_if(_)
  }
}

// These three look up an id that came from the file, which `parse` has checked.
pub fn Rulebook.complaint(self, id: Str) -> Text {
  @complaints.get(id) else panic("the file has this complaint")
}

pub fn Rulebook.question(self, id: Str) -> read Question {
  @questions.get(id) else panic("the file has this question")
}

pub fn Question.choice(self, id: Str) -> Text {
  :menu(choices) = @answer else panic("this question is a menu")
  choices.get(id) else panic("the menu has this choice")
}
