// The course of one call.
import time { Date }
import zone { Zone }
import ./ask
import ./facts {
  Answer, Facts, Opening, Transaction, read_amount, read_date_answer, read_transaction_date,
}
import ./narrowing
import ./report { Known, Outcome, Reason, Referral }
import ./rulebook { Question, Rulebook }
import ./statement

// What has been taken down so far, which is reported even if the call is cut short.
type Interview {
  book: read Rulebook,
  zone: read Zone,
  began: Date,
  heard: Facts,  // This has every answer, even one that a correction has made needless.
  statement: Text = "",
}

type Action = finish | correct | polish | refer

// Holds the interview, and returns its outcome and the cardholder's statement.
pub fn conduct(book: Rulebook, zone: Zone) -> (Outcome, Text) {
  began = today_in(zone)
  var opening = Opening {}
  heard = open_call(book, zone, edit opening) catch ask.Ended {} {
    return (referral(:cut_short, :opening(opening), today_in(zone)), "")
  }

  var interview = Interview { book, zone, began, heard }
  outcome = interview.run() catch ask.Ended {} { interview.refer(:cut_short) }
  (outcome, interview.statement)
}

fn today_in(zone: Zone) -> Date { zone.to_local(Clock.now()).date }

fn referral(reason: Reason, known: Known, today: Date) -> Outcome {
  :referred(Referral { reason, known, today })
}

// Asks for the transaction and the complaint. `opening` has each fact as soon as it's given.
fn open_call(book: Rulebook, zone: Zone, edit opening: Opening) -> Facts {
  date = ask_date(zone)
  opening.date = date
  amount = ask_amount()
  opening.amount = amount
  merchant = ask_merchant()
  opening.merchant = merchant
  Facts { transaction: Transaction { date, amount, merchant }, complaint: ask_complaint(book) }
}

fn Interview.run(edit self) -> Outcome {
  _ = follow_up(@book, @zone, edit @heard)
  @statement = statement.take_down()

  loop {
    outcome = follow_up(@book, @zone, edit @heard)
    match review(@book, outcome) {
      // A deadline can pass, or a wait can end, while the menu is open.
      :finish => {
        if today_in(@zone) == outcome.today() { return outcome }
        ask.say("The date has changed, so the codes are being checked again.")
      }
      :correct => correct(@book, @zone, outcome.today(), edit @heard)
      :polish => @statement = statement.polish(@statement)
      :refer => return @refer(:by_interviewer(ask.words("Reason for the referral")))
    }
  }
}

// Ends the call where it stands. Whoever takes it over also gets the answers for a code whose
// deadline passed at midnight.
fn Interview.refer(self, reason: Reason) -> Outcome {
  today = today_in(@zone)
  referral(reason, :facts(narrowing.relevant_facts(@book.codes, @heard, [@began, today])), today)
}

// Asks questions until the outcome is settled. Each is chosen in the light of all that has been
// heard, and the outcome has just the answers that matter now.
fn follow_up(book: Rulebook, zone: Zone, edit heard: Facts) -> Outcome {
  loop {
    today = today_in(zone)
    :ask(id) =
      narrowing.next_step(book.codes, heard, today) else return conclude(book, heard, today)
    heard.answers[id] = ask_question(book.question(id))
  }
}

fn conclude(book: Rulebook, heard: Facts, today: Date) -> Outcome {
  facts = narrowing.relevant_facts(book.codes, heard, [today])
  match narrowing.next_step(book.codes, facts, today) {
    :offer(filing) => :filed(filing)
    :several_fit => referral(:several_fit, :facts(facts), today)
    :none_fits => referral(:none_fits, :facts(facts), today)
    :ask(_) => panic("the answers that were left out decide nothing")
  }
}

fn review(book: Rulebook, outcome: Outcome) -> Action {
  ask.say("")
  for line in report.verdict_lines(book, outcome) { ask.say(line) }

  finish: Text = match outcome {
    :filed(filing) => "Finish with code {filing.code.code}"
    :referred(_) => "Finish with this referral"
  }

  actions: [(Action, Text)] = [
    (:finish, finish),
    (:correct, "Review or correct the facts"),
    (:polish, "Polish the statement in your editor"),
    (:refer, "Refer for another reason"),
  ]

  actions[ask.menu("What next?", actions.map(action => action.1))].0
}

fn correct(book: Rulebook, zone: Zone, decided_on: Date, edit heard: Facts) {
  shown = narrowing.relevant_facts(book.codes, heard, [decided_on])
  lines = report.fact_lines(book, shown, today_in(zone))
  match ask.menu("Which is wrong?", ["Nothing, go back"] + lines) {
    0 => {}
    1 => heard.transaction.date = ask_date(zone)
    2 => heard.transaction.amount = ask_amount()
    3 => heard.transaction.merchant = ask_merchant()
    4 => heard.complaint = ask_complaint(book)
    position => {
      id = shown.answers.keys()[position - 5]
      heard.answers[id] = ask_question(book.question(id))
    }
  }
}

fn ask_date(zone: Zone) -> Date {
  hint = "Give a date such as {today_in(zone)}, which is today. It can't be later."
  ask.value("Transaction date (YYYY-MM-DD)", hint, typed => {
    read_transaction_date(typed, today_in(zone))
  })
}

fn ask_amount() -> rulebook.Money {
  ask.value("Amount", "Give an amount above zero, such as 1249.90.", read_amount)
}

fn ask_merchant() -> Text { ask.words("Merchant") }

fn ask_complaint(book: Rulebook) -> Text? {
  choices = book.complaints.values() + ["Something else"]
  book.complaints.keys().get(ask.menu("What does the cardholder say happened?", choices))
}

fn ask_question(question: Question) -> Answer {
  match question.answer {
    :yes_no => if ask.yes_or_no(question.ask) { :yes } else { :no }
    :menu(choices) => :choice(choices.keys()[ask.menu(question.ask, choices.values())])
    :date => ask_any_date(question.ask)
    :date_if(is_there_one) => if ask.yes_or_no(is_there_one) {
      ask_any_date(question.ask)
    } else {
      :no_date
    }
  }
}

fn ask_any_date(question: Str) -> Answer {
  hint = "Give a date such as 2027-03-01, or ? if the cardholder doesn't know it."
  ask.value("{question} (YYYY-MM-DD or ?)", hint, read_date_answer)
}
