// The course of one call.
import time { Date }
import zone { Zone }
import ./ask
import ./facts { Answer, Facts, Transaction, read_amount, read_transaction_date }
import ./narrowing
import ./report { Outcome, Referral }
import ./rulebook { Question, Rulebook }

// What has been taken down so far, which is reported even if the call is cut short.
type Interview { book: read Rulebook, zone: read Zone, facts: Facts? = none, statement: Text = "" }

// Holds the interview, and returns its outcome and the cardholder's statement.
pub fn conduct(book: Rulebook, zone: Zone) -> (Outcome, Text) {
  var interview = Interview { book, zone }
  outcome = interview.run() catch ask.Ended {} {
    Outcome.referred(Referral { reason: :cut_short, facts: interview.facts, today: today_in(zone) })
  }

  (outcome, interview.statement)
}

fn today_in(zone: Zone) -> Date { zone.to_local(Clock.now()).date }

fn Interview.run(edit self) -> Outcome {
  transaction = Transaction {
    date: ask_date(@zone),
    amount: ask_amount(),
    merchant: ask_merchant(),
  }

  @facts = Facts { transaction, complaint: none }
  edit facts = @facts else panic("they were just set")
  facts.complaint = ask_complaint(@book)
  outcome = follow_up(@book, edit facts, today_in(@zone))
  @statement = ask.words("Cardholder's statement")
  outcome
}

// Asks questions until the outcome is settled.
fn follow_up(book: Rulebook, edit facts: Facts, today: Date) -> Outcome {
  loop {
    match narrowing.next_step(book.codes, facts, today) {
      :ask(id) => facts.answers[id] = ask_question(book.question(id))
      :offer(filing) => return :filed(filing)
      :several_fit => return :referred(Referral { reason: :several_fit, facts, today })
      :none_fits => return :referred(Referral { reason: :none_fits, facts, today })
    }
  }
}

fn ask_date(zone: Zone) -> Date {
  hint = "Give a date such as {today_in(zone)}, which is today. It can't be later."
  ask.value("Transaction date (YYYY-MM-DD)", hint, typed => {
    read_transaction_date(typed, today_in(zone))
  })
}

fn ask_amount() -> rulebook.Money {
  ask.value("Amount", "Give an amount above zero, such as 1249.90.", read_amount)
}

fn ask_merchant() -> Text { ask.words("Merchant") }

fn ask_complaint(book: Rulebook) -> Text? {
  choices = book.complaints.values() + ["Something else"]
  book.complaints.keys().get(ask.menu("What does the cardholder say happened?", choices))
}

fn ask_question(question: Question) -> Answer {
  match question.answer {
    :yes_no => if ask.yes_or_no(question.ask) { :yes } else { :no }
    :menu(choices) => :choice(choices.keys()[ask.menu(question.ask, choices.values())])
    :date => ask_any_date(question.ask)
    :date_if(is_there_one) => if ask.yes_or_no(is_there_one) {
      ask_any_date(question.ask)
    } else {
      :no_date
    }
  }
}

fn ask_any_date(question: Str) -> Answer {
  :date(ask.value("{question} (YYYY-MM-DD)", "Give a date such as 2027-03-01.", typed => {
    Date.parse(typed)
  }))
}
