// The course of one call.
import time { Date }
import zone { Zone }
import ./ask
import ./cases { Recalled }
import ./facts {
  Answer, Fact, Facts, Opening, Transaction, read_amount, read_date_answer, read_transaction_date,
}
import ./eligibility { could_skip_a_wait, is_possible, needs_query, qualifies }
import ./narrowing { depends_on, is_excerpt, is_only_fit, stands_in_for }
import ./report { Known, Outcome, Reason, Referral }
import ./rulebook { Code, Rulebook }
import ./statement

// What has been taken down so far, which is reported even if the call is cut short.
type Interview {
  book: read Rulebook,
  zone: read Zone,
  began: Date,
  heard: Facts,  // This has every answer, even one that a correction has made needless.
  statement: Text = "",
}

// How a call ended. A call back is confirmed once the interviewer has said that the kept facts are
// true. A new call has no kept facts, so it's confirmed from the start.
pub data Call { outcome: Outcome, statement: Text, is_confirmed: Bool }

// The choices at "What next?", and at "Which is wrong?".
type Action = finish | correct | polish | refer
type Correction = go_back | fact(Fact) | refer

// How going over a case's facts ended.
type Confirmation = confirmed | referred(why: Text)

// How far a call back has come, which decides what's made of it if the line drops.
type Stage = without_complaint | before_yes | after_yes

const refer_choice = "Refer for another reason"

spec fn two_qualify(codes: [Code], facts: Facts, today: Date) -> Bool {
  any j in 0..codes.size {
    qualifies(codes[j], facts, today) and any i in 0..j { qualifies(codes[i], facts, today) }
  }
}

// The verdict is the right one for the facts that the outcome lists, on the day that it gives.
spec fn is_justified(outcome: Outcome, codes: [Code]) -> Bool {
  match outcome {
    :filed(filing) => any i in 0..codes.size {
      codes[i] == filing.code and is_only_fit(codes, i, filing.facts, filing.today)
    }
    :referred(Referral { reason, known, today }) => match reason {
      :none_fits => known is :facts(facts)
        and every code in codes { not is_possible(code, facts, today) }
      :several_fit => known is :facts(facts) and two_qualify(codes, facts, today)
      :by_interviewer(_) | :cut_short => true
    }
  }
}

spec fn lists_only(outcome: Outcome, heard: Facts) -> Bool {
  outcome.known() is :facts(listed) and is_excerpt(listed, heard)
}

spec fn lists_enough(outcome: Outcome, heard: Facts, codes: [Code]) -> Bool {
  outcome.known() is :facts(listed) and stands_in_for(listed, heard, codes, outcome.today())
}

// Each fact is what was answered the last time that it was asked for.
spec fn is_as_last_given(facts: Facts) -> Bool {
  last ask_date returned facts.transaction.date
    and last ask_amount returned facts.transaction.amount
    and last ask_merchant returned facts.transaction.merchant
    and last ask_complaint returned facts.complaint
    and every id, answer in facts.answers { last ask_question(_, id) returned answer }
}

// The same, for a part of the call that starts with `earlier`, and needn't ask for everything.
spec fn is_updated(facts: Facts, earlier: Facts) -> Bool {
  now = facts.transaction
  was = earlier.transaction
  (last ask_date returned now.date or (ask_date never called and now.date == was.date))
    and (last ask_amount returned now.amount
      or (ask_amount never called and now.amount == was.amount))
    and (last ask_merchant returned now.merchant
      or (ask_merchant never called and now.merchant == was.merchant))
    and (last ask_complaint returned facts.complaint
      or (ask_complaint never called and facts.complaint == earlier.complaint))
    and every id, answer in facts.answers {
      last ask_question(_, id) returned answer
        or (ask_question(_, id) never called and earlier.answers.get(id) == answer)
    }
}

// No answer is forgotten, so no question can seem new a second time.
spec fn keeps_answers(facts: Facts, earlier: Facts) -> Bool {
  every id, _ in earlier.answers { facts.answers.has(id) }
    and every ask_question(_, id) returned _ { facts.answers.has(id) }
}

// However long an answer took, the date has been read since.
spec fn is_date_read_last() -> Bool {
  after ask.menu returned _ { today_in returned _ }
    and after ask.words returned _ { today_in returned _ }
    and after ask_question returned _ { today_in returned _ }
}

// If the answer is a date that could skip a wait, the interviewer has said that it's right.
spec fn is_safe_to_take(answer: Answer, id: Str, codes: [Code], heard: Facts) -> Bool {
  if answer is :date(date) {
    last today_in returned today
      and (not could_skip_a_wait(date, id, codes, heard, today)
        or last query_date(date, heard.transaction.date) returned true)
  }
}

spec fn is_safely_changed(facts: Facts, earlier: Facts, codes: [Code]) -> Bool {
  every id, answer in facts.answers {
    earlier.answers.get(id) == answer or is_safe_to_take(answer, id, codes, earlier)
  }
}

// Holds a new call's interview.
pub fn conduct(book: Rulebook, zone: Zone) -> Call {
  claim is_justified(result.outcome, book.codes)
  claim last today_in returned day and day == result.outcome.today()
  claim is_date_read_last()
  claim if not result.outcome.is_cut_short() {
    result.outcome.known() is :facts(listed) and is_as_last_given(listed)
  }

  // No call is finished without a statement, whatever the editor did with it.
  claim result.outcome.is_cut_short() or not result.statement.is_blank()

  // These are the only ways to a follow-up question, and each has its own rule.
  claim never uses ask_question except [ask_follow_up, correct]

  began = today_in(zone)
  var opening = Opening {}
  heard = open_call(book, zone, edit opening) catch ask.Ended {} {
    outcome = referral(:cut_short, :opening(opening), today_in(zone))
    return Call { outcome, statement: "", is_confirmed: true }
  }

  var interview = Interview { book, zone, began, heard }
  outcome = interview.run() catch ask.Ended {} { interview.refer(:cut_short) }
  Call { outcome, statement: interview.statement, is_confirmed: true }
}

// Takes up a kept case where its last call left off.
pub fn resume(book: Rulebook, zone: Zone, kept: Recalled) -> Call {
  claim is_justified(result.outcome, book.codes)
  claim last today_in returned day and day == result.outcome.today()
  claim is_date_read_last()
  claim if not result.outcome.is_cut_short() {
    result.outcome.known() is :facts(listed) and is_updated(listed, kept.facts)
  }

  claim result.outcome.is_cut_short() or not result.statement.is_blank()
  claim never uses ask_question except [ask_follow_up, correct]
  claim before ask_follow_up(_, _, id, _, _) { not kept.facts.answers.has(id) }

  // Until the yes, nothing new is asked about, and the call can't end with a verdict.
  claim if result.is_confirmed { last is_still_true returned true }
  claim before follow_up(_, _, _) { last is_still_true returned true }
  claim result.is_confirmed
    or (result.outcome is :referred(referral)
      and referral.reason is :cut_short | :by_interviewer(_))

  var interview = Interview {
    book,
    zone,
    began: today_in(zone),
    heard: kept.facts,
    statement: kept.statement,
  }

  say_what_is_dropped(kept)
  var stage: Stage = if kept.dropped_complaint is none { :before_yes } else { :without_complaint }
  outcome = interview.call_back(edit stage) catch ask.Ended {} {
    if stage is :without_complaint {
      Transaction { date, amount, merchant } = kept.facts.transaction
      referral(:cut_short, :opening(Opening { date, amount, merchant }), today_in(zone))
    } else {
      interview.refer(:cut_short)
    }
  }

  Call { outcome, statement: interview.statement, is_confirmed: stage is :after_yes }
}

// Goes on from this stage to the end of the call, and keeps `stage` up to date.
fn Interview.call_back(edit self, edit stage: Stage) -> Outcome {
  if stage is :without_complaint {
    @heard.complaint = ask_complaint(@book)
    stage = :before_yes
  }

  match @confirm() {
    :referred(why) => @refer(:by_interviewer(why))
    :confirmed => {
      stage = :after_yes
      @run()
    }
  }
}

fn say_what_is_dropped(kept: Recalled) {
  why = "is dropped, since the codes file no longer has it as it was asked."
  if kept.dropped_complaint is some(wording) { ask.say("The complaint \"{wording}\" {why}") }
  for fact in kept.dropped_answers { ask.say("The answer for \"{fact}\" {why}") }
}

// Goes over the facts until the interviewer says that they're all true, or refers the call.
fn Interview.confirm(edit self) -> Confirmation {
  claim @book.codes == (old @book).codes
  claim if succeeds {
    is_updated(@heard, old @heard) and keeps_answers(@heard, old @heard)
  }

  claim if succeeds {
    match result {
      :confirmed => last is_still_true returned true
      :referred(_) => not @statement.is_blank()
    }
  }

  loop {
    invariant is_updated(@heard, old @heard) and keeps_answers(@heard, old @heard)

    if is_still_true(@book, @zone, @heard, @statement) { return :confirmed }

    // Any of them may matter on the day, so the menu has all that were shown.
    match ask_which_is_wrong(corrections(@book, @zone, @heard) + [(:refer, refer_choice)]) {
      :go_back => {}
      :fact(fact) => correct(@book, @zone, fact, edit @heard)
      :refer => {
        why = ask_for_reason()
        @take_missing_statement()
        return :referred(why)
      }
    }
  }
}

fn is_still_true(book: Rulebook, zone: Zone, heard: Facts, statement: Str) -> Bool {
  claim if succeeds and result { last ask.yes_or_no returned true }

  for line in report.account_lines(book, :facts(heard), statement, today_in(zone)) { ask.say(line) }
  ask.say("")
  if not ask.yes_or_no("Is all of this still true?") { return false }

  // The desk that kept the case may be a day ahead of this one. A new call would refuse its date.
  if heard.transaction.date <= today_in(zone) { return true }
  ask.say("The transaction date can't be later than today.")
  false
}

fn Interview.take_missing_statement(edit self) {
  if @statement.is_blank() { @statement = statement.take_down() }
}

fn ask_for_reason() -> Text { ask.words("Reason for the referral") }

pub fn today_in(zone: Zone) -> Date { zone.to_local(Clock.now()).date }

fn referral(reason: Reason, known: Known, today: Date) -> Outcome {
  :referred(Referral { reason, known, today })
}

// Asks for the transaction and the complaint. `opening` has each fact as soon as it's given.
fn open_call(book: Rulebook, zone: Zone, edit opening: Opening) -> Facts {
  claim if succeeds { is_as_last_given(result) and result.answers.is_empty() }

  date = ask_date(zone)
  opening.date = date
  amount = ask_amount()
  opening.amount = amount
  merchant = ask_merchant()
  opening.merchant = merchant
  Facts { transaction: Transaction { date, amount, merchant }, complaint: ask_complaint(book) }
}

fn Interview.run(edit self) -> Outcome {
  claim @book.codes == (old @book).codes
  claim if succeeds {
    is_justified(result, @book.codes) and lists_only(result, @heard)
  }

  claim if succeeds { lists_enough(result, @heard, @book.codes) }
  claim if succeeds { is_updated(@heard, old @heard) }
  claim if succeeds { not @statement.is_blank() }
  claim if succeeds {
    last today_in returned result.today() and is_date_read_last()
  }

  _ = follow_up(@book, @zone, edit @heard)
  @take_missing_statement()

  loop {
    invariant is_updated(@heard, old @heard)
    invariant keeps_answers(@heard, old @heard)  // So no question is asked twice.
    invariant not @statement.is_blank()

    outcome = follow_up(@book, @zone, edit @heard)
    prove is_updated(@heard, old @heard)  // Without this step, the proof takes a minute.
    match review(@book, outcome) {
      // A deadline can pass, or a wait can end, while the menu is open.
      :finish => {
        if today_in(@zone) == outcome.today() { return outcome }
        ask.say("The date has changed, so the codes are being checked again.")
      }
      :correct => {
        shown = narrowing.relevant_facts(@book.codes, @heard, [outcome.today()])
        if ask_which_is_wrong(corrections(@book, @zone, shown)) is :fact(fact) {
          correct(@book, @zone, fact, edit @heard)
        }
      }
      :polish => @statement = statement.polish(@statement)
      :refer => return @refer(:by_interviewer(ask_for_reason()))
    }
  }
}

// Ends the call where it stands. Whoever takes it over also gets the answers for a code whose
// deadline passed at midnight.
fn Interview.refer(self, reason: Reason) -> Outcome {
  claim result is :referred(referral) and referral.reason == reason and lists_only(result, @heard)
  claim lists_enough(result, @heard, @book.codes)
  claim last today_in returned result.today()

  today = today_in(@zone)
  referral(reason, :facts(narrowing.relevant_facts(@book.codes, @heard, [@began, today])), today)
}

// Asks questions until the outcome is settled. Each is chosen in the light of all that has been
// heard, and the outcome has just the answers that matter now.
fn follow_up(book: Rulebook, zone: Zone, edit heard: Facts) -> Outcome {
  claim if succeeds {
    is_justified(result, book.codes) and lists_only(result, heard)
  }

  claim if succeeds { lists_enough(result, heard, book.codes) }
  claim if succeeds { is_updated(heard, old heard) }
  claim keeps_answers(heard, old heard)

  loop {
    invariant is_updated(heard, old heard) and keeps_answers(heard, old heard)

    today = today_in(zone)
    :ask(id) =
      narrowing.next_step(book.codes, heard, today) else return conclude(book, heard, today)
    ask_follow_up(book, zone, id, today, edit heard)
  }
}

// The question has to be new, and to matter to a code that nothing heard so far rules out.
fn ask_follow_up(book: Rulebook, zone: Zone, id: Str, today: Date, edit heard: Facts) {
  proved require not heard.answers.has(id)
  proved require any code in book.codes { is_possible(code, heard, today) and depends_on(code, id) }
  claim if succeeds { is_safely_changed(heard, old heard, book.codes) }
  claim if fails { heard == old heard }

  heard.answers[id] = ask_question(book, id, zone, heard)
}

fn conclude(book: Rulebook, heard: Facts, today: Date) -> Outcome {
  proved require two_qualify(book.codes, heard, today) or every code in book.codes {
    if is_possible(code, heard, today) { qualifies(code, heard, today) }
  }

  claim is_justified(result, book.codes) and lists_only(result, heard) and result.today() == today
  claim lists_enough(result, heard, book.codes)

  facts = narrowing.relevant_facts(book.codes, heard, [today])
  match narrowing.next_step(book.codes, facts, today) {
    :offer(filing) => :filed(filing)
    :several_fit => referral(:several_fit, :facts(facts), today)
    :none_fits => referral(:none_fits, :facts(facts), today)
    :ask(_) => {
      prove false  // So a call can't end here, with neither a code nor a referral.
      panic("the answers that were left out decide nothing")
    }
  }
}

fn review(book: Rulebook, outcome: Outcome) -> Action {
  ask.say("")
  for line in report.verdict_lines(book, outcome) { ask.say(line) }

  finish: Text = match outcome {
    :filed(filing) => "Finish with code {filing.code.code}"
    :referred(_) => "Finish with this referral"
  }

  actions: [(Action, Text)] = [
    (:finish, finish),
    (:correct, "Review or correct the facts"),
    (:polish, "Polish the statement in your editor"),
    (:refer, refer_choice),
  ]

  ask.pick("What next?", actions)
}

fn corrections(book: Rulebook, zone: Zone, shown: Facts) -> List<(Correction, Text)> {
  var choices: List<(Correction, Text)> = [(:go_back, "Nothing, go back")]
  for line in take report.fact_lines(book, shown, today_in(zone)) {
    choices.push((:fact(line.fact), line.text))
  }

  choices
}

fn ask_which_is_wrong(choices: [(Correction, Text)]) -> Correction {
  ask.pick("Which is wrong?", choices)
}

// Asks for the fact again.
fn correct(book: Rulebook, zone: Zone, fact: Fact, edit heard: Facts) {
  claim if succeeds { is_updated(heard, old heard) }
  claim keeps_answers(heard, old heard)
  claim if succeeds { is_safely_changed(heard, old heard, book.codes) }
  claim if fails { heard == old heard }

  match fact {
    :date => heard.transaction.date = ask_date(zone)
    :amount => heard.transaction.amount = ask_amount()
    :merchant => heard.transaction.merchant = ask_merchant()
    :complaint => heard.complaint = ask_complaint(book)
    :answer(id) => heard.answers[id] = ask_question(book, id, zone, heard)
  }
}

fn ask_date(zone: Zone) -> Date {
  hint = "Give a date such as {today_in(zone)}, which is today. It can't be later."
  ask.value("Transaction date (YYYY-MM-DD)", hint, typed => {
    read_transaction_date(typed, today_in(zone))
  })
}

fn ask_amount() -> rulebook.Money {
  ask.value("Amount", "Give an amount above zero, such as 1249.90.", read_amount)
}

fn ask_merchant() -> Text { ask.words("Merchant") }

fn ask_complaint(book: Rulebook) -> Text? {
  choices = book.complaint_menu()
  book.complaints.keys().get(ask.menu("What does the cardholder say happened?", choices))
}

fn ask_question(book: Rulebook, id: Str, zone: Zone, heard: Facts) -> Answer {
  question = book.question(id)
  match question.answer {
    :yes_no => if ask.yes_or_no(question.ask) { :yes } else { :no }
    :menu(choices) => :choice(choices.keys()[ask.menu(question.ask, choices.values())])
    :date => ask_any_date(book, id, zone, heard)
    :date_if(is_there_one) => if ask.yes_or_no(is_there_one) {
      ask_any_date(book, id, zone, heard)
    } else {
      :no_date
    }
  }
}

fn ask_any_date(book: Rulebook, id: Str, zone: Zone, heard: Facts) -> Answer {
  claim if succeeds { is_safe_to_take(result, id, book.codes, heard) }
  claim before query_date(date, _) {
    last today_in returned today and could_skip_a_wait(date, id, book.codes, heard, today)
  }

  hint = "Give a date such as 2027-03-01, or ? if the cardholder doesn't know it."
  loop {
    answer = ask.value("{book.question(id).ask} (YYYY-MM-DD or ?)", hint, read_date_answer)
    :date(date) = answer else return answer

    // Midnight may have passed while the date was typed, and brought a code back.
    if not needs_query(date, id, book.codes, heard, today_in(zone)) { return answer }
    if query_date(date, heard.transaction.date) { return answer }
  }
}

// Returns true if the interviewer says that the date is right.
fn query_date(date: Date, charged: Date) -> Bool {
  claim if succeeds { last ask.yes_or_no returned result }

  distance = time.days_between(date, charged).with_noun("day", "days")
  ask.yes_or_no("That is {distance} before the transaction. Is it right?")
}
