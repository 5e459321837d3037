// An interviewer who answers whatever the running program asks, at random. The player remembers
// what was typed last for each fact, and has the model judge every question and the report.
import random { Rng }
import server/scenarios { HostProcess, move_clock, run_command, start_command, wait }
import ./main { go_to }
import ./model { Color, Complaint, ModelCode, Said, Story, Topic, date, pick }

pub type Ending = code | no_code | several | referred | cut_short

pub data Played { ending: Ending, corrections: Int, days: Int }

// The last question on the screen. `above` has the lines since the previous answer.
data Prompt { above: List<Text>, question: Text, choices: List<Text> }

const no_statement = "(none taken)"

type Player {
  rng: Rng,
  codes: List<ModelCode>,
  desk: HostProcess,
  seen: Size = 0,  // How much of standard error has been read.
  story: Story = Story {},
  opening: Map<Text, Text> = Map(),  // The merchant and the like, by their names in the report.
  statement: Text = no_statement,
  corrections: Int = 0,
  began: Int = 0,
  has_cases: Bool = false,
  is_resumed: Bool = false,
  is_confirmed: Bool = false,
}

// What a case has to hold: the facts that its last report listed, and the statement.
data Kept { story: Story, opening: Map<Text, Text>, statement: Text, closed_on: Int? }

data HungUp {}

// Plays one call, on a codes file named "drawn" that has these codes.
pub fn play(codes: [ModelCode], seed: u64) -> Played {
  go_to("{date(0)}")
  var player = Player { rng: random.new(seed), codes, desk: start_command("drawn") }
  ending = player.hold_call() catch HungUp {} { Ending.cut_short }

  _ = player.check_ending(ending)
  Played { ending, corrections: player.corrections, days: player.story.today + 1 }
}

// Plays a call that's kept in a new folder, and calls back while its case is open, each time with
// the next of these codes files. Then it purges the case. Returns how the resumed calls ended.
pub fn play_case(files: [List<ModelCode>], seed: u64) -> List<Ending> {
  go_to("{date(0)}")
  command = "drawn --cases cases-{seed}"
  scenarios.write_file("drawn", model.codes_file(files[0]))
  var player = Player {
    rng: random.new(seed),
    codes: files[0],
    desk: start_command(command),
    has_cases: true,
  }

  first_ending = player.hold_call() catch HungUp {} { Ending.cut_short }
  var kept = player.check_ending(first_ending) else return []

  var endings = List<Ending>()
  for codes in files[1..] {
    today = player.story.today + player.rng.below(3)
    go_to("{date(today)}")
    scenarios.write_file("drawn", model.codes_file(codes))
    kept.story.today = today
    expect run_command("{command} --list") == scenarios.CommandResult { stdout: kept.list(codes) }

    player = Player {
      rng: player.rng,
      codes,
      desk: start_command("{command} --resume 1"),
      story: kept.story,
      opening: kept.opening,
      statement: kept.statement,
      began: today,
      has_cases: true,
      is_resumed: true,
    }

    if kept.closed_on is not none {
      expect player.desk.wait_for_exit(1m) == 2 and player.desk.stderr().contains("is closed")
      break
    }

    ending = player.call_back() catch HungUp {} { Ending.cut_short }
    replaced = player.check_ending(ending) else panic("the case has a complaint")
    if ending != :cut_short or player.is_confirmed { kept = replaced }
    endings.push(ending)
  }

  kept.check_purges(command, player.codes)
  endings
}

// Purges each day with that day's date, until the case is gone. It's listed right throughout.
fn Kept.check_purges(edit self, command: Str, codes: [ModelCode]) {
  loop {
    @story.today += 1
    today = date(@story.today)
    go_to("{today}")
    is_old = model.last_day_kept(codes, @story, @closed_on) < @story.today
    expect run_command("{command} --purge {today}")
      == scenarios.CommandResult { stdout: if is_old { "Removed case 1\n" } else { "" } }
    expect run_command("{command} --list") == scenarios.CommandResult { stdout: @list(codes) }
    if is_old { return }
  }
}

fn Kept.list(self, codes: [ModelCode]) -> Text {
  if @closed_on is not none { return "" }
  state = model.waiting(codes, @story) else return ""
  "1 {state}: {@story.amount}.00 {@opening.get("Merchant") else panic("it was given")}\n"
}

// Returns what's kept of the call, or none if its complaint wasn't chosen.
fn Player.check_ending(self, ending: Ending) -> Kept? {
  expect @desk.wait_for_exit(1m) == if ending == :cut_short { 1 } else { 0 }
  story = @check_report(ending)
  if not @opening.has("Complaint") { return none }

  is_covered = @codes.any(code => code.covers(story))
  is_open = ending == :cut_short or (ending == :no_code and is_covered)
  closed_on: Int? = if is_open { none } else { @story.today }
  Kept { story, opening: @opening, statement: @statement, closed_on }
}

fn Player.next_prompt(edit self) -> Prompt {
  wait(1s)
  var lines = @desk.stderr()[@seen..].lines().map(line => "{line}")
  @seen = @desk.stderr().size

  var choices = List<Text>()
  if lines.last() == "Number:" {
    _ = lines.pop()
    while lines.last() is some(line) and line.starts_with("  ") {
      choices.insert(0, line.cut_text(". ").1 else panic("a choice has a number"))
      _ = lines.pop()
    }
  }

  question = lines.pop() else ""
  Prompt { above: lines, question, choices }
}

// Before any answer, midnight may pass or the line may drop.
fn Player.type_line(edit self, line: Str) {
  if @rng.below(10) == 0 {
    move_clock(24h)
    @story.today += 1
  }

  if @rng.below(80) == 0 {
    @desk.close_input()
    fail HungUp {}
  }

  @desk.type_text("{line}\n")
}

fn Player.choose(edit self, prompt: Prompt, choice: Str) {
  position =
    prompt.choices.find_where(each => each.starts_with(choice)) else panic("the menu has {choice}")
  @type_line("{position + 1}")
}

fn Player.hold_call(edit self) -> Ending {
  for fact in ["Transaction date", "Amount", "Merchant", "Complaint"] {
    @answer(fact, @next_prompt())
  }

  @go_on()
}

fn Player.call_back(edit self) -> Ending {
  loop {
    prompt = @next_prompt()
    expect prompt.question == "Is all of this still true? [y/n]"
    shown = prompt.above.filter_map(line => line.strip_prefix("  ")).map(line => "{line}")
    expect shown.last() == @statement
    expect @check_facts(shown[..shown.size - 1]).said == @story.said

    if @rng.below(3) > 0 {
      @type_line("y")
      @is_confirmed = true
      return @go_on()
    }

    @type_line("n")
    menu = @next_prompt()
    expect menu.choices.last() == "Refer for another reason"
    if @rng.below(8) == 0 {
      @refer(menu)
      if @statement == no_statement { @take_statement(@next_prompt()) }
      return :referred
    }

    facts = Prompt { ..menu, choices: menu.choices[..menu.choices.size - 1] }
    expect facts.choices.size == shown.size
    @correct(facts)
  }
}

fn Player.refer(edit self, menu: Prompt) {
  @choose(menu, "Refer")
  expect @next_prompt().question == "Reason for the referral:"
  @type_line("Odd")
}

// Plays the rest of a call, from its follow-ups on.
fn Player.go_on(edit self) -> Ending {
  if @statement == no_statement { @take_statement(@follow_up()) }

  for _ in 0..100 {
    menu = @follow_up()
    expect menu.question == "What next?"
    shown = menu.above.filter(line => line != "" and not line.starts_with("The date has changed"))
    ending = @settled_ending()
    @check_verdict(shown, ending)

    shown_on = @story.today
    match @rng.below(12) {
      0 => {
        @refer(menu)
        return :referred
      }
      1 => {
        @choose(menu, "Polish")
        expect @next_prompt().question == "Type the statement again here? [y/n]"
        @type_line("y")
        @take_statement(@next_prompt())
      }
      2..=4 => {
        @choose(menu, "Finish")
        if @story.today == shown_on { return ending }
      }
      else => {
        @choose(menu, "Review")
        @correct(@next_prompt())
      }
    }
  }

  panic("one turn in three ends the call")
}

fn Player.take_statement(edit self, prompt: Prompt) {
  expect prompt.question == "Cardholder's statement:"
  statement = "Statement {@rng.below(1000)}"
  @type_line(statement)
  @statement = statement
}

// Answers the follow-ups, each of which has to be new and to matter. Returns the prompt after them.
fn Player.follow_up(edit self) -> Prompt {
  loop {
    prompt = @next_prompt()
    topic =
      Topic.all.first_where(topic => prompt.question == question_for(topic.name)) else return prompt
    expect not @story.said.has(topic)
    expect @codes.any(code => code.remains(@story) and code.asks_about(topic))
    @answer(topic.name, prompt)
  }
}

fn Player.correct(edit self, menu: Prompt) {
  expect menu.question == "Which is wrong?" and menu.choices[0] == "Nothing, go back"
  _ = @check_facts(menu.choices[1..])

  choice = pick(edit @rng, menu.choices)
  @choose(menu, choice)
  (fact, some(_)) = choice.cut(':') else return
  @answer(fact, @next_prompt())
  @corrections += 1
}

table question_for(fact: Str) -> Str {
  "Transaction date" => "Transaction date (YYYY-MM-DD):"
  "Amount"           => "Amount:"
  "Merchant"         => "Merchant:"
  "Complaint"        => "What does the cardholder say happened?"
  "receipt"          => "Ask receipt [y/n]"
  "contacted"        => "Ask contacted [y/n]"
  "color"            => "Ask color"
  "sent"             => "Ask sent (YYYY-MM-DD or ?):"
  "promised"         => "Any promise? [y/n]"
  else               => "(no such fact)"
}

// A fact is only remembered once all of it has been typed.
fn Player.answer(edit self, fact: Str, prompt: Prompt) {
  expect prompt.question == question_for(fact)
  if Topic.from_name(fact) is some(topic) {
    said = @say_something(topic, prompt)
    @story.said[topic] = said
    return
  }

  words: Text = match fact {
    "Transaction date" => {
      charged = @story.today - @rng.below(4)
      @type_line("{date(charged)}")
      @story.charged = charged
      ""
    }
    "Amount" => {
      amount = 1 + @rng.below(3)
      @type_line("{amount}")
      @story.amount = amount
      "{amount}.00"
    }
    "Merchant" => {
      merchant = "Shop {@rng.below(1000)}"
      @type_line(merchant)
      merchant
    }
    else => {
      complaint: Complaint? = if @rng.below(10) > 0 { pick(edit @rng, Complaint.all) } else { none }
      wording = complaint.map(listed => "It's {listed.name}")
      @choose(prompt, wording else "Something else")
      @story.complaint = complaint
      wording else "(none listed)"
    }
  }

  @opening[fact] = words
}

fn Player.say_something(edit self, topic: Topic, prompt: Prompt) -> Said {
  is_yes = @rng.below(4) > 0
  match topic {
    :receipt | :contacted => {
      @type_line(if is_yes { "y" } else { "n" })
      if is_yes { :yes } else { :no }
    }
    :color => {
      color = pick(edit @rng, Color.all)
      @choose(prompt, color.name.upper_ascii())
      :color(color)
    }
    :sent => @say_a_date(topic)
    :promised => {
      @type_line(if is_yes { "y" } else { "n" })
      if not is_yes { return :no_day }
      expect @next_prompt().question == "Ask promised (YYYY-MM-DD or ?):"
      @say_a_date(topic)
    }
  }
}

// A query that the model doesn't call for would fail the check on the next prompt.
fn Player.say_a_date(edit self, topic: Topic) -> Said {
  loop {
    if @rng.below(10) == 0 {
      @type_line("?")
      return :forgotten
    }

    day = @story.today + 1 - @rng.below(7)
    @type_line("{date(day)}")
    query = model.query(@codes, @story, topic, day) else return :day(day)
    expect @next_prompt().question == "{query} [y/n]"

    is_right = @rng.below(3) > 0
    @type_line(if is_right { "y" } else { "n" })
    if is_right { return :day(day) }
    expect @next_prompt().question == "Ask {topic.name} (YYYY-MM-DD or ?):"
  }
}

// Once the questions stop, nothing may be left open, unless two codes qualify already.
fn Player.settled_ending(self) -> Ending {
  qualifying = @codes.count(code => code.qualifies(@story))
  if qualifying > 1 { return :several }
  expect @codes.count(code => code.remains(@story)) == qualifying
  if qualifying == 1 { :code } else { :no_code }
}

fn Player.check_verdict(self, lines: [Text], ending: Ending) {
  covering = @codes.filter(code => code.covers(@story))
  reason = match ending {
    :code => {
      code = @codes.first_where(code => code.qualifies(@story)) else panic("one qualifies")
      expect lines
        == ["Code: {code.name} (Drawn)", "Filing deadline: {date(code.deadline(@story))}"]
      return
    }
    :no_code if covering.is_empty() => "no code covers this complaint"
    :no_code => "no code's conditions are met"
    :several => "more than one code qualifies"
    :referred => "the interviewer's decision: Odd"
    :cut_short => "the interview was cut short"
  }

  expect lines[0] == "Referral: {reason}" and lines.size == 1 + covering.size
  for i, code in covering { expect code.true_lines(@story).has(lines[i + 1]) }
}

fn Player.dated(self, day: Int) -> Text {
  distance: Text = match @story.today - day {
    0 => "today"
    1 => "1 day ago"
    -1 => "in 1 day"
    age => if age > 0 { "{age} days ago" } else { "in {-age} days" }
  }

  "{date(day)} ({distance})"
}

// Checks that each line has what was typed last. Returns the story that the lines alone tell.
fn Player.check_facts(self, lines: [Text]) -> Story {
  opening = @opening.map((fact, words) => {
    "{fact}: {if fact == "Transaction date" { @dated(@story.charged) } else { words }}"
  })

  expect lines.first_items(opening.size) == opening

  var listed = Story { ..@story, said: Map() }
  for line in lines[opening.size..] {
    topic = Topic.from_name(line.cut(':').0) else panic("{line} is a follow-up's answer")
    said = @story.said.get(topic) else panic("{line} was asked about")
    words: Text = match said {
      :yes => "yes"
      :no => "no"
      :color(color) => color.name.upper_ascii()
      :day(day) => @dated(day)
      :no_day => "none"
      :forgotten => "not known"
    }

    expect line == "{topic.name}: {words}" and not listed.said.has(topic)
    listed.said[topic] = said
  }

  listed
}

// Returns the story that the report's facts tell.
fn Player.check_report(self, ending: Ending) -> Story {
  report = @desk.stdout()
  case_line = if @has_cases and @opening.has("Complaint") { "Case: 1\n" } else { "" }
  (verdict, rest) = report.cut_text("Interview date: {date(@story.today)}\n{case_line}\n")
  (facts, statement) = (rest else panic("{report} is dated today")).cut_text("Statement:\n")
  expect statement == "  {@statement}\n"
  @check_verdict(verdict.lines().map(line => "{line}"), ending)

  listed =
    @check_facts(facts.lines().filter_map(line => line.strip_prefix("  ")).map(line => "{line}"))

  // The listed facts are enough to tell where each code stands.
  for code in @codes {
    expect code.remains(listed) == code.remains(@story)
    expect code.qualifies(listed) == code.qualifies(@story)
  }

  // Each answer that's listed was for a code that the earlier ones hadn't ruled out, or is a true
  // reason for refusing one.
  days = if ending is :referred | :cut_short { [@began, @story.today] } else { [@story.today; 2] }
  var so_far = Story { ..listed, said: Map() }
  for topic, said in listed.said {
    expect days.any(today => @codes.any(code => {
      (code.remains(Story { ..so_far, today }) and code.asks_about(topic))
        or code.is_refused_for(topic, Story { ..@story, today })
    }))

    so_far.said[topic] = said
  }

  // A new call with no corrections, on one day, has no needless answers to leave out.
  if not @is_resumed and @corrections == 0 and @story.today == 0 {
    expect listed.said.keys() == @story.said.keys()
  }

  listed
}
