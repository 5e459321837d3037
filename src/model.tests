// A plain model of the rules, written from SPEC.md and NOTES.md, for codes files that are drawn at
// random. It shares no code with the program. Its days are counted from 27 February 2028, and its
// windows and waits are short, so that a call often falls on the edge of one.
import random { Rng }
import time { Date }
import ./samples

pub type Complaint = lost | broken
pub type Color = red | green | blue

pub table Topic | answer_json: Str {
  receipt       | `"yes_no"`
  contacted     | `"yes_no"`
  color         | `{"menu": {"red": "RED", "green": "GREEN", "blue": "BLUE"}}`
  sent          | `"date"`
  promised      | `{"date_if": "Any promise?"}`
}

pub type Said = yes | no | color(Color) | day(Int) | no_day | forgotten

type Must = be(Bool) | be_one_of(List<Color>) | wait(Int) | be_earlier
data Need { topic: Topic, must: Must }

pub data ModelCode {
  name: Text,
  complaints: List<Complaint>,
  window: Int,
  minimum: Int,
  needs: List<Need>,
}

// The latest answer to each question, and the day that it is now.
pub data Story {
  today: Int = 0,
  charged: Int = 0,
  amount: Int = 0,
  complaint: Complaint? = none,
  said: Map<Topic, Said> = Map(),
}

pub fn date(day: Int) -> Date {
  samples.date("2028-02-27").plus_days(day) else panic("it's near")
}

pub fn pick<T: Copy>(edit rng: Rng, choices: [T]) -> T { choices[rng.below(choices.size)] }

fn some_of<T: Copy>(edit rng: Rng, choices: [T]) -> List<T> {
  loop {
    chosen = choices.filter(_ => rng.below(3) > 0)
    if not chosen.is_empty() { return chosen }
  }
}

fn draw_need(edit rng: Rng) -> Need {
  topic = pick(edit rng, Topic.all)
  must: Must = match topic {
    :receipt | :contacted => :be(rng.below(4) > 0)
    :color => :be_one_of(some_of(edit rng, Color.all))
    :sent | :promised => if rng.below(4) == 0 { :be_earlier } else { :wait(rng.below(4)) }
  }

  Need { topic, must }
}

pub fn draw_codes(edit rng: Rng) -> List<ModelCode> {
  List.filled_by(1 + rng.below(4), n => ModelCode {
    name: "K{n}",
    complaints: some_of(edit rng, Complaint.all),
    window: rng.below(8),
    minimum: pick(edit rng, [0, 0, 1, 2]),
    needs: List.filled_by(pick(edit rng, [0, 1, 2, 2, 3, 3, 4]), _ => draw_need(edit rng)),
  })
}

fn json_names(names: [Str]) -> Text { "[{names.map(name => "\"{name}\"").join(", ")}]" }

fn Need.json(self) -> Text {
  must: Text = match @must {
    :be(is_yes) => if is_yes { `"be_yes"` } else { `"be_no"` }
    :be_one_of(colors) => "\{\"be_one_of\": {json_names(colors.map(color => color.name))}}"
    :wait(days) => "\{\"wait_full_days\": {days}}"
    :be_earlier => `"be_before_transaction"`
  }

  "\{\"question\": \"{@topic.name}\", \"must\": {must}}"
}

fn ModelCode.json(self) -> Text {
  """
    \{"code": "{@name}", "title": "Drawn", "window_days": {@window}, "min_amount": {@minimum},
      "complaints": {json_names(@complaints.map(complaint => complaint.name))},
      "conditions": [{@needs.map(need => need.json()).join(", ")}]}
    """
}

pub fn codes_file(codes: [ModelCode]) -> Text {
  questions = Topic.all.map(topic => """
    "{topic.name}": \{"ask": "Ask {topic.name}", "fact": "{topic.name}", "answer": {topic.answer_json}}
    """)

  """
    \{"complaints": \{"lost": "It's lost", "broken": "It's broken"},
      "questions": \{{questions.join(", ")}},
      "codes": [{codes.map(code => code.json()).join(", ")}]}
    """
}

fn Need.is_met_by(self, said: Said, story: Story) -> Bool {
  match (@must, said) {
    (:be(is_yes), :yes) => is_yes
    (:be(is_yes), :no) => not is_yes
    (:be_one_of(colors), :color(color)) => colors.has(color)
    (:wait(_), :no_day) => true
    (:wait(days), :day(since)) => since + days < story.today
    (:be_earlier, :day(day)) => day < story.charged
    else => false
  }
}

// Tries every kind of answer to each of the code's questions.
pub fn ModelCode.can_be_met(self) -> Bool {
  answers: List<Said> = [:yes, :no, :day(-99)] + Color.all.map(color => Said.color(color))
  Topic.all.all(topic => answers.any(said => {
    @needs.all(need => need.topic != topic or need.is_met_by(said, Story {}))
  }))
}

pub fn ModelCode.deadline(self, story: Story) -> Int { story.charged + @window }

pub fn ModelCode.covers(self, story: Story) -> Bool {
  story.complaint is some(complaint) and @complaints.has(complaint)
}

pub fn ModelCode.asks_about(self, topic: Topic) -> Bool { @needs.any(need => need.topic == topic) }

pub fn ModelCode.remains(self, story: Story) -> Bool {
  @covers(story) and @true_refusals(story).is_empty()
}

pub fn ModelCode.qualifies(self, story: Story) -> Bool {
  @remains(story) and @needs.all(need => story.said.has(need.topic))
}

// The query that this day has to bring when it's typed for the topic, if any.
pub fn query(codes: [ModelCode], story: Story, topic: Topic, day: Int) -> Text? {
  others = Story { ..story, said: story.said.filter((each, _) => each != topic) }
  is_waited_on = codes.any(code => {
    code.remains(others) and code.needs.any(need => need.topic == topic and need.must is :wait(_))
  })

  if day >= story.charged or not is_waited_on { return none }
  distance: Text = if day == story.charged - 1 { "1 day" } else { "{story.charged - day} days" }
  "That is {distance} before the transaction. Is it right?"
}

// What the list has to say of an open case, if anything. It tries each day up to the last deadline.
pub fn waiting(codes: [ModelCode], story: Story) -> Text? {
  for today in story.today..=try codes.map(code => code.deadline(story)).max() {
    remaining = codes.filter(code => code.remains(Story { ..story, today }))
    file_by = remaining.map(code => code.deadline(story)).min() else continue
    state: Text = if today == story.today { "ready" } else { "waits until {date(today)}" }
    return "{state}, file by {date(file_by)}"
  }

  none
}

// The latest date that a purge can be given and leave the case.
pub fn last_day_kept(codes: [ModelCode], story: Story, closed_on: Int?) -> Int {
  longest_window = codes.map(code => code.window).max() else panic("there's a code")
  closed_on else (story.charged + longest_window)
}

pub fn ModelCode.is_refused_for(self, topic: Topic, story: Story) -> Bool {
  @covers(story) and @true_refusals(story).any(reason => reason.contains("\"{topic.name}\""))
}

// Each reason that could truthfully be given for refusing the code.
fn ModelCode.true_refusals(self, story: Story) -> List<Text> {
  var reasons = List<Text>()
  deadline = @deadline(story)
  if story.today > deadline { reasons.push("its filing deadline was {date(deadline)}") }
  if story.amount < @minimum { reasons.push("the amount must be at least {@minimum}.00") }
  if not reasons.is_empty() { return reasons }

  for need in @needs {
    said = story.said.get(need.topic) else continue
    if need.is_met_by(said, story) { continue }

    // Nobody may be told to try again on a day when another of their answers would refuse them.
    retry_day = need.first_day_met(said, story, deadline)
    if retry_day is some(today) and not @accepts_answers(Story { ..story, today }) { continue }
    reasons.push(need.complaint_about(said, retry_day, deadline))
  }

  reasons
}

fn ModelCode.accepts_answers(self, story: Story) -> Bool {
  @needs.all(need => need.is_met_by(story.said.get(need.topic) else return true, story))
}

fn Need.first_day_met(self, said: Said, story: Story, deadline: Int) -> Int? {
  for today in story.today..=deadline {
    if @is_met_by(said, Story { ..story, today }) { return today }
  }

  none
}

fn Need.complaint_about(self, said: Said, retry_day: Int?, deadline: Int) -> Text {
  fact = "\"{@topic.name}\""
  match (@must, said) {
    (_, :forgotten) => "{fact} must be known, by the deadline of {date(deadline)}"
    (:be(is_yes), _) => "{fact} must be {if is_yes { "yes" } else { "no" }}"
    (:be_one_of(colors), _) =>
      "{fact} must be {colors.map(color => "\"{color.name.upper_ascii()}\"").join(" or ")}"
    (:wait(days), :day(_)) => {
      wait = "{days} full {if days == 1 { "day" } else { "days" }} must pass after {fact}"
      if retry_day is some(day) {
        return "{wait}. Try again from {date(day)}, and by the deadline of {date(deadline)}"
      }

      "{wait}, and by then the deadline of {date(deadline)} will have passed"
    }
    else => "{fact} must be before the transaction"
  }
}

// Each line that a referral could truthfully have about this code.
pub fn ModelCode.true_lines(self, story: Story) -> List<Text> {
  start = "  {@name} (Drawn)"
  until = "until {date(@deadline(story))}"
  if @qualifies(story) { return ["{start} qualifies, {until}"] }
  if @remains(story) { return ["{start} isn't ruled out, {until}"] }
  @true_refusals(story).map(reason => "{start} is refused: {reason}")
}
