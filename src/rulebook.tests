import random
import ./model { pick }
import ./report
import ./samples

// Returns what's wrong with the sample file once `from` is replaced by `to`.
fn mistake_after(from: Str, to: Str) -> Text {
  _ = parse(samples.codes_text().replace(from, to)) catch e { return e.message }
  "nothing"
}

test "the sample file is read in its own order" {
  book = samples.book()
  expect book.complaints.keys()[0] == "not_received"
  expect book.codes[0].window_days == 120
  expect book.codes[0].conditions[0]
    == Condition { question: "promised_date", must: :wait_full_days(15) }
  expect book.codes[1].min_amount == 10.00
}

test "a code can only name what the file declares" {
  expect mistake_after(`["not_received"]`, `["lost"]`) == `code C1: there's no complaint "lost"`
  expect mistake_after(`"question": "promised_date"`, `"question": "due"`)
    == `code C1: there's no question "due"`
  expect mistake_after(`["twice"]`, `["thrice"]`)
    == `code P1: "charge_error" has no choice "thrice"`
}

test "a condition has to suit its question" {
  expect mistake_after(`{"wait_full_days": 15}`, each(`"be_yes"`, `{"be_one_of": ["a"]}`))
    == `code C1: the condition on "promised_date" doesn't suit that kind of answer`
  expect mistake_after(`"be_no"`, each(`"be_before_transaction"`, `{"wait_full_days": 1}`))
    == `code F1: the condition on "card_shared" doesn't suit that kind of answer`
}

// Returns what's wrong with the sample file once F2, which needs "card_shared" to be no and
// "channel" to be online or phone, has these conditions too.
fn mistake_with(conditions: [(Str, Str)]) -> Text {
  last = `["online", "phone"]}}`
  added = conditions.map(((id, must)) => ", \{\"question\": \"{id}\", \"must\": {must}}")
  mistake_after(last, last + added.join(""))
}

test "a code's conditions can't contradict each other" {
  expect mistake_with([("card_shared", `"be_yes"`)])
    == `code F2: no answer to "card_shared" meets all of its conditions`

  no_channel = `code F2: no answer to "channel" meets all of its conditions`
  expect mistake_with([("channel", `{"be_one_of": ["in_person"]}`)]) == no_channel

  // Any two of these three have a choice in common.
  expect mistake_with([
    ("channel", `{"be_one_of": ["in_person", "online"]}`),
    ("channel", `{"be_one_of": ["in_person", "phone"]}`),
  ]) == no_channel
}

test "conditions that agree may share a question" {
  expect mistake_with([
    ("card_shared", `"be_no"`),
    ("payment_proof", `"be_yes"`),
    ("channel", `{"be_one_of": ["in_person", "phone"]}`),
    ("cancel_date", `"be_before_transaction"`),
    ("cancel_date", `{"wait_full_days": 200}`),
  ]) == "nothing"
}

test "the smallest amount can't be negative" {
  expect mistake_after("10.00", each("-5", "-0.01")) == `"codes[1].min_amount": can't be negative`
  expect mistake_after("10.00", "0") == "nothing"
  expect mistake_after("10.00", "10.005")
    == `"codes[1].min_amount": must have at most 2 digits after the point`
}

test "a code is listed once" {
  expect mistake_after(`"C2"`, `"C1"`) == "code C1: it's listed twice"
}

// The sample's codes are one list of labels, and so are its names in the report and each menu.
const label_lists: List<List<Text>> = [
  ["C1", "C2", "C3", "C4", "P1", "P2", "P3", "F1", "F2"],
  ["Promised delivery", "Merchant contacted", "Canceled", "Card shared", "Card used"],
  ["It never came", "I didn't make this purchase", "Something else"],
  ["It is on this card twice", "It was also paid another way", "The amount isn't the one agreed"],
  ["A subscription or other recurring payment", "A single order or booking"],
  ["In person", "Online or in an app", "By phone or mail"],
]

// These are written as they would be in the file.
table Space  | json: Str {
  absent     | ""
  plain      | " "
  tab        | `\t`
  no_break   | `\u00a0`
  zero_width | `\u200b`
}

test "a label can be reworded as any other, unless they're in one list and would read the same" (
  seed: u64,
  before: Space,
  after: Space,
) {
  var rng = random.new(seed)
  list = pick(edit rng, label_lists)
  label = pick(edit rng, list.filter(each => each != "Something else"))
  other = pick(edit rng, if rng.below(4) > 0 { list } else { pick(edit rng, label_lists) })
  reworded = before.json + other + after.json

  is_accepted = mistake_after("\"{label}\"", "\"{reworded}\"") == "nothing"
  expect is_accepted == (other == label or not list.has(other))
  expect mistake_after("\"{label}\"", "\"{reworded}.\"") == "nothing"
}

test "a question can't be named like any of the report's own facts" {
  lines = report.fact_lines(samples.book(), samples.lamp("not_mine", []), model.date(0))
  name = lines[each(0..lines.size)].text.cut(':').0
  space = each(Space.all).json
  expect mistake_after("Card shared", space + name + space)
    == "a question is named \"{name}\", like the report's own line"
  expect mistake_after("Card shared", each("{name} agreed", name.lower_ascii())) == "nothing"
}

test "a mistake in the JSON is reported with its place" {
  expect mistake_after("min_amount", "minimum")
    == `"codes[1]": line 98: the name at column 7 isn't allowed here`
  expect mistake_after(`"window_days": 90`, `"window_days": -1`)
    == `"codes[4].window_days": must be 0 to 36500`
  expect mistake_after(`["twice"]`, "[]")
    == `"codes[4].conditions[0].must.be_one_of": can't be empty`
  expect mistake_after(`"Duplicate charge"`, `" "`) == `"codes[4].title": can't be blank`
  expect mistake_after(`"payment_proof": {`, `"one_purchase": {`)
    == `"questions.*, line 38": appears twice`
}

test "a damaged file is read or refused, without a panic" (position: u16, new_byte: u8?) {
  var damaged = samples.codes_text().into_bytes()
  at = Int(position) % damaged.size
  if new_byte is some(byte) { damaged[at] = byte } else { damaged.truncate(at) }
  _ = parse(damaged.utf8_lossy()) catch e { expect not e.message.is_empty() }
}
