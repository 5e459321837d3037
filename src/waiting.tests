import json
import random
import ./facts { Answer, Transaction }
import ./model { Complaint, Said, Story, Topic, pick }

fn answer_for(said: Said) -> Answer {
  match said {
    :yes => :yes
    :no => :no
    :color(color) => :choice(color.name)
    :day(day) => :date(model.date(day))
    :no_day => :no_date
    :forgotten => :unknown
  }
}

// Most of these dates are recent, so that many cases have to wait, and some for several codes.
fn draw_story(edit rng: random.Rng) -> Story {
  var story = Story { today: rng.below(4), amount: 2, complaint: pick(edit rng, Complaint.all) }
  for topic in Topic.all {
    if rng.below(4) == 0 { continue }
    story.said[topic] = match topic {
      :receipt | :contacted => if rng.below(4) > 0 { :yes } else { :no }
      :color => :color(pick(edit rng, model.Color.all))
      :sent | :promised => if rng.below(10) > 0 { :day(rng.below(6) - 1) } else { :forgotten }
    }
  }

  story
}

test "a case's line agrees with trying each day" (seed: u64, is_dropped: Bool) {
  var rng = random.new(seed)
  for _ in 0..10 {
    drawn = model.draw_codes(edit rng)
    story = draw_story(edit rng)
    facts = Facts {
      transaction: Transaction { date: model.date(0), amount: 2, merchant: "Shop" },
      complaint: if is_dropped { none } else { story.complaint?.name },
      answers: Map.of_pairs(story.said.map((topic, said) => ("{topic.name}", answer_for(said)))),
    }

    dropped_complaint: Text? = if is_dropped { "It's gone" } else { none }
    case = Recalled { facts, dropped_complaint, dropped_answers: [], statement: "" }
    codes = json.decode<rulebook.Rulebook>(model.codes_file(drawn)).codes
    today = model.date(story.today)
    printed = entry(7, codes, case, today).map(found => text([found], today))

    covering = drawn.map(code => model.ModelCode { ..code, complaints: Complaint.all })
    expected = model.waiting(if is_dropped { covering } else { drawn }, story)
    expect printed == expected.map(state => "7 {state}: 2.00 Shop\n")
  }
}
