// Random calls on random codes files, which the player holds and the model judges.
import random
import server/scenarios { run_command }
import ../main { at_desk }
import ../model
import ../player { Ending, Played }
import ./helpers/at_the_desk { verdict }

fn draw_sound_codes(edit rng: random.Rng) -> List<model.ModelCode> {
  loop {
    codes = model.draw_codes(edit rng).filter(code => code.can_be_met())
    if not codes.is_empty() { return codes }
  }
}

// Plays each call on a codes file of its own.
fn play_drawn_calls(seed: u64, count: Size) -> List<Played> {
  var rng = random.new(seed)
  List.filled_by(count, _ => {
    codes = draw_sound_codes(edit rng)
    scenarios.write_file("drawn", model.codes_file(codes))
    player.play(codes, u64(rng.below(1 << 60)))
  })
}

// Plays a case through up to four calls back, between which the codes may change.
fn play_drawn_case(edit rng: random.Rng) -> List<Ending> {
  var codes = draw_sound_codes(edit rng)
  files = List.filled_by(5, _ => {
    if rng.below(3) == 0 { codes = draw_sound_codes(edit rng) }
    copy codes
  })

  player.play_case(files, u64(rng.below(1 << 60)))
}

test "a drawn codes file is refused only if one of its codes can't be met" (seed: u64)
    with scenarios {
  var rng = random.new(seed)
  at_desk(() => {
    for _ in 0..5 {
      codes = model.draw_codes(edit rng)
      scenarios.write_file("drawn", model.codes_file(codes))
      result = run_command("drawn")
      if codes.all(code => code.can_be_met()) {
        expect result.exit_code == 1 and verdict(result) == "Referral: the interview was cut short"
      } else {
        expect result.exit_code == 2 and result.stdout == ""
        expect result.stderr.ends_with("meets all of its conditions\n")
      }
    }
  })
}

test "a drawn call's report fits the facts as last corrected, on the day it ends" (seed: u64)
    with scenarios {
  at_desk(() => { _ = play_drawn_calls(seed, 3) })
}

test "drawn calls reach every ending, also after a correction and midnight" with scenarios {
  set_time_limit(120s)
  at_desk(() => {
    calls = play_drawn_calls(1, 200)
    for ending in Ending.all {
      expect calls.any(call => call.ending == ending and call.corrections > 0 and call.days > 1)
    }
  })
}

test "a drawn case is listed, resumed, judged and purged as a plain model says" (seed: u64)
    with scenarios {
  var rng = random.new(seed)
  at_desk(() => { _ = play_drawn_case(edit rng) })
}

test "drawn cases reach every ending when they're resumed" with scenarios {
  set_time_limit(120s)
  var rng = random.new(1)
  at_desk(() => {
    endings = List.filled_by(200, _ => play_drawn_case(edit rng)).join([])
    for ending in Ending.all { expect endings.has(ending) }
  })
}
