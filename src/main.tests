// The desk on which the tests in scenes/ run the real main, on a simulated machine.
import server/scenarios { move_clock }
import ./samples

// Sets the clock to noon UTC on that day.
pub fn go_to(day: Str) {
  move_clock(samples.date(day).start_of_day() + 12h - Clock.now())
}

// Runs the scene at noon UTC on 20 March 2026.
pub fn at_desk(scene: fn()) {
  codes = samples.codes_text()
  broken = codes.replace(`"C2"`, `"C1"`)
  overlapping = codes.replace(`["in_person"]`, `["in_person", "phone"]`)
  files: [(Str, [u8])] = [("codes", codes), ("broken", broken), ("overlapping", overlapping)]
  scenarios.run(main, autostart: false, files: files, () => {
    go_to("2026-03-20")
    scene()
  })
}

// Runs the scene at noon UTC on 7 January 2027, when last year's number is still a habit.
pub fn in_january(scene: fn()) {
  at_desk(() => {
    go_to("2027-01-07")
    scene()
  })
}
