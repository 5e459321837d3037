// Ways to hold a call, and to read its report and its screen.
import extra/tui
import server/scenarios { CommandResult, HostProcess, becomes_true, run_command, start_command }
import ../../samples
import ./sample_calls { finish, statement }

pub fn interview_with(input: Str) -> CommandResult { run_command("codes", input: input) }

// Gives the answers and the statement, and finishes with no corrections. Returns the report.
pub fn straight(answers: Str) -> Text { interview_with(answers + statement + finish).stdout }

pub fn verdict(result: CommandResult) -> Text { result.stdout.cut('\n').0 }

pub fn listed_facts(report: Str) -> List<Text> {
  listed = report.cut_text("\nFacts:\n").1 else return []
  listed.cut_text("\n\n").0.lines().map(line => "{line.trim()}")
}

pub fn refusal(why: Str) -> CommandResult {
  CommandResult { exit_code: 2, stderr: "intake: {why}\n" }
}

pub fn change_codes(from: Str, to: Str) {
  scenarios.write_file("codes", samples.codes_text().replace(from, to))
}

pub fn screen(desk: HostProcess) -> Text {
  var pane = tui.Pane.new(80, 24, 0)
  _ = pane.push(desk.terminal_output().bytes)
  pane.frame(0).text()
}

// Waits for the screen to show the question, and then types the keys.
pub fn reply(desk: HostProcess, question: Str, keys: Str) {
  expect becomes_true(1s, () => screen(desk).contains(question))
  desk.type_text(keys)
}

pub fn start_at_terminal() -> HostProcess {
  desk = start_command("codes", has_piped_output: true, has_terminal: true)
  reply(desk, "Transaction date", "2026-02-01\r")
  reply(desk, "Amount", "49.90\r")
  reply(desk, "Merchant", "Lamp Shop\r")
  desk
}
