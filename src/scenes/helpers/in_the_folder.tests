// Ways to run the commands on a folder of cases, and to look into it.
import file_details
import io
import server/scenarios { CommandResult, HostProcess, becomes_true, run_command, start_command }
import ../../main { go_to, in_january }
import ./at_the_desk { interview_with, verdict }
import ./sample_calls { cafe_call, cut_short_call, waiting_call }

pub const with_cases = "codes --cases cases"

pub fn keep(input: Str) -> CommandResult { run_command(with_cases, input: input) }

pub fn resume(number: Int, input: Str = "") -> CommandResult {
  run_command("{with_cases} --resume {number}", input: input)
}

pub fn purge(cutoff: Str) -> CommandResult { run_command("{with_cases} --purge {cutoff}") }

pub fn listed() -> List<Text> {
  result = run_command("{with_cases} --list")
  expect result.exit_code == 0 and result.stderr == ""
  result.stdout.lines().map(line => "{line}")
}

// These two give the lamp's line in the list.
pub fn waits(number: Int, until: Str = "2027-01-22") -> Text {
  "{number} waits until {until}, file by 2027-05-02: 49.90 Lamp Shop"
}

pub fn ready(number: Int, file_by: Str = "2027-05-02") -> Text {
  "{number} ready, file by {file_by}: 49.90 Lamp Shop"
}

pub fn removed(numbers: [Int]) -> CommandResult {
  CommandResult { stdout: numbers.map(number => "Removed case {number}\n").join("") }
}

// The report of the same call without --cases, and with this under its interview date.
pub fn report_with(input: Str, case_line: Str) -> Text {
  interview_with(input).stdout.replace("\n\nFacts:", "\n{case_line}\n\nFacts:")
}

pub fn case_of(report: Str) -> Text? {
  try report.lines().filter_map(line => line.strip_prefix("Case: ")).first()
}

pub fn number_in(report: Str) -> Int { case_of(report)?.to_int() else panic("the case was kept") }

pub fn stored(number: Int) -> Text? { scenarios.read_file("cases/{number}.case") }

// Each file in the folder of cases, even a hidden one, and what it holds.
pub fn whole_folder() -> Map<Text, Text?> {
  names = scenarios.main_host().run_function(() => io.list_names("cases") catch e { panic("{e}") })
  Map.of(names, name => (name, scenarios.read_file("cases/{name}")))
}

pub fn folder_has(words: Str) -> Bool {
  whole_folder().any((_, contents) => contents is some(text) and text.contains(words))
}

pub fn cut_in_half(number: Int) {
  whole = stored(number) else panic("that case was kept")
  scenarios.write_file("cases/{number}.case", whole.bytes[..whole.size / 2])
}

pub fn set_mode(path: Path, mode: Int) {
  scenarios.main_host().run_function(() => file_details.chmod(path, mode) catch e { panic("{e}") })
}

// Runs the scene on the day that `waiting_call`, which is case 1, can be tried again.
pub fn with_ready_case(scene: fn()) {
  in_january(() => {
    _ = keep(waiting_call)
    go_to("2027-01-22")
    scene()
  })
}

// What a call back shows of that case, before it asks for the yes.
pub const lamp_account = """

  Facts:
    Transaction date: 2027-01-02 (20 days ago)
    Amount: 49.90
    Merchant: Lamp Shop
    Complaint: It never came
    Promised delivery: 2027-01-06 (16 days ago)

  Statement:
    It never came.


  """

pub const still_true = "Is all of this still true? [y/n]\n"

// Keeps `cut_short_call` as case 1, and leaves its call back at the first question.
pub fn start_call_back() -> HostProcess {
  expect case_of(keep(cut_short_call).stdout) == "1"
  desk = start_command("{with_cases} --resume 1")
  expect becomes_true(1s, () => desk.stderr().ends_with(still_true))
  desk
}

// Case 1 was closed on 7 January, and case 2 is `waiting_call`. Case 3 was cut short on 1 March.
pub fn with_three_cases(today: Str, scene: fn()) {
  in_january(() => {
    expect verdict(keep(cafe_call)).starts_with("Code: P1") and keep(waiting_call).exit_code == 0
    go_to("2027-03-01")
    expect keep("2027-03-01\n30.00\nBook Barn\n2\n").exit_code == 1
    go_to(today)
    scene()
  })
}

// Case 3's line in the list, in `with_three_cases`.
pub const book_barn = "3 ready, file by 2027-05-30: 30.00 Book Barn"
