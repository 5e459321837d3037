// Which codes files are accepted, and what's said of the others.
import server/scenarios { CommandResult, becomes_true, run_command, start_command }
import ../main { at_desk, in_january }
import ../samples
import ./helpers/at_the_desk { change_codes, interview_with, listed_facts, straight }
import ./helpers/sample_calls { february_charge, finish, never_came, statement }

fn run_with_codes(codes: Str, input: Str = "") -> CommandResult {
  scenarios.write_file("changed", codes)
  run_command("changed", input: input)
}

test "a codes file that's missing or wrong stops the program" with scenarios {
  at_desk(() => {
    expect run_command("absent")
      == CommandResult { exit_code: 2, stderr: "intake: \"absent\": no such file or folder\n" }
    expect run_command("broken") == CommandResult {
      exit_code: 2,
      stderr: "intake: the codes file: code C1: it's listed twice\n",
    }
  })
}

test "a codes file with no codes, or with look-alikes, stops the program" with scenarios {
  sample = samples.codes_text()
  (codes, mistake) = each(
    (sample.cut_text(`"codes": [`).0 + `"codes": []}`, "it has no codes"),
    (sample.replace(`"C2"`, `"C1 "`), "code C1: it's listed twice"),
    (
      sample.replace("Online or in an app", "In person"),
      `the menu of "channel" has two choices worded "In person"`,
    ),
    (
      sample.replace("It never came", "Something else"),
      `the menu of complaints has two choices worded "Something else"`,
    ),
    (
      sample.replace("Card shared", "Card used"),
      `two questions are named "Card used" in the report`,
    ),
    (
      sample.replace("Card shared", "Amount"),
      `a question is named "Amount", like the report's own line`,
    ),
    (
      sample.replace("Card shared", " Merchant "),
      `a question is named "Merchant", like the report's own line`,
    ),
  )

  at_desk(() => {
    expect run_with_codes(codes)
      == CommandResult { exit_code: 2, stderr: "intake: the codes file: {mistake}\n" }
  })
}

test "different menus may each have a choice with the same wording" with scenarios {
  at_desk(() => {
    codes = samples.codes_text()
      .replace("By phone or mail", "Other")
      .replace("It is on this card twice", "Other")
    expect run_with_codes(codes, never_came + statement + finish).stdout == straight(never_came)
  })
}

test "a question's name may begin with one of the report's own" with scenarios {
  at_desk(() => {
    codes = samples.codes_text().replace("Card shared", "Amount agreed")
    result = run_with_codes(codes, february_charge + "5\nn\n2\n" + statement + finish)
    expect result.exit_code == 0 and listed_facts(result.stdout).has("Amount agreed: no")
  })
}

test "a call uses the codes file as it was at its start" with scenarios {
  in_january(() => {
    desk = start_command("codes")
    expect becomes_true(1s, () => desk.stderr().contains("Transaction date"))
    change_codes(`"window_days": 90`, `"window_days": 30`)

    charged_twice = "2026-11-20\n12.00\nOak Cafe\n2\n1\n"
    desk.type_text(charged_twice + "y\nTwice.\n" + finish)
    expect desk.wait_for_exit(1m) == 0
    expect desk.stdout().starts_with("Code: P1 (Duplicate charge)\nFiling deadline: 2027-02-18\n")
    expect interview_with(charged_twice + "Twice.\n" + finish).stdout.lines()[..2] == [
      "Referral: no code's conditions are met",
      "  P1 (Duplicate charge) is refused: its filing deadline was 2026-12-20",
    ]
  })
}
