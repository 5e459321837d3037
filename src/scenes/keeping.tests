// Keeping a new call as a case.
import server/scenarios { CommandResult, run_command, start_command }
import ../main { go_to, in_january }
import ./helpers/at_the_desk { interview_with, refusal }
import ./helpers/in_the_folder {
  case_of, keep, listed, ready, report_with, resume, set_mode, waits, with_cases,
}
import ./helpers/sample_calls { charged_wrongly, duplicate_call, january_charge, waiting_call }

test "a call that's kept is as before, with its case's number in the report" with scenarios {
  in_january(() => {
    for i, input in [waiting_call, duplicate_call, january_charge + "6\n", january_charge + "2\n"] {
      expect keep(input)
        == CommandResult { ..interview_with(input), stdout: report_with(input, "Case: {i + 1}") }
    }
  })
}

test "a call that ends before its complaint keeps nothing" with scenarios {
  in_january(() => {
    for input in ["", "2027-01-02\n49.90\n", january_charge] {
      expect keep(input) == interview_with(input)
    }

    expect case_of(keep(waiting_call).stdout) == "1"
  })
}

test "a new case comes after the highest, and other files don't count" with scenarios {
  in_january(() => {
    for name in ["9.case", "10.case", "011.case", "+12.case", "13.case.bak", "14", "notes"] {
      scenarios.write_file("cases/{name}", "")
    }

    expect case_of(keep(waiting_call).stdout) == "11"
    scenarios.write_file("cases/{Int.max_value()}.case", "")
    expect case_of(keep(waiting_call).stdout) == "not kept"
  })
}

test "a full disk loses the case, and not the report" with scenarios {
  input = each(duplicate_call, charged_wrongly)
  in_january(() => {
    _ = keep(waiting_call)
    scenarios.set_disk_fault(:full)
    why = `intake: the case couldn't be kept: "cases/2.case": the disk is full`
    expect keep(input) == CommandResult {
      exit_code: 4,
      stdout: report_with(input, "Case: not kept"),
      stderr: "{interview_with(input).stderr}{why}\n",
    }

    // A report that's lost as well outranks that.
    desk = start_command(with_cases)
    desk.close_output()
    desk.type_text(input)
    desk.close_input()
    expect desk.wait_for_exit(1m) == 3
    expect desk.stderr().ends_with(report_with(input, "Case: not kept"))
  })
}

test "a folder that can't be used stops the call before any question" with scenarios {
  in_january(() => {
    expect run_command("codes --cases broken", input: waiting_call)
      == refusal(`"broken": it isn't a folder`)

    _ = keep(waiting_call)
    set_mode("cases/1.case", 0o444)
    expect resume(1) == refusal(`"cases/1.case": access is denied`)

    set_mode("cases", 0o555)
    expect keep(waiting_call) == refusal(`"cases": access is denied`)
    expect resume(1) == refusal(`"cases": access is denied`)
    expect listed() == [waits(1)]
  })
}

test "whatever fails in a new call, no case is lost or damaged, and its number is its own"
    with scenarios {
  has_earlier_case = each(false, true)
  in_january(() => {
    if has_earlier_case { _ = keep(waiting_call) }
    result = simulate(() => keep(waiting_call.replace("Lamp Shop", "Rug Shop")))
    scenarios.power_loss()

    go_to("2027-01-07")
    expect keep(waiting_call).exit_code == 0
    lines = listed()
    expect lines.count(line => line.ends_with("Lamp Shop")) == if has_earlier_case { 2 } else { 1 }
    if case_of(result.stdout)?.to_int() is some(number) {
      // Input that fails cuts the call short, perhaps before the date.
      line = if result.stdout.contains("Promised delivery: ") {
        waits(number)
      } else {
        ready(number)
      }

      expect lines.has(line.replace("Lamp Shop", "Rug Shop"))
    }
  })
}
