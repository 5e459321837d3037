// Removing old cases.
import server/scenarios { CommandResult, run_command, start_command, wait }
import ../main { go_to, in_january }
import ../samples
import ./helpers/at_the_desk { refusal, verdict }
import ./helpers/in_the_folder {
  book_barn, case_of, cut_in_half, folder_has, keep, listed, purge, ready, removed, resume,
  set_mode, stored, whole_folder, with_cases, with_three_cases,
}
import ./helpers/sample_calls { finish, waiting_call }

test "a case that was closed before the date is removed, and nothing of it is left" with scenarios {
  with_three_cases("2027-03-01", () => {
    expect listed() == [ready(2), book_barn]
    expect purge("2027-01-07") == removed([])
    for words in ["Oak Cafe", "Billed two times.", "12.00", "P1"] { expect folder_has(words) }

    expect purge("2027-01-08") == CommandResult { stdout: "Removed case 1\n" }
    expect purge("2027-01-08") == removed([])
    for words in ["Oak Cafe", "Billed two times.", "12.00", "P1"] { expect not folder_has(words) }
    expect whole_folder().keys() == ["1.case", "2.case", "3.case"]
    expect resume(1) == refusal("case 1 was removed")
    expect listed() == [ready(2), book_barn]
  })
}

test "an open case is removed once it has lapsed" with scenarios {
  (cutoff, numbers): (Str, List<Int>) = each(("2027-05-03", [1, 2]), ("2027-05-02", [1]))
  with_three_cases("2027-05-03", () => {
    expect purge(cutoff) == removed(numbers)
    expect listed() == [book_barn]
    expect verdict(resume(3, "y\n1\ny\nTwice.\n" + finish)) == "Code: P1 (Duplicate charge)"
  })
}

test "the longest window counts, even of a code for another complaint" with scenarios {
  with_three_cases("2027-05-03", () => {
    (before, some(f2)) = samples.codes_text().cut_text(`"F2"`) else panic("F2 is the last code")
    scenarios.write_file("codes", before + `"F2"` + f2.replace("120", "180"))
    expect purge("2027-05-03") == removed([1])
  })
}

test "a resumed case goes by the day of the call that closed it" with scenarios {
  with_three_cases("2027-02-10", () => {
    expect verdict(resume(2, "y\ny\n" + finish)).starts_with("Code: C1")
    go_to("2027-03-01")
    expect purge("2027-02-10") == removed([1])
    expect purge("2027-02-11") == removed([2])
  })
}

test "a purge names a damaged case, and leaves it and the desk's own files alone" with scenarios {
  with_three_cases("2027-05-03", () => {
    if each(true, false) { cut_in_half(1) } else { scenarios.write_file("cases/1.case", "") }
    for name in ["notes", ".notes.tmp", "2.case.txt", "02.case"] {
      scenarios.write_file("cases/{name}", "Ring back on Monday.")
    }

    var expected = whole_folder()
    expected["2.case"] = "removed\n"
    expect purge("2027-05-03")
      == CommandResult { ..removed([2]), exit_code: 4, stderr: "intake: case 1 is damaged\n" }
    expect whole_folder() == expected
  })
}

test "a wrong date, option or folder stops a purge before anything is removed" with scenarios {
  with_three_cases("2027-03-01", () => {
    before = whole_folder()
    for (arguments, why) in [
      ("{with_cases} --purge 2027-03-02", "can't be later than today"),
      ("{with_cases} --purge 2027-02-30", "--purge"),
      ("{with_cases} --purge 2027-2-1", "--purge"),
      ("{with_cases} --purge 2027-02-01 --list", "--purge excludes --resume and --list"),
      ("{with_cases} --purge 2027-02-01 --resume 2", "--purge excludes --resume and --list"),
      ("codes --purge 2027-02-01", "--purge needs --cases"),
      ("codes --cases absent --purge 2027-02-01", `"absent": no such file or folder`),
      ("codes --cases broken --purge 2027-02-01", `"broken": it isn't a folder`),
      ("broken --cases cases --purge 2027-02-01", "the codes file"),
    ] {
      result = run_command(arguments)
      expect result.exit_code == 2 and result.stdout == "" and result.stderr.contains(why)
    }

    expect run_command("codes --cases absent --list") == refusal(`"absent": no such file or folder`)
    set_mode("cases", 0o555)
    expect purge("2027-02-01") == refusal(`"cases": access is denied`)
    expect whole_folder() == before
  })
}

test "a repeated --purge takes the last date" with scenarios {
  in_january(() => {
    _ = keep("2026-01-02\n49.90\nLamp Shop\n1\n")
    expect run_command("{with_cases} --purge 2027-01-07 --purge 2020-01-01") == removed([])
    expect run_command("{with_cases} --purge 2020-01-01 --purge 2027-01-07") == removed([1])
  })
}

test "a removed case's number isn't given to another" with scenarios {
  with_three_cases("2028-01-01", () => {
    expect purge("2028-01-01") == removed([1, 2, 3])
    expect case_of(keep(waiting_call).stdout) == "4"
    expect resume(3) == refusal("case 3 was removed")
  })
}

test "a case that can't be removed is named with the reason, and the rest go" with scenarios {
  with_three_cases("2028-01-01", () => {
    set_mode("cases/1.case", 0o444)
    desk = start_command("{with_cases} --resume 2")
    wait(1s)
    before = (stored(1), stored(2))
    expect purge("2027-01-07") == removed([])
    stderr = """
      intake: case 1 can't be removed: "cases/1.case": access is denied
      intake: case 2 is in another call right now

      """
    expect purge("2028-01-01") == CommandResult { ..removed([3]), exit_code: 4, stderr }
    expect (stored(1), stored(2)) == before

    desk.close_input()
    expect desk.wait_for_exit(1m) == 1
    set_mode("cases/1.case", 0o644)
    expect purge("2028-01-01") == removed([1, 2])
  })
}

test "a purge whose lines can't be written names those cases, and goes on" with scenarios {
  with_three_cases("2028-01-01", () => {
    cut_in_half(3)
    desk = start_command("{with_cases} --purge 2028-01-01")
    desk.close_output()
    expect desk.wait_for_exit(1m) == 3

    lost = `was removed, but its line couldn't be written: "standard output": it's closed`
    expect desk.stderr().lines()
      == ["intake: case 1 {lost}", "intake: case 2 {lost}", "intake: case 3 is damaged"]
    expect not folder_has("Oak Cafe") and not folder_has("Lamp Shop")
  })
}

// A call that's killed as it saves leaves a hidden copy of its case.
test "a removed case leaves no copy behind, whatever failed when it was saved" with scenarios {
  is_resumed = each(false, true)
  in_january(() => {
    if is_resumed {
      _ = keep(waiting_call)
      _ = simulate(() => resume(1, "y\n" + finish))
    } else {
      expect keep("").exit_code == 1
      _ = simulate(() => keep(waiting_call))
    }

    go_to("2100-01-01")
    expect purge("2100-01-01") == removed(if stored(1) is none { [] } else { [1] })
    scenarios.power_loss()
    expect not folder_has("Lamp Shop")
  })
}

test "a case isn't reported as removed while a copy of it can't be" with scenarios {
  with_three_cases("2027-05-03", () => {
    leftover = ".2.case.0123456789abcdef.saving~"
    scenarios.write_file("cases/{leftover}", stored(2) else panic("that case was kept"))
    set_mode("cases/{leftover}", 0)
    expect purge("2027-05-03") == CommandResult {
      ..removed([1]),
      exit_code: 4,
      stderr: "intake: case 2 can't be removed: a copy of it is left in \"{leftover}\"\n",
    }

    set_mode("cases/{leftover}", 0o644)
    expect purge("2027-05-03") == removed([2]) and not folder_has("Lamp Shop")
  })
}

test "whatever fails in a purge, a case is whole or gone, and gone if it's reported so"
    with scenarios {
  with_three_cases("2027-05-03", () => {
    before = whole_folder()
    result = simulate(() => purge("2027-05-03"))
    scenarios.power_loss()

    go_to("2027-05-03")
    for (number, merchant) in [(1, "Oak Cafe"), (2, "Lamp Shop")] {
      is_gone = resume(number) == refusal("case {number} was removed")
      expect if is_gone {
        not folder_has(merchant)
      } else {
        stored(number) == before["{number}.case"]
      }

      if result.stdout.contains("Removed case {number}\n") { expect is_gone }
    }

    if result.exit_code == 0 { expect result.stdout == removed([1, 2]).stdout }
    expect stored(3) == before["3.case"] and listed() == [book_barn]

    // The next purge finishes the work, for good.
    expect purge("2027-05-03").exit_code == 0
    scenarios.power_loss()
    expect not folder_has("Oak Cafe") and not folder_has("Lamp Shop")
  })
}

test "a purge that's killed or fails is finished by the next" with scenarios {
  with_three_cases("2027-03-01", () => {
    scenarios.check_all_or_nothing(
      "{with_cases} --purge 2027-03-01",
      reads: ["{with_cases} --resume 1", "{with_cases} --list"],
      except: [:clock_jump],  // After a jump back, the date would rightly be refused.
    )
  })
}
