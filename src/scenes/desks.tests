// Several desks that use one folder at the same time.
import sim
import tasks
import server/scenarios { start_command, wait }
import ../main { in_january }
import ./helpers/at_the_desk { interview_with, refusal, verdict }
import ./helpers/in_the_folder {
  book_barn, case_of, folder_has, keep, lamp_account, listed, number_in, purge, ready, removed,
  report_with, resume, still_true, waits, whole_folder, with_cases, with_ready_case,
  with_three_cases,
}
import ./helpers/sample_calls {
  cafe_call, call_back_for_c1, cut_short_in_may, finish, later_promise, waiting_call,
}

test "a case is in one call at a time, and a killed call leaves it as it was" with scenarios {
  typed = each("", later_promise + "y\n")
  with_ready_case(() => {
    _ = keep(waiting_call.replace("01-06", "01-07"))
    desk = start_command("{with_cases} --resume 1")
    desk.type_text(typed)
    wait(1s)
    expect resume(1) == refusal("case 1 is in another call right now")
    expect resume(2, "y\n" + finish).exit_code == 0
    expect listed() == [ready(1), waits(2, until: "2027-01-23")]

    desk.signal(:kill)
    expect desk.wait_for_exit(1s) is not none
    expect resume(1).stderr == lamp_account + still_true
  })
}

test "desks that keep cases at once each get a number of their own" with scenarios {
  in_january(() => {
    results = simulate(only: [], () => tasks.map_index(3, desk => {
      keep(waiting_call.replace("Lamp Shop", "Shop {desk}"))
    }))

    lines = listed()
    expect lines.size == 3
    for desk, result in results {
      number = case_of(result.stdout)?.to_int() else panic("the case was kept")
      expect lines.get(number - 1) == waits(number).replace("Lamp Shop", "Shop {desk}")
    }
  })
}

test "of two desks that close a case at once, one is refused" with scenarios {
  inputs = ["y\ny\n" + finish, "n\n7\nIt came\n"]
  with_ready_case(() => {
    results = simulate(only: [], () => tasks.map_index(2, desk => resume(1, inputs[desk])))
    expect results.map(result => result.exit_code).sorted() == [0, 2]
    closer = results.first_where(result => result.exit_code == 0) else panic("one closed it")
    expect resume(1).stderr.ends_with("with \"{verdict(closer)}\"\n")
  })
}

test "the list sees a case whole, even while it's being kept or replaced" with scenarios {
  with_ready_case(() => {
    list = "{with_cases} --list"
    scenarios.check_concurrent(with_cases, list, reads: [list], first_input: waiting_call)
    scenarios.check_concurrent(
      "{with_cases} --resume 1",
      list,
      reads: [list],
      first_input: later_promise + "y\n" + finish,
    )
  })
}

test "a lapsed case that a call back revives is either kept or removed first" with scenarios {
  revival = "n\n2\n2027-01-05\ny\n"
  with_three_cases("2027-05-03", () => {
    results = simulate(only: [:process_crash], () => tasks.map_index(2, desk => {
      if desk == 0 { purge("2027-05-03") } else { resume(2, revival) }
    }))

    if results[0].stdout.contains("Removed case 2") {
      expect not folder_has("Lamp Shop") and resume(2) == refusal("case 2 was removed")
    }

    if case_of(results[1].stdout) == "2" {
      expect listed() == [ready(2, file_by: "2027-05-05"), book_barn]
    }
  })
}

test "two purges at once remove each case once, and a new call keeps its own number"
    with scenarios {
  with_three_cases("2028-01-01", () => {
    results = simulate(only: [], () => tasks.map_index(3, desk => {
      if desk < 2 { purge("2028-01-01") } else { keep("2028-01-01\n5.00\nRug Shop\n1\n") }
    }))

    expect results[..2].sorted_by(result => result.stdout.size) == [removed([]), removed([1, 2, 3])]
    expect case_of(results[2].stdout) == "4"
    expect listed() == ["4 ready, file by 2028-04-30: 5.00 Rug Shop"]
  })
}

test "a purge disturbs neither a list nor a save that's under way" with scenarios {
  list = "{with_cases} --list"
  (other, first_input) = each((list, ""), (with_cases, "2027-05-03\n5.00\nRug Shop\n1\n"))
  with_three_cases("2027-05-03", () => {
    scenarios.check_concurrent(
      other,
      "{with_cases} --purge 2027-05-03",
      reads: [list],
      first_input: first_input,
    )
  })
}

test "a desk that's stopped as its hidden copy appears doesn't hold up a new call" with scenarios {
  in_january(() => {
    stuck = start_command(with_cases)
    wait(1s)
    scenarios.set_disk_fault(:slow(2s))
    stuck.type_text(cafe_call)
    wait(1s)
    stuck.signal(:stop)
    scenarios.set_disk_fault(:ok)
    expect whole_folder().any((name, _) => name.starts_with(".1.case."))

    other = start_command(with_cases)
    other.type_text(cafe_call)
    expect other.wait_for_exit(5s) == 0
    expect other.stderr() == interview_with(cafe_call).stderr

    stuck.signal(:cont)
    expect stuck.wait_for_exit(1m) == 0
    for (number, desk) in [(1, stuck), (2, other)] {
      expect desk.stdout() == report_with(cafe_call, "Case: {number}")
      expect resume(number).stderr.ends_with("with \"Code: P1 (Duplicate charge)\"\n")
    }
  })
}

// Runs a command that has to end within five seconds, and to say nothing of any trouble.
fn promptly(options: Str, input: Str = "") -> Text {
  desk = start_command("{with_cases} {options}")
  desk.type_text(input)
  desk.close_input()
  expect desk.wait_for_exit(5s) is some(0 | 1) and not desk.stderr().contains("intake:")
  desk.stdout()
}

// No command makes this many file operations.
const last_operation = 60

table StuckWork | options: Str         | input: Str {
  new_call      | ""                   | cafe_call.replace("01-07", "05-03")
  call_back     | "--resume 3"         | "y\n1\ny\nTwice.\n" + finish
  purge         | "--purge 2027-01-08" | ""
}

// One desk is stuck before a file operation, and then again in its next sync, by which time what it
// saw of the folder is out of date.
test "wherever a desk is stuck, the others keep, close and remove other cases" with scenarios {
  work = each(StuckWork.all)
  operation = each(1..=last_operation)
  with_three_cases("2027-05-03", () => {
    stuck = start_command("{with_cases} {work.options}")
    (_, kept) = sim.pause_at_file_operation(
      operation,
      1m,
      () => {
        stuck.type_text(work.input)
        wait(1s)
      },
      _ => {
        number = number_in(promptly("", cut_short_in_may))
        scenarios.set_disk_fault(:slow(1m), optional: true)
        number
      },
    )

    if operation == last_operation { expect kept is none }  // So no operation is left out.
    first = kept else return
    wait(1s)
    stuck.signal(:stop)
    scenarios.set_disk_fault(:ok)

    second = number_in(promptly("", cut_short_in_may))
    for number in [first, second] {
      expect number_in(promptly("--resume {number}", call_back_for_c1)) == number
    }

    // Purges take turns.
    if work is not :purge {
      expect promptly("--purge 2027-05-03") == removed([1, 2]).stdout
    }

    stuck.signal(:cont)
    expect stuck.wait_for_exit(10m) == 0
    if work is :purge {
      expect stuck.stdout() == removed([1]).stdout
    } else {
      number = number_in(stuck.stdout())
      expect resume(number).stderr.ends_with("with \"Code: P1 (Duplicate charge)\"\n")
    }

    for number in [first, second] { expect resume(number).stderr.contains("Code: C1") }
  })
}
