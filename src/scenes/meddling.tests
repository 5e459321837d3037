// Cases and folders that are changed by hand while a desk is using them.
import io
import tasks
import server/scenarios { becomes_true, run_command, start_command, wait }
import ../main { in_january }
import ./helpers/in_the_folder {
  case_of, cut_in_half, keep, listed, report_with, start_call_back, stored, whole_folder,
  with_cases,
}
import ./helpers/sample_calls { cafe_call, call_back_for_c1, cut_short_call, waiting_call }

fn rename(from: Path, to: Path) {
  scenarios.main_host().run_function(() => io.rename(from, to) catch e { panic("{e}") })
}

// What can become of case 1, whatever its lock says.
type Meddling = closed | removed | damaged | deleted | swapped | archived | archived_for_a_twin

fn meddle(meddling: Meddling) {
  match meddling {
    :closed | :swapped => {
      other = if meddling is :closed { cafe_call } else { waiting_call }
      _ = run_command("codes --cases other", input: other)
      rename("other/1.case", "cases/1.case")
    }
    :removed => scenarios.write_file("cases/1.case", "removed\n")
    :damaged => cut_in_half(1)
    :deleted => scenarios.remove_file("cases/1.case")
    :archived => rename("cases", "archive")

    // The new case 1 is someone else's, though it has the very same bytes.
    :archived_for_a_twin => {
      rename("cases", "archive")
      _ = keep(cut_short_call)
    }
  }
}

// Meddles once a save of case 1 has written its hidden copy, and is waiting for a slow disk.
fn meddle_during_save(meddling: Meddling) {
  expect becomes_true(10m, () => whole_folder().any((name, _) => name.starts_with(".1.case.")))
  scenarios.set_disk_fault(:ok)
  meddle(meddling)
}

test "a call back whose folder was archived replaces no case, and makes no folder" with scenarios {
  has_new_folder = each(true, false)
  in_january(() => {
    desk = start_call_back()
    as_it_was = stored(1)
    rename("cases", "archive")
    if has_new_folder { expect case_of(keep(cafe_call).stdout) == "1" }
    cafe = stored(1)

    desk.type_text(call_back_for_c1)
    expect desk.wait_for_exit(1m) == 4
    expect desk.stdout().starts_with("""
      Code: C1 (Goods or services not received)
      Filing deadline: 2027-05-02
      Interview date: 2027-01-07
      Case: not kept
      """)
    expect stored(1) == cafe and scenarios.read_file("archive/1.case") == as_it_was
    expect run_command("{with_cases} --list").exit_code == if has_new_folder { 0 } else { 2 }
  })
}

test "a call back doesn't reopen a case that was closed behind its back" with scenarios {
  in_january(() => {
    desk = start_call_back()
    scenarios.write_file("copy/1.case", stored(1) else panic("that case was kept"))
    expect run_command("codes --cases copy --resume 1", input: call_back_for_c1).exit_code == 0
    closed = scenarios.read_file("copy/1.case") else panic("that case was kept")
    scenarios.write_file("cases/1.case", closed)

    desk.type_text("y\n")
    desk.close_input()
    expect desk.wait_for_exit(1m) == 4
    expect desk.stdout() == report_with(cut_short_call, "Case: not kept")
    expect stored(1) == closed and listed() == []
  })
}

test "however a call back ends, a case that isn't as it was found stays, and the call says so"
    with scenarios {
  meddling = each(Meddling.all)
  (input, is_during_save) = each(
    ("", false),
    ("y\n", false),
    ("n\n6\nOdd\nIt came.\n", false),
    (call_back_for_c1, false),
    (call_back_for_c1, true),
  )

  in_january(() => {
    desk = start_call_back()
    if is_during_save {
      scenarios.set_disk_fault(:slow(1m))
      desk.type_text(input)
      meddle_during_save(meddling)
    } else {
      meddle(meddling)
      desk.type_text(input)
    }

    left = (stored(1), scenarios.read_file("archive/1.case"))
    desk.close_input()
    expect desk.wait_for_exit(10m) == 4 and case_of(desk.stdout()) == "not kept"
    expect desk.stderr().ends_with("couldn't be kept: case 1 was changed or moved meanwhile\n")
    expect (stored(1), scenarios.read_file("archive/1.case")) == left
  })
}

test "a purge doesn't remove what has taken an old case's place" with scenarios {
  meddling = each(Meddling.closed, Meddling.swapped, Meddling.damaged, Meddling.deleted)
  in_january(() => {
    _ = keep("2026-01-02\n49.90\nLamp Shop\n1\n")
    scenarios.set_disk_fault(:slow(1m))
    desk = start_command("{with_cases} --purge 2027-01-07")
    meddle_during_save(meddling)

    left = stored(1)
    expect desk.wait_for_exit(10m) == 4 and desk.stdout() == "" and stored(1) == left
    expect desk.stderr() == "intake: case 1 was changed or moved meanwhile\n"
  })
}

test "if a case's lock is deleted, the first call to end keeps it, and the other says so"
    with scenarios {
  in_january(() => {
    first = start_call_back()
    scenarios.remove_file("cases/1.lock")
    second = start_command("{with_cases} --resume 1")
    wait(1s)
    results = simulate(only: [], () => tasks.map([first, second], desk => {
      desk.type_text(call_back_for_c1)
      (desk.wait_for_exit(1m) else panic("the call ended"), case_of(desk.stdout()) else "")
    }))

    expect results.sorted() == [(0, "1"), (4, "not kept")] and listed() == []
  })
}
