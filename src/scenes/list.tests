// The list of who is waiting.
import server/scenarios { CommandResult, run_command, start_command }
import ../main { go_to, in_january }
import ./helpers/at_the_desk { change_codes, refusal }
import ./helpers/in_the_folder { case_of, cut_in_half, keep, listed, ready, waits, with_cases }
import ./helpers/sample_calls {
  cut_short_call, duplicate_call, finish, january_charge, not_contacted_call, promised_for, refer,
  statement, waiting_call,
}

test "the lamp call waits, is ready, and leaves the list after its deadline" with scenarios {
  in_january(() => {
    expect keep(waiting_call).exit_code == 0
    expect listed() == ["1 waits until 2027-01-22, file by 2027-05-02: 49.90 Lamp Shop"]
    go_to("2027-01-21")
    expect listed() == [waits(1)]
    go_to("2027-01-22")
    expect listed() == ["1 ready, file by 2027-05-02: 49.90 Lamp Shop"]
    go_to("2027-05-02")
    expect listed() == [ready(1)]
    go_to("2027-05-03")
    expect listed() == []
  })
}

test "a case that's closed, or that waiting won't help, isn't listed" with scenarios {
  in_january(() => {
    for input in [
      duplicate_call,
      promised_for + "2027-01-06\n" + statement + refer + "Odd\n",
      january_charge + "6\n",
      not_contacted_call + statement + finish,
      promised_for + "?\n",
      promised_for + "2027-04-17\n",
      promised_for + "9999-12-31\n",
      promised_for + "2027-04-16\n",
    ] {
      _ = keep(input)
    }

    expect listed() == [waits(8, until: "2027-05-02")]
  })
}

test "the list is in order of the day to file by, and then of number" with scenarios {
  in_january(() => {
    _ = keep(waiting_call)
    expect case_of(keep("2027-01-02\n49.90\n").stdout) is none
    second = keep(january_charge + "2\n")
    expect case_of(second.stdout) == "2" and second.exit_code == 1
    expect listed() == [ready(2, file_by: "2027-04-02"), waits(1)]
    go_to("2027-04-03")
    expect listed() == [ready(1), ready(2)]
  })
}

test "the list goes by today's codes file" with scenarios {
  (from, to, line) = each(
    (`"wait_full_days": 15`, `"wait_full_days": 20`, waits(1, until: "2027-01-27")),
    ("Promised delivery date", "Date promised", ready(1)),
    ("It never came", "It didn't come", ready(1, file_by: "2027-04-02")),
  )

  in_january(() => {
    _ = keep(waiting_call)
    change_codes(from, to)
    expect listed() == [line]
  })
}

test "a merchant can't pass for a line of the list" with scenarios {
  in_january(() => {
    _ = keep(waiting_call.replace("Lamp Shop", "Lamp\r2 ready\u{1b}[2J"))
    expect listed() == [waits(1).replace("Lamp Shop", "Lamp\u{fffd}2 ready\u{fffd}[2J")]
  })
}

test "a damaged case is named, the rest are listed, and its number isn't used again"
    with scenarios {
  damaged = each(1, 2)
  in_january(() => {
    for _ in 0..2 { _ = keep(waiting_call) }
    cut_in_half(damaged)
    expect run_command("{with_cases} --list") == CommandResult {
      exit_code: 4,
      stdout: "{waits(3 - damaged)}\n",
      stderr: "intake: case {damaged} is damaged\n",
    }

    expect case_of(keep(waiting_call).stdout) == "3"
  })
}

test "the list needs a folder, and doesn't make one" with scenarios {
  in_january(() => {
    for _ in 0..2 {
      expect run_command("{with_cases} --list") == refusal(`"cases": no such file or folder`)
    }

    alone = run_command("codes --list")
    expect alone.exit_code == 2 and alone.stdout == ""
    expect alone.stderr.contains("--list needs --cases")
  })
}

test "a list that can't be written is an error" with scenarios {
  in_january(() => {
    _ = keep(waiting_call)
    desk = start_command("{with_cases} --list")
    desk.close_output()
    expect desk.wait_for_exit(1m) == 3
    expect desk.stderr()
      == "intake: the list couldn't be written: \"standard output\": it's closed\n"
  })
}

test "a list that can't be written outranks a damaged case, which is still named" with scenarios {
  in_january(() => {
    for _ in 0..2 { _ = keep(cut_short_call) }
    scenarios.write_file("cases/1.case", "")
    damaged = "intake: case 1 is damaged\n"
    expect run_command("{with_cases} --list")
      == CommandResult { exit_code: 4, stdout: "{ready(2)}\n", stderr: damaged }

    desk = start_command("{with_cases} --list")
    desk.close_output()
    expect desk.wait_for_exit(1m) == 3
    expect desk.stderr()
      == damaged + "intake: the list couldn't be written: \"standard output\": it's closed\n"
  })
}
