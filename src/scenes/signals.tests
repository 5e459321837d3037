// Ctrl-C, hang-ups and SIGTERM, and the slow disks that they meet.
import unix
import server/scenarios { HostProcess, start_command, wait }
import ../main { at_desk, in_january }
import ./helpers/at_the_desk { reply, start_at_terminal }
import ./helpers/in_the_folder {
  case_of, keep, listed, ready, report_with, resume, start_call_back, stored, with_cases,
}
import ./helpers/sample_calls {
  call_back_for_c1, cut_short_call, february_charge, finish, promised_for, statement,
}

test "Ctrl-C or Ctrl-D at any kind of question refers the call" with scenarios {
  steps = [("Something else", "never\r"), ("date promised?", "y\r"), ("Promised delivery", "")]
  key = each("\u{3}", "\u{4}")
  answered = each(0..3)
  at_desk(() => {
    desk = start_at_terminal()
    for (question, keys) in steps[..answered] { reply(desk, question, keys) }
    reply(desk, steps[answered].0, key)
    expect desk.wait_for_exit(1m) == 1
    expect desk.stdout().starts_with("Referral: the interview was cut short")
  })
}

test "a signal refers the call, and then ends the program" with scenarios {
  signal = each(unix.SignalKind.int, unix.SignalKind.term, unix.SignalKind.hup)
  has_menus = each(true, false)
  at_desk(() => {
    desk = if has_menus { start_at_terminal() } else { start_command("codes") }
    if not has_menus { desk.type_text(february_charge) }
    wait(1s)
    desk.signal(signal)
    expect desk.wait_for_exit(1s) == Int(signal.exit_code())
    expect desk.stdout().starts_with("Referral: the interview was cut short")
    expect desk.stdout().contains("Merchant: Lamp Shop")
  })
}

test "a signal doesn't stop the case from being kept" with scenarios {
  (signal, exit_code) = each((unix.SignalKind.hup, 129), (unix.SignalKind.int, 130))
  input = each(cut_short_call, promised_for)
  in_january(() => {
    desk = start_command(with_cases)
    desk.type_text(input)
    wait(1s)
    desk.signal(signal)
    expect desk.wait_for_exit(1s) == exit_code
    expect desk.stdout() == report_with(input, "Case: 1")
    expect stored(1) is not none and listed() == [ready(1)]
  })
}

// At a terminal, Enter alone makes a menu's first choice.
fn give(desk: HostProcess, answer: Str, has_terminal: Bool) {
  wait(100ms)
  desk.type_text(
    if not has_terminal { "{answer}\n" } else if answer == "1" { "\r" } else { "{answer}\r" }
  )
  wait(100ms)
}

test "no slow or hung disk, and no number of signals, costs a call its report" with scenarios {
  signal = each(unix.SignalKind.int, unix.SignalKind.hup, unix.SignalKind.term)
  count = each(1, 2, 30)
  fault: scenarios.DiskFault = each(:slow(1s), :slow(4s), :slow(1m), :stalled("cases"))
  is_resumed = each(false, true)
  last_answer = each("", finish)
  has_terminal = each(false, true)

  // A simulated sync blocks the program, and SIGTERM doesn't wait for ever.
  if signal is :term and fault == :slow(1m) { return }

  in_january(() => {
    whole_call = cut_short_call + "n\ny\n" + statement
    if is_resumed { _ = keep(cut_short_call) }
    options = if is_resumed { "--resume 1" } else { "" }
    desk =
      start_command("{with_cases} {options}", has_piped_output: true, has_terminal: has_terminal)
    answers = if is_resumed { "y\nn\ny\n" + statement } else { whole_call }
    for answer in answers.lines() { give(desk, answer, has_terminal) }
    scenarios.set_disk_fault(fault)
    if last_answer == finish { give(desk, "1", has_terminal) }
    for _ in 0..count {
      wait(500ms)
      desk.signal(signal)
    }

    // A disk that has hung isn't waited for.
    exit_code = desk.wait_for_exit(if fault is :stalled(_) { 6s } else { 10m })
    expect exit_code is not none
    scenarios.set_disk_fault(:ok)

    is_kept = case_of(desk.stdout()) == "1"
    case_line = if is_kept { "Case: 1" } else { "Case: not kept" }
    expect desk.stdout() == report_with(whole_call + last_answer, case_line)
    shown = if has_terminal { desk.terminal_output() } else { desk.stderr() }
    expect shown.contains("the case couldn't be kept") != is_kept
    if fault == :slow(1s) { expect is_kept }
    if is_kept {
      scenarios.power_loss()
      expect resume(1).stderr.contains(if last_answer == finish { "Code: C1" } else { statement })
    }
  })
}

test "with no signal, a disk that has hung for an hour is waited for" with scenarios {
  is_resumed = each(false, true)
  in_january(() => {
    desk = if is_resumed { start_call_back() } else { start_command(with_cases) }
    whole_call = cut_short_call + "n\ny\n" + statement + finish
    wait(1s)
    scenarios.set_disk_fault(:stalled("cases"))
    desk.type_text(if is_resumed { call_back_for_c1 } else { whole_call })
    wait(1h)
    scenarios.set_disk_fault(:ok)
    expect desk.wait_for_exit(1m) == 0 and desk.stdout() == report_with(whole_call, "Case: 1")
  })
}
