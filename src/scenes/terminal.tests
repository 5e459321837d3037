// A terminal's menus, in place of plain lines.
import server/scenarios { start_command }
import ../main { at_desk }
import ./helpers/at_the_desk { interview_with, reply, start_at_terminal }
import ./helpers/in_the_folder { with_cases, with_ready_case }
import ./helpers/sample_calls { february_charge, finish, never_came, statement }

test "a terminal's menus give the same report as plain lines" with scenarios {
  at_desk(() => {
    desk = start_at_terminal()
    reply(desk, "Something else", "\u{1b}")
    reply(desk, "Choose one", "twice\r")
    reply(desk, "It was also paid another way", "\u{1b}[B\r")
    reply(desk, "proof of the other payment", "\ry\r")
    reply(desk, "contacted the merchant", "y\r")
    reply(desk, "statement", "I paid in cash.\r")
    reply(desk, "Finish with code P2", "\r")
    expect desk.wait_for_exit(1m) == 0
    expect desk.stdout()
      == interview_with(february_charge + "2\n2\ny\ny\nI paid in cash.\n" + finish).stdout
  })
}

test "a terminal that can't draw menus gets plain lines" with scenarios {
  at_desk(() => {
    desk = start_command("TERM=dumb codes", has_piped_output: true, has_terminal: true)
    desk.type_text(never_came + statement + finish)
    expect desk.wait_for_exit(1m) == 0
    expect desk.stdout().starts_with("Code: C1")
  })
}

test "a case is resumed with a terminal's menus, where Enter isn't a yes" with scenarios {
  with_ready_case(() => {
    desk = start_command("{with_cases} --resume 1", has_piped_output: true, has_terminal: true)
    reply(desk, "still true", "\rn\r")
    reply(desk, "Refer for another reason", "Refer\r")
    reply(desk, "Reason for the referral", "It came\r")
    expect desk.wait_for_exit(1m) == 0
    expect desk.stdout().starts_with("Referral: the interviewer's decision: It came\n")
  })
}
