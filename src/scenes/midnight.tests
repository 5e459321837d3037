// Calls during which the date changes.
import server/scenarios { becomes_true, move_clock, start_command, wait }
import ../main { at_desk, go_to }
import ../samples
import ./helpers/at_the_desk { listed_facts, straight }
import ./helpers/sample_calls { february_charge, finish, never_came, refer, statement }

const due_on_the_21st = february_charge + "1\ny\n2026-03-05\n"
const last_day_is_the_20th = "2025-11-20\n49.90\nLamp Shop\n1\nn\n"

// Types `before` on 20 March, and `after` from the first second of 21 March. Returns the report.
fn across_midnight(before: Str, after: Str) -> Text {
  go_to("2026-03-20")
  desk = start_command("codes")
  desk.type_text(before)
  wait(1s)

  // The clock moves by whole milliseconds, and would otherwise stop just short of midnight.
  move_clock(samples.date("2026-03-21").start_of_day() + 1ms - Clock.now())
  desk.type_text(after)
  desk.close_input()
  expect desk.wait_for_exit(1m) is not none
  expect desk.stdout().contains("\nInterview date: 2026-03-21\n")
  desk.stdout()
}

test "a deadline that passes at midnight during the call takes the code away" with scenarios {
  at_desk(() => {
    desk = start_command("codes")
    desk.type_text("2025-11-20\n49.90\nLamp Shop\n1\nn\ny\n" + statement)
    expect becomes_true(1s, () => desk.stderr().contains("Finish with code C1"))
    move_clock(12h)
    desk.type_text(finish + finish)
    expect desk.wait_for_exit(1m) == 0
    expect desk.stdout().lines()[..2] == [
      "Referral: no code's conditions are met",
      "  C1 (Goods or services not received) is refused: its filing deadline was 2026-03-20",
    ]
  })
}

test "a wait that ends at midnight brings its code back, with the questions it needs"
    with scenarios {
  at_desk(() => {
    at_the_menu = across_midnight(due_on_the_21st + statement, finish + "y\n" + finish)
    at_the_statement = across_midnight(due_on_the_21st, statement + "y\n" + finish)
    next_day = straight(due_on_the_21st + "y\n")
    expect next_day.starts_with("Code: C1") and at_the_menu == next_day
    expect at_the_statement == next_day
  })
}

test "follow-ups that cross midnight are judged on the new day" with scenarios {
  at_desk(() => {
    due = across_midnight(february_charge + "1\ny\n", "2026-03-05\ny\n" + statement + finish)
    expect due.starts_with("Code: C1") and due == straight(due_on_the_21st + "y\n")

    late = across_midnight(last_day_is_the_20th, "y\n" + statement + finish)
    expect late.contains("is refused: its filing deadline was 2026-03-20")
    expect late == straight("2025-11-20\n49.90\nLamp Shop\n1\n")
  })
}

test "a code that survives midnight is shown again before the call finishes" with scenarios {
  at_desk(() => {
    expect across_midnight(never_came + statement, finish + finish) == straight(never_came)
    expect across_midnight(never_came + statement, finish)
      .starts_with("Referral: the interview was cut")
  })
}

test "a call that's referred or cut short after midnight says where the codes stand then"
    with scenarios {
  // What's typed at the last menu, before midnight and after it.
  (before, after) = each(("", refer + "Odd\n"), (refer, "Odd\n"), ("", ""))
  at_desk(() => {
    late = across_midnight(last_day_is_the_20th + "y\n" + statement + before, after)
    expect late.starts_with("Referral: the interviewer's decision: Odd\n") == (after != "")
    expect late.lines()[1]
      == "  C1 (Goods or services not received) is refused: its filing deadline was 2026-03-20"
    expect listed_facts(late)[4..] == ["Promised delivery: none", "Merchant contacted: yes"]

    due = across_midnight(due_on_the_21st + statement + before, after)
    expect due.lines()[1]
      == "  C1 (Goods or services not received) isn't ruled out, until 2026-06-01"
  })
}

test "a referral after midnight counts an answer that the wait had made needless" with scenarios {
  at_desk(() => {
    not_contacted = february_charge + "1\nn\nn\n" + statement + "2\n6\ny\n2026-03-05\n"
    expect across_midnight(not_contacted, refer + "Odd\n").lines()[1]
      == `  C1 (Goods or services not received) is refused: "Merchant contacted" must be yes`
  })
}

test "a transaction can be dated the new day once midnight has passed" with scenarios {
  at_desk(() => {
    expect listed_facts(across_midnight("2026-03-21\n", "2026-03-21\n"))
      == ["Transaction date: 2026-03-21 (today)"]
  })
}
