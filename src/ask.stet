// Puts questions to the interviewer. They go to standard error, so the report can be redirected.
import io
import printf
import system
import unicode

// No answer will come, because the input has ended.
pub data Ended {}

pub fn say(message: Str) { io.print_error(printf.replace_control_chars(message)) }

fn line(question: Str) -> Text {
  loop {
    say(question)
    typed = (io.read_stdin_line(system.no_limit) catch _ { fail Ended {} }) else fail Ended {}
    if typed.utf8() is some(text) { return unicode.trim(text) }
    say("That isn't UTF-8 text.")
  }
}

// Asks until `read` accepts the answer. `hint` says what it would accept.
pub fn value<T: Owned>(question: Str, hint: Str, read: fn(Str) -> T?) -> T {
  loop {
    if read(line("{question}:")) is some(accepted) { return accepted }
    say(hint)
  }
}

pub fn words(question: Str) -> Text {
  value<Text>(question, "This can't be blank.", typed => if typed.is_empty() {
    none
  } else {
    typed
  })
}

// There's no default, so that a stray Enter can't put words in the cardholder's mouth.
pub fn yes_or_no(question: Str) -> Bool {
  loop {
    match line("{question} [y/n]").lower_ascii() {
      "y" | "yes" => return true
      "n" | "no" => return false
      else => say("Answer y or n.")
    }
  }
}

// Returns the position of the choice.
pub fn menu(question: Str, choices: [Text]) -> Size {
  say(question)
  for i, choice in choices { say("  {i + 1}. {choice}") }
  value<Size>("Number", "Answer with a number from 1 to {choices.size}.", typed => {
    number = try typed.to_int()
    if 1 <= number <= choices.size { number - 1 } else { none }
  })
}
