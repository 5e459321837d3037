// Puts questions to the interviewer, with menus and line editing on a terminal, and otherwise as
// plain lines. They go to standard error, so that the report can be redirected.
import io
import printf
import screen_io { ScreenIo }
import system
import terminal
import unicode
import extra/prompt

// No answer will come, because of Ctrl-C, a signal or the end of the input.
pub data Ended {}

type Words = Text where not it.is_blank()

pub fn say(message: Str) { io.print_error(printf.replace_control_chars(message)) }

// Returns none, without asking, if there's no terminal to ask on.
fn on_terminal<R: Owned>(question: fn(terminal.PromptIo) -> R fails screen_io.Interrupted) -> R? {
  if not Terminal.is_terminal(:input) { return none }
  (terminal.prompt(question) catch terminal.NoTerminal(_) { return none }) catch _ { fail Ended {} }
}

fn line(question: Str) -> Text {
  var input = prompt.Input.new("{question} ", [])
  match on_terminal(screen => with ScreenIo = screen { input.read() }) {
    some(:text(typed)) => unicode.trim(typed)
    some(:interrupted | :eof) => fail Ended {}
    none => plain_line(question)
  }
}

fn plain_line(question: Str) -> Text {
  loop {
    say(question)
    typed = (io.read_stdin_line(system.no_limit) catch _ { fail Ended {} }) else fail Ended {}
    if typed.utf8() is some(text) { return unicode.trim(text) }
    say("That isn't UTF-8 text.")
  }
}

// Asks until `read` accepts the answer. `hint` says what it would accept.
pub fn value<T: Owned>(question: Str, hint: Str, read: fn(Str) -> T?) -> T {
  loop {
    if read(line("{question}:")) is some(accepted) { return accepted }
    say(hint)
  }
}

pub fn words(question: Str) -> Text {
  claim if succeeds { not result.is_blank() }

  value<Words>(question, "This can't be blank.", typed => Words.of(typed))
}

// There's no default, so that a stray Enter can't put words in the cardholder's mouth.
pub fn yes_or_no(question: Str) -> Bool {
  on_terminal(screen => with ScreenIo = screen { prompt.confirm(question, none) })
    else plain_yes_or_no(question)
}

fn plain_yes_or_no(question: Str) -> Bool {
  loop {
    match plain_line("{question} [y/n]").lower_ascii() {
      "y" | "yes" => return true
      "n" | "no" => return false
      else => say("Answer y or n.")
    }
  }
}

// Offers each choice's words, and returns the value that goes with the chosen ones.
pub fn pick<T: Copy + Owned>(question: Str, choices: [(T, Text)]) -> T {
  choices[menu(question, choices.map(each => each.1))].0
}

// Returns the position of the choice.
pub fn menu(question: Str, choices: [Text]) -> Size {
  loop {
    var list = prompt.Menu.new(question, choices)
    picked = on_terminal<Size?>(screen => with ScreenIo = screen { list.select() })
      else return plain_menu(question, choices)
    if picked is some(position) { return position }
    say("Choose one, or press Ctrl-C to end the call with a referral.")
  }
}

fn plain_menu(question: Str, choices: [Text]) -> Size {
  say(question)
  for i, choice in choices { say("  {i + 1}. {choice}") }
  value<Size>("Number", "Answer with a number from 1 to {choices.size}.", typed => {
    number = try typed.to_int()
    if 1 <= number <= choices.size { number - 1 } else { none }
  })
}
