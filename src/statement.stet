// Taking down the cardholder's statement, and polishing it.
import io
import system
import terminal
import unicode
import user
import ./ask

const nul = "\u{0}"

pub fn take_down() -> Text { ask.words("Cardholder's statement") }

// Returns the polished statement, or the same one if the editing goes wrong.
pub fn polish(statement: Str) -> Text {
  claim if succeeds and result.is_blank() { statement.is_blank() }

  edited = open_editor(statement) catch e { return keep(statement, "The editor failed: {e}.") }
  match edited {
    // Either `MarkNotUtf8` added the NUL, or this is UTF-16, which can otherwise pass for UTF-8.
    :saved(text) if text.contains(nul) => {
      ask.say("The editor didn't save UTF-8 text. This is what could be read of it:")
      for line in text.replace(nul, "").lines() { ask.say("  {line}") }
      keep(statement, "Set the editor to save UTF-8.")
    }
    :saved(text) => {
      polished = unicode.trim(text)
      if polished.is_blank() { keep(statement, "A statement can't be blank.") } else { polished }
    }
    :failed(_) => keep(statement, "The editor failed.")
    :draft_left(draft, _) => keep(statement, "The editor failed, and your draft is in {draft}.")
    :no_editor => {
      ask.say("No editor is set in VISUAL or EDITOR.")
      if ask.yes_or_no("Type the statement again here?") { take_down() } else { statement }
    }
  }
}

fn keep(statement: Str, why: Str) -> Text {
  ask.say("{why} The statement is unchanged.")
  statement
}

// The editor has to draw on the terminal, even when the report is going to a file. With no
// terminal, it prints where the questions go.
fn open_editor(statement: Str) -> user.EditResult {
  terminal.take_over_output(() => run_editor(statement)) catch terminal.NoTerminal(_) {
    with Env = EditorOnStderr {} { run_editor(statement) }
  }
}

fn run_editor(statement: Str) -> user.EditResult {
  draft = statement.replace(nul, "\u{fffd}")  // That's how a report prints one.

  // allow(bypassed-provider): it only has to see the edit as it's read back
  with Fs = MarkNotUtf8 {} { user.any_editor("{draft}\n", io.temp_folder(), ".txt") }
}

// `any_editor` turns bytes that aren't UTF-8 into U+FFFD, which a sound edit may have too. So this
// tells them apart first, by adding a NUL.
type MarkNotUtf8 {}

MarkNotUtf8 is Fs {
  forward begin,
    write,
    list,
    list_with_stat,
    stat_path,
    prefetch,
    mkdir,
    mkdir_above,
    rename,
    remove

  fn read(self, at: system.At, max_bytes: Int) -> Fs.read {
    result = Fs.read(at, max_bytes)
    :ok(bytes) = result else return result
    if bytes.utf8() is not none { return result }

    marked = concat([bytes, nul])
    if marked.size <= max_bytes { :ok(marked) } else { :failed(:too_large) }
  }
}

// `any_editor` has no option for the editor's output. But it runs the command with sh, so a
// redirection can be put before the command.
type EditorOnStderr {}

EditorOnStderr is Env {
  forward get_hidden, get_any, args, names

  fn get(self, name: Literal) -> Setting? {
    value = try Env.get(name)
    if name is "VISUAL" | "EDITOR" and not value.is_blank() { "exec >&2; {value}" } else { value }
  }
}
