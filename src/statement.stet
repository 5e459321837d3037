// Taking down the cardholder's statement, and polishing it.
import unicode
import ./ask
import ./editor

pub fn take_down() -> Text { ask.words("Cardholder's statement") }

// Returns the polished statement, or the same one if the editing goes wrong.
pub fn polish(statement: Str) -> Text {
  claim if succeeds and result.is_blank() { statement.is_blank() }

  edited = editor.open(statement) catch e { return unchanged(statement, "The editor failed: {e}.") }
  match edited {
    :saved(text) => {
      polished = unicode.trim(text)
      if polished.is_blank() {
        unchanged(statement, "A statement can't be blank.")
      } else {
        polished
      }
    }
    :not_utf8(readable) => {
      ask.say("The editor didn't save UTF-8 text. This is what could be read of it:")
      for line in readable.lines() { ask.say("  {line}") }
      unchanged(statement, "Set the editor to save UTF-8.")
    }
    :failed => unchanged(statement, "The editor failed.")
    :draft_left(draft) => unchanged(statement, "The editor failed, and your draft is in {draft}.")
    :no_editor => {
      ask.say("No editor is set in VISUAL or EDITOR.")
      if ask.yes_or_no("Type the statement again here?") { take_down() } else { statement }
    }
  }
}

// Says why the statement stays as it was, and returns it.
fn unchanged(statement: Str, why: Str) -> Text {
  ask.say("{why} The statement is unchanged.")
  statement
}
