// Runs the interviewer's editor. All the ways round what `user.any_editor` lacks are here.
import io
import system
import terminal
import user

pub type Edit =
  | saved(Text)
  | not_utf8(readable: Text)
  | failed
  | draft_left(Path)  // The editor failed after saving this file.
  | no_editor

// The editor has to draw on the terminal, even when the report is going to a file. With no
// terminal, it prints where the questions go.
pub fn open(text: Str) -> Edit {
  terminal.take_over_output(() => run(text)) catch terminal.NoTerminal(_) {
    with Env = EditorOnStderr {} { run(text) }
  }
}

// A file with a NUL in it isn't text. UTF-16 has them, and could otherwise pass for UTF-8.
const nul = "\u{0}"

fn run(text: Str) -> Edit {
  draft = text.replace(nul, "\u{fffd}")  // That's how a report prints one.

  // allow(bypassed-provider): it only has to see the edit as it's read back
  edited = with Fs = MarkNotUtf8 {} { user.any_editor("{draft}\n", io.temp_folder(), ".txt") }
  match edited {
    :saved(saved) if saved.contains(nul) => :not_utf8(saved.replace(nul, ""))
    :saved(saved) => :saved(saved)
    :failed(_) => :failed
    :draft_left(file, _) => :draft_left(file)
    :no_editor => :no_editor
  }
}

// `any_editor` turns bytes that aren't UTF-8 into U+FFFD, which a sound edit may have too. So this
// adds a NUL to such a file as it's read. It can't set a flag instead, since a read is `readonly`.
type MarkNotUtf8 {}

MarkNotUtf8 is Fs {
  forward begin,
    write,
    list,
    list_with_stat,
    stat_path,
    prefetch,
    mkdir,
    mkdir_above,
    rename,
    remove

  fn read(self, at: system.At, max_bytes: Int) -> Fs.read {
    result = Fs.read(at, max_bytes)
    :ok(bytes) = result else return result
    if bytes.utf8() is not none { return result }

    marked = concat([bytes, nul])
    if marked.size <= max_bytes { :ok(marked) } else { :failed(:too_large) }
  }
}

// `any_editor` has no option for the editor's output. But it runs the command with sh, so a
// redirection can be put before the command.
type EditorOnStderr {}

EditorOnStderr is Env {
  forward get_hidden, get_any, args, names

  fn get(self, name: Literal) -> Setting? {
    value = try Env.get(name)
    if name is "VISUAL" | "EDITOR" and not value.is_blank() { "exec >&2; {value}" } else { value }
  }
}
