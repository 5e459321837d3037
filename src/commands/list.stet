// --list prints the open cases that a code could still take.
import io
import time { Date }
import ../case_folder
import ../exit { Status }
import ../rulebook { Rulebook }
import ../waiting

pub fn run(book: Rulebook, folder: Path, today: Date) -> Status {
  claim never uses files except [files.read]
  claim before waiting.text(entries, _) {
    last case_folder.numbers returned numbers
      and every number in numbers { case_folder.load(_, number) called }
      and every case_folder.load(_, number) returned found {
        if found is some(case)
            and case.closing is none
            and waiting.entry(number, book.codes, case.recall(book), today) is some(entry) {
          entries.has(entry)
        }
      }
  }

  numbers = case_folder.numbers(folder) catch e { return exit.report(:not_started, "{e}") }
  var entries = List<waiting.Entry>(), status = Status.done
  for number in numbers {
    found = case_folder.load(folder, number) catch e {
      status.note(:case_failed, e.message)
      continue
    }

    case = found else continue
    if case.closing is not none { continue }
    entries.push(waiting.entry(number, book.codes, case.recall(book), today) else continue)
  }

  io.write_stdout(waiting.text(entries, today)) catch e {
    status.note(:output_lost, "the list couldn't be written: {e}")
  }

  status
}
