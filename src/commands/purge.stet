// --purge removes the cases that were closed, or had lapsed, before a date.
import io
import time { Date }
import ../case_folder
import ../exit { Status }
import ../rulebook { Rulebook }

pub fn run(book: Rulebook, folder: Path, cutoff: Date, today: Date) -> Status {
  claim if today.is_before(cutoff) { result.code == 2 and case_folder.begin_purge never called }
  claim before case_folder.Purge.remove_if_old(_, _, codes, date) {
    codes == book.codes and date == cutoff and not today.is_before(date)
  }

  claim after case_folder.begin_purge(_) returned begun {
    every number in begun.numbers { case_folder.Purge.remove_if_old(_, number, _, _) called }
  }

  claim before io.write_stdout(line) {
    last case_folder.Purge.remove_if_old(_, number, _, _) returned true
      and line == "Removed case {number}\n".bytes
  }

  if today.is_before(cutoff) {
    return exit.report(:not_started, "the date to purge can't be later than today")
  }

  purge = case_folder.begin_purge(folder) catch e { return exit.report(:not_started, "{e}") }

  var status = Status.done
  for number in purge.numbers {
    is_removed = purge.remove_if_old(number, book.codes, cutoff) catch e {
      why: Text = match e {
        case_folder.Refused(refused) => refused.message
        io.Error(error) => "case {number} can't be removed: {error}"
      }

      status.note(:case_failed, why)
      continue
    }

    if not is_removed { continue }
    io.write_stdout("Removed case {number}\n") catch e {
      why = "case {number} was removed, but its line couldn't be written: {e}"
      status.note(:output_lost, why)
    }
  }

  status
}
