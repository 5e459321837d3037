// The command: reads the issuer's codes, and then holds one interview and prints its report,
// lists the cases that are waiting, or removes the old ones.
must only panic explicitly

import cli
import cores
import io
import system
import time
import user
import zone
import ./case_folder
import ./cases
import ./exit { Status }
import ./interview
import ./report { Keeping, Outcome }
import ./rulebook
import ./signals { Watch }
import ./waiting

// Interviews a cardholder, and prints the dispute's reason code or a referral.
data Options {
  codes: cli.File,    // the issuer's file of reason codes
  cases: cli.File?,   // keep each call as a case in this folder
  resume: Int?,       // take up this open case
  list: Bool,         // list the open cases that a code could still take
  purge: time.Date?,  // remove the cases that were closed, or lapsed, before this date
}
  where resume is none or cases is not none, "--resume needs --cases",
    not list or cases is not none, "--list needs --cases",
    not list or resume is none, "--resume and --list exclude each other",
    purge is none or cases is not none, "--purge needs --cases",
    purge is none or (resume is none and not list), "--purge excludes --resume and --list"

Options is cli.Cli {
  codes as "CODES", cases as "--cases FOLDER", resume as "--resume N", purge as "--purge DATE"
}

// A case is made under a name that's free, and is changed only by the call that holds it, or by a
// purge.
claim never uses files except [
  files.read,
  user.any_editor,
  case_folder.prepare,
  case_folder.add,
  case_folder.hold,
  case_folder.Held.replace,
  case_folder.begin_purge,
  case_folder.Purge.remove_if_old,
]

fn take_call(
  book: rulebook.Rulebook,
  local_zone: zone.Zone,
  folder: Path?,
  edit watch: Watch,
) -> Status {
  // A call prints one report, which is that of its own outcome.
  claim interview.conduct.calls.size == 1 and io.write_stdout.calls.size == 1
  claim before io.write_stdout(printed) {
    last interview.conduct returned (outcome, statement)
      and last keep_new returned keeping
      and printed == report.text(book, outcome, statement, keeping).bytes
  }

  (outcome, statement) = watch.until_signal(() => {
    with Signals = signals.LeftToWatch {} { interview.conduct(book, local_zone) }
  })

  keeping = watch.with_grace(() => keep_new(folder, cases.of_call(book, outcome, statement)))
  text = report.text(book, outcome, statement, keeping)
  print_report(text, status_of(outcome, keeping), edit watch)
}

// The disk is reached from another thread, here and in `keep_again`, so that a signal can end the
// wait for it.
fn keep_new(folder: Path?, case: cases.Case?) -> Keeping {
  (some(place), some(new_case)) = (folder, case) else return :no_case
  number = cores.without_blocking(() => case_folder.add(place, new_case)) catch e {
    return not_kept("{e}")
  }

  :kept(number)
}

fn resume_case(
  book: rulebook.Rulebook,
  local_zone: zone.Zone,
  folder: Path,
  number: Int,
) -> Status {
  held = case_folder.hold(folder, number) catch e { return exit.report(:not_started, "{e}") }
  signals.watching((edit watch) => call_back(book, local_zone, held, edit watch))
}

fn call_back(
  book: rulebook.Rulebook,
  local_zone: zone.Zone,
  held: case_folder.Held,
  edit watch: Watch,
) -> Status {
  claim interview.resume.calls.size == 1 and io.write_stdout.calls.size == 1
  claim before io.write_stdout(printed) {
    last interview.resume returned call
      and last keep_again returned keeping
      and printed == report.text(book, call.outcome, call.statement, keeping).bytes
  }

  claim before case_folder.Held.replace(_, case) {
    last interview.resume returned call
      and (call.is_confirmed or not call.outcome.is_cut_short())
      and cases.of_call(book, call.outcome, call.statement) == case
  }

  call = watch.until_signal(() => {
    with Signals = signals.LeftToWatch {} {
      interview.resume(book, local_zone, held.case.recall(book))
    }
  })

  keeping = watch.with_grace(() => keep_again(book, held, call))
  text = report.text(book, call.outcome, call.statement, keeping)
  print_report(text, status_of(call.outcome, keeping), edit watch)
}

fn keep_again(
  book: rulebook.Rulebook,
  held: case_folder.Held,
  call: interview.Callback,
) -> Keeping {
  cores.without_blocking(() => {
    if call.outcome.is_cut_short() and not call.is_confirmed { return held.check_unchanged() }
    case = cases.of_call(book, call.outcome, call.statement) else panic("the call has a complaint")
    held.replace(case)
  }) catch e {
    return not_kept("{e}")
  }

  :kept(held.number)
}

fn not_kept(why: Str) -> Keeping {
  _ = exit.report(:case_failed, "the case couldn't be kept: {why}")
  :not_kept
}

fn status_of(outcome: Outcome, keeping: Keeping) -> Status {
  exit.worse_of(
    if outcome.is_cut_short() { :cut_short } else { :done },
    if keeping is :not_kept { :case_failed } else { :done },
  )
}

// Returns the call's status, unless the report couldn't be written.
fn print_report(text: Str, status: Status, edit watch: Watch) -> Status {
  // No call is lost. If its report isn't written, all of it is shown, and the exit code says so.
  claim io.write_stdout(text.bytes) returned _ or Stderr.write(text.bytes) called
  claim result.code == if io.write_stdout returned _ { status.code } else { 3 }

  failure: io.Error? = watch.with_grace(() => {
    io.write_stdout(text) catch e { return e }
    none
  })

  if failure is some(e) {
    watch.begin_exit()  // Standard error may be stuck too.
    lost = exit.report(:output_lost, "the report couldn't be written: {e}")
    _ = Stderr.write(text)  // If this fails too, there's nowhere left to say so.
    return exit.worse_of(status, lost)
  }

  status
}

fn list_waiting(book: rulebook.Rulebook, folder: Path, today: time.Date) -> Status {
  claim never uses files except [files.read]
  claim before waiting.text(entries, _) {
    last case_folder.numbers returned numbers
      and every number in numbers { case_folder.load(_, number) called }
      and every case_folder.load(_, number) returned found {
        if found is some(case)
            and case.closing is none
            and waiting.entry(number, book.codes, case.recall(book), today) is some(entry) {
          entries.has(entry)
        }
      }
  }

  numbers = case_folder.numbers(folder) catch e { return exit.report(:not_started, "{e}") }
  var entries = List<waiting.Entry>(), status = Status.done
  for number in numbers {
    found = case_folder.load(folder, number) catch e {
      status.note(:case_failed, e.message)
      continue
    }

    case = found else continue
    if case.closing is not none { continue }
    entries.push(waiting.entry(number, book.codes, case.recall(book), today) else continue)
  }

  io.write_stdout(waiting.text(entries, today)) catch e {
    status.note(:output_lost, "the list couldn't be written: {e}")
  }

  status
}

fn purge_old(book: rulebook.Rulebook, folder: Path, cutoff: time.Date, today: time.Date) -> Status {
  claim if today.is_before(cutoff) { result.code == 2 and case_folder.begin_purge never called }
  claim before case_folder.Purge.remove_if_old(_, _, codes, date) {
    codes == book.codes and date == cutoff and not today.is_before(date)
  }

  claim after case_folder.begin_purge(_) returned begun {
    every number in begun.numbers { case_folder.Purge.remove_if_old(_, number, _, _) called }
  }

  claim before io.write_stdout(line) {
    last case_folder.Purge.remove_if_old(_, number, _, _) returned true
      and line == "Removed case {number}\n".bytes
  }

  if today.is_before(cutoff) {
    return exit.report(:not_started, "the date to purge can't be later than today")
  }

  purge = case_folder.begin_purge(folder) catch e { return exit.report(:not_started, "{e}") }

  var status = Status.done
  for number in purge.numbers {
    is_removed = purge.remove_if_old(number, book.codes, cutoff) catch e {
      why: Text = match e {
        case_folder.Refused(refused) => refused.message
        io.Error(error) => "case {number} can't be removed: {error}"
      }

      status.note(:case_failed, why)
      continue
    }

    if not is_removed { continue }
    io.write_stdout("Removed case {number}\n") catch e {
      why = "case {number} was removed, but its line couldn't be written: {e}"
      status.note(:output_lost, why)
    }
  }

  status
}

fn main() -> u8 {
  options = cli.read<Options>("intake") catch e { return cli.report(e) }
  run(options).code
}

fn run(options: Options) -> Status {
  source = io.read_text(options.codes.path()) catch e { return exit.report(:not_started, "{e}") }
  book = rulebook.parse(source) catch e {
    return exit.report(:not_started, "the codes file: {e.message}")
  }

  local_zone = zone.local(system.time_zone()) catch e { return exit.report(:not_started, "{e}") }

  given = options.cases
    else return signals.watching((edit watch) => take_call(book, local_zone, none, edit watch))
  folder = given.path()
  if options.list {
    return list_waiting(book, folder, interview.today_in(local_zone))
  }

  if options.purge is some(cutoff) {
    return purge_old(book, folder, cutoff, interview.today_in(local_zone))
  }

  if options.resume is some(number) { return resume_case(book, local_zone, folder, number) }

  case_folder.prepare(folder) catch e { return exit.report(:not_started, "{e}") }
  signals.watching((edit watch) => take_call(book, local_zone, folder, edit watch))
}
