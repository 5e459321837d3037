// The command: reads the issuer's codes, and then holds one interview and prints its report,
// lists the cases that are waiting, or removes the old ones.
must only panic explicitly

import cli
import cores
import io
import system
import time
import user
import zone { Zone }
import ./case_folder
import ./cases
import ./exit { Status }
import ./interview { Call }
import ./report { Keeping, Outcome }
import ./rulebook { Rulebook }
import ./signals { Watch }
import ./waiting

// Interviews a cardholder, and prints the dispute's reason code or a referral.
data Options {
  codes: cli.File,    // the issuer's file of reason codes
  cases: cli.File?,   // keep each call as a case in this folder
  resume: Int?,       // take up this open case
  list: Bool,         // list the open cases that a code could still take
  purge: time.Date?,  // remove the cases that were closed, or lapsed, before this date
}
  where resume is none or cases is not none, "--resume needs --cases",
    not list or cases is not none, "--list needs --cases",
    not list or resume is none, "--resume and --list exclude each other",
    purge is none or cases is not none, "--purge needs --cases",
    purge is none or (resume is none and not list), "--purge excludes --resume and --list"

Options is cli.Cli {
  codes as "CODES", cases as "--cases FOLDER", resume as "--resume N", purge as "--purge DATE"
}

// A case is made under a name that's free, and is changed only by the call that holds it, or by a
// purge.
claim never uses files except [
  files.read,
  user.any_editor,
  case_folder.prepare,
  case_folder.add,
  case_folder.hold,
  case_folder.Held.replace,
  case_folder.begin_purge,
  case_folder.Purge.remove_if_old,
]

// Where a call's case is kept.
type Place = nowhere | new_in(folder: Path) | resumed(case_folder.Held)

fn start_new(book: Rulebook, zone: Zone, folder: Path?) -> Status {
  given = folder else return take_call(book, zone, :nowhere)
  case_folder.prepare(given) catch e { return exit.report(:not_started, "{e}") }
  take_call(book, zone, :new_in(given))
}

fn resume_case(book: Rulebook, zone: Zone, folder: Path, number: Int) -> Status {
  held = case_folder.hold(folder, number) catch e { return exit.report(:not_started, "{e}") }
  take_call(book, zone, :resumed(take held))
}

fn take_call(book: Rulebook, zone: Zone, place: Place) -> Status {
  signals.watching((edit watch) => run_steps(book, zone, place, edit watch))
}

// Holds the interview, keeps its case and prints its report.
fn run_steps(book: Rulebook, zone: Zone, place: Place, edit watch: Watch) -> Status {
  // A call prints one report, which is that of its own outcome.
  claim hold_interview.calls.size == 1 and io.write_stdout.calls.size == 1
  claim before io.write_stdout(printed) {
    last hold_interview returned call
      and last keep returned keeping
      and printed == report.text(book, call.outcome, call.statement, keeping).bytes
  }

  // A call back saves only its own ending, and nothing if it's cut short before the yes.
  claim before case_folder.Held.replace(_, case) {
    last hold_interview returned call
      and (call.is_confirmed or not call.outcome.is_cut_short())
      and cases.of_call(book, call.outcome, call.statement) == case
  }

  call = watch.until_signal(() => hold_interview(book, zone, place))
  keeping = watch.with_grace(() => keep(book, place, call))
  text = report.text(book, call.outcome, call.statement, keeping)
  print_report(text, status_of(call.outcome, keeping), edit watch)
}

fn hold_interview(book: Rulebook, zone: Zone, place: Place) -> Call {
  claim if place is :resumed(_) {
    interview.resume.calls.size == 1 and last interview.resume returned result
  } else {
    interview.conduct.calls.size == 1 and last interview.conduct returned result
  }

  with Signals = signals.LeftToWatch {} {
    match place {
      :nowhere | :new_in(_) => interview.conduct(book, zone)
      :resumed(held) => interview.resume(book, zone, held.case.recall(book))
    }
  }
}

fn keep(book: Rulebook, place: Place, call: Call) -> Keeping {
  save(book, place, call) catch e {
    _ = exit.report(:case_failed, "the case couldn't be kept: {e}")
    :not_kept
  }
}

// The disk is reached from another thread, so that a signal can end the wait for it.
fn save(book: Rulebook, place: Place, call: Call) -> Keeping {
  match place {
    :nowhere => :no_case
    :new_in(folder) => {
      case = cases.of_call(book, call.outcome, call.statement) else return :no_case
      :kept(cores.without_blocking(() => case_folder.add(folder, case)))
    }
    :resumed(held) => {
      cores.without_blocking(() => update(book, held, call))
      :kept(held.number)
    }
  }
}

fn update(book: Rulebook, held: case_folder.Held, call: Call) {
  if call.outcome.is_cut_short() and not call.is_confirmed { return held.check_unchanged() }
  case = cases.of_call(book, call.outcome, call.statement) else panic("the call has a complaint")
  held.replace(case)
}

fn status_of(outcome: Outcome, keeping: Keeping) -> Status {
  exit.worse_of(
    if outcome.is_cut_short() { :cut_short } else { :done },
    if keeping is :not_kept { :case_failed } else { :done },
  )
}

// Returns the call's status, unless the report couldn't be written.
fn print_report(text: Str, status: Status, edit watch: Watch) -> Status {
  // No call is lost. If its report isn't written, all of it is shown, and the exit code says so.
  claim io.write_stdout(text.bytes) returned _ or Stderr.write(text.bytes) called
  claim result.code == if io.write_stdout returned _ { status.code } else { 3 }

  failure: io.Error? = watch.with_grace(() => {
    io.write_stdout(text) catch e { return e }
    none
  })

  if failure is some(e) {
    watch.begin_exit()  // Standard error may be stuck too.
    lost = exit.report(:output_lost, "the report couldn't be written: {e}")
    _ = Stderr.write(text)  // If this fails too, there's nowhere left to say so.
    return exit.worse_of(status, lost)
  }

  status
}

fn list_waiting(book: Rulebook, folder: Path, today: time.Date) -> Status {
  claim never uses files except [files.read]
  claim before waiting.text(entries, _) {
    last case_folder.numbers returned numbers
      and every number in numbers { case_folder.load(_, number) called }
      and every case_folder.load(_, number) returned found {
        if found is some(case)
            and case.closing is none
            and waiting.entry(number, book.codes, case.recall(book), today) is some(entry) {
          entries.has(entry)
        }
      }
  }

  numbers = case_folder.numbers(folder) catch e { return exit.report(:not_started, "{e}") }
  var entries = List<waiting.Entry>(), status = Status.done
  for number in numbers {
    found = case_folder.load(folder, number) catch e {
      status.note(:case_failed, e.message)
      continue
    }

    case = found else continue
    if case.closing is not none { continue }
    entries.push(waiting.entry(number, book.codes, case.recall(book), today) else continue)
  }

  io.write_stdout(waiting.text(entries, today)) catch e {
    status.note(:output_lost, "the list couldn't be written: {e}")
  }

  status
}

fn purge_old(book: Rulebook, folder: Path, cutoff: time.Date, today: time.Date) -> Status {
  claim if today.is_before(cutoff) { result.code == 2 and case_folder.begin_purge never called }
  claim before case_folder.Purge.remove_if_old(_, _, codes, date) {
    codes == book.codes and date == cutoff and not today.is_before(date)
  }

  claim after case_folder.begin_purge(_) returned begun {
    every number in begun.numbers { case_folder.Purge.remove_if_old(_, number, _, _) called }
  }

  claim before io.write_stdout(line) {
    last case_folder.Purge.remove_if_old(_, number, _, _) returned true
      and line == "Removed case {number}\n".bytes
  }

  if today.is_before(cutoff) {
    return exit.report(:not_started, "the date to purge can't be later than today")
  }

  purge = case_folder.begin_purge(folder) catch e { return exit.report(:not_started, "{e}") }

  var status = Status.done
  for number in purge.numbers {
    is_removed = purge.remove_if_old(number, book.codes, cutoff) catch e {
      why: Text = match e {
        case_folder.Refused(refused) => refused.message
        io.Error(error) => "case {number} can't be removed: {error}"
      }

      status.note(:case_failed, why)
      continue
    }

    if not is_removed { continue }
    io.write_stdout("Removed case {number}\n") catch e {
      why = "case {number} was removed, but its line couldn't be written: {e}"
      status.note(:output_lost, why)
    }
  }

  status
}

fn main() -> u8 {
  options = cli.read<Options>("intake") catch e { return cli.report(e) }
  run(options).code
}

fn run(options: Options) -> Status {
  source = io.read_text(options.codes.path()) catch e { return exit.report(:not_started, "{e}") }
  book = rulebook.parse(source) catch e {
    return exit.report(:not_started, "the codes file: {e.message}")
  }

  local_zone = zone.local(system.time_zone()) catch e { return exit.report(:not_started, "{e}") }

  given = options.cases else return start_new(book, local_zone, none)
  folder = given.path()
  if options.list {
    return list_waiting(book, folder, interview.today_in(local_zone))
  }

  if options.purge is some(cutoff) {
    return purge_old(book, folder, cutoff, interview.today_in(local_zone))
  }

  if options.resume is some(number) { return resume_case(book, local_zone, folder, number) }

  start_new(book, local_zone, folder)
}
