// A call, new or resumed: its interview, the saving of its case, and its report.
import cores
import io
import zone { Zone }
import ../case_folder
import ../cases
import ../exit { Status }
import ../interview { Call }
import ../report { Keeping, Outcome }
import ../rulebook { Rulebook }
import ../signals { Watch }

// Where a call's case is kept.
type Place = nowhere | new_in(folder: Path) | resumed(case_folder.Held)

pub fn start(book: Rulebook, zone: Zone, folder: Path?) -> Status {
  given = folder else return take_call(book, zone, :nowhere)
  case_folder.prepare(given) catch e { return exit.report(:not_started, "{e}") }
  take_call(book, zone, :new_in(given))
}

pub fn resume(book: Rulebook, zone: Zone, folder: Path, number: Int) -> Status {
  held = case_folder.hold(folder, number) catch e { return exit.report(:not_started, "{e}") }
  take_call(book, zone, :resumed(take held))
}

fn take_call(book: Rulebook, zone: Zone, place: Place) -> Status {
  signals.watching((edit watch) => run_steps(book, zone, place, edit watch))
}

// Holds the interview, keeps its case and prints its report.
fn run_steps(book: Rulebook, zone: Zone, place: Place, edit watch: Watch) -> Status {
  // A call prints one report, which is that of its own outcome.
  claim hold_interview.calls.size == 1 and io.write_stdout.calls.size == 1
  claim before io.write_stdout(printed) {
    last hold_interview returned call
      and last keep returned keeping
      and printed == report.text(book, call.outcome, call.statement, keeping).bytes
  }

  // A call saves only its own ending, and a call back nothing if it's cut short before the yes.
  claim before case_folder.add(_, case) {
    last hold_interview returned call and cases.of_call(book, call.outcome, call.statement) == case
  }

  claim before case_folder.Held.replace(_, case) {
    last hold_interview returned call
      and (call.is_confirmed or not call.outcome.is_cut_short())
      and cases.of_call(book, call.outcome, call.statement) == case
  }

  call = watch.until_signal(() => hold_interview(book, zone, place))
  keeping = watch.with_grace(() => keep(book, place, call))
  text = report.text(book, call.outcome, call.statement, keeping)
  print_report(text, status_of(call.outcome, keeping), edit watch)
}

fn hold_interview(book: Rulebook, zone: Zone, place: Place) -> Call {
  claim if place is :resumed(_) {
    interview.resume.calls.size == 1 and last interview.resume returned result
  } else {
    interview.conduct.calls.size == 1 and last interview.conduct returned result
  }

  with Signals = signals.LeftToWatch {} {
    match place {
      :nowhere | :new_in(_) => interview.conduct(book, zone)
      :resumed(held) => interview.resume(book, zone, held.case.recall(book))
    }
  }
}

fn keep(book: Rulebook, place: Place, call: Call) -> Keeping {
  save(book, place, call) catch e {
    _ = exit.report(:case_failed, "the case couldn't be kept: {e}")
    :not_kept
  }
}

// The disk is reached from another thread, so that a signal can end the wait for it.
fn save(book: Rulebook, place: Place, call: Call) -> Keeping {
  match place {
    :nowhere => :no_case
    :new_in(folder) => {
      case = cases.of_call(book, call.outcome, call.statement) else return :no_case
      :kept(cores.without_blocking(() => case_folder.add(folder, case)))
    }
    :resumed(held) => {
      cores.without_blocking(() => update(book, held, call))
      :kept(held.number)
    }
  }
}

fn update(book: Rulebook, held: case_folder.Held, call: Call) {
  if call.outcome.is_cut_short() and not call.is_confirmed { return held.check_unchanged() }
  case = cases.of_call(book, call.outcome, call.statement) else panic("the call has a complaint")
  held.replace(case)
}

fn status_of(outcome: Outcome, keeping: Keeping) -> Status {
  exit.worse_of(
    if outcome.is_cut_short() { :cut_short } else { :done },
    if keeping is :not_kept { :case_failed } else { :done },
  )
}

// Returns the call's status, unless the report couldn't be written.
fn print_report(text: Str, status: Status, edit watch: Watch) -> Status {
  // No call is lost. If its report isn't written, all of it is shown, and the exit code says so.
  claim io.write_stdout(text.bytes) returned _ or Stderr.write(text.bytes) called
  claim result.code == if io.write_stdout returned _ { status.code } else { 3 }

  failure: io.Error? = watch.with_grace(() => {
    io.write_stdout(text) catch e { return e }
    none
  })

  if failure is some(e) {
    watch.begin_exit()  // Standard error may be stuck too.
    lost = exit.report(:output_lost, "the report couldn't be written: {e}")
    _ = Stderr.write(text)  // If this fails too, there's nowhere left to say so.
    return exit.worse_of(status, lost)
  }

  status
}
