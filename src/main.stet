// Reads the options and the issuer's codes, and then runs one of the commands in commands/.
must only panic explicitly

import cli
import io
import system
import time
import user
import zone
import ./case_folder
import ./commands/call
import ./commands/list
import ./commands/purge
import ./exit { Status }
import ./interview
import ./rulebook

// Interviews a cardholder, and prints the dispute's reason code or a referral.
data Options {
  codes: cli.File,    // the issuer's file of reason codes
  cases: cli.File?,   // keep each call as a case in this folder
  resume: Int?,       // take up this open case
  list: Bool,         // list the open cases that a code could still take
  purge: time.Date?,  // remove the cases that were closed, or lapsed, before this date
}
  where resume is none or cases is not none, "--resume needs --cases",
    not list or cases is not none, "--list needs --cases",
    not list or resume is none, "--resume and --list exclude each other",
    purge is none or cases is not none, "--purge needs --cases",
    purge is none or (resume is none and not list), "--purge excludes --resume and --list"

Options is cli.Cli {
  codes as "CODES", cases as "--cases FOLDER", resume as "--resume N", purge as "--purge DATE"
}

// A case is made under a name that's free, and is changed only by the call that holds it, or by a
// purge.
claim never uses files except [
  files.read,
  user.any_editor,
  case_folder.prepare,
  case_folder.add,
  case_folder.hold,
  case_folder.Held.replace,
  case_folder.begin_purge,
  case_folder.Purge.remove_if_old,
]

fn main() -> u8 {
  options = cli.read<Options>("intake") catch e { return cli.report(e) }
  run(options).code
}

fn run(options: Options) -> Status {
  source = io.read_text(options.codes.path()) catch e { return exit.report(:not_started, "{e}") }
  book = rulebook.parse(source) catch e {
    return exit.report(:not_started, "the codes file: {e.message}")
  }

  local_zone = zone.local(system.time_zone()) catch e { return exit.report(:not_started, "{e}") }

  given = options.cases else return call.start(book, local_zone, none)
  folder = given.path()
  if options.list {
    list.run(book, folder, interview.today_in(local_zone))
  } else if options.purge is some(cutoff) {
    purge.run(book, folder, cutoff, interview.today_in(local_zone))
  } else if options.resume is some(number) {
    call.resume(book, local_zone, folder, number)
  } else {
    call.start(book, local_zone, folder)
  }
}
