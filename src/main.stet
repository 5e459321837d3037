// The command: reads the issuer's codes, holds one interview and prints its report.
must only panic explicitly

import cli
import io
import sockets
import system
import zone
import ./interview
import ./report
import ./rulebook

// Interviews a cardholder, and prints the dispute's reason code or a referral.
data Options {
  codes: cli.File,  // the issuer's file of reason codes
}

Options is cli.Cli { codes as "CODES" }

fn report_error(exit_code: u8, message: Str) -> u8 {
  io.report(exit_code, "intake: {system.unquoted_line(message)}")
}

fn take_call(book: rulebook.Rulebook, local_zone: zone.Zone) -> u8 {
  // A call prints one report, which is that of its own outcome.
  claim interview.conduct.calls.size == 1 and io.write_stdout.calls.size == 1
  claim before io.write_stdout(printed) {
    last interview.conduct returned (outcome, statement)
      and printed == report.text(book, outcome, statement).bytes
  }

  (outcome, statement) = interview.conduct(book, local_zone)
  print_report(report.text(book, outcome, statement), if outcome.is_cut_short() { 1 } else { 0 })
}

// Returns `exit_code`, or 3 if the report couldn't be written.
fn print_report(text: Str, exit_code: u8) -> u8 {
  // No call is lost. If its report isn't written, all of it is shown, and the exit code says so.
  claim io.write_stdout(text.bytes) returned _ or Stderr.write(text.bytes) called
  claim result == if io.write_stdout returned _ { exit_code } else { 3 }

  as_cleanup(() => io.write_stdout(text)) catch e {
    failure_code = report_error(3, "the report couldn't be written: {e}")
    _ = Stderr.write(text)  // If this fails too, there's nowhere left to say so.
    return failure_code
  }

  exit_code
}

fn main() -> u8 {
  options = cli.read<Options>("intake") catch e { return cli.report(e) }
  source = io.read_text(options.codes.path()) catch e { return report_error(2, "{e}") }
  book = rulebook.parse(source) catch e { return report_error(2, "the codes file: {e.message}") }
  local_zone = zone.local(system.time_zone()) catch e { return report_error(2, "{e}") }

  // A signal only cancels the open question, so that the call still ends with a referral. A write
  // that's stuck can then take 7 s to give up, and there has to be time left to show the report.
  (exit_code, received) =
    sockets.until_signal([:int, :term, :hup], 10s, () => { take_call(book, local_zone) })

  if received is some(signal) { Signals.exit_with_signal(signal) }
  exit_code
}
