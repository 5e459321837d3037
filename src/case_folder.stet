// The folder of cases, which several desks may share. Case 1 is the file 1.case.
part case_folder/numbering, case_folder/locking, case_folder/purging

import file_changes
import file_trees
import io
import time { Date }
import ./cases { Case }
import ./rulebook { Code }

// This is all that's left in a removed case's file. The file stays so that its number stays taken.
const removed_mark = "removed\n"

// Why a case can't be used.
pub data Refused { message: Text }

pub Refused is Shown {
  fn text(self) -> Text { @message }
}

fn file_of(folder: Path, number: Int) -> Path { "{folder}/{number}.case" }

// The numbers that are taken, in order. Any other file is left alone.
pub fn numbers(folder: Path) -> List<Int> { numbers_in(io.list_names(folder)) }

fn numbers_in(names: [Text]) -> List<Int> { names.filter_map(number_in).sorted() }

fn number_in(name: Str) -> Int? {
  number = try name.cut('.').0.to_int()
  if number >= 1 and name == "{number}.case" { number } else { none }
}

// Returns none if the case was removed. A save replaces the whole file at once, so this needs no
// lock.
pub fn load(folder: Path, number: Int) -> Case? {
  stored = io.read(file_of(folder, number)) catch e {
    fail Refused { message: "case {number} can't be read: {e}" }
  }

  if stored == removed_mark.bytes { return none }
  case = cases.decode(stored) else fail Refused { message: "case {number} is damaged" }
  case
}

pub proof fn no_case_passes_for_removed(case: Case) { claim case.encode() != removed_mark.bytes }

// Makes the folder if it's missing, and fails if no case could be kept there.
pub fn prepare(folder: Path) {
  claim never uses files except [files.read, io.make_folders, io.create_new, io.remove]

  io.make_folders(folder)
  _ = numbers(folder)
  check_writable(folder)
}

// A full disk doesn't count, since there may be room by the time that the call ends.
fn check_writable(folder: Path) {
  probe: Path = "{folder}/.probe-{Random.below(1 << 60)}"
  _ = io.create_new(probe, none) catch e {
    if e.reason is :full { return }
    fail io.error(folder, e.reason)
  }

  io.remove(probe, durable: false)
}
