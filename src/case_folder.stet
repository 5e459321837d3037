// The folder of cases, which several desks may share. Case 1 is the file 1.case.
import io
import ./cases { Case }

// Why a case can't be used.
pub data Refused { message: Text }

fn file_of(folder: Path, number: Int) -> Path { "{folder}/{number}.case" }

// The numbers of the folder's cases, in order. Any other file is left alone.
pub fn numbers(folder: Path) -> List<Int> { io.list_names(folder).filter_map(number_in).sorted() }

fn number_in(name: Str) -> Int? {
  number = try name.cut('.').0.to_int()
  if number >= 1 and name == "{number}.case" { number } else { none }
}

// A save replaces the whole file at once, so this needs no lock.
pub fn load(folder: Path, number: Int) -> Case {
  stored = io.read(file_of(folder, number)) catch e {
    fail Refused { message: "case {number} can't be read: {e}" }
  }

  cases.decode(stored) else fail Refused { message: "case {number} is damaged" }
}

// Makes the folder if it's missing, and fails if no case could be kept there.
pub fn prepare(folder: Path) {
  io.make_folders(folder)
  _ = numbers(folder)
  check_writable(folder)
}

// A full disk doesn't count, since there may be room by the time that the call ends.
fn check_writable(folder: Path) {
  probe: Path = "{folder}/.probe-{Random.below(1 << 60)}"
  _ = io.create_new(probe, none) catch e {
    if e.reason is :full { return }
    fail io.error(folder, e.reason)
  }

  io.remove(probe, durable: false)
}

// Keeps a new case, and returns its number. A save never takes a name that's in use, so if another
// desk gets to a number first, this tries the next.
pub fn add(folder: Path, case: Case) -> Int {
  var number = numbers(folder).last() else 0
  loop {
    number = number.checked_add(1) else fail io.error(folder, :too_large)
    io.save_new(file_of(folder, number), case.encode()) catch io.Error { reason: :exists, .. } {
      continue
    }

    return number
  }
}
