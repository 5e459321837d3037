// The folder of cases, which several desks may share. Case 1 is the file 1.case.
import file_changes
import file_trees
import io
import time { Date }
import ./cases { Case }
import ./rulebook { Code }

// This is all that's left in a removed case's file. The file stays so that its number stays taken.
const removed_mark = "removed\n"

// Why a case can't be used.
pub data Refused { message: Text }

pub Refused is Shown {
  fn text(self) -> Text { @message }
}

// A case as it was read under its lock, which keeps other desks from it until this is dropped or
// its process ends.
pub type LockedCase {
  pub readonly number: Int,
  pub readonly case: Case,
  folder: Path,
  // If the folder is moved by hand, this tells it from a new one of its name.
  open_folder: io.File,
  lock_file: io.File,
}

// An open case, which no other call can take up.
pub type Held = LockedCase where it.case.closing is none

fn file_of(folder: Path, number: Int) -> Path { "{folder}/{number}.case" }

fn lock_file_of(folder: Path, number: Int) -> Path { "{folder}/{number}.lock" }

// The numbers that are taken, in order. Any other file is left alone.
pub fn numbers(folder: Path) -> List<Int> { numbers_in(io.list_names(folder)) }

fn numbers_in(names: [Text]) -> List<Int> { names.filter_map(number_in).sorted() }

fn number_in(name: Str) -> Int? {
  number = try name.cut('.').0.to_int()
  if number >= 1 and name == "{number}.case" { number } else { none }
}

// Returns none if the case was removed. A save replaces the whole file at once, so this needs no
// lock.
pub fn load(folder: Path, number: Int) -> Case? {
  stored = io.read(file_of(folder, number)) catch e {
    fail Refused { message: "case {number} can't be read: {e}" }
  }

  if stored == removed_mark.bytes { return none }
  case = cases.decode(stored) else fail Refused { message: "case {number} is damaged" }
  case
}

pub proof fn no_case_passes_for_removed(case: Case) { claim case.encode() != removed_mark.bytes }

// Makes the folder if it's missing, and fails if no case could be kept there.
pub fn prepare(folder: Path) {
  claim never uses files except [files.read, io.make_folders, io.create_new, io.remove]

  io.make_folders(folder)
  _ = numbers(folder)
  check_writable(folder)
}

// A full disk doesn't count, since there may be room by the time that the call ends.
fn check_writable(folder: Path) {
  probe: Path = "{folder}/.probe-{Random.below(1 << 60)}"
  _ = io.create_new(probe, none) catch e {
    if e.reason is :full { return }
    fail io.error(folder, e.reason)
  }

  io.remove(probe, durable: false)
}

// Keeps a new case, and returns its number. It waits for nobody: if another desk has a number, or
// is saving a case under it, this tries the next.
pub fn add(folder: Path, case: Case) -> Int {
  claim if succeeds { last io.save_new(_, case.encode()) returned _ }
  claim before io.save_new(_, _, wait) { wait == 0s and last io.exists returned false }
  claim never uses files except [files.read, with_reserved, io.save_new]

  var number = highest_number(folder)
  loop {
    number = number.checked_add(1) else fail io.error(folder, :too_large)
    path = file_of(folder, number)
    with_reserved(folder, number, () => {
      if io.exists(path) { fail io.error(path, :exists) }
      io.save_new(path, case.encode(), wait: 0s)
    }) catch e {
      if e.reason is :exists | :busy { continue }
      fail io.error(path, e.reason)
    }

    return number
  }
}

// A listing can time out, but a save waits for as long as the disk takes.
fn highest_number(folder: Path) -> Int {
  loop {
    return (numbers(folder) catch io.Error { reason: :busy, .. } { continue }).last() else 0
  }
}

// Runs `f` while no other new call can try this number, or else fails with `busy`.
//
// Even a save that will fail with `exists` keeps others from saving that file, so new calls mustn't
// race for a case's own name. They race for an empty draft of "1.new" instead, which is never
// committed. If a desk is killed, the next call or a purge clears its draft.
fn with_reserved(folder: Path, number: Int, f: fn() fails io.Error) {
  claim never uses file_changes.PendingFile.commit

  options = file_changes.SaveOptions { mode: 0o666, overwrite: :nothing }
  place = io.Folder.open_to_edit(folder)
  file_changes.with_uncommitted_file_in(place, "{number}.new", options, _ => f())
}

// Takes up an open case for one call.
pub fn hold(folder: Path, number: Int) -> Held {
  claim never uses files except [
    files.read,
    check_writable,
    io.open_to_write,
    io.create_new,
    io.File.lock,
  ]

  // What another call saved before it let go of the case isn't missed.
  claim if succeeds {
    io.File.lock returned _
      and after io.File.lock returned _ { last load(_, number) returned result.case }
  }

  if not numbers(folder).has(number) { fail Refused { message: "there's no case {number}" } }

  // This is checked first as well, so that a case which is refused gets no lock file.
  check_open(number, load(folder, number) else fail removed(number))
  check_writable(folder)
  locked = lock_case(folder, number) else fail removed(number)
  check_open(number, locked.case)
  locked
}

fn removed(number: Int) -> Refused { Refused { message: "case {number} was removed" } }

fn check_open(number: Int, case: Case) {
  claim succeeds == (case.closing is none)

  closing = case.closing else return
  fail Refused {
    message: "case {number} is closed. It ended on {closing.date} with \"{closing.verdict}\"",
  }
}

// Takes the lock, and then reads the case. Returns none if it was removed.
fn lock_case(folder: Path, number: Int) -> LockedCase? {
  claim never uses files except [files.read, io.open_to_write, io.create_new, io.File.lock]
  claim if succeeds {
    io.File.lock returned _ and after io.File.lock returned _ {
      last load(_, number) returned found and found == result?.case
    }
  }

  open_folder = io.open(folder)
  _ = io.open_to_write(file_of(folder, number), create: false)  // Or it couldn't be replaced.

  lock_file = open_lock_file(folder, number)
  lock_file.lock(wait: 0s) catch io.Error { reason: :busy, .. } {
    fail Refused { message: "case {number} is in another call right now" }
  }

  LockedCase { number, case: try load(folder, number), folder, open_folder, lock_file }
}

// A save puts a new file in the case's place, so the lock is on an empty one beside it. That gets
// the case's permissions, where `io.lock` would make one that only this user could open.
fn open_lock_file(folder: Path, number: Int) -> io.File {
  path = lock_file_of(folder, number)
  io.create_new(path, replacing: file_of(folder, number)) catch io.Error { reason: :exists, .. } {
    io.open_to_write(path, create: false)
  }
}

// Keeps a call back's ending in place of its case.
pub fn Held.replace(self, case: Case) {
  claim never uses files except [LockedCase.overwrite]
  claim before LockedCase.overwrite(locked, contents) {
    locked.case == @case and contents == case.encode()
  }

  @overwrite(case.encode())
}

// This is the only way to change a case's file, which has to be as it was found. Another desk has
// its turn at the file only if it's clearing a copy of this case, or if the lock was deleted.
fn LockedCase.overwrite(self, contents: [u8]) {
  claim never uses files except [files.read, io.update]
  claim io.update.calls.size == 1 and succeeds == (io.update returned _)
  claim before io.update(path) { identical(path, file_of(@folder, @number)) }

  io.update(file_of(@folder, @number), wait: 5s, stored => {
    claim if succeeds { stored is some(bytes) and cases.decode(bytes) == @case }
    claim if succeeds { result == contents }

    if not @is_as_found(stored) { fail changed(@number) }
    copy contents
  }) catch io.Error { reason: :missing, .. } {
    fail changed(@number)
  }
}

// Fails unless the case is still as it was found.
pub fn LockedCase.check_unchanged(self) {
  stored = file_changes.snapshot(file_of(@folder, @number)).bytes
  if not @is_as_found(stored) { fail changed(@number) }
}

// `stored` is what the case's file holds now.
fn LockedCase.is_as_found(self, stored: [u8]?) -> Bool {
  is_same_folder = io.stat(@folder) is some(now) and now.is_same_file(@open_folder.stat())
  is_same_folder and stored is some(bytes) and cases.decode(bytes) == @case
}

fn changed(number: Int) -> Refused {
  Refused { message: "case {number} was changed or moved meanwhile" }
}

// A purge that's under way. Any other waits until this is dropped or its process ends.
pub type Purge {
  folder: Path,
  pub readonly numbers: List<Int>,
  unfinished: List<Text>,  // The hidden files of saves that were under way, or couldn't be cleared.
  turn: io.Lock,
}

// Clears the hidden copies of cases that killed saves have left. Fails if the folder is missing or
// can't be used.
pub fn begin_purge(folder: Path) -> Purge {
  claim never uses files except [
    files.read,
    check_writable,
    io.lock,
    file_changes.remove_temps,
    io.sync,
  ]

  claim if succeeds { file_changes.remove_temps returned _ }

  check_writable(folder)
  turn = io.lock("{folder}/")
  _ = file_changes.remove_temps(folder)
  io.sync(folder)  // This also makes good the last removal of a purge that was killed.

  names = io.list_names(folder)
  Purge {
    folder,
    numbers: numbers_in(names),
    unfinished: names.filter(name => file_trees.is_unfinished(name)),
    turn,
  }
}

// Returns whether it removed the case.
pub fn Purge.remove_if_old(self, number: Int, codes: [Code], cutoff: Date) -> Bool {
  claim never uses files except [files.read, lock_case, LockedCase.overwrite, io.remove]
  claim LockedCase.overwrite.calls.size <= 1
  claim (succeeds and result) == (LockedCase.overwrite(_, removed_mark.bytes) returned _)
  claim before io.remove(path, _) {
    LockedCase.overwrite returned _ and identical(path, lock_file_of(@folder, number))
  }

  // A case is removed only if it's old when it's read under its lock.
  claim before LockedCase.overwrite(locked, _) {
    identical(file_of(locked.folder, locked.number), file_of(@folder, number))
      and lock_case(_, number) returned _
      and after io.File.lock returned _ { last load(_, number) returned some(locked.case) }
      and locked.case.is_old(codes, cutoff)
  }

  // An old case isn't passed over in silence.
  claim if succeeds and not result {
    last load(_, number) returned found and not (found is some(case) and case.is_old(codes, cutoff))
  }

  found = load(@folder, number) else return false
  if not found.is_old(codes, cutoff) { return false }

  // A call may have changed it since.
  locked = lock_case(@folder, number) else return false
  if not locked.case.is_old(codes, cutoff) { return false }
  @check_no_copy_of(number)
  locked.overwrite(removed_mark)

  // The case can't change again, so it needs no lock. If that empty file stays, it does no harm.
  io.remove(lock_file_of(@folder, number), durable: false) catch _ {}
  true
}

fn Purge.check_no_copy_of(self, number: Int) {
  for name in @unfinished {
    if name.starts_with(".{number}.case.") and io.exists("{@folder}/{name}") {
      fail Refused { message: "case {number} can't be removed: a copy of it is left in \"{name}\"" }
    }
  }
}
