// Locking a kept case, and changing its file.
part of case_folder

// A case as it was read under its lock, which keeps other desks from it until this is dropped or
// its process ends.
pub type LockedCase {
  pub readonly number: Int,
  pub readonly case: Case,
  folder: Path,
  // If the folder is moved by hand, this tells it from a new one of its name.
  open_folder: io.File,
  lock_file: io.File,
}

// An open case, which no other call can take up.
pub type Held = LockedCase where it.case.closing is none

fn lock_file_of(folder: Path, number: Int) -> Path { "{folder}/{number}.lock" }

// Takes up an open case for one call.
pub fn hold(folder: Path, number: Int) -> Held {
  claim never uses files except [
    files.read,
    check_writable,
    io.open_to_write,
    io.create_new,
    io.File.lock,
  ]

  // What another call saved before it let go of the case isn't missed.
  claim if succeeds {
    io.File.lock returned _
      and after io.File.lock returned _ { last load(_, number) returned result.case }
  }

  if not numbers(folder).has(number) { fail Refused { message: "there's no case {number}" } }

  // This is checked first as well, so that a case which is refused gets no lock file.
  check_open(number, load(folder, number) else fail removed(number))
  check_writable(folder)
  locked = lock_case(folder, number) else fail removed(number)
  check_open(number, locked.case)
  locked
}

fn removed(number: Int) -> Refused { Refused { message: "case {number} was removed" } }

fn check_open(number: Int, case: Case) {
  claim succeeds == (case.closing is none)

  closing = case.closing else return
  fail Refused {
    message: "case {number} is closed. It ended on {closing.date} with \"{closing.verdict}\"",
  }
}

// Takes the lock, and then reads the case. Returns none if it was removed.
fn lock_case(folder: Path, number: Int) -> LockedCase? {
  claim never uses files except [files.read, io.open_to_write, io.create_new, io.File.lock]
  claim if succeeds {
    io.File.lock returned _ and after io.File.lock returned _ {
      last load(_, number) returned found and found == result?.case
    }
  }

  open_folder = io.open(folder)
  _ = io.open_to_write(file_of(folder, number), create: false)  // Or it couldn't be replaced.

  lock_file = open_lock_file(folder, number)
  lock_file.lock(wait: 0s) catch io.Error { reason: :busy, .. } {
    fail Refused { message: "case {number} is in another call right now" }
  }

  LockedCase { number, case: try load(folder, number), folder, open_folder, lock_file }
}

// A save puts a new file in the case's place, so the lock is on an empty one beside it. That gets
// the case's permissions, where `io.lock` would make one that only this user could open.
fn open_lock_file(folder: Path, number: Int) -> io.File {
  path = lock_file_of(folder, number)
  io.create_new(path, replacing: file_of(folder, number)) catch io.Error { reason: :exists, .. } {
    io.open_to_write(path, create: false)
  }
}

// Keeps a call back's ending in place of its case.
pub fn Held.replace(self, case: Case) {
  claim never uses files except [LockedCase.overwrite]
  claim before LockedCase.overwrite(locked, contents) {
    locked.case == @case and contents == case.encode()
  }

  @overwrite(case.encode())
}

// This is the only way to change a case's file, which has to be as it was found. Another desk has
// its turn at the file only if it's clearing a copy of this case, or if the lock was deleted.
fn LockedCase.overwrite(self, contents: [u8]) {
  claim never uses files except [files.read, io.update]
  claim io.update.calls.size == 1 and succeeds == (io.update returned _)
  claim before io.update(path) { identical(path, file_of(@folder, @number)) }

  io.update(file_of(@folder, @number), wait: 5s, stored => {
    claim if succeeds { stored is some(bytes) and cases.decode(bytes) == @case }
    claim if succeeds { result == contents }

    if not @is_as_found(stored) { fail changed(@number) }
    copy contents
  }) catch io.Error { reason: :missing, .. } {
    fail changed(@number)
  }
}

// Fails unless the case is still as it was found.
pub fn LockedCase.check_unchanged(self) {
  stored = file_changes.snapshot(file_of(@folder, @number)).bytes
  if not @is_as_found(stored) { fail changed(@number) }
}

// `stored` is what the case's file holds now.
fn LockedCase.is_as_found(self, stored: [u8]?) -> Bool {
  is_same_folder = io.stat(@folder) is some(now) and now.is_same_file(@open_folder.stat())
  is_same_folder and stored is some(bytes) and cases.decode(bytes) == @case
}

fn changed(number: Int) -> Refused {
  Refused { message: "case {number} was changed or moved meanwhile" }
}
