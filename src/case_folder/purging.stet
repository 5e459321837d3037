// Removing old cases.
part of case_folder

// A purge that's under way. Any other waits until this is dropped or its process ends.
pub type Purge {
  folder: Path,
  pub readonly numbers: List<Int>,
  unfinished: List<Text>,  // The hidden files of saves that were under way, or couldn't be cleared.
  turn: io.Lock,
}

// Clears the hidden copies of cases that killed saves have left. Fails if the folder is missing or
// can't be used.
pub fn begin_purge(folder: Path) -> Purge {
  claim never uses files except [
    files.read,
    check_writable,
    io.lock,
    file_changes.remove_temps,
    io.sync,
  ]

  claim if succeeds { file_changes.remove_temps returned _ }

  check_writable(folder)
  turn = io.lock("{folder}/")
  _ = file_changes.remove_temps(folder)
  io.sync(folder)  // This also makes good the last removal of a purge that was killed.

  names = io.list_names(folder)
  Purge {
    folder,
    numbers: numbers_in(names),
    unfinished: names.filter(name => file_trees.is_unfinished(name)),
    turn,
  }
}

// Returns whether it removed the case.
pub fn Purge.remove_if_old(self, number: Int, codes: [Code], cutoff: Date) -> Bool {
  claim never uses files except [files.read, lock_case, LockedCase.overwrite, io.remove]
  claim LockedCase.overwrite.calls.size <= 1
  claim (succeeds and result) == (LockedCase.overwrite(_, removed_mark.bytes) returned _)
  claim before io.remove(path, _) {
    LockedCase.overwrite returned _ and identical(path, lock_file_of(@folder, number))
  }

  // A case is removed only if it's old when it's read under its lock.
  claim before LockedCase.overwrite(locked, _) {
    identical(file_of(locked.folder, locked.number), file_of(@folder, number))
      and lock_case(_, number) returned _
      and after io.File.lock returned _ { last load(_, number) returned some(locked.case) }
      and locked.case.is_old(codes, cutoff)
  }

  // An old case isn't passed over in silence.
  claim if succeeds and not result {
    last load(_, number) returned found and not (found is some(case) and case.is_old(codes, cutoff))
  }

  found = load(@folder, number) else return false
  if not found.is_old(codes, cutoff) { return false }

  // A call may have changed it since.
  locked = lock_case(@folder, number) else return false
  if not locked.case.is_old(codes, cutoff) { return false }
  @check_no_copy_of(number)
  locked.overwrite(removed_mark)

  // The case can't change again, so it needs no lock. If that empty file stays, it does no harm.
  io.remove(lock_file_of(@folder, number), durable: false) catch _ {}
  true
}

fn Purge.check_no_copy_of(self, number: Int) {
  for name in @unfinished {
    if name.starts_with(".{number}.case.") and io.exists("{@folder}/{name}") {
      fail Refused { message: "case {number} can't be removed: a copy of it is left in \"{name}\"" }
    }
  }
}
