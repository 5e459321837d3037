// Giving a new case a number of its own.
part of case_folder

// Keeps a new case, and returns its number. It waits for nobody: if another desk has a number, or
// is saving a case under it, this tries the next.
pub fn add(folder: Path, case: Case) -> Int {
  claim if succeeds { last io.save_new(_, case.encode()) returned _ }
  claim before io.save_new(_, _, wait) { wait == 0s and last io.exists returned false }
  claim never uses files except [files.read, with_reserved, io.save_new]

  var number = highest_number(folder)
  loop {
    number = number.checked_add(1) else fail io.error(folder, :too_large)
    path = file_of(folder, number)
    with_reserved(folder, number, () => {
      if io.exists(path) { fail io.error(path, :exists) }
      io.save_new(path, case.encode(), wait: 0s)
    }) catch e {
      if e.reason is :exists | :busy { continue }
      fail io.error(path, e.reason)
    }

    return number
  }
}

// Returns 0 if there's no case. A listing that times out is tried again, since a save waits for as
// long as the disk takes.
fn highest_number(folder: Path) -> Int {
  loop {
    taken = numbers(folder) catch io.Error { reason: :busy, .. } { continue }
    return taken.last() else 0
  }
}

// Runs `f` while no other new call can try this number, or else fails with `busy`.
//
// Even a save that will fail with `exists` keeps others from saving that file, so new calls mustn't
// race for a case's own name. They race for an empty draft of "1.new" instead, which is never
// committed. If a desk is killed, the next call or a purge clears its draft.
fn with_reserved(folder: Path, number: Int, f: fn() fails io.Error) {
  claim never uses file_changes.PendingFile.commit

  options = file_changes.SaveOptions { mode: 0o666, overwrite: :nothing }
  place = io.Folder.open_to_edit(folder)
  file_changes.with_uncommitted_file_in(place, "{number}.new", options, _ => f())
}
