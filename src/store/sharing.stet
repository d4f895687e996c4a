// Lets several users take turns with the state folder, if they may write to it.
part of store

// Returns none if another run has it.
fn take_lock(folder: Path) -> io.Lock? {
  lock = io.lock("{folder}/lock", 0s) catch io.Error { reason: :busy, .. } { return none }
  share_lock(folder, lock) catch _ {}  // Others can then only give commands while a watcher runs.
  lock
}

// A new lock is its maker's alone. This opens it to whoever may write to the folder, and to nobody
// else, since reading it is enough to hold it.
fn share_lock(folder: Path, lock: io.Lock) {
  opened = io.Folder.open_to_read(folder)
  (outer, inner) = (file_details.metadata_of(opened), file_details.metadata_of(lock.file))
  writers = outer.mode & 0o022
  if inner.links > 1 or (writers == 0 and outer.user == inner.user) { return }
  _ = file_details.copy_permissions(opened, lock.file, 0o600 | writers | (writers << 1))
}

// The last to write one of the folder's files may have been another user. If that keeps this one
// out, the file is replaced by a copy, and written again.
fn with_write_access(folder: Path, path: Path, write: fn() fails io.Error) {
  write() catch e {
    if not is_kept_out(path, e) { fail e }
    take_over(folder, path, io.read(path))
    write()
  }
}

// Whether a write was denied, and the file is another user's.
fn is_kept_out(path: Path, failure: io.Error) -> Bool {
  failure.reason == :denied
    and file_details.metadata(path, follow: false)?.user is some(owner)
    and owner != Process.user()
}

// Puts a file of this user's in another's place, which only takes the right to write to the folder.
fn take_over(folder: Path, path: Path, contents: [u8]) {
  spare: Path = "{folder}/.copy"
  io.remove(spare, durable: false)
  io.stage(path, contents, at: spare)
  io.rename(spare, path)
}
