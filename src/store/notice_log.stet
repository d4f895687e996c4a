// Adds notices to the log, whatever a crash or a rotation has left there.
part of store

fn add_to_log(folder: Path, lines: [Text]) {
  log: Path = "{folder}/notices.log"
  with_write_access(folder, log, () => write_notices(log, lines)) catch e {
    if e.reason != :denied or not is_unreadable(log) { fail e }
    set_log_aside(folder, log)
    write_notices(log, lines)
  }
}

// An interrupted call may have written some of the lines, and part of another. Each line has its
// own number, so those that are there can be recognized.
fn write_notices(path: Path, lines: [Text]) {
  var log = io.open_appender(path)
  written = log.file.read_all()
  var unwritten = Set.of(lines), end = last_line_start(written)

  // If its sync failed, its lines read back but will never reach the disk. So those at the end are
  // cut off, and written again.
  while end > 0 {
    start = last_line_start(written[..end - 1])
    if not (written[start..end - 1].utf8() is some(text) and unwritten.has(text)) { break }
    end = start
  }

  log.cut_to(end)
  for line in written[..end].split('\n') {
    if line.utf8() is some(text) { unwritten.swap_remove(text) }
  }

  log.add(lines.filter(line => unwritten.has(line)).map(line => "{line}\n").join(""))
  log.sync()
}

fn last_line_start(log: [u8]) -> Size {
  if log.find_last('\n') is some(newline) { newline + 1 } else { 0 }
}

fn is_unreadable(path: Path) -> Bool {
  // This fails for a link that leads out of the folder, which is denied whatever its file allows.
  if io.stat(path)?.kind != :file { return false }
  _ = io.open(path) catch io.Error { reason: :denied, .. } { return true }
  false
}

// The new name isn't one that a log rotator would use.
fn set_log_aside(folder: Path, log: Path) {
  var number = 1
  loop {
    aside: Path = "{folder}/notices.log.unreadable-{number}"

    // Syncing the file would take the right to read it. The new log's sync makes the name last.
    io.rename_new(log, aside, durable: false) catch io.Error { reason: :exists, .. } {
      number += 1
      continue
    }

    return Log.line("can't read {log}, so it's kept as {aside}, and a new log is started")
  }
}
