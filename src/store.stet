// The watcher's own folder, which has the ledger, the notices and the board.
import bytes
import crc
import file_details
import io
import unix
import zone { Zone }
import ./ledger { Ledger }
import ./reports

// The ledger's file has this mark, a CRC-32 of the rest, and then the ledger's bytes.
const mark: [u8] = "nevercame\n"
const header_size = mark.size + 4

// `saved` is the ledger that's known to be safely on disk. Only its revision is really kept.
pub type Store {
  pub readonly folder: Path,
  lock: io.Lock,
  saved_revision: Int? = none,
  pub readonly saved: ProofOnly<Ledger?> = proof_only(none),
}
  claim @saved_revision == @saved?.revision

// Whether the revision can be trusted to tell if this ledger has been saved.
pub spec fn Store.can_track(self, book: Ledger) -> Bool {
  if @saved is some(saved) { book.counts_changes_since(saved) } else { true }
}

pub spec fn Store.has_saved(self, book: Ledger) -> Bool {
  @saved is some(saved) and identical(saved, book)
}

pub data InUse {}
pub data DamagedLedger {}

pub fn has_ledger(folder: Path) -> Bool { io.exists("{folder}/ledger") }

pub fn Store.open(folder: Path) -> Store {
  claim if succeeds { result.saved is none }

  io.make_folders(folder)
  Store.try_open(folder) else fail InUse {}
}

// Returns none if the store is in use.
pub fn Store.try_open(folder: Path) -> Store? {
  claim if succeeds and result is some(opened) { opened.saved is none }

  lock = io.lock("{folder}/lock", 0s) catch io.Error { reason: :busy, .. } { return none }
  share_lock(folder, lock) catch _ {}  // Others can then only give commands while a watcher runs.
  Store { folder, lock }
}

// A new lock is its maker's alone. This opens it to whoever may write to the folder, and to nobody
// else, since reading it is enough to hold it.
fn share_lock(folder: Path, lock: io.Lock) {
  opened = io.Folder.open_to_read(folder)
  (outer, inner) = (file_details.metadata_of(opened), file_details.metadata_of(lock.file))
  writers = outer.mode & 0o022
  if inner.links > 1 or (writers == 0 and outer.user == inner.user) { return }
  _ = file_details.copy_permissions(opened, lock.file, 0o600 | writers | (writers << 1))
}

// The last to write one of the folder's files may have been another user. If that keeps this one
// out, the file is replaced by a copy, which only takes the right to write to the folder. With
// `contents`, the new file has those, and the old one needn't be readable.
fn with_write_access(folder: Path, path: Path, write: fn() fails io.Error, contents: [u8]? = none) {
  write() catch e {
    if e.reason != :denied { fail e }
    owner = file_details.metadata(path, follow: false)?.user else fail e
    if owner == Process.user() { fail e }
    spare: Path = "{folder}/.copy"
    io.remove(spare, durable: false)
    io.stage(path, contents else io.read(path), at: spare)
    io.rename(spare, path)
    write()
  }
}

pub fn Store.load(self) -> Ledger {
  saved = io.read("{@folder}/ledger") catch io.Error { reason: :missing, .. } {
    return Ledger.new()
  }

  decode_ledger(saved) else fail DamagedLedger {}
}

pub fn decode_ledger(contents: [u8]) -> Ledger? {
  // Earlier builds saved the ledger's bytes alone.
  if not contents.starts_with(mark) { return bytes.try_decode<Ledger>(contents) }
  body = try contents.slice(header_size, contents.size)
  if contents.be32(mark.size) != crc.crc32(0, body) { return none }
  bytes.try_decode<Ledger>(body)
}

// Saves the ledger and writes its notices. Those are saved with the verdicts that caused them, so
// after a failure or a crash the next call finishes the job. Their lines are added to `written`,
// even if the call then fails.
pub fn Store.commit(edit self, edit book: Ledger, local_zone: Zone, edit written: List<Text>) {
  proved require @can_track(book)
  claim @can_track(book)
  claim if succeeds { @has_saved(book) and book.outbox.is_empty() }

  // A notice is only written once its verdict is safe, and only forgotten once it's written.
  claim before write_notices(_, _) { Store.save returned _ }
  claim before Ledger.clear_outbox(_) { write_notices returned _ }
  claim identical(book.entries, (old book).entries) and identical(book.owners, (old book).owners)

  @save(book)
  if book.outbox.is_empty() { return }
  lines = book.outbox.map(notice => reports.notice_line(notice, local_zone))
  log: Path = "{@folder}/notices.log"
  with_write_access(@folder, log, () => write_notices(log, lines)) catch e {
    if e.reason != :denied or not is_unreadable(log) { fail e }
    set_log_aside(@folder, log)
    write_notices(log, lines)
  }

  written.append(lines)
  book.clear_outbox()
  @save(book)
}

fn is_unreadable(path: Path) -> Bool {
  // This fails for a link that leads out of the folder, which is denied whatever its file allows.
  if io.stat(path)?.kind != :file { return false }
  _ = io.open(path) catch io.Error { reason: :denied, .. } { return true }
  false
}

// The new name isn't one that a log rotator would use.
fn set_log_aside(folder: Path, log: Path) {
  var number = 1
  loop {
    aside: Path = "{folder}/notices.log.unreadable-{number}"

    // Syncing the file would take the right to read it. The new log's sync makes the name last.
    io.rename_new(log, aside, durable: false) catch io.Error { reason: :exists, .. } {
      number += 1
      continue
    }

    return Log.line("can't read {log}, so it's kept as {aside}, and a new log is started")
  }
}

// The board is made again by every check, so it needn't outlast a power cut.
pub fn Store.show(self, board: Str) {
  path: Path = "{@folder}/board.txt"
  with_write_access(@folder, path, () => io.save(path, board, durable: false), board.bytes)
}

pub fn Store.save(edit self, book: Ledger) {
  proved require @can_track(book)
  claim if succeeds { @has_saved(book) } else { @saved is none }
  claim @saved is none
    or identical(@saved, old @saved)
    or any io.save(_, contents, durable) returned _ {
      durable and contents.size >= header_size and bytes.spells(contents[header_size..], book)
    }

  if @saved_revision == book.revision { return }

  // A save that fails may still have replaced the file.
  (@saved_revision, @saved) = (none, proof_only(none))
  body = bytes.encode(book)
  framed = concat([mark, crc.crc32(0, body).be_bytes(), body])
  path: Path = "{@folder}/ledger"
  with_write_access(@folder, path, () => io.save(path, framed))
  (@saved_revision, @saved) = (book.revision, proof_only(book))
}

// An interrupted call may have written some of the lines, and part of another. Each line has its
// own number, so those that are there can be recognized.
fn write_notices(path: Path, lines: [Text]) {
  var log = io.open_appender(path)
  written = log.file.read_all()
  var unwritten = Set.of(lines), end = last_line_start(written)

  // If its sync failed, its lines read back but will never reach the disk. So those at the end are
  // cut off, and written again.
  while end > 0 {
    start = last_line_start(written[..end - 1])
    if not (written[start..end - 1].utf8() is some(text) and unwritten.has(text)) { break }
    end = start
  }

  log.cut_to(end)
  for line in written[..end].split('\n') {
    if line.utf8() is some(text) { unwritten.swap_remove(text) }
  }

  log.add(lines.filter(line => unwritten.has(line)).map(line => "{line}\n").join(""))
  log.sync()
}

fn last_line_start(log: [u8]) -> Size {
  if log.find_last('\n') is some(newline) { newline + 1 } else { 0 }
}
