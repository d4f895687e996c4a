// The watcher's own folder, which has the ledger, the notices and the board.
part store/ledger_format, store/notice_log, store/sharing

import bytes
import crc
import file_details
import io
import unix
import zone { Zone }
import ./ledger { Ledger }
import ./reports

// `saved` is the ledger that's known to be safely on disk. Only its revision is really kept.
pub type Store {
  pub readonly folder: Path,
  lock: io.Lock,
  saved_revision: Int? = none,
  pub readonly saved: ProofOnly<Ledger?> = proof_only(none),
}
  claim @saved_revision == @saved?.revision

// Whether the revision can be trusted to tell if this ledger has been saved.
pub spec fn Store.can_track(self, book: Ledger) -> Bool {
  if @saved is some(saved) { book.counts_changes_since(saved) } else { true }
}

pub spec fn Store.has_saved(self, book: Ledger) -> Bool {
  @saved is some(saved) and identical(saved, book)
}

pub data InUse {}
pub data DamagedLedger {}

pub fn has_ledger(folder: Path) -> Bool { io.exists("{folder}/ledger") }

pub fn Store.open(folder: Path) -> Store {
  claim if succeeds { result.saved is none }

  io.make_folders(folder)
  Store.try_open(folder) else fail InUse {}
}

// Returns none if the store is in use.
pub fn Store.try_open(folder: Path) -> Store? {
  claim if succeeds and result is some(opened) { opened.saved is none }

  Store { folder, lock: try take_lock(folder) }
}

pub fn Store.load(self) -> Ledger {
  saved = io.read("{@folder}/ledger") catch io.Error { reason: :missing, .. } {
    return Ledger.new()
  }

  decode_ledger(saved) else fail DamagedLedger {}
}

// Saves the ledger and writes its notices. Those are saved with the verdicts that caused them, so
// after a failure or a crash the next call finishes the job. Their lines are added to `written`,
// even if the call then fails.
pub fn Store.commit(edit self, edit book: Ledger, local_zone: Zone, edit written: List<Text>) {
  proved require @can_track(book)
  claim @can_track(book)
  claim if succeeds { @has_saved(book) and book.outbox.is_empty() }

  // A notice is only written once its verdict is safe, and only forgotten once it's written.
  claim before write_notices(_, _) { Store.save returned _ }
  claim before Ledger.clear_outbox(_) { write_notices returned _ }
  claim identical(book.entries, (old book).entries) and identical(book.owners, (old book).owners)

  @save(book)
  if book.outbox.is_empty() { return }
  lines = book.outbox.map(notice => reports.notice_line(notice, local_zone))
  add_to_log(@folder, lines)
  written.append(lines)
  book.clear_outbox()
  @save(book)
}

pub fn Store.save(edit self, book: Ledger) {
  proved require @can_track(book)
  claim if succeeds { @has_saved(book) } else { @saved is none }
  claim @saved is none
    or identical(@saved, old @saved)
    or any io.save(_, contents, durable) returned _ {
      durable and contents.size >= header_size and bytes.spells(contents[header_size..], book)
    }

  if @saved_revision == book.revision { return }

  // A save that fails may still have replaced the file.
  (@saved_revision, @saved) = (none, proof_only(none))
  framed = encode_ledger(book)
  path: Path = "{@folder}/ledger"
  with_write_access(@folder, path, () => io.save(path, framed))
  (@saved_revision, @saved) = (book.revision, proof_only(book))
}

// The board is made again by every check, so it needn't outlast a power cut. Nor does the old one
// have to be readable.
pub fn Store.show(self, board: Str) {
  path: Path = "{@folder}/board.txt"
  io.save(path, board, durable: false) catch e {
    if not is_kept_out(path, e) { fail e }
    take_over(@folder, path, board.bytes)
    io.save(path, board, durable: false)
  }
}
