// Reads what the program has left in its state folder.
import io
import server/scenarios { main_host, read_file, read_file_bytes }
import ../../helpers { march }
import ../../ledger { Ledger }
import ../../store

pub fn log_text() -> Text { read_file("state/notices.log") else "" }

// Returns each notice's number, day and change, as in "#1 03-01 waiting -> on time".
pub fn notices() -> List<Text> {
  log_text().lines().map(line => {
    (change, _) = line[26..].cut_text(": ")
    change.replace("orders 2027-", "")
  })
}

// Returns the time and all the words of each notice for the feed's delivery on this day, as in
// "10:00:00 waiting -> MISSING: expected by Mon 1 Mar 10:00:00". The day's usual name for a file is
// shortened to FILE.
pub fn notices_for(day: Int, feed: Str = "orders") -> List<Text> {
  log_text().lines().filter_map(line => {
    words = try line.cut_text(" {feed} {march(day)} ").1
    "{line[11..19]} {words.replace("{feed}_{march(day)}.csv", "FILE")}"
  })
}

pub fn board_has(text: Str) -> Bool { (read_file("state/board.txt") else "").contains(text) }

pub fn ledger_bytes() -> List<u8> { read_file_bytes("state/ledger") else panic("no ledger") }

pub fn saved_ledger() -> Ledger { store.decode_ledger(ledger_bytes()) else panic("damaged") }

pub fn state_files() -> List<Text> { main_host().run_function(() => io.list_names("state")) }
