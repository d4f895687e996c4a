// The files that a feed's usual size is taken from. They come from the ledger alone, so they count
// whether or not the calendar still expects their dates.
import time { Date }
import ./ledger { Entry, Ledger }
import ./sizes { recent_count }
import ./verdicts { Delivery }

// A good file, or else one that's accepted as the usual size.
data Precedent { date: Date, size: Size, is_good: Bool }

fn precedent_in(entry: Entry, date: Date) -> Precedent? {
  file = try entry.verdict.file()
  is_good = entry.verdict.is_satisfied()
  if not is_good and entry.sign_off is not some(:accepted(_, true)) { return none }
  Precedent { date, size: file.size, is_good }
}

// One feed's files, in order of date.
pub type History { files: List<Precedent> = [] }

spec fn History.has_good_file(self, date: Date) -> Bool {
  any file in @files { file.is_good and file.date == date }
}

pub fn History.new() -> History { History {} }

// Returns the histories by their feeds' names.
pub fn by_feed(book: Ledger) -> Map<Text, History> {
  // No good file is left out.
  claim every delivery, entry in book.entries {
    if entry.verdict.is_satisfied() { is_recorded(result, delivery) }
  }

  var histories = Map<Text, History>()
  for delivery, entry in book.entries {
    invariant every done, judged in book.entries {
      if judged.verdict.is_satisfied() and not _rest.has(done) { is_recorded(histories, done) }
    }

    file = precedent_in(entry, delivery.date) else continue
    histories.get_or_insert(delivery.feed, History.new()).files.push(file)
  }

  for _, edit history in histories {
    invariant every done, judged in book.entries {
      if judged.verdict.is_satisfied() { is_recorded(histories, done) }
    }

    history.files.sort_by(file => file.date)
  }

  histories
}

spec fn is_recorded(histories: Map<Text, History>, delivery: Delivery) -> Bool {
  histories.get(delivery.feed) is some(history) and history.has_good_file(delivery.date)
}

// Takes up what a check has made of the delivery for this date.
pub fn History.update(edit self, date: Date, entry: Entry) {
  claim if entry.verdict.is_satisfied() { @has_good_file(date) }
  claim every other: Date {
    if other != date and (old self).has_good_file(other) { @has_good_file(other) }
  }

  at = @files.partition_point(file => file.date < date)
  if @files.get(at)?.date == date { _ = @files.remove(at) }
  if precedent_in(entry, date) is some(file) { @files.insert(at, file) }
}

// Returns the sizes that a file for this date is compared with, oldest first. They're those of the
// nearest earlier dates, back to any that's accepted as the usual size. With none, they're those of
// the nearest later dates that are good.
pub fn History.sizes_for(self, date: Date) -> List<Size> {
  // Once a feed has a good file, no other date is without a usual size.
  claim if any file in @files { file.is_good and file.date != date } { not result.is_empty() }
  claim every size in result {
    any file in @files { file.size == size }
  }

  at = @files.partition_point(file => file.date < date)
  if at == 0 { return @first_good_sizes() }
  earlier = @files[..at].last_items(recent_count)
  start = earlier.find_last_where(file => not file.is_good) else 0
  earlier[start..].map(file => file.size)
}

fn History.first_good_sizes(self) -> List<Size> {
  var found = List<Size>()
  for file in @files {
    if file.is_good { found.push(file.size) }
    if found.size == recent_count { break }
  }

  found
}
