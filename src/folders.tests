import system { FakeDisk, FileTime }
import tasks
import ./helpers { at, march, orders_feed }

with Fs, Disk, FileInfo, FileControl = FakeDisk.new()

const path: Path = "in/orders_20270301.csv"

// Checks the only feed's files for March 1, with no events to go by.
fn Scanner.check_alone(edit self, listing: Listing) -> Check {
  var awaited = Set<FileId>()
  @check(listing, listing.began, orders_feed(), Set.of([march(1)]), Map(), edit awaited)
}

// Returns what a check finds for March 1.
fn Scanner.look(edit self) -> List<Sighting> {
  check = @check_alone(list("in"))
  expect check.folder_error is none and check.by_date.all((date, _) => date == march(1))
  check.by_date.get(march(1)) else []
}

fn write(to: Path, text: Str) {
  io.make_folders("in")
  io.save(to, text)
}

test "a file is finished once it has been left alone for the settling time" {
  var scanner = Scanner.new()
  write(path, "abc")
  _ = tasks.sleep(4s)
  expect scanner.look() is [:settling(_)]
  write(path, "abcd")
  _ = tasks.sleep(4s)
  expect scanner.look() is [:settling(_)]
  _ = tasks.sleep(1s)
  expect scanner.look() is [:finished(file)]
    and file.size == 4
    and file.at.seconds() == at(1, "09:00:04").seconds()
}

test "a file that's open for writing is complete only when it's closed" {
  var scanner = Scanner.new()
  write(path, "abc")
  writer = io.open_to_write(path)
  _ = tasks.sleep(1h)
  expect scanner.look() == [:open("orders_20270301.csv")]
  writer.close()
  expect scanner.look() is [:settling(file)] and file.at >= at(1, "10:00")
}

test "a file that was found open settles from when it's found closed, though no event said so" {
  var scanner = Scanner.new()
  write(path, "abc")
  writer = io.open_to_write(path)
  expect scanner.look() is [:open(_)]
  _ = tasks.sleep(1s)
  writer.add("d")
  _ = tasks.sleep(1m)
  writer.close()
  expect scanner.look() is [:settling(_)]
  _ = tasks.sleep(5s)
  expect scanner.look() is [:finished(file)] and file.at < at(1, "09:00:02")
}

test "a time of modification that was set back doesn't make a file early" {
  var scanner = Scanner.new()
  write(path, "abc")
  file_details.set_times(path, FileTime.from_seconds(0), FileTime.from_seconds(0))
  _ = tasks.sleep(1h)
  expect scanner.look() is [:finished(file)] and at(1, "09:00") <= file.at < at(1, "09:01")
}

test "a file whose time is in the future settles all the same" {
  var scanner = Scanner.new()
  Fs.time += 86_400_000_000_000
  write(path, "abc")
  expect scanner.look() is [:settling(_)]
  _ = tasks.sleep(5s)
  expect scanner.look() is [:finished(file)] and file.at < at(1, "09:01")
}

test "other names, other dates, folders, links and pipes are passed over" {
  var scanner = Scanner.new()
  write("in/notes", "abc")
  write("in/orders_20270302.csv", "abc")
  io.make_folders("in/orders_20270301_folder.csv")
  file_details.make_symlink("notes", "in/orders_20270301_link.csv")
  file_details.make_pipe("in/orders_20270301_pipe.csv", 0o600)
  expect scanner.look() == []
}

test "a folder or a file that can't be read is reported, and not taken as absent" {
  var scanner = Scanner.new()
  failed = scanner.check_alone(list("in"))
  expect failed.folder_error == "in: no such file or folder" and failed.by_date.is_empty()
  write(path, "abc")
  file_details.chmod(path, 0)
  expect scanner.look() is [:unreadable(_)]
}

test "a file settles by the time of the listing, however long the check takes" {
  var scanner = Scanner.new()
  write(path, "abc")
  listing = list("in")
  _ = tasks.sleep(1m)
  check = scanner.check_alone(listing)
  expect check.folder_error is none and check.by_date[march(1)] is [:settling(_)]
}

test "a file that's closed between two feeds' looks is kept for the first" {
  var first = Scanner.new(), second = Scanner.new(), awaited = Set<FileId>()
  write(path, "abc")
  writer = io.open_to_write(path)
  _ = tasks.sleep(1m)
  (listing, dates) = (list("in"), Set.of([march(1)]))
  _ = first.check(listing, listing.began, orders_feed(), dates, Map(), edit awaited)
  writer.close()
  check = second.check(listing, listing.began, orders_feed(), dates, Map(), edit awaited)
  expect check.folder_error is none and check.by_date[march(1)] is [:settling(_)]

  // A time in the past would have the watcher check again and again.
  expect check.next_settled is none
}

// Returns the identity of the one file, on a disk that gives it this time of birth.
fn id_if_born(created: Int?) -> FileId {
  var scanner = Scanner.new()
  _ = tasks.sleep(5s)
  FileInfo.id_of.answer_next(:ok(unix.FileIdentity { mount: 1, created }))
  [:finished(file)] = scanner.look() else panic("no finished file")
  file.id
}

test "a file is known by its inode and birth, or else by its inode and size" {
  write(path, "abc")
  (born, sized) = (id_if_born(100), id_if_born(none))
  expect id_if_born(200) != born and id_if_born(none) == sized

  io.open_to_write(path).add("more")
  expect id_if_born(100) == born and id_if_born(none) != sized

  write(path, "abc")  // This replaces it with a new inode.
  expect id_if_born(100) != born and id_if_born(none) != sized
}

test "a file that can't be identified is unreadable, and isn't taken for a new one" {
  var scanner = Scanner.new()
  write(path, "abc")
  FileInfo.id_of.answer_next(:failed(:other))
  expect scanner.look() is [:unreadable(_)]
}
