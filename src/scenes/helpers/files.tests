// What suppliers and loaders do in the feeds' folders. A day is one in March 2027. Apart from
// `deliver`, whatever touches a file has to be called on the watcher's machine, inside
// `main_host().run_function`.
import io
import unix { FakeWatch }
import server/scenarios { main_host, write_file }
import ../../helpers { march }

pub fn path_for(day: Int, folder: Str = "in", feed: Str = "orders", suffix: Str = "") -> Path {
  name = "{feed}_{march(day)}{suffix}.csv"
  "./{folder}/{name}"
}

// Writes the day's file all at once, over any that's there.
pub fn deliver(
  day: Int,
  size: Size = 100,
  folder: Str = "in",
  feed: Str = "orders",
  suffix: Str = "",
) {
  write_file(path_for(day, folder, feed, suffix).display(), "x".repeat(size))
}

// Moves the day's file to the folder "done", as a loader would.
pub fn move_on(day: Int, from: Str = "in", feed: Str = "orders") {
  io.rename(path_for(day, from, feed), path_for(day, "done", feed))
}

// Afterwards, the machine's user is the watcher's own account, which isn't root.
pub fn as_another_user<R, E>(act: fn() -> R fails E) -> R {
  main_host().edit_disk(disk => disk.user = 2000)
  outcome = act()
  main_host().edit_disk(disk => disk.user = 1000)
  outcome
}

// Opens the file as another user, so that the system won't tell the watcher whether it's open, and
// writes this many bytes.
pub fn begin_upload(size: Size, path: Path = path_for(1)) -> io.File {
  upload = as_another_user(() => io.open_to_write(path, durable: false))
  expect io.is_open_for_writing(path) is none
  if size > 0 { upload.add("x".repeat(size)) }
  upload
}

pub fn end_upload(take upload: io.File, size: Size) {
  upload.add("x".repeat(size))
  upload.close()
}

pub fn lose_events() { FakeWatch.new().emit(-1, :events_lost, false, 0, []) }
