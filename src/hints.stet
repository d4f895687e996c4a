// Wakes the watcher when the system (inotify) reports a command or a file that may be a delivery,
// or says that a file is no longer open. It's only a hint: events get lost, and other machines'
// writes give none. Verdicts come from direct checks.
import io
import system
import tasks
import unix
import ./calendar { Feed }
import ./inbox

// A large upload gives a stream of events, which are cheaper to read in batches.
const batch_pause = 50ms

// A wait of no time reads no events, which would leave the next check with stale news.
const shortest_wait = 5ms

const open_file_pause = 500ms

// What the events say of a file's writer.
pub type Activity =
  | created   // It has made the name, and hasn't written to the file or closed it.
  | adjusted  // The same, but the file's mode, owner or times have been set since.
  | writing   // It has written, and hasn't closed the file since.
  | closed
  | moved_here

// The latest that was heard of a file. It's fresh if it came during the last wait.
pub data News { activity: Activity, is_fresh: Bool = true }

// A file that was moved away, and what had been heard of it.
data Departure { move_id: Int, name: Text, heard: News? }

const no_news: Map<Text, News> = Map()

// `watcher` is none if the system has none to give.
pub type Hints {
  watcher: unix.Watcher?,
  ids: Map<Text, Int> = Map(),              // each folder's watch, by its path
  news: Map<Int, Map<Text, News>> = Map(),  // by watch, and then by name
  departures: Map<Int, Departure> = Map(),  // the latest from each watch
}

pub fn Hints.open() -> Hints {
  match Watch.open() {
    :ok(watcher) => Hints { watcher }
    :failed(reason) => {
      Log.line("can't watch for changes, so the folders are only polled: {reason}")
      Hints { watcher: none }
    }
  }
}

// Watches the folders that the paths lead to now, since one may have been made, replaced or
// mounted. One that can't be watched is still polled.
pub fn Hints.follow(edit self, feeds: [Feed], state: Path) {
  watcher = @watcher else return
  var ids = Map<Text, Int>()
  for feed in feeds {
    for folder in feed.folders() {
      if Watch.add(watcher, folder) is :ok(id) { ids[folder.display()] = id }
    }
  }

  if Watch.add(watcher, state) is :ok(id) { ids[state.display()] = id }
  for id in Set.of(@ids.values()).difference(Set.of(ids.values())) {
    _ = Watch.remove(watcher, id)  // This fails if the folder was removed, and its watch with it.
    @news.swap_remove(id)
    @departures.swap_remove(id)
  }

  @ids = ids
}

pub fn Hints.is_following(self, folder: Path) -> Bool { @ids.has(folder.display()) }

pub fn Hints.news_in(self, folder: Path) -> read Map<Text, News> {
  id = @ids.get(folder.display()) else return no_news
  @news.get(id) else no_news
}

// Returns when there's a reason to check the folders, or when the time is up.
pub fn Hints.wait(edit self, feeds: [Feed], timeout: Duration) {
  for _, edit by_name in @news {
    for _, edit heard in by_name { heard.is_fresh = false }
  }

  tasks.limit_waits(max(timeout, shortest_wait), () => {
    while @read() is some(changes) {
      var should_check = false
      for change in changes {
        if @note(change, feeds) { should_check = true }
      }

      if should_check { return }
      _ = tasks.sleep(batch_pause)
    }

    _ = tasks.sleep(timeout)
  })
}

// Returns once the system says that one of these files isn't open, or the task is canceled. No
// event may tell of that, since Linux reports a close before it lets go of the file, which can take
// long.
pub fn await_close(files: [Path]) {
  pause = if files.is_empty() { forever } else { open_file_pause }
  while tasks.sleep(pause) == :woke {
    for file in files {
      is_open = io.is_open_for_writing(file) catch _ { continue }  // The next round reports that.
      if is_open == false { return }
    }
  }
}

fn Hints.read(self) -> List<unix.Change>? {
  watcher = try @watcher
  if Watch.read(watcher) is :ok(changes) { changes } else { none }
}

// Returns whether the change is a reason to check the folders.
fn Hints.note(edit self, change: unix.Change, feeds: [Feed]) -> Bool {
  name = system.decode_file_name(change.name)
  is_wanted = feeds.any(feed => feed.pattern.date_in(name) is not none)
  moved_on = @moved_on(change, name, feeds)
  edit by_name = @news.get_or_insert(change.id, Map())
  match change.kind {
    :events_lost => {
      @news.clear()  // A close may be among them, or a write after one.
      @departures.clear()
      true
    }
    :watch_ended | :unreadable => true
    :written => {
      if is_wanted { by_name[name] = News { activity: :writing } }
      false
    }
    :removed => {
      by_name.swap_remove(name)
      false
    }
    :moved_away => {
      heard = by_name.swap_remove(name)
      @departures[change.id] = Departure { move_id: change.move_id, name, heard }

      // It may have gone to a `moved_to` that has only just been made, and has no watch yet.
      feeds.any(feed => feed.moved_to is not none and feed.pattern.date_in(name) is not none)
    }
    :closed_after_write => {
      if is_wanted { by_name[name] = News { activity: :closed } }
      is_wanted
    }
    :moved_here => {
      activity = if moved_on is some(departure) {
        departure.activity_after()
      } else {
        Activity.moved_here
      }

      by_name.swap_remove(name)
      if is_wanted and activity is some(known) { by_name[name] = News { activity: known } }
      is_wanted or inbox.is_request(name)
    }
    :created => {
      if is_wanted { by_name[name] = News { activity: :created } }
      is_wanted
    }
    :metadata_changed => {
      if edit by_name.get(name) is some(heard) and heard.activity == :created {
        heard.activity = :adjusted
      }

      is_wanted
    }
  }
}

// Returns where the file left, if this change ends its move from a feed's folder to its `moved_to`.
fn Hints.moved_on(self, change: unix.Change, name: Str, feeds: [Feed]) -> Departure? {
  if change.kind != :moved_here { return none }
  for feed in feeds {
    second = feed.moved_to else continue
    from = @ids.get(feed.folder.display()) else continue
    departure = @departures.get(from) else continue
    if departure.move_id == change.move_id
        and from != change.id
        and @ids.get(second.display()) == change.id
        and feed.pattern.date_in(departure.name) is not none
        and feed.pattern.date_in(name) is not none {
      return departure
    }
  }

  none
}

// A writer renames its file into place when it's done, but a loader's move says nothing of the
// writer. It only sets the file's time.
fn Departure.activity_after(self) -> Activity? {
  match (try @heard).activity {
    :writing => :writing
    :created | :adjusted => :adjusted
    :closed | :moved_here => :moved_here
  }
}
