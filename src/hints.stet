// Wakes the watcher when the system (inotify) reports a file that may be a delivery. It's only a
// hint: events get lost, and other machines' writes give none. Verdicts come from direct checks.
import system
import tasks
import unix
import ./calendar { Feed }

// A large upload gives a stream of events, which are cheaper to read in batches.
const batch_pause = 50ms

// What the events say of a file's writer.
pub type Activity =
  | created      // It has made the name, and hasn't written to the file or closed it.
  | writing      // It has written, and hasn't closed the file since.
  | just_closed  // It closed the file during the last wait.

// `watcher` is none if the system has none to give.
pub type Hints {
  watcher: unix.Watcher?,
  ids: Map<Text, Int> = Map(),                      // each folder's watch, by its path
  activity: Map<Int, Map<Text, Activity>> = Map(),  // by watch, and then by name
}

pub fn Hints.open() -> Hints {
  match Watch.open() {
    :ok(watcher) => Hints { watcher }
    :failed(reason) => {
      Log.line("can't watch for changes, so the folders are only polled: {reason}")
      Hints { watcher: none }
    }
  }
}

// Watches the folders that the paths lead to now, since one may have been made, replaced or
// mounted. One that can't be watched is still polled.
pub fn Hints.follow(edit self, feeds: [Feed]) {
  watcher = @watcher else return
  var ids = Map<Text, Int>()
  for feed in feeds {
    if Watch.add(watcher, feed.folder) is :ok(id) { ids[feed.folder.display()] = id }
  }

  for id in Set.of(@ids.values()).difference(Set.of(ids.values())) {
    _ = Watch.remove(watcher, id)  // This fails if the folder was removed, and its watch with it.
    @activity.swap_remove(id)
  }

  @ids = ids
}

pub fn Hints.activity_in(self, folder: Path) -> Map<Text, Activity> {
  id = @ids.get(folder.display()) else return Map()
  @activity.get(id) else Map()
}

// Returns when there's a reason to check the folders, or when the time is up.
pub fn Hints.wait(edit self, feeds: [Feed], timeout: Duration) {
  for _, edit by_name in @activity { by_name.retain((_, heard) => heard != :just_closed) }
  tasks.limit_waits(timeout, () => {
    while @read() is some(changes) {
      var should_check = false
      for change in changes {
        if @note(change, feeds) { should_check = true }
      }

      if should_check { return }
      _ = tasks.sleep(batch_pause)
    }

    _ = tasks.sleep(timeout)
  })
}

fn Hints.read(self) -> List<unix.Change>? {
  watcher = try @watcher
  if Watch.read(watcher) is :ok(changes) { changes } else { none }
}

// Returns whether the change is a reason to check the folders.
fn Hints.note(edit self, change: unix.Change, feeds: [Feed]) -> Bool {
  name = system.decode_file_name(change.name)
  is_wanted = feeds.any(feed => feed.pattern.date_in(name) is not none)
  edit by_name = @activity.get_or_insert(change.id, Map())
  match change.kind {
    :events_lost => {
      @activity.clear()  // A close may be among them.
      true
    }
    :watch_ended | :unreadable => true
    :written => {
      if is_wanted { by_name[name] = :writing }
      false
    }
    :removed | :moved_away => {
      by_name.swap_remove(name)
      false
    }
    :closed_after_write => {
      if is_wanted { by_name[name] = :just_closed }
      is_wanted
    }
    :moved_here => {
      by_name.swap_remove(name)
      is_wanted
    }
    :created => {
      if is_wanted { by_name[name] = :created }
      is_wanted
    }
    :metadata_changed => is_wanted
  }
}
