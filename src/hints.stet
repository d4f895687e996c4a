// Wakes the watcher when the system (inotify) reports a file that may be a delivery. It's only a
// hint: events get lost, and other machines' writes give none. Verdicts come from direct checks.
import system
import tasks
import unix
import ./calendar { Feed }

// A large upload gives a stream of events, which are cheaper to read in batches.
const batch_pause = 50ms

// `watcher` is none if the system has none to give.
pub type Hints { watcher: unix.Watcher?, ids: Set<Int> = Set() }

pub fn Hints.open() -> Hints {
  match Watch.open() {
    :ok(watcher) => Hints { watcher }
    :failed(reason) => {
      Log.line("can't watch for changes, so the folders are only polled: {reason}")
      Hints { watcher: none }
    }
  }
}

// Watches the folders that the paths lead to now, since one may have been made, replaced or
// mounted. One that can't be watched is still polled.
pub fn Hints.follow(edit self, feeds: [Feed]) {
  watcher = @watcher else return
  var ids = Set<Int>()
  for feed in feeds {
    if Watch.add(watcher, feed.folder) is :ok(id) { ids.add(id) }
  }

  // This fails for a folder that was removed, whose watch has gone already.
  for id in @ids.difference(ids) { _ = Watch.remove(watcher, id) }
  @ids = ids
}

// Returns when there's a reason to check the folders, or when the time is up.
pub fn Hints.wait(self, feeds: [Feed], timeout: Duration) {
  tasks.limit_waits(timeout, () => {
    while @watcher is some(watcher) and Watch.read(watcher) is :ok(changes) {
      if changes.any(change => is_of_interest(change, feeds)) { return }
      _ = tasks.sleep(batch_pause)
    }

    _ = tasks.sleep(timeout)
  })
}

fn is_of_interest(change: unix.Change, feeds: [Feed]) -> Bool {
  match change.kind {
    :events_lost | :watch_ended | :unreadable => true
    :written | :removed | :moved_away => false
    :created | :closed_after_write | :moved_here | :metadata_changed => {
      name = system.decode_file_name(change.name)
      feeds.any(feed => feed.pattern.date_in(name) is not none)
    }
  }
}
