import ./helpers { orders_feed }
import ./pattern { Pattern }

const wanted = "orders_20270301.csv"

// The folders "in" and "other" have the watches 1 and 2.
fn two_folders() -> Hints {
  Hints { watcher: none, ids: Map.of_pairs([("in", 1), ("other", 2)]) }
}

// Returns whether this event in the folder "in" wakes the watcher.
fn Hints.hear(edit self, kind: unix.ChangeKind, name: Str) -> Bool {
  pattern = Pattern.read(`refunds_{YYMMDD}`) else panic("not a pattern")
  feeds = [Feed { ..orders_feed(), name: "refunds", pattern }, orders_feed()]
  @note(unix.Change { id: 1, kind, name: copy name.bytes }, feeds)
}

test "whatever can complete some feed's file wakes the watcher, and other files don't" {
  var hints = two_folders()
  kind = each(unix.ChangeKind.created, :closed_after_write, :moved_here, :metadata_changed)
  expect hints.hear(kind, each(wanted, "refunds_270301"))
  expect not hints.hear(kind, each("notes", "{wanted}.part"))
}

test "a write or a removal doesn't wake it" {
  var hints = two_folders()
  expect not hints.hear(each(unix.ChangeKind.written, :removed, :moved_away), wanted)
}

test "it wakes if it may have missed something" {
  var hints = two_folders()
  expect hints.hear(each(unix.ChangeKind.events_lost, :watch_ended, :unreadable), "")
}

test "a written file is unclosed until it's closed, or its name is taken away or reused" {
  var hints = two_folders()
  _ = hints.hear(:written, wanted)
  _ = hints.hear(:metadata_changed, wanted)
  _ = hints.hear(:closed_after_write, "refunds_270301")
  expect hints.news_in("in") == Map.of_pairs([
    (wanted, News { activity: :writing }),
    ("refunds_270301", News { activity: :closed }),
  ])

  expect hints.news_in("other").is_empty()

  (kind, left): (unix.ChangeKind, Activity?) = each(
    (:closed_after_write, Activity.closed),
    (:moved_here, Activity.moved_here),
    (:removed, none),
    (:moved_away, none),
    (:events_lost, none),
  )

  _ = hints.hear(kind, wanted)
  hints.wait([], 1s)  // It's only fresh until the next wait.
  expect hints.news_in("in").get(wanted) == left.map(activity => News { activity, is_fresh: false })
  expect hints.news_in("in").get("refunds_270301")
    == if kind == :events_lost { none } else { News { activity: :closed, is_fresh: false } }
}

test "with no events to be had, it waits for the whole time" {
  var hints = two_folders()
  began = Clock.now()
  hints.wait([orders_feed()], 30s)
  expect (Clock.now() - began).seconds() == 30
}

test "only a move from a feed's folder to its moved_to takes a file's news with it" {
  (moved_to, to, move_id, activity): (Path?, Int, Int, Activity) = each(
    ("other", 2, 7, :writing),
    ("other", 2, 8, :moved_here),  // This is another file's move.
    ("other", 1, 7, :moved_here),
    ("./in", 1, 7, :moved_here),
    (none, 2, 7, :moved_here),
  )

  var hints = two_folders()
  hints.ids["./in"] = 1
  feeds = [Feed { ..orders_feed(), moved_to }]
  name = copy wanted.bytes
  _ = hints.note(unix.Change { id: 1, kind: :written, name }, feeds)
  _ = hints.note(unix.Change { id: 1, kind: :moved_away, move_id: 7, name }, feeds)
  expect hints.note(unix.Change { id: to, kind: :moved_here, move_id, name }, feeds)
  expect hints.news[to].get(wanted) == News { activity }
}
