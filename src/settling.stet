// Works out when a file came and when it has settled, from what successive checks find of it.
import system { FileTime }
import time { Date }
import ./calendar { Feed }
import ./hints { News }
import ./verdicts { Arrival, FileId, Sighting }

// What one look at a file found.
pub data FileFacts { id: FileId, size: Size, changed: FileTime, writer: Writer, read_at: Moment }

// What's known of a file's writer.
pub type Writer =
  | open          // The system says that it has the file open, or else the events do.
  | known_gone    // The system says that there's none.
  | heard_to_end  // The system won't say, but reported a close, a rename or a link.
  | unknown

// A close leaves no time on a file, so it's only known to lie between two checks. `came` is the
// earliest that it can have been, and decides whether the file is late. It settles from
// `quiet_since`, the latest, which is none while it's open for writing. An unsure file may be open,
// for all that the watcher can tell.
pub type Seen {
  id: FileId,
  size: Size,
  changed: FileTime,
  came: Moment,
  pub readonly quiet_since: Moment?,
  pub readonly is_unsure: Bool,
}
  claim if @quiet_since is some(since) { @came <= since }

// Whether it has been quiet for `settle`, and also for `settle_unsure` if it's unsure.
pub spec fn Seen.has_settled(self, feed: Feed, now: Moment) -> Bool {
  @quiet_since is some(since)
    and since <= now - feed.settle
    and (not @is_unsure or since <= now - feed.settle_unsure)
}

const just_closed = News { activity: :closed, is_fresh: true }

// A file is complete at its last change of status (ctime). Unlike its time of modification, that
// can't be set back by `cp -p` or rsync, and a move into the folder updates it.
pub fn FileFacts.seen_after(self, earlier: Seen?, heard: News?, began: Moment) -> Seen {
  claim result.changed == @changed and (result.quiet_since is none) == (@writer == :open)
  claim if @writer == :unknown { result.is_unsure }

  // It's never taken to have been quiet before the last sign of a writer. No time counts as later
  // than this check, since clocks can be set back or disagree.
  claim if result.quiet_since is some(since) {
    since >= min(began, @read_at) or match earlier {
      some(last) if last.changed == @changed => last.quiet_since is some(earlier_since)
        and since >= earlier_since
        and not (last.is_unsure and heard == just_closed)
      else => since >= @changed.moment()
        and heard != just_closed
        and not (earlier is some(last) and last.quiet_since is none)
    }
  }

  changed_at = min(@changed.moment(), @read_at)  // A file server's clock may be ahead of ours.
  seen = Seen {
    id: @id,
    size: @size,
    changed: @changed,
    came: changed_at,
    quiet_since: none,
    is_unsure: @is_unsure(earlier, heard),
  }

  if @writer == :open { return Seen { ..seen, came: max(changed_at, began) } }

  // Its writer may have held it open for long after the last write. If the latest news was that
  // it's open, it may have been closed during this very check.
  is_just_closed = heard == just_closed
  was_open = heard?.activity == :writing or (earlier is some(last) and last.quiet_since is none)

  // What looks like a link may be a new file whose first write has yet to be heard. So it can't
  // settle until a later check, after more events have been read.
  is_just_linked = @writer == :heard_to_end
    and heard is some(News { activity: :created | :adjusted, is_fresh: true })
  closed_by = if is_just_closed {
    began
  } else if was_open or is_just_linked {
    @read_at
  } else {
    changed_at
  }

  if earlier is some(last) and last.changed == @changed {
    // A close shows that an unsure file was open until now.
    since = if last.is_unsure and is_just_closed {
      closed_by
    } else {
      last.quiet_since else closed_by
    }

    quiet_since = min(since, @read_at)  // Our clock may have been set back.
    return Seen { ..seen, came: min(last.came, quiet_since), quiet_since }
  }

  Seen { ..seen, quiet_since: max(changed_at, closed_by) }
}

fn FileFacts.is_unsure(self, earlier: Seen?, heard: News?) -> Bool {
  match @writer {
    :open | :known_gone => false
    :unknown => true

    // Old news says nothing of a change that gave no event, such as another machine's.
    :heard_to_end => heard?.is_fresh == false
      and earlier is some(last)
      and (last.is_unsure or last.id != @id or last.size != @size)
  }
}

// The file has settled if it has been quiet since `cutoff`.
pub fn FileFacts.sighting(
  self,
  name: Str,
  date: Date,
  seen: Seen,
  cutoff: Moment,
  is_awaited: Bool,
) -> Sighting {
  quiet_since = seen.quiet_since else return :open(name)
  arrival = Arrival { name, date, id: @id, size: @size, at: seen.came }
  if quiet_since <= cutoff and not is_awaited { :finished(arrival) } else { :settling(arrival) }
}
