// Works out when a file came and when it has settled, from what successive checks find of it.
import system { FileTime }
import time { Date }
import ./calendar { Feed }
import ./hints { News }
import ./verdicts { Arrival, FileId, Sighting }

// What one look at a file found.
pub data FileFacts { id: FileId, size: Size, changed: FileTime, writer: Writer, read_at: Moment }

// What's known of a file's writer.
pub type Writer =
  | open          // The system says that it has the file open, or else the events do.
  | known_gone    // The system says that there's none.
  | heard_to_end  // The system won't say, but reported a close, a rename or a link.
  | unknown

// A close leaves no time on a file, so it's only known to lie between two checks. `came` is the
// earliest that it can have been, and decides whether the file is late. It settles from
// `quiet_since`, the latest, which is none while it's open for writing. An unsure file may be open,
// for all that the watcher can tell.
pub type Seen {
  id: FileId,
  size: Size,
  changed: FileTime,
  came: Moment,
  quiet_since: Moment?,
  pub readonly is_unsure: Bool,
}
  claim if @quiet_since is some(since) { @came <= since }

// Whether it has been quiet for `settle`, and also for `settle_unsure` if it's unsure.
pub spec fn Seen.has_settled(self, feed: Feed, now: Moment) -> Bool {
  @quiet_since is some(since)
    and since <= now - feed.settle
    and (not @is_unsure or since <= now - feed.settle_unsure)
}

const just_closed = News { activity: :closed, is_fresh: true }

// Brings a file's record up to date with this look at it. `earlier` is the record from the last
// check, `heard` is the latest news of the file, and `began` is when this check began.
pub fn FileFacts.seen_after(self, earlier: Seen?, heard: News?, began: Moment) -> Seen {
  claim result.id == @id and result.size == @size
  claim result.changed == @changed and (result.quiet_since is none) == (@writer == :open)
  claim if @writer == :unknown { result.is_unsure }

  // It's never taken to have been quiet before the last sign of a writer. No time counts as later
  // than this check, since clocks can be set back or disagree.
  claim if result.quiet_since is some(since) {
    since >= min(began, @read_at) or match earlier {
      some(last) if last.changed == @changed => last.quiet_since is some(earlier_since)
        and since >= earlier_since
        and not (last.is_unsure and heard == just_closed)
      else => since >= @changed.moment()
        and heard != just_closed
        and not (earlier is some(last) and last.quiet_since is none)
    }
  }

  quiet_since = @quiet_since(earlier, heard, began)
  Seen {
    id: @id,
    size: @size,
    changed: @changed,
    came: @came(earlier, quiet_since, began),
    quiet_since,
    is_unsure: @is_unsure(earlier, heard),
  }
}

// Returns the time that decides whether the file is late.
fn FileFacts.came(self, earlier: Seen?, quiet_since: Moment?, began: Moment) -> Moment {
  since = quiet_since else return max(@changed_at(), began)  // It hasn't come while it's open.
  if @if_unchanged(earlier) is some(last) { min(last.came, since) } else { @changed_at() }
}

// Returns the time that the file settles from, or none while it's open.
fn FileFacts.quiet_since(self, earlier: Seen?, heard: News?, began: Moment) -> Moment? {
  if @writer == :open { return none }
  closed_by = @closed_by(earlier, heard, began)
  last = @if_unchanged(earlier) else return max(@changed_at(), closed_by)

  // A wait that has begun goes on, but not from the future, as it would if our clock was set back.
  min(last.wait_so_far(heard) else closed_by, @read_at)
}

// Returns when the wait began, unless the file was open, or a close shows that it was.
fn Seen.wait_so_far(self, heard: News?) -> Moment? {
  if @is_unsure and heard == just_closed { none } else { @quiet_since }
}

// Returns a time by which the writer had gone. It may have held the file open for long after its
// last write.
fn FileFacts.closed_by(self, earlier: Seen?, heard: News?, began: Moment) -> Moment {
  if heard == just_closed {
    began
  } else if was_last_known_open(earlier, heard) or @looks_just_linked(heard) {
    @read_at
  } else {
    @changed_at()
  }
}

// Such a file may have been closed during this very check.
fn was_last_known_open(earlier: Seen?, heard: News?) -> Bool {
  heard?.activity == :writing or (earlier is some(last) and last.is_open())
}

// What looks like a link may be a new file whose first write has yet to be heard. So it can't
// settle until a later check, after more events have been read.
fn FileFacts.looks_just_linked(self, heard: News?) -> Bool {
  @writer == :heard_to_end
    and heard is some(News { activity: :created | :adjusted, is_fresh: true })
}

// Returns the file's last change of status (ctime). Unlike its time of modification, that can't be
// set back by `cp -p` or rsync, and a move into the folder updates it.
fn FileFacts.changed_at(self) -> Moment {
  min(@changed.moment(), @read_at)  // A file server's clock may be ahead of ours.
}

// Returns the earlier record, unless the file has changed since.
fn FileFacts.if_unchanged(self, earlier: Seen?) -> Seen? {
  if earlier?.changed == @changed { earlier } else { none }
}

fn FileFacts.is_unsure(self, earlier: Seen?, heard: News?) -> Bool {
  match @writer {
    :open | :known_gone => false
    :unknown => true

    // Old news says nothing of a change that gave no event, such as another machine's.
    :heard_to_end => heard?.is_fresh == false
      and earlier is some(last)
      and (last.is_unsure or last.id != @id or last.size != @size)
  }
}

pub fn Seen.is_open(self) -> Bool { @quiet_since is none }

// Returns when the file will have settled, or none if it has already or is open.
pub fn Seen.settles_at(self, feed: Feed, now: Moment) -> Moment? {
  since = try @quiet_since
  wait = if @is_unsure { max(feed.settle, feed.settle_unsure) } else { feed.settle }
  if since > now - wait { since + wait } else { none }
}

// A file that an earlier feed still awaits isn't finished for this one.
pub fn Seen.sighting(
  self,
  name: Str,
  date: Date,
  feed: Feed,
  now: Moment,
  is_awaited: Bool,
) -> Sighting {
  if @is_open() { return :open(name) }
  arrival = Arrival { name, date, id: @id, size: @size, at: @came }
  is_finished = @settles_at(feed, now) is none and not is_awaited
  if is_finished { :finished(arrival) } else { :settling(arrival) }
}
