// Checks a folder directly, and tells which of its files are finished.
import file_details
import io
import time { Date }
import unix
import ./calendar { Feed }
import ./hints { News }
import ./judging { Check }
import ./settling { FileFacts, Seen, Writer }
import ./verdicts { Arrival, FileId, Sighting }

// The names in a folder. Feeds that share the folder share one listing.
pub type Listing { pub readonly path: Path, pub readonly began: Moment, contents: Contents }

type Contents = listed(io.Folder, names: List<Text>) | failed(reason: Text)

pub spec fn Listing.is_readable(self) -> Bool { @contents is :listed(_, _) }

pub spec fn Listing.names(self) -> [Text] {
  claim every name in result { name.size <= Size.max_items() }

  if @contents is :listed(_, names) { names } else { [] }
}

pub fn list(path: Path) -> Listing {
  // The time is read before the folder is, so a listing is never older than it says.
  claim before io.Folder.list_names(_, _) { Clock.now returned _ }
  claim Clock.now.calls.size == 1 and Clock.now returned result.began
  claim if result.contents is :listed(_, names) { io.Folder.list_names returned names }
  claim before io.Folder.open_to_read(opened) { opened.display() == path.display() }
  claim result.path.display() == path.display()

  began = Clock.now()
  contents: Contents = {
    folder = io.Folder.open_to_read(path)
    names = folder.list_names()
    Contents.listed(folder, names)
  } catch e {
    Contents.failed(e.unquoted())
  }

  Listing { path, began, contents }
}

// Has checks look at this name too, in case a file gets it after the listing.
pub fn Listing.include(edit self, name: Str) {
  claim @path.display() == (old @path).display() and @began == old @began
  claim @is_readable() == (old self).is_readable()
  claim every listed in (old self).names() { @names().has(listed) }

  if edit @contents is :listed(_, names) {
    at = names.partition_point(listed => listed < name)
    if names.get(at) != name { names.insert(at, name) }
  }
}

// There's a scanner for each folder of each feed, by the feed's name and the folder's path.
pub type Scanners { by_place: Map<(Text, Text), Scanner> = Map() }

pub fn Scanners.new() -> Scanners { Scanners {} }

pub fn Scanners.of(edit self, feed: Feed, folder: Path) -> edit Scanner {
  @by_place.get_or_insert((feed.name, folder.display()), Scanner.new())
}

pub fn Scanners.open_files(self) -> List<Path> {
  var files = List<Path>()
  for _, scanner in @by_place { files.extend(scanner.open_files) }
  files
}

// Follows one feed's files in one folder, from check to check.
pub type Scanner {
  seen: Map<Text, Seen> = Map(),
  open_files: List<Path> = [],  // those that the last check found open
}

fn Scanner.new() -> Scanner { Scanner {} }

// Looks at the files in the listing that are named for one of these dates, for a check that began
// at `began`. `news` has what the system reported before that, by name. `awaited` has the files
// that earlier feeds found unfinished, which are kept for them, and it gets this feed's too.
pub fn Scanner.check(
  edit self,
  listing: Listing,
  began: Moment,
  feed: Feed,
  dates: Set<Date>,
  news: Map<Text, News>,
  edit awaited: Set<FileId>,
) -> Check {
  proved require began <= listing.began
  claim result.began == began
  claim (result.folder_error is none) == listing.is_readable()

  // No file that's named for one of the dates is passed over.
  claim covers(result, listing, feed, dates)

  // A finished file is in the listing, under a name that has its date, and has settled.
  claim every date: Date {
    every sighting in result.sightings(date) {
      if sighting is :finished(file) { is_complete(file, date, listing, began, feed) }
    }
  }

  // A file's record is carried from one check to the next, and brought up to date with its own
  // news.
  claim before FileFacts.seen_after(facts, earlier, heard, since) {
    last inspect(_, name, told) returned some(found)
      and found == facts
      and earlier == (old @seen).get(name)
      and heard == news.get(name)
      and told == heard
      and since == began
  }

  claim if listing.is_readable() { @has_recorded_looks() } else { identical(@seen, old @seen) }

  @open_files.clear()
  match listing.contents {
    :failed(reason) => Check { began, folder_error: reason }
    :listed(folder, names) => {
      earlier = replace(edit @seen, Map())
      var by_date = Map<Date, List<Sighting>>()
      for at, name in names {
        invariant every done in names[..at] {
          if feed.pattern.date_in(done) is some(date) and dates.has(date) {
            was_no_file(done)
              or (by_date.get(date) is some(found)
                and any sighting in found { sighting.may_be_of(done) })
          }
        }

        invariant every date, found in by_date {
          every sighting in found {
            if sighting is :finished(file) { is_complete(file, date, listing, began, feed) }
          }
        }

        invariant @has_recorded_looks()

        date = feed.pattern.date_in(name) else continue
        if not dates.has(date) { continue }
        heard = news.get(name)
        file = inspect(folder, name, heard) catch e {
          by_date.get_or_insert(date, []).push(:unreadable(e.unquoted()))
          continue
        }

        if file is some(found) {
          seen = found.seen_after(earlier.get(name), heard, began)
          @seen[name] = seen
          sighting = seen.sighting(name, date, feed, began, awaited.has(found.id))
          if sighting is not :finished(_) { awaited.add(found.id) }
          by_date.get_or_insert(date, []).push(sighting)
        }
      }

      @open_files = @open_names().map(name => "{listing.path}/{name}")
      next_settled = @seen.filter_map((_, seen) => seen.settles_at(feed, began)).min()
      Check { began, by_date, next_settled, unsure: @unsure_files(by_date) }
    }
  }
}

fn Scanner.open_names(self) -> List<Text> {
  @seen.filter_map((name, seen) => if seen.is_open() { copy name } else { none })
}

// Returns the settling files that may still be open.
fn Scanner.unsure_files(self, by_date: Map<Date, List<Sighting>>) -> List<Arrival> {
  var files = List<Arrival>()
  for _, sightings in by_date {
    for sighting in sightings {
      if sighting is :settling(file) and @seen[file.name].is_unsure { files.push(file) }
    }
  }

  files
}

// Whether the check has looked at each name in the listing that has one of the dates.
pub spec fn covers(check: Check, listing: Listing, feed: Feed, dates: Set<Date>) -> Bool {
  every name in listing.names() {
    if feed.pattern.date_in(name) is some(date) and dates.has(date) {
      was_no_file(name) or any sighting in check.sightings(date) { sighting.may_be_of(name) }
    }
  }
}

// Whether there's a record for each file that was looked at, and each is what a look at it gave.
spec fn Scanner.has_recorded_looks(self) -> Bool {
  (every inspect(_, name, _) returned found { found is none or @seen.has(name) })
    and every name, seen in @seen {
      any inspect(_, asked, _) returned some(facts) {
        asked == name
          and any FileFacts.seen_after(looked, _, _, _) returned kept {
            looked == facts and kept == seen
          }
      }
    }
}

// Whether a look at this name found that it had gone, or wasn't a regular file.
pub spec fn was_no_file(name: Text) -> Bool {
  any inspect(_, asked, _) returned none { asked == name }
}

pub spec fn is_complete(
  file: Arrival,
  date: Date,
  listing: Listing,
  began: Moment,
  feed: Feed,
) -> Bool {
  listing.names().has(file.name)
    and feed.pattern.date_in(file.name) == date
    and file.date == date
    and file.at <= began - feed.settle
    and any inspect(_, name, _) returned some(facts) {
      name == file.name
        and facts.id == file.id
        and facts.size == file.size
        and facts.writer != :open
        and any FileFacts.seen_after(looked, _, _, _) returned seen {
          looked == facts and seen.has_settled(feed, began)
        }
    }
}

// Returns none if the name has gone, or isn't a regular file.
fn inspect(folder: io.Folder, name: Str, heard: News?) -> FileFacts? {
  // No other failure is taken for a file that isn't there.
  claim if succeeds and result is none {
    io.Folder.open failed io.Error { reason: :missing, .. }
      or any io.Folder.stat(_, asked) returned stat { asked == name and stat?.kind != :file }
  }

  // The system's answer stands. Without one, a file that nothing was heard of has an unknown
  // writer.
  claim if succeeds and result is some(facts) {
    any io.Folder.is_open_for_writing(_, asked) returned answer {
      asked == name and match answer {
        some(true) => facts.writer == :open
        some(false) => facts.writer == :known_gone
        none => facts.writer != :known_gone
          and (heard is not none or facts.writer == :unknown)
          and (heard?.activity != :writing or facts.writer == :open)
      }
    }
  }

  if folder.stat(name)?.kind != :file { return none }

  // This is asked first, or the size could be from before a writer's last bytes.
  is_open = folder.is_open_for_writing(name)
  file = folder.open(name) catch io.Error { reason: :missing, .. } { return none }
  metadata = file_details.metadata_of(file)
  writer: Writer = match is_open {
    some(true) => :open
    some(false) => :known_gone
    none => guess_writer(heard, metadata)
  }

  id: FileId = match birth_time(file) {
    some(nanos) => :born(metadata.inode, nanos)
    none => :sized(metadata.inode, metadata.size)
  }

  size = Size.of(metadata.size) else fail file.error(:too_large)
  FileFacts { id, size, changed: metadata.changed, writer, read_at: Clock.now() }
}

// The system won't say whether another user's file is open, so its events are all there is to go
// by.
fn guess_writer(heard: News?, metadata: unix.Metadata) -> Writer {
  latest = heard else return :unknown
  match latest.activity {
    :writing => :open
    :closed | :moved_here => :heard_to_end

    // A hard link makes a name too, and no close follows. It shows by bytes that nobody was heard
    // to write, a second name, or a later ctime. But setting a new file's mode moves that too.
    :created | :adjusted if metadata.size > 0 or metadata.links > 1 => :heard_to_end
    :created | :adjusted if metadata.changed == metadata.modified => :open
    :created => :heard_to_end
    :adjusted => :unknown
  }
}

fn birth_time(file: io.File) -> Int? {
  match FileInfo.id_of(file.handle) {
    :ok(identity) => identity.created
    :unsupported => none
    :failed(reason) => fail file.error(reason)
  }
}
