// The calendar file, which lists the feeds. A feed is a series of deliveries, one for each date.
import json { Json }
import time { Date, TimeOfDay }
import zone { Zone }
import ./pattern { Pattern }
import ./schedule { DueOn, Schedule, Weekdays }
import ./sizes { Percent, SizeRule }

pub data Calendar { feeds: List<Feed>, zone: Frozen<Zone> }

pub data Feed {
  name: Text,
  folder: Path,
  moved_to: Path?,  // where a loader moves its files, which count there too
  pattern: Pattern,
  schedule: Schedule,
  sizes: SizeRule,
  settle: Duration,         // how long a file has to stay unchanged to count as finished
  settle_unsure: Duration,  // the same, if it may still be open and `settle` isn't longer
}

pub fn Feed.folders(self) -> List<Path> {
  if @moved_to is some(second) { [@folder, second] } else { [@folder] }
}

// The file as it's written.
pub data CalendarFile is Json { zone: Text?, holidays: List<Date> = [], feeds: FeedEntries }

type FeedEntries = List<FeedEntry>
  where not it.is_empty(), "needs at least one feed",
    Set.of(it.map(entry => copy entry.name)).size == it.size, "has two feeds with the same name"

data FeedEntry {
  name: FeedName,
  folder: Path,
  moved_to: Path?,
  pattern: Pattern,
  from: Date,
  days: Weekdays = [:mon, :tue, :wed, :thu, :fri],
  works_holidays: Bool = false,
  skip: List<Date> = [],
  due: TimeOfDay,
  due_on: DueOn = :same_day,
  grace: Length = Length { duration: 0s },
  settle: Length = Length { duration: 5s },
  settle_unsure: Length = Length { duration: 10m },
  min_bytes: Size = 1,
  min_percent: Percent = 50,
}

FeedEntry is Json { null_is_none = false }

type FeedName = Text where not it.is_blank(), "can't be blank"

type Length { duration: Duration }

pub Length is Shown {
  fn text(self) -> Text { time.format_duration(@duration) }
}

pub Length is FromText {
  misfit = "must be a length of time, such as 90s or 1h30m"

  fn read(text: Str) -> Length? {
    duration = try time.parse_duration(text)
    if duration < 0s { none } else { Length { duration } }
  }
}

pub fn Calendar.of(file: CalendarFile, take chosen_zone: Zone) -> Calendar uses nothing {
  local_zone = Frozen.of(chosen_zone)
  feeds = file.feeds.map(entry => entry.feed(file.holidays, local_zone))
  Calendar { feeds, zone: local_zone }
}

fn FeedEntry.feed(self, holidays: [Date], local_zone: Frozen<Zone>) -> Feed {
  var days_off = Set.of(@skip)
  if not @works_holidays { days_off.extend(holidays) }

  Feed {
    name: @name,
    folder: @folder,
    moved_to: if @moved_to?.display() == @folder.display() { none } else { @moved_to },
    pattern: @pattern,
    schedule: Schedule {
      from: @from,
      days: @days,
      holidays: days_off,
      due: @due,
      due_on: @due_on,
      grace: @grace.duration,
      zone: local_zone,
    },
    sizes: SizeRule { min_bytes: @min_bytes, min_percent: @min_percent },
    settle: @settle.duration,
    settle_unsure: @settle_unsure.duration,
  }
}
