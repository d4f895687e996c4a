// nevercame check CALENDAR
import cli
import io
import settings
import ./calendar { Calendar, CalendarFile }

// Reports which expected files are on time, late, too small or missing.
data Options { calendar: cli.File }

Options is cli.Cli { calendar as "CALENDAR" }

fn load_calendar() -> Calendar {
  Calendar.of(settings.load(() => {
    settings.read_json<CalendarFile>(cli.given<Options>().calendar.path())
  }))
}

fn main() -> u8 {
  _ = cli.read<Options>("nevercame") catch e { return cli.report(e) }
  expected = load_calendar() catch e { return io.report(2, "nevercame: {e}") }
  for feed in expected.feeds {
    first = feed.schedule.from
    Console.print("{feed.name}: {feed.pattern} by {feed.schedule.deadline(first)}")
  }

  0
}
