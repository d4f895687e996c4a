// The commands that sign deliveries off, as they're written on the command line.
import cli
import time { Date }
import ./requests { Request }
import ./sign_offs { Action }

pub type Command =
  // stop the alarm for deliveries that are waiting, MISSING, UNCHECKED or TOO SMALL
  | excuse(calendar: cli.File, state: cli.File, feed: Text, dates: Dates, reason: Reason)
  // let a TOO SMALL file stand, and with --usual, take it as the usual size
  | accept(calendar: cli.File, state: cli.File, feed: Text, dates: Dates, reason: Reason, Accept)
  // take back a sign-off
  | undo(calendar: cli.File, state: cli.File, feed: Text, dates: Dates)

pub Command is cli.Cli

data Accept {
  usual: Bool,  // judge later dates by this file's size, and the good ones after it
}

pub Accept is cli.Cli

type Reason = Text
  where not it.is_blank(), "can't be blank",
    not it.chars.any(char => char.is_unsafe_to_print()), "can't have a control character"

// One date, or a range.
type Dates { first: Date, last: Date? }

pub Dates is Shown {
  fn text(self) -> Text {
    if @last is some(last) { "{@first}..{last}" } else { "{@first}" }
  }
}

pub Dates is FromText {
  misfit = "must be a date, such as 2027-03-02, or FIRST..LAST"

  fn read(text: Str) -> Dates? {
    (first, rest) = text.cut_text("..")
    last = rest else return Dates { first: try Date.parse(first), last: none }
    Dates { first: try Date.parse(first), last: try Date.parse(last) }
  }
}

// The calendar's file, and the state folder.
pub data Places { calendar: Path, state: Path }

pub fn Command.places(self) -> Places {
  match self {
    :excuse(calendar, state, _, _, _)
      | :accept(calendar, state, _, _, _, _)
      | :undo(calendar, state, _, _) => Places { calendar: calendar.path(), state: state.path() }
  }
}

pub fn Command.request(self) -> Request {
  match self {
    :excuse(_, _, feed, dates, reason) => dates.request(feed, :excuse(reason))
    :accept(_, _, feed, dates, reason, options) => {
      if options.usual and dates.last is not none {
        fail cli.invalid("nevercame", "--usual takes one date only")
      }

      dates.request(feed, :accept(reason, options.usual))
    }
    :undo(_, _, feed, dates) => dates.request(feed, :undo)
  }
}

fn Dates.request(self, feed: Str, take action: Action) -> Request {
  Request { action, feed, first: @first, last: @last else @first }
}
