// The wording of the status board and the notices.
import printf
import unicode
import zone { Zone }
import ./calendar { Calendar }
import ./judging
import ./ledger { Entry, Ledger, Notice }
import ./verdicts { Arrival, Delivery, State }

// Each feed shows this many of its latest deliveries, and all older ones that need attention.
const recent_rows = 7

pub data Board { text: Text, needs_attention: Bool }

// A feed whose folder couldn't be checked.
pub data FolderProblem { feed: Text, reason: Text }

// `unsure` has the files that are settling and may still be open, by their feeds' names.
pub fn board(
  calendar: Calendar,
  book: Ledger,
  problems: [FolderProblem],
  unsure: Map<Text, List<Arrival>>,
  now: Moment,
) -> Board {
  var rows: List<List<Text>> = [["FEED", "DATE", "STATE", "DETAILS"]]
  var troubles = Map<State, Int>()
  for feed in calendar.feeds {
    deliveries = judging.deliveries(book, feed, now)
    for position, delivery in deliveries {
      // If the clock was set back past midnight during the checks, the last date has no entry yet.
      entry = book.entries.get(delivery) else continue
      state = entry.state()
      if state.needs_attention { troubles.increment(state) }
      if state.needs_attention or position >= deliveries.size - recent_rows {
        var text = details(entry, calendar.zone)
        if state == :waiting and first_unsure(unsure, delivery) is some(file) {
          text.add(", and {file.name} is here but may still be open")
        }

        rows.push([feed.name, "{delivery.date}", state.label, text])
      }
    }
  }

  var headlines = State.all.filter_map(state => "{try troubles.get(state)} {state.label}")
  for problem in problems {
    headlines.push(printf.replace_control_chars("Can't check {problem.feed}: {problem.reason}"))
  }

  summary: Text = if headlines.is_empty() {
    "Nothing needs attention"
  } else {
    headlines.join("\n")
  }

  checked = calendar.zone.format("%Y-%m-%d %H:%M:%S %Z", now)
  Board {
    text: "Checked {checked}\n{summary}\n\n{unicode.format_table(rows, [])}",
    needs_attention: not headlines.is_empty(),
  }
}

fn first_unsure(unsure: Map<Text, List<Arrival>>, delivery: Delivery) -> Arrival? {
  files = try unsure.get(delivery.feed)
  files.filter(file => file.date == delivery.date).min_by(file => file.at)
}

// Returns one line, whatever is in the file's name.
pub fn notice_line(notice: Notice, local_zone: Zone) -> Text {
  stamp = local_zone.format("%Y-%m-%dT%H:%M:%S%:z", notice.at)
  subject = "{notice.delivery.feed} {notice.delivery.date}"
  change = "{notice.was.label} -> {notice.entry.state().label}"
  printf.replace_control_chars(
    "{stamp} #{notice.number} {subject} {change}: {details(notice.entry, local_zone)}"
  )
}

fn details(entry: Entry, local_zone: Zone) -> Text {
  match entry.sign_off {
    none => verdict_details(entry, local_zone)
    some(:excused(reason)) => reason
    some(:accepted(reason, is_usual)) => {
      file = entry.verdict.file() else panic("only a small file is accepted")
      "{describe(file)}{if is_usual { ", now the usual size" } else { "" }}: {reason}"
    }
  }
}

fn verdict_details(entry: Entry, local_zone: Zone) -> Text {
  deadline = local_time(entry.deadline, local_zone)
  match entry.verdict {
    :waiting => "expected by {deadline}"
    :on_time(file) => "{describe(file)}, came {local_time(file.at, local_zone)}"
    :late(file) =>
      "{describe(file)}, came {local_time(file.at, local_zone)}, expected by {deadline}"
    :too_small(file, min_size) | :too_small_after_missing(file, min_size, _) =>
      "{describe(file)}, expected at least {min_size.with_commas()}"
    :missing(_, :no_file) => "expected by {deadline}"
    :missing(_, :unfinished(name)) => "expected by {deadline}, and {name} is still being written"
    :missing(_, :used(name, owner)) =>
      "expected by {deadline}, and {name} is the file that came for {owner.feed} {owner.date}"
    :unchecked(reason) => "expected by {deadline}, but can't read {reason}"
  }
}

fn describe(file: Arrival) -> Text {
  "{file.name}, {file.size.with_commas()} {if file.size == 1 { "byte" } else { "bytes" }}"
}

fn local_time(moment: Moment, local_zone: Zone) -> Text {
  local_zone.format("%a %-d %b %H:%M:%S", moment)
}
