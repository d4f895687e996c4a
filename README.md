# nevercame

Watches the folders where nightly exports arrive, and reports each expected delivery as on time,
late, too small or missing. It runs on Linux.

## Running it
Build it with `stet build`, which writes tmp/main, and install that as `nevercame`. List your
deliveries in a calendar:

```json
{
  "zone": "Europe/London",
  "holidays": ["2027-01-01", "2027-03-26"],
  "feeds": [
    {
      "name": "orders",
      "folder": "incoming",
      "moved_to": "loaded",
      "pattern": "orders_{YYYY-MM-DD}*.csv",
      "from": "2026-12-30",
      "due": "06:00",
      "grace": "30m"
    }
  ]
}
```

    mkdir incoming loaded
    nevercame --once calendar.json state    # checks once, and prints the board
    nevercame calendar.json state           # keeps watching, and prints each notice

In the folder state, **board.txt** has each feed's last seven deliveries and any older ones that need
attention. **notices.log** gets a line for each change of state. The file ledger is the watcher's
memory. A build that doesn't keep `TZ` takes this one's ledger to be damaged, so keep a copy if you may
go back.

    2027-01-06T06:30:00+00:00 #5 orders 2027-01-06 waiting -> MISSING: expected by Wed 6 Jan 06:30:00

| State | Meaning |
|-|-|
| waiting | The deadline, which is the due time plus the grace period, hasn't passed |
| on time, LATE | A finished file of a good size came by the deadline, or after it. This is final |
| TOO SMALL | A finished file came, but it's below the minimum. A better one can still replace it |
| MISSING | The feed's folders were listed after the deadline, and had no finished file for this delivery |
| UNCHECKED | The deadline has passed, but a folder or the file can't be read |
| excused, accepted | An operator has signed it off, as below. It needs no attention, and isn't good |

You can rotate the log. A run that has a notice to write and may not read the log keeps it as
notices.log.unreadable-N, says so on standard error, and starts a new one. If the folder doesn't allow
that, it can't save. **If the log is rotated or set aside just after a crash, a notice may be
repeated,** with the same number, but it's never lost.

The watcher wakes for inotify's events and for each deadline. While a file is open, it asks Linux twice
a second whether it still is. It also checks every 30 seconds (`--poll`), since other machines' writes
to a network folder give no events. Restart it to take up changes to the calendar. The board's first
line is the time of the last check, so a stale one shows that the watcher has stopped, or that a
network folder has hung.

`--once` exits with 1 if anything is missing, too small or can't be checked. Exit code 2 is a mistake
in the options or the calendar, and 3 means that the state folder is in use, damaged or can't be
written, or that the board couldn't be printed.

## Signing off a delivery
    nevercame excuse CALENDAR STATE FEED DATES REASON
    nevercame accept [--usual] CALENDAR STATE FEED DATES REASON
    nevercame undo CALENDAR STATE FEED DATES

    nevercame excuse calendar.json state orders 2027-01-06 "supplier was closed"

| Command | Applies to | What it does |
|-|-|-|
| excuse | waiting, MISSING, UNCHECKED, TOO SMALL | It's excused, even when its deadline passes or a small file comes |
| accept | TOO SMALL | It's accepted, until it has another small file or size. The usual size stays as it is |
| accept --usual | TOO SMALL, on one date | The same, and meanwhile later dates take their usual size only from this file and the good ones after it. `min_bytes` still applies |
| undo | excused, accepted | It gets the state that it would have had. Others that have become good stay so |

A good file still makes the delivery on time or LATE, which ends the sign-off. DATES is one date or
`FIRST..LAST`, up to the feed's next working day. A command takes all the deliveries there that it
applies to, by what the last check found. Then it checks the folders, and prints the notices of both
steps. Put `--` before a reason that starts with a dash.

It exits with 0 once all that is saved and on the board, and with 2 if it's refused, which changes
nothing. It exits with 3 if STATE has no ledger or can't be written, or if it gets no turn in 10
seconds. The message then says whether the change was made, or may still be.

A running watcher does the work at once, by the calendar that it has. With none, the command does it,
so run it from the watcher's working folder. Either way, run it on the watcher's machine.

Whoever may write to the state folder can give commands, and nobody else. To share it, put the
operators and the watcher's account in one group, and give the folder that group and mode 2775 or
2770 before the watcher starts. With no watcher running, an operator also has to be able to read the
calendar, the feeds' folders and the state folder's files, and becomes the owner of those that they
replace. So everyone's umask has to let the group read.

## The calendar
With no `zone`, the time zone is the one that `TZ` names, or else the machine's own. A state folder
keeps the `TZ`, or the lack of one, of the first watcher or `--once` that runs on it with no `zone`.
Every later run goes by that, whatever its own `TZ` is. Until then, a command goes by its own. A `zone`
always wins, so **to change zones, put a `zone` in the calendar.**

A feed needs the first five of these fields.

| Field | Meaning | Default |
|-|-|-|
| name | What the board calls it. Its history is kept under this name | |
| folder | Where its files arrive, from the working folder. The watcher has to be able to read them | |
| pattern | A name with `*` and `?`, and one date in braces, made of `YYYY` or `YY`, `MM` and `DD`, with any of `-_.` and space between | |
| from | The first date to expect | |
| due | The local time of day | |
| moved_to | A second folder, to which a loader moves its files. They count there too | none |
| due_on | `same_day`, `next_day` or `next_working_day`, counted from the date in the name | `same_day` |
| grace | How long after `due` a file is still on time | `0s` |
| days | The working days, such as `["mon", "thu"]` | Monday to Friday |
| works_holidays | Whether it delivers on the calendar's holidays too | `false` |
| skip | More dates on which it doesn't deliver | `[]` |
| min_bytes | The smallest good size | `1` |
| min_percent | The smallest good size, as a share of the median of the last seven good files | `50` |
| settle | How long a closed file has to stay unchanged to be finished. Use `0s` if another program takes files away at once, to anywhere but `moved_to` | `5s` |
| settle_unsure | How long an unsure file has to stay unchanged, unless `settle` is longer | `10m` |

The usual size for a date comes from earlier dates. Where they give none, it comes from the nearest
later dates that previous checks found good, seven at most. **With none of those either, only
`min_bytes` applies,** so set that if a new feed's first file may be nearly empty.

Editing the calendar doesn't reset a feed's usual size, even if the dates of its good files leave the
board. To change it, use `accept --usual`.

NOTES.md has the finer rules.

## Files that a loader moves on
A file directly in `moved_to` counts just as one in `folder` does, and needn't have been seen there
first. Feeds may share a `moved_to`. If you add it to a feed that has a history, the MISSING deliveries
whose good files are in it become LATE. Make the folder first, or the board says that it can't be
checked.

A move does what touching the file does. It starts the settling anew, and it's when the file came,
unless its delivery was good already. **So a file that's first found after a move past its deadline is
LATE, even if it reached `folder` in time.** To avoid that, leave the watcher running, or have the
loader move files before their deadlines. Keep both folders on one disk, since a move to another makes
a new file.

## Unsure files
Linux only says whether a file is open if it's on a local disk, and the watcher is root or owns it.
Otherwise the watcher goes by events, and a file is **unsure** unless this run has heard that it's
open, or has seen its writing end, by a close or by a rename or link into place. So such files are
unsure under `--once`, if they came before a start, after events were lost, and if another machine
wrote them. A move from `folder` to `moved_to` isn't a rename into place, so it changes none of that.

An unsure file has to stay unchanged for `settle_unsure` before it counts, as good or as too small.
The wait doesn't change when it came, and one that came in time keeps its delivery waiting past the
deadline. Meanwhile a waiting delivery's row ends with "and NAME is here but may still be open", which
gives no notice and needs no attention.

To avoid the wait, keep the folder on a local disk, and run the watcher as the files' owner or as
root. Leaving it running, in place of `--once`, avoids most of it. If files only ever get their names
once they're whole, set `settle_unsure` to `0s`.

Where Linux won't say, these limits remain:
- An unsure upload that stalls for longer than `settle_unsure` passes as finished.
- So can one that's renamed or linked into place while it's open, if it stalls for `settle`.
- Setting only the time of modification of another user's file can make it look open, since Linux
  reports that as a write with no close. It's then "still being written" until a restart.
- An empty file also looks open if it's created without being opened for writing, or if it's made,
  linked into place and loses its first name all within a tick of the disk's clock.

## What's proved
- **One file, one delivery.** The ledger never gives one file to two deliveries, now or after any
  later change. That includes a small file that a better one has replaced. A delivery's file always
  has that delivery's date. Reading the date from a name, telling files apart, and which of several
  feeds gets a file, are only tested. A copy, or a move to another disk, makes another file.
- **Every deadline is judged.** A round of checks takes every feed. It judges each working day from
  `from` to the next one after today, however long ago the last check was, except a date that has
  already gone by as a day off. It goes by the calendar as it is now, so taking a weekday out of `days`
  drops its past dates too. After its deadline a delivery doesn't stay waiting, unless a file that came
  in time is still settling. Working out deadlines and today's date in a time zone, and waking up for
  them, are only tested.
- **Missing means that it looked.** A delivery is only declared missing by listings of its feed's
  own folder, and of any `moved_to`, that began after the deadline and succeeded. Each name there with
  the delivery's date had gone, wasn't a regular file, was taken to be open, was settling and had come
  late, or was another delivery's file. Telling whether a file is open, settling or can't be read, and
  when it came, are only tested.
- **Good means a finished file.** A delivery only becomes good by a file in one of those folders that
  has its date in the name, wasn't found open, has settled and has at least `min_bytes`. Then it stays
  so. Where Linux won't say, a file that wasn't found open may still be open.
- **Neither folder is passed over.** A check looks at each listed name in both folders that has the
  date of a delivery that isn't good yet, even if one folder can't be read. Putting the two together
  loses no file and adds none. Which file wins a tie, what a move does, even during a check, and waking
  up for it, are only tested.
- **A good file has settled.** It has been quiet for `settle`, and also for `settle_unsure` if Linux
  wouldn't say whether it's open and nothing was heard of it. The wait starts no earlier than the last
  sign of a writer: a change, being found open, or a close that was heard. Closing a file again with no
  change may not restart it, and a time in the future counts as now. Reading the events, remembering
  files between checks, the same wait for a TOO SMALL file, and that a wait ever ends, are only tested.
- **The rule for a verdict.** Given a delivery's files and its minimum size, it becomes good exactly
  when one of them is finished, has its date, is large enough and isn't another delivery's. It's on
  time exactly when such a file came by the deadline. There are two exceptions. Once found missing it's
  never on time, unless its deadline or the clock is moved. Until then, it doesn't become late or
  missing while a large enough file that came in time is settling. Giving this rule the right files and
  the right minimum is only tested. So it isn't proved that every good file in a folder counts, or that
  a file below `min_percent` never does.
- **The minimum size** is `min_percent` of the median of the last seven sizes, rounded up, or
  `min_bytes` if that's more. No good file is left out of its feed's history, whatever the calendar
  expects, and a history that has one gives a usual size for every other date. Which sizes it picks,
  and that each file is judged by its own feed's history, are only tested.
- **A kept `TZ` stays.** No change to the ledger replaces it. Choosing the zone doesn't read this run's
  `TZ` if one is kept, or if the calendar has a `zone`. Which run's is kept, handing it from the ledger
  to that choice, and the zone that it stands for, are only tested.
- **A sign-off hides nothing good.** Giving or undoing one changes no deadline, and nothing that the
  checks have found. A signed-off delivery becomes good by the same rule as any other, given the
  minimum size, and then it isn't signed off. Nothing else that a check finds ends an excuse. What
  `--usual` does to the minimum is only tested.
- **An acceptance is for one file at one size.** A check leaves a delivery accepted exactly when the
  ledger still has it as too small, with the same file and size. That the ledger takes up another small
  file or size, which ends the acceptance, is only tested. So is that touching, moving or removing the
  file doesn't end it.
- **A command keeps to what it names.** Before its check, it only changes deliveries of its feed and
  dates that it applies to. One that's refused or can't be saved leaves nothing for a later check to
  save. It's only reported as done once a check has succeeded and the ledger is saved with no notice
  owed. Which states each command applies to, that it takes every such delivery, when it's refused,
  passing it to a watcher and back, its exit code, and who may give one, are only tested.
- **Nothing is left unsaved.** When a round succeeds, the ledger that it ends with is the one that
  was last saved. The file's name, its checksum, and reading it back after a restart, are only
  tested.
- **One notice for each change.** Each change of state queues exactly one notice, with the old state
  and the new. That it reaches the log exactly once, or at least once if the log is rotated or set aside
  just after a crash, is tested with simulated kills, power cuts and disk failures.

The proofs are about calls that return, and take the system's answers as true. Reading the calendar,
the board, the wording of notices and the event loop are only tested. One test compares a running
watcher with a simple model, through uploads, renames, moves, commands and power cuts, with its own
files and with another user's. test/run.sh tries the built program on the real kernel,
test/many_folders.sh on more folders than it may have files open, test/other_users.py (as root) with
a state folder, a log or a board that's another user's, test/large_replacement.py with 200 MB written
over a small file, and test/large.py on a long history. With ten years of 100 feeds
still in one `folder` or `moved_to` (365,000 files), a check takes 1 to 2 seconds and about 250 MB.
