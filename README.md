# nevercame

A nightly export tends to fail by quietly producing nothing. nevercame notices that. You list the
files that you expect in a calendar, and it watches the folders where they arrive. It reports each
one as on time, late, too small or missing, on a status board and in a log of notices. It runs on
Linux.

A **feed** is a series of files, such as the nightly orders. A **delivery** is what one feed owes for
one date. A file goes to the delivery whose date is in its name, even if it comes days late.

## A first run
Build the program with `stet build`, which writes tmp/main, and put that on your PATH as `nevercame`.
Then run this in an empty folder. It expects a file for every day since yesterday, by midnight UTC,
and delivers only today's.

```sh
yesterday=$(date -u -d yesterday +%F)
today=$(date -u +%F)

cat > calendar.json <<END
{
  "zone": "UTC",
  "feeds": [
    {
      "name": "orders",
      "folder": "incoming",
      "pattern": "orders_{YYYY-MM-DD}.csv",
      "from": "$yesterday",
      "days": ["mon", "tue", "wed", "thu", "fri", "sat", "sun"],
      "due": "23:00",
      "grace": "1h"
    }
  ]
}
END

mkdir incoming
echo "1001,3 boxes of pens" > "incoming/orders_$today.csv"
sleep 6  # A file only counts once it has been left alone for five seconds.
nevercame --once calendar.json state
```

That checks the folder once, and prints the board. It exits with 1, since something is missing. Your
dates and times will differ from these.

```text
Checked 2027-01-07 09:30:06 UTC
1 MISSING

FEED    DATE        STATE    DETAILS
orders  2027-01-06  MISSING  expected by Thu 7 Jan 00:00:00
orders  2027-01-07  on time  orders_2027-01-07.csv, 21 bytes, came Thu 7 Jan 09:30:00
orders  2027-01-08  waiting  expected by Sat 9 Jan 00:00:00
```

If there's a good reason why yesterday's file never came, excuse it. That stops the alarm, and gives
a notice.

```sh
nevercame excuse calendar.json state orders "$yesterday" "supplier was closed"
```

```text
2027-01-07T09:30:20+00:00 #3 orders 2027-01-06 MISSING -> excused: supplier was closed
```

In real use, leave out `--once`. `nevercame calendar.json state` keeps watching until you stop it,
and prints each notice as it happens.

## The board and the notices
The program keeps its files in the state folder, which is called state above. **board.txt** has each
feed's last seven deliveries, and any older ones that need attention. **notices.log** gets a line for
each change of state. The file ledger is the watcher's memory.

| State | Meaning |
|-|-|
| waiting | The deadline, which is the due time plus the grace period, hasn't passed |
| on time, LATE | A finished file of a good size came by the deadline, or after it. This is final |
| TOO SMALL | A finished file came, but it's below the minimum. A better one can still replace it |
| MISSING | The feed's folders were listed after the deadline, and had no finished file for this delivery |
| UNCHECKED | The deadline has passed, but a folder or the file can't be read |
| excused, accepted | An operator has signed it off, as below. It needs no attention, and isn't good |

A file is **finished** once no program is known to have it open for writing, and it has **settled** by
staying unchanged for a while. It's **good** if it's also large enough.

You can rotate the log. A run that has a notice to write and may not read the log keeps it as
notices.log.unreadable-N, says so on standard error, and starts a new one. If the folder doesn't allow
that, it can't save.

The watcher wakes for inotify's events and for each deadline. While a file is open, it asks Linux twice
a second whether it still is. It also checks every 30 seconds (`--poll`), since other machines' writes
to a network folder give no events. Restart it to take up changes to the calendar. The board's first
line is the time of the last check, so a stale one shows that the watcher has stopped, or that a
network folder has hung.

`--once` exits with 1 if anything is missing, too small or can't be checked. Exit code 2 is a mistake
in the options or the calendar, and 3 means that the state folder is in use, damaged or can't be
written, or that the board couldn't be printed.

## Signing off a delivery
    nevercame excuse CALENDAR STATE FEED DATES REASON
    nevercame accept [--usual] CALENDAR STATE FEED DATES REASON
    nevercame undo CALENDAR STATE FEED DATES

| Command | Applies to | What it does |
|-|-|-|
| excuse | waiting, MISSING, UNCHECKED, TOO SMALL | It's excused, even when its deadline passes or a small file comes |
| accept | TOO SMALL | It's accepted, until it has another small file or size. The usual size stays as it is |
| accept --usual | TOO SMALL, on one date | The same, and meanwhile later dates take their usual size only from this file and the good ones after it. `min_bytes` still applies |
| undo | excused, accepted | It gets the state that it would have had. Others that have become good stay so |

A good file still makes the delivery on time or LATE, which ends the sign-off. DATES is one date or
`FIRST..LAST`, up to the feed's next working day. A command takes all the deliveries there that it
applies to, by what the last check found. Then it checks the folders, and prints the notices of both
steps. Put `--` before a reason that starts with a dash.

It exits with 0 once all that is saved and on the board, and with 2 if it's refused, which changes
nothing. It exits with 3 if STATE has no ledger or can't be written, or if it gets no turn in 10
seconds. The message then says whether the change was made, or may still be.

A running watcher does the work at once, by the calendar that it has. With none, the command does it,
so run it from the watcher's working folder. Either way, run it on the watcher's machine.

Whoever may write to the state folder can give commands, and nobody else. To share it, put the
operators and the watcher's account in one group, and give the folder that group and mode 2775 or
2770 before the watcher starts. With no watcher running, an operator also has to be able to read the
calendar, the feeds' folders and the state folder's files, and becomes the owner of those that they
replace. So everyone's umask has to let the group read.

## The calendar
The calendar has a list of `feeds`. It may also have a `zone`, such as `"Europe/London"`, and a list
of `holidays`, such as `["2027-01-01", "2027-03-26"]`.

With no `zone`, the time zone is the one that `TZ` names, or else the machine's own. A state folder
keeps the `TZ`, or the lack of one, of the first watcher or `--once` that runs on it with no `zone`.
Every later run goes by that, whatever its own `TZ` is. Until then, a command goes by its own. A `zone`
always wins, so **to change zones, put a `zone` in the calendar.**

A feed needs the first five of these fields.

| Field | Meaning | Default |
|-|-|-|
| name | What the board calls it. Its history is kept under this name | |
| folder | Where its files arrive, from the working folder. The watcher has to be able to read them | |
| pattern | A name with `*` and `?`, and one date in braces, made of `YYYY` or `YY`, `MM` and `DD`, with any of `-_.` and space between | |
| from | The first date to expect | |
| due | The local time of day | |
| moved_to | A second folder, to which a loader moves its files. They count there too | none |
| due_on | `same_day`, `next_day` or `next_working_day`, counted from the date in the name | `same_day` |
| grace | How long after `due` a file is still on time | `0s` |
| days | The working days, such as `["mon", "thu"]` | Monday to Friday |
| works_holidays | Whether it delivers on the calendar's holidays too | `false` |
| skip | More dates on which it doesn't deliver | `[]` |
| min_bytes | The smallest good size | `1` |
| min_percent | The smallest good size, as a share of the median of the last seven good files | `50` |
| settle | How long a closed file has to stay unchanged to be finished. Use `0s` if another program soon takes files away, to anywhere but `moved_to` | `5s` |
| settle_unsure | How long an unsure file has to stay unchanged, unless `settle` is longer | `10m` |

The usual size for a date comes from earlier dates. Where they give none, it comes from the nearest
later dates that previous checks found good, seven at most. **With none of those either, only
`min_bytes` applies,** so set that if a new feed's first file may be nearly empty.

Editing the calendar doesn't reset a feed's usual size, even if the dates of its good files leave the
board. To change it, use `accept --usual`.

NOTES.md has the finer rules.

## Files that a loader moves on
A file directly in `moved_to` counts just as one in `folder` does, and needn't have been seen there
first. Feeds may share a `moved_to` if their patterns differ. If you add it to a feed that has a
history, the MISSING deliveries whose good files are in it become LATE. Make the folder first, or the
board says that it can't be checked.

A move does what touching the file does. It starts the settling anew, and it's when the file came,
unless its delivery was good already. **So have the loader move files before their deadlines,** or
only once a check has found them good. Keep both folders on one disk, since a move to another makes a
new file.

## Unsure files
Linux only says whether a file is open if it's on a local disk, and the watcher is root or owns it.
Otherwise the watcher goes by events, and a file is **unsure** unless this run has heard that it's
open, or has seen its writing end, by a close or by a rename or link into place. So such files are
unsure under `--once`, if they came before a start, after events were lost, and if another machine
wrote them. A move from `folder` to `moved_to` isn't a rename into place, so it changes none of that.

An unsure file has to stay unchanged for `settle_unsure` before it counts, as good or as too small.
The wait doesn't change when it came, and one that came in time keeps its delivery waiting past the
deadline. Meanwhile a waiting delivery's row ends with "and NAME is here but may still be open", which
gives no notice and needs no attention.

To avoid the wait, keep the folder on a local disk, and run the watcher as the files' owner or as
root. Leaving it running, in place of `--once`, avoids most of it. If files only ever get their names
once they're whole, set `settle_unsure` to `0s`.

## Limits
**Files and their names**
- A pattern needs a date, so an export that overwrites one fixed name every night can't be watched.
- With a wildcard before the date, another number in a name can be taken for it, since the leftmost
  date wins. So `export_*{YYYYMMDD}*.csv` reads export_48110923_20270106.csv as the year 4811.
- A file doesn't count if it's taken away before a check has found it finished, unless it goes to
  `moved_to`. That can happen even with a `settle` of `0s`.
- A copy of a file is another file, and so is one that's moved to another disk.
- On a disk that records no time of birth, a file with an earlier delivery's inode and size is taken
  to be that same file, which can give a false MISSING. One with another size is taken to be new.

**Files that a loader moves on**
- A file that's moved after its deadline is LATE, even if it reached `folder` in time, unless a check
  had already found it good. So one that's moved while it's still settling is LATE even with a watcher
  running.
- Feeds that share both `moved_to` and a pattern can take each other's files.

**Files of which Linux won't say whether they're open,** such as another user's
- An unsure upload that stalls for longer than `settle_unsure` passes as finished.
- So can one that's renamed or linked into place while it's open, if it stalls for `settle`.
- A file that two writers have open can pass once one of them closes it.
- Repeated `chmod` can keep an unsure file from counting, since each one starts its wait again.
- Setting only a file's time of modification can make it look open, since Linux reports that as a
  write with no close. It's then "still being written" until a restart.
- An empty file also looks open if it's created without being opened for writing, or if it's made,
  linked into place and loses its first name all within a tick of the disk's clock.

**The calendar and the state folder**
- Taking a weekday out of `days` clears its past alarms, with no notice. A new holiday does the same
  for its date.
- The calendar can't be in the state folder, and notices.log can't be a link out of it.
- If the log is rotated or set aside just after a crash, a notice may be repeated, with the same
  number. It's never lost.
- After a crash, standard output may miss or repeat some notices. The log's last lines may be cut off
  and written again, which a program that follows it can notice.
- An older build that doesn't keep `TZ` takes this one's ledger to be damaged, so keep a copy if you
  may go back.

**Speed**
- The watcher is held up by a standard output that nobody reads, by a lock on notices.log, and by a
  write lease on a file.
- With ten years of 100 feeds still in one folder, which is 365,000 files, the first check took 7
  seconds and 530 MB. Later ones took 2.2 seconds and 250 MB, or 7 seconds where the names began with
  the date.

## What's proved
`stet prove` proves the rules below for every input. The proofs are about calls that return, and they
take the system's answers as true. The next section has what they leave to the tests, under the same
headings.

**One file, one delivery**
- The ledger never gives one file to two deliveries, now or after any later change. That includes a
  small file that a better one has replaced.
- A delivery's file always has that delivery's date.

**Every deadline is judged**
- A round of checks takes every feed, however long ago the last one was.
- It judges each working day from `from` to the next one after today, by the calendar as it is now.
  It leaves out a date that has already gone by as a day off.
- After its deadline a delivery doesn't stay waiting, unless a file that came in time is still
  settling.

**Missing means that it looked**
- A delivery is only declared missing once its feed's folder, and any `moved_to`, have been listed
  successfully, by listings that began after the deadline.
- Each name there with the delivery's date was ruled out. It had gone, wasn't a regular file, was
  taken to be open, was settling and had come late, or was another delivery's file.

**Neither folder is passed over**
- A check looks at each listed name that has the date of a delivery that isn't good yet. It does so
  in both folders, or in the one that can be read.
- Putting the two folders together loses no file and adds none.

**Good means a finished file**
- A delivery only becomes good by a file in one of its feed's folders that has its date in the name,
  wasn't found open, has settled and has at least `min_bytes`. Then it stays good.
- That file has been quiet for `settle`. If Linux wouldn't say whether it's open, and nothing was
  heard of it, it has also been quiet for `settle_unsure`, though it may still be open.
- The wait starts no earlier than the file's last change, its being found open, or a close that was
  heard. But closing it again with no change may not restart the wait, and a time in the future
  counts as now.

**The rule for a verdict,** given a delivery's files and its minimum size
- It becomes good exactly when one of them is finished, has its date, is large enough and isn't
  another delivery's. It's on time exactly when such a file came by the deadline. There are two
  exceptions, which follow.
- Once it was found missing it's never on time, unless its deadline or the clock is moved.
- Until then, it doesn't become late or missing while a large enough file that came in time is
  settling.

**The minimum size**
- It's `min_percent` of the median of the last seven sizes that it's given, rounded up, or `min_bytes`
  if that's more.
- When the histories are read from the ledger, no good file is left out of its feed's, whatever the
  calendar expects. A history that has one gives a usual size for every other date.

**Sign-offs**
- Giving or undoing one changes no deadline, and nothing that the checks have found.
- A signed-off delivery becomes good by the same rule as any other, given the minimum size, and then
  it isn't signed off. Nothing else that a check finds ends an excuse.
- A check leaves a delivery accepted exactly when the ledger still has it as too small, with the same
  file and size.

**Commands**
- Before its check, a command only changes deliveries of its feed and dates that it applies to.
- One that's refused or can't be saved leaves nothing for a later check to save.
- It's only reported as done once a check has succeeded, and the ledger is saved with no notice owed.

**The ledger and the notices**
- When a round succeeds, the ledger that it ends with is the one that was last saved.
- Each change of state queues exactly one notice, with the old state and the new.

**The time zone**
- No change to the ledger replaces a `TZ` that it keeps.
- Choosing the zone doesn't read this run's `TZ` if one is kept, or if the calendar has a `zone`.

## What's only tested
Reading the calendar, the board, the wording of notices and the event loop are only tested. So are
these parts of the rules above.

| Rule | What's only tested |
|-|-|
| One file, one delivery | Reading the date from a name, telling files apart, and which of several feeds gets a file |
| Every deadline is judged | Working out deadlines and today's date in a time zone, and waking up for them |
| Missing means that it looked | Telling whether a file is open, is settling or can't be read, and when it came |
| Neither folder is passed over | Which file wins a tie, what a move does, even during a check, and waking up for a move |
| Good means a finished file | Reading the events, remembering files between checks, the same wait for a TOO SMALL file, and that a wait ever ends |
| The rule for a verdict | Giving it the right files and the right minimum. So it isn't proved that every good file in a folder counts, or that a file below `min_percent` never does |
| The minimum size | Which sizes are picked from a history, and that each file is judged by its own feed's history as it then stands. That one feed's files and sign-offs never change another's usual size |
| Sign-offs | What `--usual` does to the minimum. That the ledger takes up another small file or size, which ends an acceptance, and that touching, moving or removing the file doesn't end it |
| Commands | Which states each applies to, that it takes every such delivery, when it's refused, passing it to a watcher and back, its exit code, and who may give one |
| The ledger and the notices | The ledger's file name and checksum, and reading it back after a restart. That a notice reaches the log exactly once, or at least once if the log is rotated or set aside just after a crash |
| The time zone | Which run's `TZ` is kept, handing it from the ledger to the choice, and the zone that it stands for |

`stet test` runs the tests beside each module, and the scenes in src/scenes/, which have a file for
each subject. A scene runs the whole program on a simulated machine, and some add kills, power cuts
and disk failures. Those in model.tests compare a running watcher with a simple model, through
uploads, renames, moves, commands and power cuts, with its own files and with another user's. The one
in feeds_alone.tests draws a week of two feeds' files and sign-offs, and expects each feed to get the
notices that it would get alone.

`stet test --scripts` also tries the built program on the real kernel.

| Script in test/ | What it tries |
|-|-|
| first_run.py | The example at the top of this page |
| run.sh | Events, open files, links, signals, commands and moves |
| many_folders.sh | More folders than the program may have files open |
| other_users.py | A state folder, a log or a board that's another user's. It needs root |
| large_replacement.py | 200 MB written over a small file |
| large.py | A long history |

## Reading the code
The code is in src/. Start with main.stet, and then follow one round of checks.

| Module | What it does |
|-|-|
| calendar, schedule, pattern, zones, tz | They say which deliveries are expected, by when, and under what names |
| watcher, hints | They wait for a reason to check, and run each round, which is in watcher/rounds.stet |
| folders, settling | They list the folders, and tell which files are finished |
| judging, verdicts, history, sizes | They decide each delivery's state |
| ledger, store, reports | They remember it, save it, and write the notices and the board |
| commands, inbox, requests, sign_offs | They carry an operator's command to the ledger |
