# Reviews

## 2027-01-06, of d8eb553
I read the code, and ran the built program on the real kernel. These gave right answers: a ledger cut
at every byte, odd file names and calendar values, both clock changes, folders that are replaced, made
late or reached by a link that's changed, other spellings of `moved_to`, a `from` 1,800 years back, a
file that's reopened a million times, and 60 commands at once. I didn't try a network folder.

Below, today is Wednesday 2027-01-06 and the zone is UTC. Unless a case says otherwise, the feed has
the folder `in` and the pattern `orders_{YYYY-MM-DD}*.csv`, works every day, is due at 23:00, and has
a `settle` of `0s`. For "another user's file" I gave the file away by chown, and ran the watcher
without CAP_LEASE, so that Linux wouldn't say whether it was open.

### Bugs, worst first
**1. After `days` or `from` is edited, a nearly empty file passes as on time.**
- Input: a feed has `"days": ["tue"]`, from 2026-12-01. December's five files have 10,000 bytes each,
  and 5 January has none. Run `--once`. The supplier moves to Wednesdays, so change to `["wed"]`.
  Write 10 bytes to orders_2027-01-06.csv, and run `--once` again.
- Right answer: TOO SMALL, "expected at least 5,000", as `["tue", "wed"]` gives. README.md says that
  the minimum is a share of the last seven good files, and that a feed's history goes by its name.
- It gave `waiting -> on time: orders_2027-01-06.csv, 10 bytes`, which is final, and exited with 0.
- The same happens to a daily feed with seven good files of 10,000 bytes, if `from` is moved to today.

**2. A retried upload passes as good while it's half written.**
- Input: a watcher runs throughout, `settle` is `1s`, and the file is another user's. Upload A opens
  today's file, writes 300 bytes and hangs. Its retry B opens and truncates the same file, writes 600
  bytes and stalls. A is then closed, as when its connection times out. Two seconds later, B writes
  400 more and closes.
- Right answer: on time with 1,000 bytes, after B's close, as it is if A stays open until then. Only
  a finished file counts (SPEC.md), and this is none of the limits that README.md says remain: nothing
  was renamed or linked, and the stall was far shorter than `settle_unsure`.
- It gave `waiting -> on time: orders_2027-01-06.csv, 600 bytes`, which is final, while B had it open.

**3. Taking a weekday out of `days` silently clears its past alarms.**
- Input: as in bug 1, where the first run finds Tuesday 2027-01-05 MISSING.
- Right answer: it stays MISSING, and `--once` exits with 1. NOTES.md says that new working days count
  from the day of the last check, and that date was due and missed before it. Only a new holiday is
  said to take a date off the board.
- It dropped every Tuesday from the board, with no notice, and said "Nothing needs attention".

**4. A long history is 7 to 11 times slower if the names begin with the date, and commands time out.**
- Input: 100 feeds with 3,650 files each in one folder, all of them already found good.
- Right answer: README.md says that a check of this size takes 1 to 2 seconds. With patterns such as
  `feed7_{YYYY-MM-DD}.csv` it took 0.9 s.
- It took 6.4 to 7 s with `{YYYY-MM-DD}_feed7.csv`, and 10 to 11 s with
  `{YYYY-MM-DD}_warehouse_export_feed7.csv`. With the latter and a running watcher, `excuse` took 9.8 s,
  and the `undo` after it exited with 3: "the change may or may not be saved".

### For the owner to decide
I saw each of these. They follow the written rules, or lie outside them, but could hurt a user.
- **Feeds that share `moved_to` and a pattern take each other's files.** `eu` and `us` have their own
  folders, one pattern, and a `settle` of `2s`. Only `us` delivers, and a running watcher sees its file
  moved a second later. Then `eu` is on time, for good, and `us` is MISSING. If the file settles first,
  and `moved_to` is on another disk, both are on time by that one export, and nothing needs attention.
  README.md says "Feeds may share a `moved_to`", with no warning.
- **Leaving the watcher running doesn't always avoid LATE,** as README.md says it does. A file that came
  in time, and is moved after the deadline while it's still settling, gives MISSING ("is still being
  written") and then LATE. For an unsure file, that window is all of `settle_unsure`.
- **A `settle` of `0s` misses files that really are taken at once,** though README.md advises it for
  them. Of 20 that were removed 30 ms after their close, none counted. At 100 ms, all did.
- **Three of README.md's limits on another user's files give wrong answers.** An open file that stalls
  past `settle_unsure`, or is renamed into place and stalls past `settle`, is on time with part of its
  bytes. `touch -h -m` on a good file that's settling makes its delivery MISSING.
- **Whoever can read notices.log can halt the watcher,** by holding a shared `flock` on it. At the next
  notice it says that it's waiting, and checks nothing until the lock is let go.
- **One file can hold up every feed for 45 seconds,** if another program keeps a write lease on it.
- **A watcher whose state folder is removed runs on without its lock.** A `--once` then made the folder
  again, wasn't refused, and both wrote notice #1 to the log.
- **notices.log can't be a link to another folder.** `--once` then exits with 3, and prints no board.

## 2027-01-07, of 3500da1
I read the code, and ran the built program where the last review hadn't. These gave right answers: a
watcher that runs through midnight, 150 moved files and 50 commands amid 38 kills, 80,000 passing files
(no growth in memory or open files), `nohup`, a closed or full standard output, odd folder names, a
state folder that's a link or a feed's folder, links planted in it, a file that keeps turning into a
FIFO, and misspelled or repeated keys. I didn't try a network folder, a change of the machine's clock,
or a second account, and didn't try the four bugs above again, since the code hasn't changed.

Below, today is Thursday 2027-01-07, the machine's zone is UTC, and the disk is ext4. Unless a case
says otherwise, the feed is as in the review above.

### Bugs, worst first
**1. A running watcher misses the end of a large file that's written over a small one.**
- Input: a watcher runs as the files' owner, with the default `settle` (5s) and `--poll` (30s). Today's
  file is empty, and is found TOO SMALL. A second later, `cp` writes a 200 MB export over it. A loader
  removes that 15 seconds after `cp` has ended.
- Right answer: TOO SMALL -> on time, 5 seconds after `cp` ends, as it is if the empty file is removed
  before the `cp`. The file came in time, and lay closed and unchanged for three times `settle`.
- It gave no notice, ever. The delivery stayed `TOO SMALL`, with 0 bytes, and `--once` exited with 1.
- If the loader instead moves it to `moved_to` 17 seconds after `cp`, and the deadline is 14 seconds
  after `cp`, it's LATE, for good. If it's left alone, its notice comes after 35 seconds.
- With `--poll 1h` and a `settle` of `1s`, the notice didn't come when due in 10 tries of 10 with that
  `cp`, or in 5 of 5 with a 20 MB rewrite. It always came for a rewrite of 1 MB, and for a new file.

**2. An operator's own `TZ` changes other feeds' verdicts, for good.**
- Input: the calendar has no `zone`, and no watcher runs. `orders` is due at 06:00, and `--once` has
  found today's MISSING. Its file comes at 07:41. An operator whose shell has `TZ=America/New_York`
  then excuses yesterday's delivery of another feed, `stock`.
- Right answer: `orders` is LATE. README.md says that the zone is the machine's own, and no deadline or
  clock was changed. It asks an operator for the watcher's folder and machine, but not its `TZ`.
- It gave `orders 2027-01-07 MISSING -> on time`, which is final. The next `--once`, with no `TZ`,
  showed `on time ... came Thu 7 Jan 07:41:22`, and exited with 0.
- With `TZ=Asia/Tokyo`, a file that came at 07:32 for a deadline of 09:00 became LATE, for good.

**3. A nearly empty file passes as good if it's a late one for the feed's first date.**
- Input: `from` is 2026-12-31, and that date is MISSING. The files for 1 to 7 January have 10,000 bytes
  each, and `--once` has found them good. Write 10 bytes to orders_2026-12-31.csv, and run it again.
- Right answer: TOO SMALL, "expected at least 5,000". SPEC.md compares a size with recent ones, and
  README.md's `min_percent` with the last seven good files. "What's proved" calls those the "earlier"
  good files, but all seven did come earlier, and nothing says that only earlier dates count.
- It gave `MISSING -> LATE: orders_2026-12-31.csv, 10 bytes`, and "Nothing needs attention".
- It spreads. With `from` 2027-01-05, 10,000 bytes found for the 6th, and then 10 bytes for the 5th,
  today's file of 10 bytes is on time. Without the late file, it's TOO SMALL.

**4. A notice is repeated if the log is rotated between a crash and the restart.**
- Input: yesterday has no file. Kill the first `--once` just after it has written notice #1. I used
  `strace -f -e inject=fsync,fdatasync:signal=KILL:when=4`, and 5 and 6 do the same. Rename notices.log
  to notices.log.1, and run `--once` again.
- Right answer: #1 is in one of the two files. NOTES.md's rule 6 says that a crash never repeats a
  notice, and README.md that the log is safe to rotate.
- Both files had `#1 orders 2027-01-06 waiting -> MISSING`.

### For the owner to decide
I saw each of these. They follow the written rules, or lie outside them, but could hurt a user.
- **A log that the watcher can't read stops all notices, and freezes the board.** I rotated it, and made
  the new one another user's with mode 0640. A watcher that obeys permissions then only said "can't
  save" at each check, and didn't put a file of its own in its place.
- **A standard output that nobody reads halts the watcher,** once its pipe is full. After a first check
  with 1,000 notices, it ignored a new file, and `excuse` timed out.
- **A number in a name can hide its date.** With `export_*{YYYYMMDD}*.csv`, the file
  export_48110923_20270106.csv is taken to be for the year 4811, so 6 January is MISSING, with no hint.
- **A file that's put in place with its whole folder, after the deadline, can be on time.** That's so if
  its delivery was UNCHECKED, since the folder didn't exist yet, or was TOO SMALL, and a link to the
  folder is then changed. From MISSING, NOTES.md makes it late.
- **A regular `chmod` keeps an unsure file from ever counting,** if it comes more often than
  `settle_unsure`, even when it sets the same mode. The row is MISSING, "is still being written".
- **A late file that the watcher can't read leaves a plain MISSING row,** which doesn't name the file.
- **Moving `from` forward and back again forgets past days off.** Weekends that went by before they were
  added to `days` then became MISSING.
- **The watcher can make a writer's `open` fail** with EAGAIN, if that uses O_NONBLOCK. It's rare: once
  in 2,000 files that were reopened within a millisecond of a close, and never in 3,000 `truncate`s.
- **The calendar can't be inside the state folder,** as in `nevercame calendar.json .`. It exits with 2,
  and "access is denied". README.md doesn't say so.
