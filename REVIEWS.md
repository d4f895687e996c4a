# Reviews

## 2027-01-06, of d8eb553
I read the code, and ran the built program on the real kernel. These gave right answers: a ledger cut
at every byte, odd file names and calendar values, both clock changes, folders that are replaced, made
late or reached by a link that's changed, other spellings of `moved_to`, a `from` 1,800 years back, a
file that's reopened a million times, and 60 commands at once. I didn't try a network folder.

Below, today is Wednesday 2027-01-06 and the zone is UTC. Unless a case says otherwise, the feed has
the folder `in` and the pattern `orders_{YYYY-MM-DD}*.csv`, works every day, is due at 23:00, and has
a `settle` of `0s`. For "another user's file" I gave the file away by chown, and ran the watcher
without CAP_LEASE, so that Linux wouldn't say whether it was open.

### Bugs, worst first
**1. After `days` or `from` is edited, a nearly empty file passes as on time.**
- Input: a feed has `"days": ["tue"]`, from 2026-12-01. December's five files have 10,000 bytes each,
  and 5 January has none. Run `--once`. The supplier moves to Wednesdays, so change to `["wed"]`.
  Write 10 bytes to orders_2027-01-06.csv, and run `--once` again.
- Right answer: TOO SMALL, "expected at least 5,000", as `["tue", "wed"]` gives. README.md says that
  the minimum is a share of the last seven good files, and that a feed's history goes by its name.
- It gave `waiting -> on time: orders_2027-01-06.csv, 10 bytes`, which is final, and exited with 0.
- The same happens to a daily feed with seven good files of 10,000 bytes, if `from` is moved to today.

**2. A retried upload passes as good while it's half written.**
- Input: a watcher runs throughout, `settle` is `1s`, and the file is another user's. Upload A opens
  today's file, writes 300 bytes and hangs. Its retry B opens and truncates the same file, writes 600
  bytes and stalls. A is then closed, as when its connection times out. Two seconds later, B writes
  400 more and closes.
- Right answer: on time with 1,000 bytes, after B's close, as it is if A stays open until then. Only
  a finished file counts (SPEC.md), and this is none of the limits that README.md says remain: nothing
  was renamed or linked, and the stall was far shorter than `settle_unsure`.
- It gave `waiting -> on time: orders_2027-01-06.csv, 600 bytes`, which is final, while B had it open.

**3. Taking a weekday out of `days` silently clears its past alarms.**
- Input: as in bug 1, where the first run finds Tuesday 2027-01-05 MISSING.
- Right answer: it stays MISSING, and `--once` exits with 1. NOTES.md says that new working days count
  from the day of the last check, and that date was due and missed before it. Only a new holiday is
  said to take a date off the board.
- It dropped every Tuesday from the board, with no notice, and said "Nothing needs attention".

**4. A long history is 7 to 11 times slower if the names begin with the date, and commands time out.**
- Input: 100 feeds with 3,650 files each in one folder, all of them already found good.
- Right answer: README.md says that a check of this size takes 1 to 2 seconds. With patterns such as
  `feed7_{YYYY-MM-DD}.csv` it took 0.9 s.
- It took 6.4 to 7 s with `{YYYY-MM-DD}_feed7.csv`, and 10 to 11 s with
  `{YYYY-MM-DD}_warehouse_export_feed7.csv`. With the latter and a running watcher, `excuse` took 9.8 s,
  and the `undo` after it exited with 3: "the change may or may not be saved".

### For the owner to decide
I saw each of these. They follow the written rules, or lie outside them, but could hurt a user.
- **Feeds that share `moved_to` and a pattern take each other's files.** `eu` and `us` have their own
  folders, one pattern, and a `settle` of `2s`. Only `us` delivers, and a running watcher sees its file
  moved a second later. Then `eu` is on time, for good, and `us` is MISSING. If the file settles first,
  and `moved_to` is on another disk, both are on time by that one export, and nothing needs attention.
  README.md says "Feeds may share a `moved_to`", with no warning.
- **Leaving the watcher running doesn't always avoid LATE,** as README.md says it does. A file that came
  in time, and is moved after the deadline while it's still settling, gives MISSING ("is still being
  written") and then LATE. For an unsure file, that window is all of `settle_unsure`.
- **A `settle` of `0s` misses files that really are taken at once,** though README.md advises it for
  them. Of 20 that were removed 30 ms after their close, none counted. At 100 ms, all did.
- **Three of README.md's limits on another user's files give wrong answers.** An open file that stalls
  past `settle_unsure`, or is renamed into place and stalls past `settle`, is on time with part of its
  bytes. `touch -h -m` on a good file that's settling makes its delivery MISSING.
- **Whoever can read notices.log can halt the watcher,** by holding a shared `flock` on it. At the next
  notice it says that it's waiting, and checks nothing until the lock is let go.
- **One file can hold up every feed for 45 seconds,** if another program keeps a write lease on it.
- **A watcher whose state folder is removed runs on without its lock.** A `--once` then made the folder
  again, wasn't refused, and both wrote notice #1 to the log.
- **notices.log can't be a link to another folder.** `--once` then exits with 3, and prints no board.
