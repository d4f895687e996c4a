# Notes

## Open questions
None.

## Rules that must always hold
1. One file never counts for two deliveries, even if it's renamed or linked under another name.
2. Touching yesterday's file never satisfies today's delivery. Only the date in a name says which
   delivery a file is for.
3. Every deadline gets judged, including those that passed while the watcher was stopped.
4. Nothing is called missing until its folder, and any `moved_to`, has been listed after the deadline.
5. A file that's known or heard to be open, or is too small, never passes as a good delivery. An unsure
   one never counts, as good or as too small, until its wait is over.
6. A good file counts, whichever of its feed's two folders it's in. If it came in time, and is left
   alone, it's on time.
7. Once a feed has a good file, every later check compares its new files with a usual size.
8. Every change of state gives one notice. A crash never loses it, and only repeats it, with the same
   number, if the log is rotated or set aside just afterwards.
9. Calendars and state folders from earlier builds still open, and what's good in them stays good.
10. A sign-off never moves a deadline, or keeps a good file from counting. An acceptance covers only
    the file, and the size, that it was given for.
11. A command takes all of its deliveries or none, and only someone who may write to the state folder
    can give one. Once it has exited with 0, no crash loses its change or repeats its notices.
12. Once a state folder keeps a `TZ`, or the lack of one, a later run's own never changes a verdict.
13. One feed's files and sign-offs never change another feed's usual size.

## Other rules
**Which file counts**
- Only regular files directly in a feed's folders count. Symbolic links and subfolders don't.
- A wildcard doesn't match a leading dot, or a name ending in .tmp, .part, .partial, .filepart,
  .crdownload or ~. `YY` means 20YY.
- A file whose date isn't expected is ignored. One that's dated after the next working day is left
  alone until the working day before its date.
- Of several finished files for one delivery, the first that's large enough counts, or else the
  largest. A tie goes to the first by name, and then to the one in `folder`.
- A file that matches several feeds goes to the first in the calendar that still needs it. The
  others wait until it has settled for that one.
- A file that's moved during a check may only be found by the next one.
- If one of a feed's two folders can't be read or doesn't exist, the files in the other still count,
  even as LATE or TOO SMALL. A delivery that was found missing stays so while a folder can't be read.

**When a file is finished**
- A file settles from its close if the watcher saw that, or else from its last change. Opening and
  closing it again with no change doesn't start that anew, unless a check finds it open or unsure.
- Lost events wipe out all that was heard, so a file that was heard to be open is then unsure. So is
  one whose writing was seen to end, if a later check finds another size, or another file, with no
  event to account for it.
- Where Linux won't say, a new, empty file with no second name is heard to be open until it's closed.
  If its mode, owner or times are set meanwhile, it can't be told from a link, so it's unsure.
- Of several unsure files for one delivery, its row names the one that came first.

**When a file came**
- A file came at its last change of status (ctime), which `cp -p` and rsync can't set back, or when
  this run last found it open, if that's later. So an on-time file that's touched after its deadline,
  before a check has found it finished, is late.
- A replacement for a TOO SMALL file goes by its last write, if this run never found it open. So under
  `--once` or after a restart it can be on time, though it was still open at the deadline.

**Sizes**
- A TOO SMALL row keeps the minimum that its file was first judged by, even if that has moved since.
- A file that's accepted with `--usual` sets no size for an earlier date. It keeps counting when the
  calendar no longer expects its date, and can't be undone until the calendar does again.

**The calendar and the clock**
- A due time that the clocks skip or repeat is taken at its later reading.
- A missing delivery waits again if its deadline is moved later or the clock is set back.
- New working days count from the day of the last check.
- A `skip` date is the feed's own holiday, so it moves a `next_working_day` deadline.
- A renamed feed is a new feed. Its old files stay with the old name, so its past dates are MISSING
  unless `from` is moved forward.
- What's kept is the value of `TZ`, and not a zone's rules. So a state folder that keeps the lack of
  one follows the machine's zone if that's changed. A `zone` that's taken out brings the kept `TZ` back.
- A `TZ` that names no zone is refused with exit code 2, and isn't kept. A kept one that no longer names
  a zone is refused too, until the calendar has a `zone`.

**Sign-offs and commands**
- A signed-off delivery is still judged, with no notices. `undo` shows what the last check found, so
  with no watcher it can give excused -> waiting, and then waiting -> MISSING.
- An accepted file keeps its delivery from one that's no larger while it's being touched or moved under
  its own name, and while either folder can't be read. Once it's removed or moved to another disk, any
  small file of its date takes its place, so the delivery is TOO SMALL again. An acceptance that has
  ended doesn't come back, even if the file does.
- `--usual` refuses `FIRST..LAST`, even with the same date at both ends.
- A reason can't be blank or have a control character. Line separators, direction marks and bytes that
  aren't UTF-8 count as those.
- If a command fails once its change is saved, as when the log can't be written, the change stands.
  The next check finishes the job, and a command prints any notices that were still owed.
- A command that's killed before a watcher has taken it up never happens.

**The state folder**
- If a running watcher can't save, it says so and tries again at its next check. A damaged ledger is
  never replaced.
- A log that's set aside is never replaced or removed. Its N is the lowest that's free.
- Every run opens the file lock to whoever may write to the state folder. If it can't write the ledger,
  the log or the board because that's another user's, it puts a copy of its own in that file's place.
  It needn't be able to read the board for that.
