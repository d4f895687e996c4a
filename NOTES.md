# Notes

## Open questions
None.

## Rules that must always hold
1. One file never counts for two deliveries, even if it's renamed or linked under another name.
2. Touching yesterday's file never satisfies today's delivery. Only the date in a name says which
   delivery a file is for.
3. Every deadline gets judged, including those that passed while the watcher was stopped.
4. Nothing is called missing until its folder, and any `moved_to`, has been listed after the deadline.
5. A file that's known or heard to be open, or is too small, never passes as a good delivery.
6. Every change of state gives one notice. A crash never loses it, and only repeats it, with the same
   number, if the log is rotated or set aside just afterwards.
7. An unsure file never counts, as good or as too small, until its wait is over.
8. A good file that came in time, and is left alone, is on time.
9. Calendars and state folders from earlier builds still open, and what's good in them stays good.
10. An acceptance covers only the file, and the size, that it was given for.
11. A sign-off never moves a deadline, or keeps a good file from counting.
12. Once a command has exited with 0, no crash loses its change or repeats its notices.
13. A command takes all of its deliveries or none, and only someone who may write to the state folder
    can give one.
14. A good file counts, whichever of its feed's two folders it's in.
15. Once a feed has a good file, every later check compares its new files with a usual size.
16. Once a state folder keeps a `TZ`, or the lack of one, a later run's own never changes a verdict.

## Other rules
- Only regular files directly in a feed's folders count. Symbolic links and subfolders don't.
- A pattern needs a date, so an export that overwrites one fixed name every night can't be watched.
- A wildcard doesn't match a leading dot, or a name ending in .tmp, .part, .partial, .filepart,
  .crdownload or ~. If it allows several dates in a name, the leftmost is taken. `YY` means 20YY.
- A file is finished when no program is known or heard to have it open for writing, and it has
  settled. Lost events wipe out all that was heard, so a file that was heard to be open is then unsure.
- Where Linux won't say, a new, empty file with no second name is heard to be open until it's closed.
  If its mode, owner or times are set meanwhile, it can't be told from a link, so it's unsure.
- A file whose writing was seen to end is unsure again if a later check finds another size, or another
  file, with no event to account for it.
- A file settles from its close if the watcher saw that, or else from its last change. Opening and
  closing it again with no change doesn't start that anew, unless a check finds it open or unsure.
- Where Linux will say, a running watcher sees the close of a file that it found open within about half
  a second, even if no event tells of it.
- A file that's taken away before it has settled, or while the watcher is stopped, doesn't count,
  unless it goes to `moved_to`.
- A file came at its last change of status (ctime), which `cp -p` and rsync can't set back, or when
  this run last found it open, if that's later. So an on-time file that's touched after its deadline,
  before the watcher has found it finished, is late.
- A file that comes in the grace period is on time.
- A replacement for a TOO SMALL file goes by its last write, if this run never found it open. So under
  `--once` or after a restart it can be on time, though it was still open at the deadline.
- A file that appears after its delivery was found missing is late, whatever its own time says.
- A copy of a file is another file. On a disk that records no time of birth, a file with an earlier
  delivery's inode and size is taken to be that same file, and one with another size to be new.
  That can give a false MISSING, which is better than a file that counts twice.
- Small files never become the usual size by themselves. Only good files count as recent ones, and
  one that's accepted with `--usual`, which takes the place of all before it.
- Those files keep counting when the calendar no longer expects their dates. Such a date is off the
  board, and its acceptance can't be undone unless the calendar expects it again.
- A file that's accepted with `--usual` sets no size for an earlier date.
- A TOO SMALL row keeps the minimum that its file was first judged by, even if that has moved since.
- A file that was too small stays with its delivery, and can't count for another.
- Of several finished files for one delivery, the first that's large enough counts, or else the
  largest. But a late one waits while a file that would be on time is settling.
- Of several unsure files for one delivery, its row names the one that came first.
- A file that matches several feeds goes to the first in the calendar that still needs it. The
  others wait until it has settled for that one.
- A file whose date isn't expected is ignored. One that's dated after the next working day is left
  alone until the working day before its date.
- A due time that the clocks skip or repeat is taken at its later reading.
- What's kept is the value of `TZ`, and not a zone's rules. So a state folder that keeps the lack of
  one follows the machine's zone if that's changed. A `zone` that's taken out brings the kept `TZ` back.
- A `TZ` that names no zone is refused with exit code 2, and isn't kept. A kept one that no longer names
  a zone is refused too, until the calendar has a `zone`.
- New working days count from the day of the last check. A new holiday takes any date off the board,
  with no notice.
- A `skip` date is the feed's own holiday, so it moves a `next_working_day` deadline.
- A renamed feed is a new feed. Its old files stay with the old name, so its past dates are MISSING
  unless `from` is moved forward.
- A missing delivery waits again if its deadline is moved later or the clock is set back. It stays
  missing if its folder can no longer be read.
- If a running watcher can't save, it says so and tries again at its next check. A damaged ledger stops
  it from starting, and is never replaced.
- After a crash, standard output may miss or repeat some notices. The log's last lines may be cut off
  and written again, which a program that follows it can notice.
- A log that's set aside is never replaced or removed. Its N is the lowest that's free.

## Other rules, for `moved_to`
- If one of the two folders can't be read or doesn't exist, the board says so, and the files in the
  other still count, even as LATE or TOO SMALL. A delivery with no file is UNCHECKED, and not MISSING.
- Between equally good files, the first by name is taken, and then the one in `folder`.
- A move from `folder` to `moved_to` doesn't show that a file's writing has ended. One that was heard
  to be open stays so, and one of which nothing was heard stays unsure.
- An accepted file keeps its delivery from one that's no larger while it's being moved under its own
  name, and while either folder can't be read.
- A file that's moved during a check may only be found by the next one.
- A move to another disk makes a copy, which is another file. So it ends an acceptance.

## Other rules, for sign-offs
- A signed-off delivery is still judged, with no notices. `undo` shows what the last check found, so
  with no watcher it can give excused -> waiting, and then waiting -> MISSING.
- If an accepted file is removed and another small one of its date is in the folder, that becomes the
  delivery's file, so it's TOO SMALL again. While the accepted file is only being touched, one that's
  no larger doesn't take its place.
- An acceptance that has ended doesn't come back, even if the file does.
- `--usual` refuses `FIRST..LAST`, even with the same date at both ends.
- In a reason, line separators, direction marks and bytes that aren't UTF-8 count as control characters.
- A command also prints any notices that an earlier run had saved but not written.
- A command that fails once its change is saved, as when the log can't be written, exits with 3 and
  says so. The change stands, and the next check finishes the job.
- A command that's killed before a watcher has taken it up never happens.
- `--once`, or a watcher that's starting, exits with 3 if a command is using the state folder.
- Every run opens the file lock to whoever may write to the state folder. If it can't write the ledger,
  the log or the board because that's another user's, it puts a copy of its own in that file's place.
  It needn't be able to read the board for that.
