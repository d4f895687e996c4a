# Notes

## Open questions
- **Does every name hold a date?** The spec speaks of "dates embedded in names", and nothing else can
  say which day a file is for when it comes days late. So a pattern needs a date, and an export that
  overwrites one fixed name every night can't be watched.
- **Is a file on time during its grace period?** It is here. "Late" means after the grace period.
- **Should a run of small files become the new normal?** It doesn't here, since the alarm would then
  go quiet while the export is still broken. Only accepted files count as "recent ones".

## Rules that must always hold
1. One file never counts for two deliveries, even if it's renamed or linked under another name.
2. Touching yesterday's file never satisfies today's delivery. Only the date in a name says which
   delivery a file is for.
3. Every deadline gets judged, including those that passed while the watcher was stopped.
4. Nothing is called missing until its folder has been listed, after the deadline.
5. A file that's still being written, or is too small, never passes as a good delivery.
6. Every change of state gives one notice. A crash neither loses nor repeats it.
