#!/bin/sh
# Runs the built program, $PROGRAM, against the real kernel: inotify, open files, reused inodes, hard
# links and signals. It starts in an empty folder.
set -eu

watcher=
trap '[ -z "$watcher" ] || kill -9 "$watcher"' EXIT

day() { date -u -d "$today - $1 days" +%F; }
today=$(date -u +%F)

# The long poll leaves it to events to wake the watcher.
start() {
  "$PROGRAM" --poll 1h calendar.json state >> printed &
  watcher=$!
}

stop() {
  kill "-$1" "$watcher"
  code=0
  wait "$watcher" 2> /dev/null || code=$?
  watcher=
  [ "$code" = "$2" ] || { echo "expected exit code $2, but got $code"; exit 1; }
}

await() {
  for _ in $(seq 300); do
    if grep -qs -- "$2" "state/$1"; then return; fi
    sleep 0.1
  done
  echo "expected '$2' in $1, but got:"
  cat "state/$1"
  exit 1
}

mkdir in
cat > calendar.json <<END
{"zone": "UTC", "feeds": [{
  "name": "orders", "folder": "in", "pattern": "{YYYY-MM-DD}*.csv", "from": "$(day 6)",
  "days": ["mon", "tue", "wed", "thu", "fri", "sat", "sun"], "due": "00:00", "settle": "500ms"
}]}
END

start
await notices.log "$(day 1) waiting -> MISSING"

# A file that's still open isn't finished, however long it has been quiet.
exec 3> "in/$(day 6).csv"
printf 'first' >&3
await board.txt "$(day 6).csv is still being written"
sleep 1.5
printf 'later' >&3
exec 3>&-
await notices.log "$(day 6) MISSING -> LATE: $(day 6).csv, 10 bytes"

# The same file under a new name is no new delivery.
ln "in/$(day 6).csv" "in/$(day 5).csv"
await board.txt "$(day 5).csv is the file that came for orders $(day 6)"
rm "in/$(day 5).csv"
mv "in/$(day 6).csv" "in/$(day 4).csv"
touch "in/$(day 4).csv"
await board.txt "$(day 4).csv is the file that came for orders $(day 6)"

# A new file is one, though it may get the inode that has just been freed.
rm "in/$(day 4).csv"
printf 'eleven more' > "in/$(day 3).csv"
await notices.log "$(day 3) MISSING -> LATE"

# Most uploads end with a rename. The pause leaves no other event to wake the watcher.
printf 'ten bytes!' > "in/$(day 5).csv.part"
sleep 1
mv "in/$(day 5).csv.part" "in/$(day 5).csv"
await notices.log "$(day 5) MISSING -> LATE"

# A name may have any bytes in it.
printf 'tiny' > "in/$(day 2)$(printf '\n\377').csv"
await notices.log "$(day 2) MISSING -> TOO SMALL: .*4 bytes, expected at least 5"
stop TERM 143
cmp printed state/notices.log

# A restart finds what came meanwhile, and says nothing twice.
start
stop KILL 137
printf 'ten bytes!' > "in/$(day 1).csv"
start
await notices.log "$(day 1) MISSING -> LATE"
stop TERM 143
[ "$(grep -c 'LATE' state/notices.log)" = 4 ]
[ "$(cut -d ' ' -f 2 state/notices.log)" = "$(seq -f '#%g' "$(wc -l < state/notices.log)")" ]

sign() {
  verb=$1
  shift
  timeout 12 "$PROGRAM" "$verb" calendar.json state orders "$@"
}

# A command works with no watcher, and wakes one that's running. A kill just after it loses nothing.
sign accept "$(day 2)" 'half day' | grep -q "$(day 2) TOO SMALL -> accepted: .*4 bytes: half day"
rm state/board.txt
start
await board.txt 'half day'
sign excuse "$(day 4)" 'supplier was closed' > said
stop KILL 137
grep -q "$(day 4) MISSING -> excused: supplier was closed" said
[ "$(tail -n 1 printed)" = "$(cat said)" ]
rm state/board.txt
start
await board.txt "$(day 4)  excused"
[ "$(grep -c 'supplier was closed' state/notices.log)" = 1 ]

# A suspended watcher never sees a command that has given up.
kill -STOP "$watcher"
code=0
sign undo "$(day 4)" 2> said || code=$?
kill -CONT "$watcher"
[ "$code" = 3 ]
grep -q "won't happen" said

# Commands may come together.
sign undo "$(day 4)" > first &
sign undo "$(day 2)" > second
wait $!
grep -q "$(day 4) excused -> MISSING" first
grep -q "$(day 2) accepted -> TOO SMALL" second
stop TERM 143
[ "$(ls -A state | tr '\n' ' ')" = 'board.txt ledger lock notices.log ' ]

# A loader moves files on, to a folder that it only makes once the watcher has started.
rm -r in state
mkdir in
sed -i 's|"folder": "in"|&, "moved_to": "done"|' calendar.json
start
await notices.log "$(day 1) waiting -> UNCHECKED: .*done: no such file"
printf 'ten bytes!' > "in/$(day 6).csv"
mkdir done
mv "in/$(day 6).csv" done
await notices.log "$(day 6) .* -> LATE"

# Only an event in that folder can wake the watcher for this one.
await notices.log "$(day 5) UNCHECKED -> MISSING"
printf 'ten bytes!' > "done/$(day 5).csv"
await notices.log "$(day 5) MISSING -> LATE"

# A moved file is still the same file, so it stays accepted.
printf 'tiny' > "in/$(day 4).csv"
await notices.log "$(day 4) MISSING -> TOO SMALL"
sign accept "$(day 4)" 'half day' > said
mv "in/$(day 4).csv" done
printf 'ten bytes!' > "in/$(day 3).csv"
await notices.log "$(day 3) MISSING -> LATE"
await board.txt "$(day 4)  accepted"
stop TERM 143
