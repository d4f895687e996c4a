#!/usr/bin/env python3
"""Runs the built program, $PROGRAM, on years of deliveries that share one folder, and then
on the same files in a shared moved_to folder.

Give the numbers of feeds and days as arguments to try another size.
"""
import datetime
import json
import os
import shutil
import subprocess
import sys
import time

feed_count, day_count = map(int, sys.argv[1:] or [30, 1000])
today = datetime.datetime.now(datetime.timezone.utc).date()
days = [today - datetime.timedelta(n) for n in range(day_count, 0, -1)]
absent = set(days[::100])

os.mkdir("in")
feeds = []
for number in range(feed_count):
    feeds.append({
        "name": f"feed{number}", "folder": "in", "pattern": f"feed{number}_{{YYYY-MM-DD}}.csv",
        "from": str(days[0]), "days": "mon tue wed thu fri sat sun".split(), "due": "00:00",
        "skip": [str(today), str(today + datetime.timedelta(1))], "settle": "0s",
    })
    for day in set(days) - absent:
        with open(f"in/feed{number}_{day}.csv", "w") as file:
            file.write("data")

with open("calendar.json", "w") as file:
    json.dump({"zone": "UTC", "feeds": feeds}, file)


def check(run):
    began = time.monotonic()
    result = subprocess.run(
        [os.environ["PROGRAM"], "--once", "calendar.json", "state"], capture_output=True, text=True
    )
    print(f"{run} check: {time.monotonic() - began:.2f} s")
    assert result.returncode == 1, result.stderr
    assert result.stdout.splitlines()[1] == f"{feed_count * len(absent)} MISSING"
    with open("state/notices.log") as log:
        assert len(log.readlines()) == feed_count * day_count


check("first")
check("second")

began = time.monotonic()
result = subprocess.run(
    [os.environ["PROGRAM"], "excuse", "calendar.json", "state", "feed0", f"0001-01-01..{today}", "outage"],
    capture_output=True, text=True,
)
print(f"excuse: {time.monotonic() - began:.2f} s")
assert result.returncode == 0, result.stderr
assert len(result.stdout.splitlines()) == len(absent)

# Each feed gets a folder of its own, and the history is judged afresh from where it was moved to.
os.rename("in", "done")
shutil.rmtree("state")
for feed in feeds:
    feed.update(folder=feed["name"], moved_to="done")
    os.mkdir(feed["folder"])

with open("calendar.json", "w") as file:
    json.dump({"zone": "UTC", "feeds": feeds}, file)

check("first moved")
check("second moved")
