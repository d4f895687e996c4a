#!/usr/bin/env python3
"""Runs the built program, $PROGRAM, while large files are written over small ones.

On ext4, such a file is still open for a while after Linux has reported its close.
"""
import datetime
import json
import os
import subprocess
import time

SIZE = 200_000_000
SETTLE = 1
today = datetime.datetime.now(datetime.timezone.utc).date()
days = [str(today - datetime.timedelta(n)) for n in [2, 1]]


def has_notice(text):
    if not os.path.exists("state/notices.log"):
        return False
    with open("state/notices.log") as log:
        return text in log.read()


def await_notice(text):
    began = time.monotonic()
    while not has_notice(text):
        assert time.monotonic() - began < 30, f"no notice has '{text}'"
        time.sleep(0.05)
    return time.monotonic() - began


def cpu_seconds(process):
    with open(f"/proc/{process.pid}/stat") as stat:
        fields = stat.read().rsplit(")", 1)[1].split()
    return (int(fields[11]) + int(fields[12])) / os.sysconf("SC_CLK_TCK")


os.mkdir("in")
for day in days:
    open(f"in/{day}.csv", "w").close()
with open("export", "wb") as file:
    file.write(b"x" * SIZE)
with open("calendar.json", "w") as file:
    json.dump({"zone": "UTC", "feeds": [{
        "name": "orders", "folder": "in", "pattern": "{YYYY-MM-DD}.csv", "from": days[0],
        "days": "mon tue wed thu fri sat sun".split(), "due": "00:00", "settle": f"{SETTLE}s",
    }]}, file)

watcher = subprocess.Popen(
    [os.environ["PROGRAM"], "--poll", "1h", "calendar.json", "state"], stdout=subprocess.DEVNULL
)
try:
    for day in days:
        await_notice(f"{day}.csv, 0 bytes")

    subprocess.run(["cp", "export", f"in/{days[0]}.csv"], check=True)
    took = await_notice(f"{days[0]} TOO SMALL -> LATE: {days[0]}.csv, {SIZE:,} bytes")
    print(f"counted {took:.2f} s after cp")

    # While a second writer keeps the file open, the watcher neither counts it nor keeps checking.
    with open(f"in/{days[1]}.csv", "ab"):
        subprocess.run(["cp", "export", f"in/{days[1]}.csv"], check=True)
        time.sleep(2 * SETTLE)
        cpu, board = cpu_seconds(watcher), os.stat("state/board.txt").st_mtime_ns
        time.sleep(3)
        assert not has_notice(f"{days[1]} TOO SMALL ->")
        assert cpu_seconds(watcher) - cpu < 0.1 and os.stat("state/board.txt").st_mtime_ns == board

    took = await_notice(f"{days[1]} TOO SMALL -> LATE: {days[1]}.csv, {SIZE:,} bytes")
    print(f"counted {took:.2f} s after the last close")
finally:
    watcher.kill()
    watcher.wait()
