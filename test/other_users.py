#!/usr/bin/env python3
"""Runs the built program, $PROGRAM, in a state folder whose files are another user's.

It stays root, gives the files away, and runs commands without root's right to override permissions.
Anyone but root can't give files away, and skips it.
"""
import ctypes
import datetime
import json
import os
import subprocess
import sys
import time

if os.geteuid() != 0:
    print("skipped: only root can give files away")
    sys.exit()

OTHER = 2000
PROGRAM = os.environ["PROGRAM"]
day = str(datetime.datetime.now(datetime.timezone.utc).date() - datetime.timedelta(1))


def obey_permissions():
    drop_capability, chown, override, read_search, owner = 24, 0, 1, 2, 3
    for capability in [chown, override, read_search, owner]:
        assert ctypes.CDLL(None).prctl(drop_capability, capability, 0, 0, 0) == 0


def expect(code, text, verb, *rest):
    result = subprocess.run(
        [PROGRAM, verb, "calendar.json", "state", "orders", day, *rest],
        capture_output=True, text=True, preexec_fn=obey_permissions,
    )
    assert result.returncode == code and text in result.stdout + result.stderr, result


def give_away(folder_mode):
    """Leaves the folder as another user's check would. Our group is the folder's."""
    os.chown("state", OTHER, os.getegid())
    os.chmod("state", folder_mode)
    subprocess.run([PROGRAM, "--once", "calendar.json", "state"], stdout=subprocess.DEVNULL)
    for name in os.listdir("state"):
        os.chown(f"state/{name}", OTHER, -1)


os.umask(0o022)
os.mkdir("in")
os.mkdir("state")
with open("calendar.json", "w") as file:
    json.dump({"zone": "UTC", "feeds": [{
        "name": "orders", "folder": "in", "pattern": "{YYYY-MM-DD}.csv", "from": day,
        "days": "mon tue wed thu fri sat sun".split(), "due": "00:00",
    }]}, file)

# With no watcher, it takes the right to write to the folder, and no more.
give_away(0o755)
expect(3, "denied", "excuse", "closed")
assert os.stat("state/lock").st_mode & 0o777 == 0o600
give_away(0o2775)
assert os.stat("state/lock").st_mode & 0o777 == 0o660
expect(0, "MISSING -> excused", "excuse", "closed")

# The same goes with a watcher, even if its umask and its lock keep everyone else out.
give_away(0o755)
os.remove("state/board.txt")
watcher = subprocess.Popen([PROGRAM, "calendar.json", "state"], stdout=subprocess.DEVNULL, umask=0o077)
try:
    for _ in range(300):
        if os.path.exists("state/board.txt"):
            break
        time.sleep(0.1)
    os.chmod("state/lock", 0o600)
    expect(3, "denied", "undo")
    os.chmod("state", 0o775)
    expect(0, "excused -> MISSING", "undo")
finally:
    watcher.kill()
    watcher.wait()

with open("state/notices.log") as log:
    changes = [line.split(f" {day} ")[1].split(":")[0] for line in log if f" {day} " in line]
assert changes == ["waiting -> MISSING", "MISSING -> excused", "excused -> MISSING"], changes
assert sorted(os.listdir("state")) == ["board.txt", "ledger", "lock", "notices.log"]


def check():
    return subprocess.run(
        [PROGRAM, "--once", "calendar.json", "state"],
        capture_output=True, text=True, preexec_fn=obey_permissions,
    )


def plant(name, mode):
    """Puts a file of another user and group in the state folder, as a log rotator may."""
    os.remove(f"state/{name}")
    with open(f"state/{name}", "w") as file:
        file.write("kept\n")
    os.chown(f"state/{name}", OTHER, OTHER)
    os.chmod(f"state/{name}", mode)


def logs():
    found = {}
    for name in sorted(os.listdir("state")):
        if name.startswith("notices.log"):
            with open(f"state/{name}") as file:
                found[name] = file.read()
    return found


# A log that can't be read is left alone if the folder doesn't let it be renamed.
give_away(0o1777)
for name in os.listdir("state"):
    os.chown(f"state/{name}", os.geteuid(), -1)
plant("notices.log", 0o640)
expect(3, "denied", "excuse", "closed")
assert logs() == {"notices.log": "kept\n"}

# Otherwise it's set aside, and the notice that's owed goes to a new one.
os.chown("state", os.geteuid(), -1)
os.chmod("state", 0o755)
result = check()
found = logs()
assert result.returncode in (0, 1) and result.stdout.startswith("Checked"), result
assert "MISSING -> excused" in found.pop("notices.log")
[(name, contents)] = found.items()
assert contents == "kept\n" and name in result.stderr and os.stat(f"state/{name}").st_uid == OTHER

# Whatever others may do with the log or the board, a change reaches both, and no line is lost.
for name in ["notices.log", "board.txt"]:
    for others in [0o0, 0o2, 0o4, 0o6]:
        plant(name, 0o640 | others)
        kept = "".join(logs().values()).count("kept\n")
        expect(0, "excused -> MISSING", "undo")
        expect(0, "MISSING -> excused", "excuse", f"{name} {others}")
        for written in ["notices.log", "board.txt"]:
            with open(f"state/{written}") as file:
                assert f"{name} {others}\n" in file.read()
        assert "".join(logs().values()).count("kept\n") == kept
