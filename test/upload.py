#!/usr/bin/env python3
"""Runs the built program over a real socket: a year of records, repairs, a kill and previews."""
import datetime
import json
import os
import pathlib
import subprocess
import threading
import time

from steps_service import Service

START = datetime.datetime(2026, 1, 1)
DAYS = 365
service = Service(int(os.environ["PORT"]))
threading.Thread(target=service.serve_forever, daemon=True).start()
command = [os.environ["PROGRAM"], "ann"]
env = {**os.environ, "STEPS_URL": os.environ["URL"], "STEPS_TOKEN": "placeholder-token"}


def stamp(minute):
    return f"{(START + datetime.timedelta(minutes=minute)).isoformat()}Z"


def deliver(name, device, spans, steps):
    """The spans are in minutes since the start of 2026."""
    rows = (f"{device},{stamp(start)},{stamp(end)},{steps}\n" for start, end in spans)
    pathlib.Path("ann/records", name).write_text("device,start,end,steps\n" + "".join(rows))


def upload(expected_steps, *options):
    run = subprocess.run(command + list(options), env=env, capture_output=True, text=True)
    assert run.returncode == 0, run.stderr
    entries = sorted(service.entries.values(), key=lambda entry: entry["start"])
    assert all(a["end"] <= b["start"] for a, b in zip(entries, entries[1:]))
    assert sum(entry["steps"] for entry in entries) == expected_steps
    assert sum(int(line.split()[1]) for line in run.stdout.splitlines()) == expected_steps
    return run


os.makedirs("ann/records")
devices = [{"name": "watch"}, {"name": "clip"}, {"name": "phone"}]
profile = {"id": "ann", "time_zone": "UTC", "devices": devices}
pathlib.Path("ann/customer.json").write_text(json.dumps(profile))

# The phone has a record for every minute. The clip has all but the last minute of every hour.
deliver("phone.csv", "phone", ((at, at + 1) for at in range(DAYS * 1440)), 7)
deliver("clip.csv", "clip", ((at, at + 59) for at in range(0, DAYS * 1440, 60)), 590)
total = DAYS * 24 * 597
entry_count = DAYS * 24 * 2
run = upload(total)
assert run.stderr == f"keeping 0, deleting 0, adding {entry_count}\n", run.stderr
assert run.stdout.splitlines()[-1] == "2026-12-31   14328  clip 14160, phone 168"

# A watch that spent the year on its charger changes nothing.
deliver("watch.csv", "watch", ((at, at + 1) for at in range(DAYS * 1440)), 0)
assert upload(total).stderr == f"keeping {entry_count}, deleting 0, adding 0\n"

deliver("watch.csv", "watch", [(10, 20)], 150)
total += 50
assert upload(total).stderr == f"keeping {entry_count - 1}, deleting 1, adding 3\n"


def kill_and_add_late():
    service.before_add = lambda: None
    doomed.kill()
    time.sleep(3)


# The program is killed while an entry is on its way, and the next run starts before it lands.
deliver("watch-2.csv", "watch", [(70, 80)], 150)
total += 50
service.before_add = kill_and_add_late
doomed = subprocess.Popen(command, env=env, stderr=subprocess.DEVNULL)
assert doomed.wait() == -9
run = upload(total, "--settle-time", "6s")
assert run.stderr == (
    f"waiting 6s for unconfirmed calls to settle\nkeeping {entry_count + 2}, deleting 0, adding 2\n"
), run.stderr


def preview():
    before = dict(service.entries)
    run = subprocess.run(command + ["--preview"], env=env, capture_output=True, text=True)
    assert run.returncode == 0 and service.entries == before, run.stderr
    return run.stdout.splitlines()


# The phone also has a row for every hour. Counting once, each hour comes to just that row's count.
deliver("phone-hours.csv", "phone", ((at, at + 60) for at in range(0, DAYS * 1440, 60)), 595)
profile["count_once_from"] = "2026-01-01"
pathlib.Path("ann/customer.json").write_text(json.dumps(profile))
changes = preview()
assert len(changes) == DAYS and changes[-1] == "2026-12-31   14328 ->   14280", changes[-1]
upload(DAYS * 24 * 595)
assert preview() == []

# The customer moves half an hour off the hour, and the setting goes. Now an entry crosses each
# midnight, and the year is repaired from its last day back.
moved = {"id": "ann", "time_zone": "Asia/Kolkata", "devices": devices}
pathlib.Path("ann/customer.json").write_text(json.dumps(moved))
old_ids = set(service.entries)
run = upload(DAYS * 24 * 600 + 100, "--newest-first")
starts = [
    datetime.datetime.fromisoformat(entry["start"][:19]) + datetime.timedelta(minutes=330)
    for entry in service.entries.values()
    if entry["id"] not in old_ids
]
assert len({start.date() for start in starts}) == DAYS + 1
assert starts == sorted(starts, key=lambda start: (-start.toordinal(), start))
assert run.stdout.splitlines() == sorted(run.stdout.splitlines())

pathlib.Path("ann/customer.json").write_text(json.dumps(profile))
upload(DAYS * 24 * 595, "--newest-first")

# For a month, a week-long row begins every minute. Each has 10,079 other entries during its time.
deliver("weeks.csv", "watch", ((at, at + 7 * 1440) for at in range(31 * 1440)), 7 * 14400)
assert preview()[30] == "2026-01-31   14280 ->   14400"
os.remove("ann/records/weeks.csv")

# Another app adds an entry of 0 steps for each day, from 1970. Then it adds one with steps.
since_1970 = {"origin": "treadmill", "start": "1970-01-01T00:00:00Z"}
for day in range(DAYS):
    service.store({**since_1970, "end": stamp((day + 1) * 1440), "steps": 0})
assert preview() == []

entry = service.store({**since_1970, "end": stamp(DAYS * 1440), "steps": 1})
run = subprocess.run(command, env=env, capture_output=True, text=True)
assert run.returncode == 1 and f"entry {entry['id']} " in run.stderr, run.stderr

# For ten minutes of every hour, the phone shows a time in 1970 that it hasn't shown before. It has
# a row for each minute, and every one gets its true time.
service.entries.clear()
for name in os.listdir("ann/records"):
    os.remove(f"ann/records/{name}")

YEAR_1970 = int((datetime.datetime(1970, 1, 1) - START).total_seconds()) // 60
behind = {hour: hour * 60 + 20 - (YEAR_1970 + hour * 15) for hour in range(DAYS * 24)}


def shown(minute):
    return minute - behind[minute // 60] if 20 <= minute % 60 < 30 else minute


offsets = []
for hour, minutes in behind.items():
    offsets.append({"since": stamp(shown(hour * 60 + 20)), "seconds_ahead": -60 * minutes})
    offsets.append({"since": stamp(hour * 60 + 30), "seconds_ahead": 0})

profile["devices"] = [{"name": "phone", "clock_offsets": offsets}]
pathlib.Path("ann/customer.json").write_text(json.dumps(profile))
deliver("phone.csv", "phone", ((shown(at), shown(at + 1)) for at in range(DAYS * 1440)), 7)
assert [line.split()[1:] for line in preview()] == [["0", "->", "10080"]] * DAYS

# state/ may be a link to somewhere else.
os.rename("ann/state", "elsewhere")
os.symlink("../elsewhere", "ann/state")
assert len(preview()) == DAYS
