#!/usr/bin/env python3
"""Types into the built program with large dockets, and checks the notices that it prints against
dates worked out by Python's own calendar."""
import datetime
import fcntl
import json
import os
import pty
import random
import re
import select
import struct
import subprocess
import termios
import time

DAY = datetime.timedelta(days=1)
START = datetime.date(2027, 3, 1)
HOLIDAYS = {datetime.date(year, month, 1) for year in range(2020, 2200) for month in (1, 5, 9)}
END = b"\x1b[F"


def is_open(date):
    return date.weekday() < 5 and date not in HOLIDAYS


def due(rule, date):
    step = {"later": DAY, "earlier": -DAY}
    left = rule["count"]
    while left:
        date += step[rule["way"]]
        left -= rule["unit"] == "calendar_days" or is_open(date)
    while not is_open(date):
        date += step[rule["roll"]]
    return date


def all_dates(rules, entries, start):
    dates = {0: start}
    for entry in entries[1:]:
        if "date" in entry:
            dates[entry["id"]] = datetime.date.fromisoformat(entry["date"])
        else:
            dates[entry["id"]] = due(rules[entry["rule"]], dates[entry["parent"]])
    return dates


def run(folder, rules, entries, script):
    """Types each of the script's keys and waits for its text. Returns all that was printed."""
    os.mkdir(folder)
    with open(f"{folder}/docket.json", "w") as file:
        holidays = {str(date): "Holiday" for date in HOLIDAYS}
        json.dump({"closed_weekdays": ["saturday", "sunday"], "holidays": holidays,
                   "rules": rules, "entries": entries, "notices": []}, file)

    terminal, child_end = pty.openpty()
    fcntl.ioctl(terminal, termios.TIOCSWINSZ, struct.pack("HHHH", 24, 80, 0, 0))
    modes = termios.tcgetattr(child_end)
    child = subprocess.Popen([os.environ["PROGRAM"], folder], stdin=child_end, stdout=child_end)
    try:
        for keys, text in [(b"", b"Today")] + script:
            began, output = time.monotonic(), bytearray()
            os.write(terminal, keys)
            while text not in output:
                assert select.select([terminal], [], [], 60)[0], f"{folder} didn't show {text}"
                output += os.read(terminal, 1 << 16)
            print(f"{folder}: {keys} took {time.monotonic() - began:.2f} s")

        os.write(terminal, b"q")
        output = bytearray()
        while True:
            has_ended = child.poll() is not None
            if select.select([terminal], [], [], 0.1)[0]:
                output += os.read(terminal, 1 << 16)
            elif has_ended:
                break
        assert child.returncode == 0
        assert termios.tcgetattr(child_end) == modes, "the terminal wasn't put back"
        return output.decode()
    finally:
        child.kill()


def check_bringing_forward(folder, rules, entries):
    printed = run(folder, rules, entries, [(b"d -10\r", b"EARLIER"), (b"\r" + END + b"w", b"Why")])
    was, now = all_dates(rules, entries, START), all_dates(rules, entries, START - 10 * DAY)
    expected = sorted((str(now[id]), id, str(was[id])) for id in now if now[id] != was[id])
    found = re.findall(r"(\S+)  Entry (\d+).*\n +was \w+ (\S+), so \d+ days? earlier", printed)
    assert [(new, int(id), old) for new, id, old in found] == expected, f"{folder}: wrong notice"


def rule(id, count, unit="working_days", way="later", roll="later"):
    return {"id": id, "name": f"Rule {id}", "count": count, "unit": unit, "way": way, "roll": roll}


def deadline(id, parent, rule_id):
    return {"id": id, "title": f"Entry {id}", "parent": parent, "rule": rule_id}


def main():
    choose = random.Random(1)
    ways = ["earlier", "later"]
    event = {"id": 0, "title": "Entry 0", "date": str(START)}
    rules = [rule(id, choose.randrange(31), choose.choice(["calendar_days", "working_days"]),
                  choose.choice(ways), choose.choice(ways)) for id in range(40)]
    wide = [deadline(id, choose.randrange(id), choose.randrange(40)) for id in range(1, 20_000)]
    for entry in wide[50::50]:
        entry["date"] = str(START + choose.randrange(300) * DAY)
    check_bringing_forward("wide", rules, [event] + wide)

    deep = [deadline(id, id - 1, 0) for id in range(1, 20_000)]
    check_bringing_forward("deep", [rule(0, 1)], [event] + deep)

    # The longest count that the calendar has room for, explained to its last day.
    run("long", [rule(0, 3_652_424, "calendar_days")],
        [{**event, "date": "0000-01-01"}, deadline(1, 0, 0)],
        [(END + b"w", b"Why"), (END, b"3652424")])


main()
