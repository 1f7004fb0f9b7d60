#!/usr/bin/env python3
"""Types into the built program with large dockets, and checks the notices and Due lists that it
prints against dates worked out by Python's own calendar."""
import datetime
import glob
import itertools
import json
import os
import random
import re
import time

from window import opened

DAY = datetime.timedelta(days=1)
START = datetime.date(2027, 3, 1)
HOLIDAYS = {datetime.date(year, month, 1) for year in range(2020, 2200) for month in (1, 5, 9)}
END = b"\x1b[F"
WEEKEND = {5, 6}
HEADINGS = ["NEWLY EARLIER", "NOW ON A CLOSED DAY", "NEWLY DATED", "ADDED", "NOW UNDATED",
            "NOW LATER", "REMOVED", "HELD BY ORDER", "ALREADY DONE"]
MARGIN = " " * 18


def is_open(date, closed):
    return date.weekday() not in closed and date not in HOLIDAYS


def due(rule, date, closed):
    step = {"later": DAY, "earlier": -DAY}
    left = rule["count"]
    while left:
        date += step[rule["way"]]
        left -= rule["unit"] == "calendar_days" or is_open(date, closed)
    while not is_open(date, closed):
        date += step[rule["roll"]]
    return date


def trigger_date(parent, dates):
    if parent.get("done", {}).get("dependents_count_from") == "day_done":
        return datetime.date.fromisoformat(parent["done"]["on"])
    return dates[parent["id"]]


def version(rules, entries, start, closed=WEEKEND):
    """Returns each entry's date, and the closed days of the week."""
    dates = {0: start}
    for entry in entries[1:]:
        if "date" in entry:
            dates[entry["id"]] = datetime.date.fromisoformat(entry["date"])
        else:
            trigger = trigger_date(entries[entry["parent"]], dates)
            dates[entry["id"]] = trigger and due(rules[entry["rule"]], trigger, closed)
    return dates, closed


def show(date):
    return f"{date:%a %Y-%m-%d}" if date else "UNDATED"


def name(id):
    return f"Entry {id} (Entry 0)" if id else "Entry 0"


def effect(entry, parent, before, after):
    """Returns an entry's heading and the line below its name, or None if it isn't listed."""
    id, (was, closed_before), (now, closed_after) = entry["id"], before, after
    if id not in was:
        return "ADDED", "is back on the docket"
    old = f"was {show(was[id])}"
    if id not in now:
        return "REMOVED", old
    if was[id] == now[id]:
        day = "date" in entry and now[id]
        if day and is_open(day, closed_before) and not is_open(day, closed_after):
            return "NOW ON A CLOSED DAY", "stays put"
        is_held = day and parent and trigger_date(parent, was) != trigger_date(parent, now)
        return ("HELD BY ORDER", "stays put") if is_held else None
    if not (was[id] and now[id]):
        return ("NEWLY DATED" if now[id] else "NOW UNDATED"), old
    days = abs((now[id] - was[id]).days)
    span = f"{old}, so {days:,} day{'s' * (days != 1)}"
    if now[id] < was[id]:
        return "NEWLY EARLIER", f"{span} earlier"
    return "NOW LATER", f"{span} later"


def expected_notice(entries, before, after, entered):
    """Returns a notice's lines, apart from its title, its cause, its warnings and blank ones."""
    (was, _), (now, _) = before, after
    sections = {heading: [] for heading in HEADINGS}
    for id in sorted(entered, key=lambda id: (not now.get(id), now.get(id) or was.get(id))):
        entry = entries[id]
        if listed := effect(entry, entries[entry["parent"]] if id else None, before, after):
            is_set_aside = "done" in entry and id in was and id in now
            sections["ALREADY DONE" if is_set_aside else listed[0]] += [
                f"  {show(now[id]) if id in now else '':16}{name(id)}", MARGIN + listed[1]]
    return [line for heading, lines in sections.items() if lines for line in [heading] + lines]


def check_notices(folder, printed, entries, versions, entered=None):
    """Checks that there's a notice for each step from one version of the dates to the next. Ties
    are in the order `entered`, or else by id."""
    notices = re.split(r"Change notice \d+, .*\n.*\n", printed)[1:]
    assert len(notices) == len(versions) - 1, f"{folder}: {len(notices)} notices"
    for number, (text, was, now) in enumerate(zip(notices, versions, versions[1:]), 1):
        found = [line for line in text.splitlines() if line and not line.startswith(f"{MARGIN}! ")]
        lines = expected_notice(entries, was, now, entered or range(len(entries)))
        for line, expected in itertools.zip_longest(found, lines):
            assert line == expected, f"{folder}: notice {number} has {line!r} for {expected!r}"


def run(folder, rules, entries, script):
    """Types each of the script's keys and waits for its text. Returns what quitting prints."""
    os.mkdir(folder)
    with open(f"{folder}/docket.json", "w") as file:
        holidays = {str(date): "Holiday" for date in HOLIDAYS}
        json.dump({"closed_weekdays": ["saturday", "sunday"], "holidays": holidays,
                   "rules": rules, "entries": entries, "notices": []}, file)

    with opened(folder) as window:
        for keys, text in [(b"", b"Today")] + script:
            began = time.monotonic()
            window.press(keys, text)
            if text:
                print(f"{folder}: {keys} took {time.monotonic() - began:.2f} s")

        window.press(b"q")
        assert window.wait_for_exit() == 0
        assert not window.is_raw(), "the terminal wasn't put back"
        return window.printed()


def check_bringing_forward(folder, rules, entries):
    printed = run(folder, rules, entries, [(b"d -10\r", b"EARLIER"), (b"\r" + END + b"w", b"Why")])
    was, now = version(rules, entries, START), version(rules, entries, START - 10 * DAY)
    check_notices(folder, printed, entries, [was, now])


def check_every_section(folder, rules, entries):
    """Postpones the event, undates it, removes it, and closes Mondays, with an undo after each."""
    changes = [(b"d +9\r", version(rules, entries, START + 9 * DAY)),
               (b"d\x15\r", version(rules, entries, None)),
               (b"xy", ({}, WEEKEND)),
               (b"3\t ", version(rules, entries, START, WEEKEND | {0}))]
    original = version(rules, entries, START)
    printed = run(folder, rules, entries, [(keys + b"\ru\r", b"") for keys, _ in changes])
    versions = [original] + [dates for _, changed in changes for dates in (changed, original)]
    check_notices(folder, printed, entries, versions)
    assert all(heading in printed for heading in HEADINGS)


def outline_of(entries):
    children, outline, waiting = {}, [], [0]
    for entry in entries[1:]:
        children.setdefault(entry["parent"], []).append(entry["id"])
    while waiting:
        outline.append(waiting.pop())
        waiting += reversed(children.get(outline[-1], []))
    return outline


def check_due_list(folder, rules, entries):
    """Marks the first row of the Due page done, goes to its end, and prints it."""
    run(folder, rules, entries, [(b"5", b"file"), (b"f\r", b"Marked"), (END + b"w", b"Why"),
                                 (b"\rp", b"Printed")])
    [path] = glob.glob(f"{folder}/due-*.txt")
    today = datetime.date.fromisoformat(path[-14:-4])
    dates, _ = version(rules, entries, datetime.date.fromisoformat(entries[0]["date"]))

    pending = [id for id in outline_of(entries)
               if "done" not in entries[id] and (id or dates[id] >= today)]
    expected, section = [], None
    for id in sorted(pending, key=dates.get)[1:]:
        days = (dates[id] - today).days
        heading = ("OVERDUE" if days < 0 else "TODAY" if days == 0
                   else "NEXT 14 DAYS" if days <= 14 else "LATER")
        expected += [heading] * (heading != section) + [f"  {show(dates[id]):18}{name(id)}"]
        section = heading

    with open(path) as file:
        found = [line.replace(" ! ", "   ") for line in file.read().splitlines()[1:]
                 if line and not line.startswith(MARGIN)]
    for line, wanted in itertools.zip_longest(found, expected):
        assert line == wanted, f"{folder}: the Due list has {line!r} for {wanted!r}"


def check_copy(folder, rules, entries):
    """Copies the event, and checks what's saved. The notice of undating it gives the new dates."""
    start = START + 40 * DAY
    printed = run(folder, rules, entries, [(f"cEntry 0\t{start}\r".encode(), b"Copied"),
                                           (b"d\x15\r", b"NOW UNDATED")])
    with open(f"{folder}/docket.json") as file:
        saved = json.load(file)["entries"]
    assert saved[:len(entries)] == entries, f"{folder}: the original has changed"

    copies = [{key: value for key, value in entry.items()
               if key != "done" and (key != "date" or "rule" not in entry)} for entry in entries]
    outline, added = outline_of(entries), saved[len(entries):]
    original_of = {row["id"]: id for row, id in zip(added, outline)}
    assert len(added) == len(original_of) == len(entries)
    for row, id in zip(added[1:], outline[1:]):
        assert {**row, "id": id, "parent": original_of[row["parent"]]} == copies[id], row

    versions = [version(rules, copies, start), version(rules, copies, None)]
    check_notices(folder, printed, copies, versions, outline)


def check_new_ids(folder, rules, entries):
    """Copies the event, undoes that, and then adds a copy and an order, which need other ids."""
    copy = (f"\x1b[HcCopy\t{START}\r".encode(), b"Copied")
    run(folder, rules, entries, [copy, (b"u", b"REMOVED"), (b"\r", b"Counted"), copy,
                                 (b"aOrder\t2027-02-19\r", b"Added")])
    with open(f"{folder}/docket.json") as file:
        added = json.load(file)["entries"][len(entries):]
    assert len(added) == len(entries) + 1 and min(row["id"] for row in added) > 2 * len(entries)
    assert added[-1]["date"] == "2027-02-19" and "rule" not in added[-1]


def rule(id, count, unit="working_days", way="later", roll="later"):
    return {"id": id, "name": f"Rule {id}", "count": count, "unit": unit, "way": way, "roll": roll}


def deadline(id, parent, rule_id):
    return {"id": id, "title": f"Entry {id}", "parent": parent, "rule": rule_id}


def main():
    choose = random.Random(1)
    ways = ["earlier", "later"]
    event = {"id": 0, "title": "Entry 0", "date": str(START)}
    rules = [rule(id, choose.randrange(31), choose.choice(["calendar_days", "working_days"]),
                  choose.choice(ways), choose.choice(ways)) for id in range(40)]
    wide = [deadline(id, choose.randrange(id), choose.randrange(40)) for id in range(1, 20_000)]
    for entry in wide[50::50]:
        entry["date"] = str(START + choose.randrange(300) * DAY)
    check_bringing_forward("wide", rules, [event] + wide)

    for entry in wide[7::7]:
        entry["done"] = {"on": str(START + choose.randrange(-30, 30) * DAY),
                         "dependents_count_from": choose.choice(["due_date", "day_done"])}
    check_every_section("sections", rules, [event] + wide)
    recent = {**event, "date": str(datetime.date.today() - 5 * DAY)}
    check_due_list("due", rules, [recent] + wide)

    for entry in wide[100::100]:
        del entry["rule"]
    check_copy("copy", rules, [event] + wide)
    check_new_ids("ids", rules, [event] + wide)

    deep = [deadline(id, id - 1, 0) for id in range(1, 20_000)]
    check_bringing_forward("deep", [rule(0, 1)], [event] + deep)
    check_due_list("deep-due", [rule(0, 1)], [recent] + deep)
    check_copy("deep-copy", [rule(0, 1)], [event] + deep)

    # The longest count that the calendar has room for, explained to its last day.
    run("long", [rule(0, 3_652_424, "calendar_days")],
        [{**event, "date": "0000-01-01"}, deadline(1, 0, 0)],
        [(END + b"w", b"Why"), (END, b"3652424")])


main()
