#!/usr/bin/env python3
"""Ends the built program in each way that it can be ended, and checks that it puts the terminal
back, keeps the change that was on the screen, and prints its notice. Also checks its "today"."""
import datetime
import json
import re
import signal

from window import opened

# The private modes that a terminal starts with: lines wrap, and the cursor is shown.
ON_AT_FIRST = {b"7", b"25"}
ALTERNATE_SCREEN = b"1049"


def changed_modes(window):
    """The private modes that its output has left different from how they began."""
    is_on = {}
    for modes, letter in re.findall(rb"\x1b\[\?([\d;]+)([hl])", bytes(window.output)):
        is_on.update({mode: letter == b"h" for mode in modes.split(b";")})
    return {mode for mode, on in is_on.items() if on != (mode in ON_AT_FIRST)}


def check_ending(name, end, status):
    with opened(name, TZ="UTC") as window:
        window.press(b"", b"no events yet")
        window.press(b"eHearing\t2027-06-03\r", b"Added")
        window.press(b"d -1\r", b"EARLIER")
        if name != "q":
            window.press(b"\reHalf typed", b"cancel")
        assert window.is_raw() and ALTERNATE_SCREEN in changed_modes(window)

        end(window)
        assert window.wait_for_exit() == status, f"{name}: it ended with {window.child.returncode}"
        assert not window.is_raw(), f"{name}: the keyboard wasn't put back"
        assert not changed_modes(window), f"{name}: it left {changed_modes(window)} changed"
        printed = window.printed()
        assert "NEWLY EARLIER\r\n  Wed 2027-06-02  Hearing\r\n" in printed, f"{name}: no notice"

    with open(f"{name}/docket.json") as file:
        saved = json.load(file)
    assert [entry["date"] for entry in saved["entries"]] == ["2027-06-02"]
    assert len(saved["notices"]) == 1


def check_today(hours):
    zone = datetime.timezone(datetime.timedelta(hours=hours))
    began = datetime.datetime.now(zone)
    with opened(f"zone{hours}", TZ=f"LOCAL{-hours}") as window:
        window.press(b"", b"no events yet")
        shown = re.search(rb"Today is \w+ (\S{10})", window.output)[1].decode()
    assert shown in [f"{moment:%Y-%m-%d}" for moment in (began, datetime.datetime.now(zone))]


def main():
    check_ending("q", lambda window: window.press(b"q"), 0)
    check_ending("Ctrl-C", lambda window: window.press(b"\x03"), 130)
    for kind in signal.SIGTERM, signal.SIGINT, signal.SIGHUP:
        check_ending(kind.name, lambda window: window.child.send_signal(kind), -kind)

    # These are 26 hours apart, so at any time one of them differs from UTC in its date.
    check_today(14)
    check_today(-12)


main()
