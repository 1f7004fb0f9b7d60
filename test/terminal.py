#!/usr/bin/env python3
"""Ends the built program in each way that it can be ended, and checks that it puts the terminal
back, keeps the change that was on the screen, and prints its notice. Also checks its "today"."""
import contextlib
import datetime
import fcntl
import json
import os
import pty
import re
import select
import signal
import struct
import subprocess
import termios
import time

# The private modes that a terminal starts with: lines wrap, and the cursor is shown.
ON_AT_FIRST = {b"7", b"25"}
ALTERNATE_SCREEN = b"1049"


class Window:
    def __init__(self, folder, zone):
        self.terminal, self.child_end = pty.openpty()
        fcntl.ioctl(self.terminal, termios.TIOCSWINSZ, struct.pack("HHHH", 24, 80, 0, 0))
        self.first_modes = termios.tcgetattr(self.child_end)
        self.output = b""
        self.child = subprocess.Popen([os.environ["PROGRAM"], folder], stdin=self.child_end,
                                      stdout=self.child_end, env={**os.environ, "TZ": zone},
                                      preexec_fn=heed_signals)

    def press(self, keys, text):
        start = len(self.output)
        os.write(self.terminal, keys)
        while text not in self.output[start:]:
            assert select.select([self.terminal], [], [], 60)[0], f"it didn't show {text}"
            self.output += os.read(self.terminal, 1 << 16)

    def wait_for_exit(self):
        deadline = time.monotonic() + 60
        while time.monotonic() < deadline:
            has_ended = self.child.poll() is not None
            if select.select([self.terminal], [], [], 0.05)[0]:
                self.output += os.read(self.terminal, 1 << 16)
            elif has_ended:
                return self.child.returncode
        raise AssertionError("it didn't end")

    def is_raw(self):
        return termios.tcgetattr(self.child_end) != self.first_modes

    def changed_modes(self):
        """The private modes that its output has left different from how they began."""
        is_on = {}
        for modes, letter in re.findall(rb"\x1b\[\?([\d;]+)([hl])", self.output):
            is_on.update({mode: letter == b"h" for mode in modes.split(b";")})
        return {mode for mode, on in is_on.items() if on != (mode in ON_AT_FIRST)}


def heed_signals():
    """A test that's run in the background, or by nohup, would pass on signals that it ignores."""
    for kind in signal.SIGTERM, signal.SIGINT, signal.SIGHUP:
        signal.signal(kind, signal.SIG_DFL)


@contextlib.contextmanager
def opened(folder, zone="UTC"):
    window = Window(folder, zone)
    try:
        window.press(b"", b"no events yet")
        yield window
    finally:
        window.child.kill()
        window.child.wait()


def check_ending(name, end, status):
    with opened(name) as window:
        window.press(b"eHearing\t2027-06-03\r", b"Added")
        window.press(b"d -1\r", b"EARLIER")
        if name != "q":
            window.press(b"\reHalf typed", b"cancel")
        assert window.is_raw() and ALTERNATE_SCREEN in window.changed_modes()

        end(window)
        assert window.wait_for_exit() == status, f"{name}: it ended with {window.child.returncode}"
        assert not window.is_raw(), f"{name}: the keyboard wasn't put back"
        assert not window.changed_modes(), f"{name}: it left {window.changed_modes()} changed"
        printed = window.output.rpartition(b"\x1b[?1049l")[2]
        assert b"NEWLY EARLIER\r\n  Wed 2027-06-02  Hearing\r\n" in printed, f"{name}: no notice"

    with open(f"{name}/docket.json") as file:
        saved = json.load(file)
    assert [entry["date"] for entry in saved["entries"]] == ["2027-06-02"]
    assert len(saved["notices"]) == 1


def check_today(hours):
    zone = datetime.timezone(datetime.timedelta(hours=hours))
    began = datetime.datetime.now(zone)
    with opened(f"zone{hours}", f"LOCAL{-hours}") as window:
        shown = re.search(rb"Today is \w+ (\S{10})", window.output)[1].decode()
    assert shown in [f"{moment:%Y-%m-%d}" for moment in (began, datetime.datetime.now(zone))]


def main():
    check_ending("q", lambda window: os.write(window.terminal, b"q"), 0)
    check_ending("Ctrl-C", lambda window: os.write(window.terminal, b"\x03"), 130)
    for kind in signal.SIGTERM, signal.SIGINT, signal.SIGHUP:
        check_ending(kind.name, lambda window: window.child.send_signal(kind), -kind)

    # These are 26 hours apart, so at any time one of them differs from UTC in its date.
    check_today(14)
    check_today(-12)


main()
