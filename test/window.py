"""The built program on a terminal of 80 by 24, for the scripts in this folder."""
import contextlib
import fcntl
import os
import pty
import select
import signal
import struct
import subprocess
import termios
import time

PATIENCE = 60  # seconds
LEAVE_ALTERNATE_SCREEN = b"\x1b[?1049l"


class Window:
    def __init__(self, folder, variables):
        self.folder = folder
        self.terminal, self.child_end = pty.openpty()
        fcntl.ioctl(self.terminal, termios.TIOCSWINSZ, struct.pack("HHHH", 24, 80, 0, 0))
        self.first_modes = termios.tcgetattr(self.child_end)
        self.output = bytearray()
        self.child = subprocess.Popen([os.environ["PROGRAM"], folder], stdin=self.child_end,
                                      stdout=self.child_end, env={**os.environ, **variables},
                                      preexec_fn=heed_signals)

    def read(self, seconds):
        """Adds to the output, and returns False if nothing came in that time."""
        if not select.select([self.terminal], [], [], seconds)[0]:
            return False
        self.output += os.read(self.terminal, 1 << 16)
        return True

    def press(self, keys, text=b""):
        """Types the keys, and waits until the text is drawn."""
        start = len(self.output)
        os.write(self.terminal, keys)
        while text not in self.output[start:]:
            assert self.read(PATIENCE), f"{self.folder} didn't show {text}"

    def wait_for_exit(self):
        deadline = time.monotonic() + PATIENCE
        while time.monotonic() < deadline:
            has_ended = self.child.poll() is not None
            if not self.read(0.05) and has_ended:
                return self.child.returncode
        raise AssertionError(f"{self.folder} didn't end")

    def is_raw(self):
        return termios.tcgetattr(self.child_end) != self.first_modes

    def printed(self):
        """What the program wrote once it had given the screen back."""
        return self.output.rpartition(LEAVE_ALTERNATE_SCREEN)[2].decode()


def heed_signals():
    """A test that's run in the background, or by nohup, would pass on signals that it ignores."""
    for kind in signal.SIGTERM, signal.SIGINT, signal.SIGHUP:
        signal.signal(kind, signal.SIG_DFL)


@contextlib.contextmanager
def opened(folder, **variables):
    """Starts the program with these extra environment variables, and kills it at the end."""
    window = Window(folder, variables)
    try:
        yield window
    finally:
        window.child.kill()
        window.child.wait()
