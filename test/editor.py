"""Runs the built program on a terminal of its own, for the scripts beside this file."""
import contextlib
import fcntl
import os
import pty
import resource
import select
import signal
import struct
import subprocess
import tempfile
import termios
import time

STOP_SIGNALS = [signal.SIGTERM, signal.SIGHUP, signal.SIGINT, signal.SIGQUIT]


def allow_signals():
    """A program that's started in the background would ignore some, and SIGQUIT leaves a core."""
    for how in STOP_SIGNALS:
        signal.signal(how, signal.SIG_DFL)
    resource.setrlimit(resource.RLIMIT_CORE, (0, 0))


class Editor:
    """Edits tower.json. `limit` is how many seconds it has to answer any keys."""

    def __init__(self, schedule="taps.csv", rows=24, columns=80, limit=60):
        self.limit = limit
        self.terminal, its_end = pty.openpty()
        fcntl.ioctl(self.terminal, termios.TIOCSWINSZ, struct.pack("HHHH", rows, columns, 0, 0))
        self.process = subprocess.Popen(
            [os.environ["PROGRAM"], "tower.json", schedule],
            stdin=its_end,
            stdout=its_end,
            stderr=its_end,
            env={**os.environ, "TERM": "xterm-256color"},
            preexec_fn=allow_signals,
        )
        os.close(its_end)

    def __enter__(self):
        return self

    def __exit__(self, *_):
        self.process.kill()
        self.process.wait()
        os.close(self.terminal)

    def read(self, limit):
        """Returns what it draws next, which is empty once it has ended, or None if it draws nothing."""
        if not select.select([self.terminal], [], [], limit)[0]:
            return None
        try:
            return os.read(self.terminal, 1 << 16)
        except OSError:
            return b""

    def press(self, keys, expected, limit=None):
        """Types the keys, and waits until it draws `expected`."""
        started, output = time.monotonic(), b""
        os.write(self.terminal, keys)
        while expected not in output:
            more = self.read(limit or self.limit)
            assert more, f"it didn't show {expected}, but {output[-200:]}"
            output += more
        print(f"  {expected.decode()}: {time.monotonic() - started:.2f} s", flush=True)

    def wait_for_end(self):
        """Returns its exit code, or minus the signal that ended it, and the rest of its output."""
        output = b""
        while more := self.read(self.limit):
            output += more
        assert more is not None, f"it didn't end, but showed {output[-200:]}"
        return self.process.wait(self.limit), output

    def quit(self, exit_code=0):
        """Types q, and returns the rest of its output."""
        os.write(self.terminal, b"q")
        code, output = self.wait_for_end()
        assert code == exit_code, f"it exited with {code} after {output[-200:]}"
        return output


@contextlib.contextmanager
def check(title):
    """Runs one check in an empty folder, so that it can't depend on another's files."""
    print(title, flush=True)
    home = os.getcwd()
    with tempfile.TemporaryDirectory(dir=home) as folder:
        os.chdir(folder)
        try:
            yield
        finally:
            os.chdir(home)
