#!/usr/bin/env python3
"""Sends a signal to an editor that has keys waiting. The work has to be saved or printed.

Keys take no time on a simulated machine, so only the built program can show this.
"""
import contextlib
import fcntl
import itertools
import json
import os
import pty
import resource
import select
import signal
import struct
import subprocess
import termios
import time

# These keys put 1,024 taps in a grid on a 10 m cube.
GRID = b"s10000\t10000\t10000\rg10\t10\rr" + b"]" * 11 + b"\rwC9990\t15\rwwwCa"

SIGNALS = [signal.SIGTERM, signal.SIGHUP, signal.SIGINT, signal.SIGQUIT]

# Keys that can be repeated forever: edits, undo, groups, forms, rows, exports and just looking.
BUSYWORK = [b"xu", b"uU", b"wwxu", b"s\r", b"kr\ru", b"e", b"nlh+-"]


def allow_signals():
    """A program that's started in the background would ignore some, and SIGQUIT leaves a core."""
    for how in SIGNALS:
        signal.signal(how, signal.SIG_DFL)
    resource.setrlimit(resource.RLIMIT_CORE, (0, 0))


class Editor:
    def __init__(self):
        self.terminal, its_end = pty.openpty()
        fcntl.ioctl(self.terminal, termios.TIOCSWINSZ, struct.pack("HHHH", 24, 80, 0, 0))
        command = [os.environ["PROGRAM"], "tower.json", "taps.csv"]
        environment = {**os.environ, "TERM": "xterm-256color"}
        self.process = subprocess.Popen(
            command, stdin=its_end, stdout=its_end, stderr=its_end, env=environment, preexec_fn=allow_signals
        )
        os.close(its_end)

    def read(self):
        assert select.select([self.terminal], [], [], 60)[0], "it has stopped drawing"
        try:
            return os.read(self.terminal, 1 << 16)
        except OSError:  # It has ended.
            return b""

    def press(self, keys, expected):
        os.write(self.terminal, keys)
        output = b""
        while expected not in output:
            more = self.read()
            assert more, f"it ended without showing {expected}"
            output += more

    def stop(self, keys, how):
        """Sends as many of the keys as the terminal holds, and then the signal. Returns what's printed."""
        os.set_blocking(self.terminal, False)
        os.write(self.terminal, keys)
        time.sleep(0.5)
        self.process.send_signal(how)
        output = b"".join(iter(self.read, b""))
        assert self.process.wait(60) == -how and b"grace period" not in output, output[-200:]
        after_screen = output.split(b"\x1b[?1049l")[-1]
        return [line[line.index(b"{"):] for line in after_screen.splitlines() if b"{" in line]


@contextlib.contextmanager
def open_editor(expected):
    editor = Editor()
    try:
        editor.press(b"", expected)
        yield editor
    finally:
        editor.process.kill()
        os.close(editor.terminal)


def read_layout():
    with open("tower.json", "rb") as file:
        return file.read()


def write_layout(contents):
    with open("tower.json", "wb") as file:
        file.write(contents)


def count_taps(contents):
    return len(json.loads(contents)["taps"])


def make_grid():
    with open_editor(b"South") as editor:
        editor.press(GRID, b"Copied 768")
        os.write(editor.terminal, b"q")
        assert editor.process.wait(60) == 0
    return read_layout()


def check_printed(grid):
    write_layout(grid)
    with open_editor(b"1,024 taps") as editor:
        write_layout(grid + b" ")
        editor.press(b"x", b"NOT SAVED")
        [printed] = editor.stop(b"xu" * 200, signal.SIGTERM)
    assert read_layout() == grid + b" " and count_taps(printed) in (1022, 1023)

    write_layout(printed)
    with open_editor(f"{count_taps(printed):,} taps".encode()):
        pass


def check_kept(grid, keys, can_save, how):
    """The work is a change to 99 ports, which the waiting keys leave alone."""
    opened = grid if can_save else grid + b" "
    write_layout(grid)
    with open_editor(b"1,024 taps") as editor:
        write_layout(opened)
        editor.press(b"s\x1b[A99\rx", b"Removed" if can_save else b"NOT SAVED")
        printed = editor.stop(keys * 100_000, how)

    assert len(printed) == (0 if can_save else 1) and (can_save or read_layout() == opened)
    assert json.loads(read_layout() if can_save else printed[0])["scanners"]["ports"] == 99


grid = make_grid()
check_printed(grid)
for (can_save, keys), how in zip(itertools.product([False, True], BUSYWORK), itertools.cycle(SIGNALS)):
    print(f"{how.name} behind {keys}, with saving {'on' if can_save else 'refused'}", flush=True)
    check_kept(grid, keys, can_save, how)
