#!/usr/bin/env python3
"""Sends a signal to an editor that has keys waiting. The work has to be saved or printed.

Keys take no time on a simulated machine, so only the built program can show this.
"""
import itertools
import json
import os
import signal
import time

from editor import STOP_SIGNALS, Editor, check

# These keys put 1,024 taps in a grid on a 10 m cube.
GRID = b"s10000\t10000\t10000\rg10\t10\rr" + b"]" * 11 + b"\rwC9990\t15\rwwwCa"

# Keys that can be repeated forever: edits, undo, groups, forms, rows, exports and just looking.
BUSYWORK = [b"xu", b"uU", b"wwxu", b"s\r", b"kr\ru", b"e", b"nlh+-"]


def stop(editor, keys, how):
    """Sends as many of the keys as the terminal holds, and then the signal. Returns what's printed."""
    os.set_blocking(editor.terminal, False)
    os.write(editor.terminal, keys)
    time.sleep(0.5)
    editor.process.send_signal(how)
    code, output = editor.wait_for_end()
    assert code == -how and b"grace period" not in output, output[-200:]
    after_screen = output.split(b"\x1b[?1049l")[-1]
    return [line[line.index(b"{"):] for line in after_screen.splitlines() if b"{" in line]


def read_layout():
    with open("tower.json", "rb") as file:
        return file.read()


def write_layout(contents):
    with open("tower.json", "wb") as file:
        file.write(contents)


def count_taps(contents):
    return len(json.loads(contents)["taps"])


def make_grid():
    with Editor() as editor:
        editor.press(b"", b"South")
        editor.press(GRID, b"Copied 768")
        editor.quit()
    return read_layout()


def check_printed(grid):
    write_layout(grid)
    with Editor() as editor:
        editor.press(b"", b"1,024 taps")
        write_layout(grid + b" ")
        editor.press(b"x", b"NOT SAVED")
        [printed] = stop(editor, b"xu" * 200, signal.SIGTERM)
    assert read_layout() == grid + b" " and count_taps(printed) in (1022, 1023)

    write_layout(printed)
    with Editor() as editor:
        editor.press(b"", f"{count_taps(printed):,} taps".encode())


def check_kept(grid, keys, can_save, how):
    """The work is a change to 99 ports, which the waiting keys leave alone."""
    opened = grid if can_save else grid + b" "
    write_layout(grid)
    with Editor() as editor:
        editor.press(b"", b"1,024 taps")
        write_layout(opened)
        editor.press(b"s\x1b[A99\rx", b"Removed" if can_save else b"NOT SAVED")
        printed = stop(editor, keys * 100_000, how)

    assert len(printed) == (0 if can_save else 1) and (can_save or read_layout() == opened)
    assert json.loads(read_layout() if can_save else printed[0])["scanners"]["ports"] == 99


with check("the keys make the grid that the other checks are given"):
    grid = make_grid()

with check("work that can't be saved is printed, and opens again"):
    check_printed(grid)

for (can_save, keys), how in zip(itertools.product([False, True], BUSYWORK), itertools.cycle(STOP_SIGNALS)):
    with check(f"{how.name} behind {keys}, with saving {'on' if can_save else 'refused'}"):
        check_kept(grid, keys, can_save, how)
