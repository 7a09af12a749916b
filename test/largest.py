#!/usr/bin/env python3
"""Opens the largest tower with 1,000 taps in the built program, edits it and checks the export."""
import collections
import csv
import fcntl
import json
import os
import pty
import random
import select
import struct
import subprocess
import termios
import time

SIDE = 10_000
FACES = ["south", "east", "north", "west"]
TAPS_PER_FACE = 250


def write_layout():
    rng = random.Random(1)
    places = range(10, SIDE - 10)
    spots = [
        {"face": face, "across": across, "up": rng.choice(places)}
        for face in FACES
        for across in rng.sample(places, TAPS_PER_FACE)
    ]
    layout = {
        "tower": {"width": SIDE, "depth": SIDE, "height": SIDE, "wall": 3, "clearance": 2},
        "limits": {"max_area": 200_000, "max_corner_area": 90_000, "corner_zone": 1000, "min_spacing": 50},
        "scanners": {"ports": 64},
        "ribs": [],
        "taps": [{"spot": spot, "channel": i + 1} for i, spot in enumerate(spots)],
    }
    with open("tower.json", "w") as file:
        json.dump(layout, file)


def press(terminal, keys, expected):
    started, output = time.monotonic(), b""
    os.write(terminal, keys)
    while expected not in output:
        assert select.select([terminal], [], [], 60)[0], f"it didn't show {expected}"
        output += os.read(terminal, 1 << 16)
    print(f"{expected.decode()}: {time.monotonic() - started:.2f} s")


def run_editor():
    terminal, its_end = pty.openpty()
    fcntl.ioctl(terminal, termios.TIOCSWINSZ, struct.pack("HHHH", 60, 200, 0, 0))
    command = [os.environ["PROGRAM"], "tower.json", "taps.csv"]
    environment = {**os.environ, "TERM": "xterm-256color"}
    editor = subprocess.Popen(command, stdin=its_end, stdout=its_end, env=environment)
    try:
        press(terminal, b"", b"1,000 taps")
        press(terminal, b"t", b"Placed")
        press(terminal, b"e", b"Exported")
        with open("taps.csv", "a") as file:
            file.write("Drilled 5 Jan, tap 2 leaks\n")
        press(terminal, b"e", b"1,002")
        press(terminal, b"y", b"Exported")
        os.write(terminal, b"q")
        assert editor.wait(60) == 0
    finally:
        editor.kill()


def check_export():
    with open("taps.csv") as file:
        lines = list(csv.DictReader(file))
    count = len(FACES) * TAPS_PER_FACE + 1
    assert len(lines) == len({(line["scanner"], line["port"]) for line in lines}) == count

    areas = collections.Counter()
    for line in lines:
        areas[line["face"]] += int(line["area_mm2"])
    assert areas == {face: SIDE * SIDE for face in FACES}, areas


write_layout()
run_editor()
check_export()
