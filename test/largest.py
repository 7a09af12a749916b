#!/usr/bin/env python3
"""Opens the largest tower with 1,000 taps in the built program, edits it and checks the export.

Then it does the same with the largest copy, and gives a face of that its channels. Last,
it checks that 1,000 taps are quick, in one long level and however else they're arranged.
"""
import collections
import contextlib
import csv
import fcntl
import json
import math
import os
import pty
import random
import select
import struct
import subprocess
import termios
import time

SIDE = 10_000
FACES = ["south", "east", "north", "west"]
TAPS_PER_FACE = 250
A_FEW_SECONDS = 5


def scattered_spots():
    rng = random.Random(1)
    places = range(10, SIDE - 10)
    return [
        {"face": face, "across": across, "up": rng.choice(places)}
        for face in FACES
        for across in rng.sample(places, TAPS_PER_FACE)
    ]


def arrangements():
    """Ways to put 1,000 taps on one face. In most, every row or column of cells crosses every patch."""
    rng = random.Random(2)
    yield "a column", lambda i: (5000, 10 + 9 * i)
    yield "a level with no gaps", lambda i: (4500 + i, 5000)
    yield "a diagonal", lambda i: (10 + 9 * i, 10 + 9 * i)
    yield "a slight slope", lambda i: (10 + 9 * i, 5000 - i // 10)
    yield "a zigzag", lambda i: (10 + 9 * i, 20 + i % 2)
    yield "two levels", lambda i: (10 + 19 * (i // 2), 20 + 9960 * (i % 2))
    yield "a ring", lambda i: (5000 + round(4900 * math.cos(i / 159.2)), 5000 + round(4900 * math.sin(i / 159.2)))
    yield "a clump", lambda i: (5 + i % 32, 5 + i // 32)
    yield "a random band", lambda i: (10 + 9 * i, rng.randrange(20, 40))
    yield "a random scatter", lambda i: (10 + 9 * i, rng.randrange(20, 9980))


def write_layout(spots, corner_zone=1000, min_spacing=50):
    layout = {
        "tower": {"width": SIDE, "depth": SIDE, "height": SIDE, "wall": 3, "clearance": 2},
        "limits": {"max_area": 200_000, "max_corner_area": 90_000, "corner_zone": corner_zone, "min_spacing": min_spacing},
        "scanners": {"ports": 64},
        "ribs": [],
        "taps": [{"spot": spot, "channel": i + 1} for i, spot in enumerate(spots)],
    }
    with open("tower.json", "w") as file:
        json.dump(layout, file)


def press(terminal, keys, expected, limit=60):
    started, output = time.monotonic(), b""
    os.write(terminal, keys)
    while expected not in output:
        assert select.select([terminal], [], [], limit)[0], f"it didn't show {expected} in {limit} s"
        output += os.read(terminal, 1 << 16)
    print(f"{expected.decode()}: {time.monotonic() - started:.2f} s")


@contextlib.contextmanager
def editor_terminal():
    terminal, its_end = pty.openpty()
    fcntl.ioctl(terminal, termios.TIOCSWINSZ, struct.pack("HHHH", 60, 200, 0, 0))
    command = [os.environ["PROGRAM"], "tower.json", "taps.csv"]
    environment = {**os.environ, "TERM": "xterm-256color"}
    editor = subprocess.Popen(command, stdin=its_end, stdout=its_end, env=environment)
    try:
        yield terminal
        os.write(terminal, b"q")
        assert editor.wait(60) == 0
    finally:
        editor.kill()


def place_a_tap():
    with editor_terminal() as terminal:
        press(terminal, b"", b"1,000 taps")
        press(terminal, b"t", b"Placed")
        press(terminal, b"e", b"Exported")
        with open("taps.csv", "a") as file:
            file.write("Drilled 5 Jan, tap 2 leaks\n")
        press(terminal, b"e", b"1,002")
        press(terminal, b"y", b"Exported")


def copy_a_level():
    with editor_terminal() as terminal:
        press(terminal, b"", b"20 taps")
        press(terminal, b"wC9920\t100", b"Copies")
        press(terminal, b"\r", b"Copied")
        press(terminal, b"wm", b"Above")
        press(terminal, b"25\r", b"Moved")
        press(terminal, b"w", b"next")
        press(terminal, b"x", b"Removed")
        press(terminal, b"ue", b"Exported")


def connect_a_face():
    with editor_terminal() as terminal:
        press(terminal, b"", b"2,020 taps")
        press(terminal, b"wwwc", b"First")
        press(terminal, b"2049\r", b"Connected")
        press(terminal, b"e", b"Exported")


def make_a_long_level():
    with editor_terminal() as terminal:
        press(terminal, b"", b"South")
        press(terminal, b"s10000\t10000\t10000\rg10\t20\rtwwC9001\t999", b"Copies")
        press(terminal, b"\r", b"1,000 taps", A_FEW_SECONDS)


def edit_quickly():
    with editor_terminal() as terminal:
        press(terminal, b"", b"1,000 taps", A_FEW_SECONDS)
        press(terminal, b"x", b"999 taps", A_FEW_SECONDS)
        press(terminal, b"u", b"1,000 taps", A_FEW_SECONDS)
        press(terminal, b"e", b"Exported", A_FEW_SECONDS)


def widen_the_corner_zone():
    with editor_terminal() as terminal:
        press(terminal, b"", b"1,000 taps", A_FEW_SECONDS)
        press(terminal, b"s" + b"\t" * 7 + b"10000\r", b"Changed", A_FEW_SECONDS)


def check_long_level():
    assert [int(line["area_mm2"]) for line in read_export()] == [150_000] + [90_000] * 998 + [10_030_000]
    os.remove("taps.csv")


def read_export():
    with open("taps.csv") as file:
        return list(csv.DictReader(file))


def check_channels(before):
    south = [line for line in before if line["face"] == "south"]
    renamed = {line["channel"]: str(2049 + i) for i, line in enumerate(south)}
    for was, line in zip(before, read_export(), strict=True):
        channel = renamed.get(was["channel"], was["channel"])
        scanner, port = divmod(int(channel) - 1, 64)
        assert line == {
            **was,
            "channel": channel,
            "scanner": str(scanner + 1),
            "port": str(port + 1),
            "too_close_to": renamed.get(was["too_close_to"], was["too_close_to"]),
        }


def check_export(count):
    lines = read_export()
    assert len(lines) == len({(line["scanner"], line["port"]) for line in lines}) == count

    areas = collections.Counter()
    for line in lines:
        areas[line["face"]] += int(line["area_mm2"])
    assert areas == {face: SIDE * SIDE for face in FACES}, areas


write_layout(scattered_spots())
place_a_tap()
check_export(len(FACES) * TAPS_PER_FACE + 1)

os.remove("taps.csv")
write_layout([{"face": face, "across": 10 + 2495 * i, "up": 20} for face in FACES for i in range(5)])
copy_a_level()
check_export(2020)

copied = read_export()
connect_a_face()
check_export(2020)
check_channels(copied)

os.remove("tower.json")
os.remove("taps.csv")
make_a_long_level()
edit_quickly()
check_long_level()
widen_the_corner_zone()
edit_quickly()
check_long_level()

# The widest zone and spacing take the most work.
for name, place in arrangements():
    print(name)
    write_layout([{"face": "south", "across": x, "up": y} for x, y in map(place, range(1000))], SIDE, SIDE)
    edit_quickly()
    assert sum(int(line["area_mm2"]) for line in read_export()) == SIDE * SIDE
    os.remove("taps.csv")
