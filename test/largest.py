#!/usr/bin/env python3
"""Edits the largest tower, with 1,000 taps or more, and checks the exports and the speed."""
import collections
import contextlib
import csv
import json
import math
import os
import random

from editor import Editor, check

SIDE = 10_000
FACES = ["south", "east", "north", "west"]
TAPS_PER_FACE = 250
A_FEW_SECONDS = 5


def scattered_spots():
    rng = random.Random(1)
    places = range(10, SIDE - 10)
    return [
        {"face": face, "across": across, "up": rng.choice(places)}
        for face in FACES
        for across in rng.sample(places, TAPS_PER_FACE)
    ]


def arrangements():
    """Ways to put 1,000 taps on one face. In most, every row or column of cells crosses every patch."""
    rng = random.Random(2)
    yield "a column", lambda i: (5000, 10 + 9 * i)
    yield "a level with no gaps", lambda i: (4500 + i, 5000)
    yield "a diagonal", lambda i: (10 + 9 * i, 10 + 9 * i)
    yield "a slight slope", lambda i: (10 + 9 * i, 5000 - i // 10)
    yield "a zigzag", lambda i: (10 + 9 * i, 20 + i % 2)
    yield "two levels", lambda i: (10 + 19 * (i // 2), 20 + 9960 * (i % 2))
    yield "a ring", lambda i: (5000 + round(4900 * math.cos(i / 159.2)), 5000 + round(4900 * math.sin(i / 159.2)))
    yield "a clump", lambda i: (5 + i % 32, 5 + i // 32)
    yield "a random band", lambda i: (10 + 9 * i, rng.randrange(20, 40))
    yield "a random scatter", lambda i: (10 + 9 * i, rng.randrange(20, 9980))


def write_layout(spots, corner_zone=1000, min_spacing=50):
    layout = {
        "tower": {"width": SIDE, "depth": SIDE, "height": SIDE, "wall": 3, "clearance": 2},
        "limits": {"max_area": 200_000, "max_corner_area": 90_000, "corner_zone": corner_zone, "min_spacing": min_spacing},
        "scanners": {"ports": 64},
        "ribs": [],
        "taps": [{"spot": spot, "channel": i + 1} for i, spot in enumerate(spots)],
    }
    with open("tower.json", "w") as file:
        json.dump(layout, file)


@contextlib.contextmanager
def editing(expected, limit=None):
    """Opens a large window, waits until it shows `expected`, and quits at the end."""
    with Editor(rows=60, columns=200) as editor:
        editor.press(b"", expected, limit)
        yield editor
        editor.quit()


def read_export():
    with open("taps.csv") as file:
        return list(csv.DictReader(file))


def expect_covered(lines, count):
    """There's a line and a port for each tap, and each face's areas add up."""
    assert len(lines) == len({(line["scanner"], line["port"]) for line in lines}) == count

    areas = collections.Counter()
    for line in lines:
        areas[line["face"]] += int(line["area_mm2"])
    assert areas == {face: SIDE * SIDE for face in FACES}, areas


def expect_south_connected(before, after, first):
    """The south face's channels run from `first`, and nothing else has changed."""
    south = [line for line in before if line["face"] == "south"]
    renamed = {line["channel"]: str(first + i) for i, line in enumerate(south)}
    for was, line in zip(before, after, strict=True):
        channel = renamed.get(was["channel"], was["channel"])
        scanner, port = divmod(int(channel) - 1, 64)
        assert line == {
            **was,
            "channel": channel,
            "scanner": str(scanner + 1),
            "port": str(port + 1),
            "too_close_to": renamed.get(was["too_close_to"], was["too_close_to"]),
        }


def areas_after_quick_edits():
    """Opens 1,000 taps, removes one, undoes that and exports. Leaves no schedule behind."""
    with editing(b"1,000 taps", A_FEW_SECONDS) as editor:
        editor.press(b"x", b"999 taps", A_FEW_SECONDS)
        editor.press(b"u", b"1,000 taps", A_FEW_SECONDS)
        editor.press(b"e", b"Exported", A_FEW_SECONDS)
    areas = [int(line["area_mm2"]) for line in read_export()]
    os.remove("taps.csv")
    return areas


with check("a tap is added to 1,000 scattered ones, and exported over a note"):
    write_layout(scattered_spots())
    with editing(b"1,000 taps") as editor:
        editor.press(b"t", b"Placed")
        editor.press(b"e", b"Exported")
        with open("taps.csv", "a") as file:
            file.write("Drilled 5 Jan, tap 2 leaks\n")
        editor.press(b"e", b"1,002")
        editor.press(b"y", b"Exported")
    expect_covered(read_export(), len(FACES) * TAPS_PER_FACE + 1)

with check("the largest copy is made, and the next run gives a face of it new channels"):
    write_layout([{"face": face, "across": 10 + 2495 * i, "up": 20} for face in FACES for i in range(5)])
    with editing(b"20 taps") as editor:
        editor.press(b"wC9920\t100", b"Copies")
        editor.press(b"\r", b"Copied")
        editor.press(b"wm", b"Above")
        editor.press(b"25\r", b"Moved")
        editor.press(b"w", b"next")
        editor.press(b"x", b"Removed")
        editor.press(b"ue", b"Exported")
    copied = read_export()
    expect_covered(copied, 2020)

    with editing(b"2,020 taps") as editor:
        editor.press(b"wwwc", b"First")
        editor.press(b"2049\r", b"Connected")
        editor.press(b"e", b"Exported")
    connected = read_export()
    expect_covered(connected, 2020)
    expect_south_connected(copied, connected, 2049)

with check("1,000 taps in one long level are quick, with the usual corner zone and the widest"):
    level_areas = [150_000] + [90_000] * 998 + [10_030_000]
    with editing(b"South") as editor:
        editor.press(b"s10000\t10000\t10000\rg10\t20\rtwwC9001\t999", b"Copies")
        editor.press(b"\r", b"1,000 taps", A_FEW_SECONDS)
    assert areas_after_quick_edits() == level_areas

    with editing(b"1,000 taps", A_FEW_SECONDS) as editor:
        editor.press(b"s" + b"\t" * 7 + b"10000\r", b"Changed", A_FEW_SECONDS)
    assert areas_after_quick_edits() == level_areas

for name, place in arrangements():
    with check(f"1,000 taps in {name} are quick"):
        spots = [{"face": "south", "across": x, "up": y} for x, y in map(place, range(1000))]
        write_layout(spots, corner_zone=SIDE, min_spacing=SIDE)  # These take the most work.
        assert sum(areas_after_quick_edits()) == SIDE * SIDE
