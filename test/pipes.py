#!/usr/bin/env python3
"""Names a pipe or a device as a file. The editor has to say so, and go on taking keys."""
import json
import os

from editor import Editor, check

for schedule in ["/dev/stdout", "pipe"]:
    with check(f"an export to {schedule} is refused"):
        os.mkfifo("pipe")
        with Editor(schedule, limit=20) as editor:
            editor.press(b"", b"South")
            editor.press(b"te", b"Not exported")
            editor.quit()
        with open("tower.json") as file:
            assert len(json.load(file)["taps"]) == 1

with check("a save to a pipe is refused, and the layout is printed"):
    with Editor(limit=20) as editor:
        editor.press(b"", b"South")
        editor.press(b"t", b"Placed")
        editor.quit()
    with Editor(limit=20) as editor:
        editor.press(b"", b"South")
        os.mkfifo("pipe")
        os.replace("pipe", "tower.json")
        editor.press(b"llt", b"NOT SAVED")
        assert b"printed above" in editor.quit(exit_code=1)
