#!/usr/bin/env python3
"""Names a pipe or a device as a file. The editor has to say so, and go on taking keys."""
import fcntl
import json
import os
import pty
import select
import struct
import subprocess
import termios
from contextlib import contextmanager


@contextmanager
def editor_of(layout, schedule):
    terminal, its_end = pty.openpty()
    fcntl.ioctl(terminal, termios.TIOCSWINSZ, struct.pack("HHHH", 24, 80, 0, 0))
    command = [os.environ["PROGRAM"], layout, schedule]
    environment = {**os.environ, "TERM": "xterm-256color"}
    editor = subprocess.Popen(command, stdin=its_end, stdout=its_end, stderr=its_end, env=environment)

    def press(keys, expected):
        output = b""
        os.write(terminal, keys)
        while expected not in output:
            assert select.select([terminal], [], [], 20)[0], f"{command[1:]} didn't show {expected}"
            output += os.read(terminal, 1 << 16)

    try:
        press(b"", b"South")
        yield editor, press
    finally:
        editor.kill()


def export_to(schedule):
    with editor_of("tower.json", schedule) as (editor, press):
        press(b"te", b"Not exported")
        press(b"q", b"")
        assert editor.wait(20) == 0
    with open("tower.json") as file:
        assert len(json.load(file)["taps"]) == 1


def save_to_a_pipe():
    with editor_of("tower.json", "taps.csv") as (editor, press):
        os.replace("pipe", "tower.json")
        press(b"llt", b"NOT SAVED")
        press(b"q", b"printed above")
        assert editor.wait(20) == 1


os.mkfifo("pipe")
for name in ["/dev/stdout", "pipe"]:
    export_to(name)
save_to_a_pipe()
