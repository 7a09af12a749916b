// Opening a layout that's damaged, or was edited by hand.
import server/scenarios { read_file, run_command, start_command, write_file }
import ../main { arguments, export_two_taps, exported_column, finish, on_machine, press, start }

test "a hand-edited file's taps are put in order and its repeated rib counts once" with scenarios {
  by_hand = """
    \{"tower": \{"width": 100, "depth": 70, "height": 400, "wall": 3, "clearance": 2},
     "limits": \{"max_area": 1200, "max_corner_area": 600, "corner_zone": 10, "min_spacing": 8},
     "scanners": \{"ports": 64},
     "ribs": [\{"course": "floor", "center": 200, "thickness": 3},
              \{"course": "floor", "center": 200, "thickness": 3}],
     "taps": [\{"spot": \{"face": "east", "across": 20, "up": 100}, "channel": 7},
              \{"spot": \{"face": "south", "across": 50, "up": 100}, "channel": 3},
              \{"spot": \{"face": "south", "across": 50, "up": 300}, "channel": 9}]}
    """
  on_machine(() => {
    write_file("tower.json", by_hand)
    expect finish(start(), "eq") == 0 and read_file("tower.json") == by_hand
    expect exported_column(0) == ["9", "3", "7"]
    expect exported_column(9) == ["20000", "20000", "28000"]

    editor = start()
    press(editor, "g50\t200\rX", "Removed the floor rib at 200 up.")
    press(editor, "X", "There's no rib under the cursor.")
  })
}

test "a file that breaks a rule is refused, and left alone" with scenarios {
  (from, to, reason) = each(
    (`"channel": 2`, `"channel": 1`, "channel 1 is in use"),
    (`"across": 28`, `"across": 5`, "tap 1 is already there"),
    (`"center": 200`, `"center": 10`, "would hit the floor rib"),
    (`"center": 200`, `"center": 401`, "the floor rib at 401 up would be outside the tower"),
    (`"clearance": 2`, `"clearance": 3`, "for tap 1, the hole would be too near the edge"),
    (`"width": 100`, `"width": 0`, "tower.width"),
    (`"width": 100`, `"width": 9`, "no room for a tap"),
    ("}", "", "can't open the layout"),
    (`"width"`, `"widht"`, "widht"),
  )
  on_machine(() => {
    expect finish(start(), "f200\rr\rq") == 0
    damaged = (read_file("tower.json") else panic("it was saved")).replace(from, to)
    write_file("tower.json", damaged)
    outcome = run_command(arguments)
    expect outcome.exit_code == 1 and outcome.stderr.contains(reason)
    expect read_file("tower.json") == damaged
  })
}

test "a layout that leaves out a setting is refused by its name, and no file changes"
    with scenarios {
  (name, value) = each(
    ("width", 114),
    ("depth", 76),
    ("height", 457),
    ("wall", 3),
    ("clearance", 2),
    ("max_area", 1200),
    ("max_corner_area", 600),
    ("corner_zone", 10),
    ("min_spacing", 8),
    ("ports", 64),
  )
  on_machine(() => {
    exported = export_two_taps()
    (saved, line) =
      (read_file("tower.json") else panic("it was saved"), "\n    \"{name}\": {value}")
    damaged = saved.replace("{line},", "").replace(",{line}", "").replace(line, "")
    write_file("tower.json", damaged)
    editor = start_command(arguments, has_terminal: true)
    expect finish(editor) == 1
    expect (editor.terminal_output() + editor.stderr()).contains(".{name}: is needed")
    expect read_file("tower.json") == damaged and read_file("taps.csv") == exported
  })
}

test "a layout that can't be read isn't taken for a new one" with scenarios {
  on_machine(() => {
    write_file("tower.json/notes.txt", "a folder")
    outcome = run_command(arguments)
    expect outcome.exit_code == 1 and outcome.stderr.contains("can't open the layout")
  })
}
