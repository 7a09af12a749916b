// Saving the layout, and printing it when it can't be saved.
import tasks
import server/scenarios { becomes_true, main_host, power_loss, read_file, remove_file, write_file }
import ../helpers { Sketch, at, layout_of }
import ../layout { Layout, Plan, Scanners, Tap }
import ../main { finish, on_machine, press, saved_plan, saved_taps, screen, start }
import ../storage { Storage }
import ../tower { Face }

test "the work is there the next time, even if q comes right after an edit" with scenarios {
  on_machine(() => {
    expect finish(start(), "s120\rf200\rr\rq") == 0
    press(start(), "", "120 × 70 × 400 mm · 5 taps")
  })
}

test "a group's new channel is saved and exported, even if it's the highest" with scenarios {
  (channel, port, line_start) = each(
    (100, "2:36", "100,2,36,south,9,20,"),
    // The CSV writer marks a number that a spreadsheet would round.
    (
      Int.max_value(),
      "144115188075855872:63",
      `"'9223372036854775807","'144115188075855872","63","south","9","20",`,
    ),
  )
  on_machine(() => {
    expect finish(start(), "s114\t76\t457\rf150\rf300\rg9\t20\rr\rwwwCaq") == 0
    ring = saved_plan() else panic("it was saved")
    expect finish(start(), "g9\t20\rwwc{channel}\req") == 0
    expect saved_plan()
      == Plan { ..ring, taps: [Tap { spot: at(:south, 9, 20), channel }] + ring.taps[1..] }
    expect (read_file("taps.csv") else "").lines()[1].starts_with(line_start)
    press(start(), "", "Tap {channel} (port {port}) at 9, 20")
  })
}

test "two editors on one file don't overwrite each other" with scenarios {
  on_machine(() => {
    expect finish(start()) == 0
    (first, second) = (start(), start())
    press(first, "r\r", "5 taps")
    expect becomes_true(1s, () => saved_taps() == 5)
    press(second, "t", "NOT SAVED")
    expect finish(second) == 1 and second.terminal_output().contains(`"channel":1`)
    expect finish(first) == 0 and saved_taps() == 5
  })
}

test "of editors that save at the same time, one is kept and the others say so" with scenarios {
  on_machine(() => {
    expect finish(start()) == 0
    editors = [start(), start(), start()]
    keys = ["tq", "r[[[\rq", "r[[\rq"]  // These place one, two and three taps.
    codes = simulate(only: [], () => tasks.map_index(3, i => {
      editors[i].type_text(keys[i])
      editors[i].wait_for_exit(1m)  // Saves take turns, and one can wait seconds for its own.
    }))

    winner = (saved_taps() else panic("there's a layout")) - 1
    expect codes.count(code => code == 0) == 1
    for i, editor in editors {
      expect codes[i] == if i == winner { 0 } else { 1 }
      expect editor.terminal_output().contains("\"channel\":{i + 1}") == (i != winner)
    }
  })
}

test "a run that only looks has nothing to lose, whoever changes the file" with scenarios {
  on_machine(() => {
    expect finish(start(), "tq") == 0
    viewer = start()
    expect finish(start(), "lltq") == 0
    expect finish(viewer) == 0 and saved_taps() == 2
  })
}

test "work that's overwritten after its last save is printed at the end" with scenarios {
  on_machine(() => {
    editor = start()
    press(editor, "r\r", "5 taps")
    expect becomes_true(1s, () => saved_taps() == 5)
    write_file("tower.json", "another's")
    expect finish(editor) == 1 and editor.terminal_output().contains(`"channel":5`)
    expect read_file("tower.json") == "another's"
  })
}

test "undo doesn't take NOT SAVED away while the file is someone else's" with scenarios {
  on_machine(() => {
    editor = start()
    press(editor, "r\r", "5 taps")
    expect becomes_true(1s, () => saved_taps() == 5)
    write_file("tower.json", "another's")
    press(editor, "kt", "NOT SAVED")
    press(editor, "u", "Tap 1 ")
    _ = tasks.sleep(1s)
    expect screen(editor).contains("NOT SAVED")
  })
}

test "work that's deleted after its last save is saved again at the end" with scenarios {
  on_machine(() => {
    editor = start()
    press(editor, "r\r", "5 taps")
    expect becomes_true(1s, () => saved_taps() == 5)
    remove_file("tower.json")
    expect finish(editor) == 0 and saved_taps() == 5
  })
}

test "work that's already saved needs no room at the end" with scenarios {
  on_machine(() => {
    editor = start()
    press(editor, "t", "1 tap")
    expect becomes_true(1s, () => saved_taps() == 1)
    main_host().edit_disk(disk => disk.free_bytes = 0)
    expect finish(editor) == 0 and saved_taps() == 1
  })
}

test "a full disk is reported, and the work is saved once there's room" with scenarios {
  on_machine(() => {
    editor = start()
    main_host().edit_disk(disk => disk.free_bytes = 0)
    press(editor, "t", "NOT SAVED")
    main_host().edit_disk(disk => disk.free_bytes = 1 << 30)
    press(editor, "", "1 tap ·")
    expect saved_taps() == 1
  })
}

test "whatever fails, each file is the old one or the new one, and 0 means saved" with scenarios {
  on_machine(() => {
    expect finish(start(), "f200\rteq") == 0
    (old_layout, old_schedule) = (read_file("tower.json"), read_file("taps.csv"))
    keys = "kkr\req"
    expect finish(start(), keys) == 0
    (new_layout, new_schedule) = (read_file("tower.json"), read_file("taps.csv"))
    expect new_layout != old_layout and new_schedule != old_schedule

    // Moving up and removing the row's five taps puts both files back as they were.
    expect finish(start(), "kkxlllllxllllxllllxlllllxeq") == 0
    expect (read_file("tower.json"), read_file("taps.csv")) == (old_layout, old_schedule)

    editor = start()
    code = simulate(() => {
      editor.type_text(keys)
      editor.wait_for_exit(1h)
    })

    power_loss()
    expect read_file("tower.json") == new_layout
      or (read_file("tower.json") == old_layout and code != 0)
    expect [old_schedule, new_schedule].has(read_file("taps.csv"))
    expect finish(start()) == 0
  })
}

// Opens a layout, gives its scanners 99 ports and quits, when someone else has overwritten its
// file. Returns what's printed.
fn printed_for(opened: Layout) -> Text {
  write_file("tower.json", storage.to_json(opened))
  editor = start()
  write_file("tower.json", "another's")
  expect finish(editor, "s\x1b[A99\rq") == 1
  after_screen = editor.terminal_output().cut_text("\x1b[?1049l").1 else panic("it left the screen")
  (from, to) = (after_screen.find('{') else 0, after_screen.find_last('}') else 0)
  after_screen[from..to + 1]
}

// The rows that a text takes on an 80-column terminal.
fn rows_for(text: Str) -> Int { text.lines().sum(line => max(line.size.ceil_div(80), 1)) }

test "500 taps that can't be saved fit in the 2,000 lines that tmux keeps" with scenarios {
  spots = List.filled_by(500, i => at(Face.all[i % 4], 10 + 10 * (i / 4 % 5), 10 + 15 * (i / 20)))
  on_machine(() => { expect rows_for(printed_for(layout_of(spots))) < 2000 })
}

test "what's printed opens as the unsaved layout, and takes at most a row for each tap and rib" (
  sketch: Sketch,
) with scenarios {
  unsaved = Plan { ..sketch.layout().plan(), scanners: Scanners { ports: 99 } }
  on_machine(() => {
    printed = printed_for(sketch.layout())
    expect rows_for(printed) <= 4 + unsaved.taps.size + unsaved.ribs.size
    write_file("tower.json", printed)
    expect Storage.open("tower.json").saved?.plan() == unsaved
  })
}
