// Exporting the schedule, and what an export may replace.
import file_details
import tasks
import server/scenarios {
  HostProcess, becomes_true, main_host, read_file, remove_file, start_command, write_file,
}
import ../helpers { at, layout_of }
import ../main {
  export_two_taps, exported_column, finish, on_machine, press, saved_taps, screen, start,
}
import ../schedule
import ../survey { Survey }

const note = "Drilled 5 Jan, tap 2 leaks\r\n"

// These make layouts with up to three taps.
type TapCount = Int where 0 <= it <= 3

fn schedule_of(taps: TapCount) -> Text {
  schedule.to_csv(Survey(layout_of(List.filled_by(taps, i => at(:south, 10 + 10 * i, 50)))))
}

fn keys_to_change(from: TapCount, to: TapCount) -> Text {
  var keys = ""
  for i in from..to { keys.add("g{10 + 10 * i}\t50\rt") }
  for i in to..from { keys.add("g{10 + 10 * i}\t50\rx") }
  keys
}

// Types the keys, and gives the editor time for whatever they do.
fn type_and_wait(editor: HostProcess, keys: Str) {
  editor.type_text(keys)
  _ = tasks.sleep(1s)
}

test "e exports the schedule, and replaces it the next time" with scenarios {
  on_machine(() => {
    editor = start()
    press(editor, "te", "Exported 1 tap, with 1 flagged.")
    press(editor, "s\t\t\t\t\t40000\t40000\rllte", "Exported 2 taps.")
    lines = (read_file("taps.csv") else panic("it was exported")).lines().map(line => "{line}")
    expect lines[1..] == [
      "1,1,1,south,5,10,5,0,10,4000,40000,true,false,",
      "2,1,2,south,15,10,15,0,10,36000,40000,true,false,",
    ]
  })
}

test "mirrored taps can get different areas, and q leaves an earlier export as it is"
    with scenarios {
  on_machine(() => {
    editor = start()
    press(editor, "s\t\t36\rr\re", "Exported 5 taps, with 1 flagged.")
    expect exported_column(9) == ["612", "792", "792", "828", "576"]
    expect exported_column(12) == ["true", "false", "false", "false", "false"]
    exported = read_file("taps.csv")
    expect finish(editor, "xq") == 0 and saved_taps() == 4 and read_file("taps.csv") == exported
  })
}

test "an export that fails says so" with scenarios {
  on_machine(() => {
    editor = start()
    main_host().edit_disk(disk => disk.free_bytes = 0)
    press(editor, "e", "Not exported")
    expect read_file("taps.csv") is none
  })
}

test "an export to a folder or a device says which it is" with scenarios {
  (name, reason) = each(("results", "it's a folder"), ("/dev/null", "or a device"))
  on_machine(() => {
    write_file("results/notes.txt", "a folder")
    press(start_command("tower.json {name}", has_terminal: true), "e", reason)
  })
}

test "a schedule that's write-protected is refused with no question" with scenarios {
  (is_by_folder, reason) = each((false, "denied"), (true, "its replacement couldn't be"))
  annotated = schedule_of(1) + note
  on_machine(() => {
    write_file("out/taps.csv", annotated)
    file_details.chmod(if is_by_folder { "out" } else { "out/taps.csv" }, 0o555)
    editor = start_command("tower.json out/taps.csv", has_terminal: true)
    press(editor, "e", "Not exported: ")
    expect screen(editor).contains(reason) and read_file("out/taps.csv") == annotated
  })
}

test "an export replaces an empty file, or after a yes a schedule, and nothing else"
    with scenarios {
  header = "channel,scanner,port,face,from_left_mm,from_base_mm,x_mm,y_mm,z_mm,area_mm2,max_area_mm2,near_corner,too_large,too_close_to"
  (contents, keys, is_replaced) = each(
    ("", "e", true),
    ("{header}\n7,1,7\n", "ey", true),
    ("{header},notes\r\n", "e", false),
    ("channel,pressure\r\n", "e", false),
    ("\n{header}\r\n", "e", false),
    ("Parts to order", "e", false),
  )
  on_machine(() => {
    write_file("taps.csv", contents)
    press(start(), keys, if is_replaced { "Exported 0 taps." } else { "isn't a schedule" })
    expect read_file("taps.csv") == if is_replaced { "{header}\r\n" } else { contents }
  })
}

test "an export doesn't replace a layout that was named by mistake" with scenarios {
  on_machine(() => {
    expect finish(start(), "tq") == 0
    editor = start_command(each("taps.csv tower.json", "tower.json tower.json"), has_terminal: true)
    press(editor, "", "South")
    press(editor, "e", "isn't a schedule")
    expect finish(editor) == 0 and saved_taps() == 1
  })
}

test "an export doesn't take the name of a layout that hasn't been saved yet" with scenarios {
  on_machine(() => {
    editor = start_command("tower.json tower.json", has_terminal: true)
    expect finish(editor, "teq") == 0 and saved_taps() == 1
  })
}

test "however the layout is named as the schedule, it's the layout that's kept" with scenarios {
  names = each("tower.json ./tower.json", "tower.json link", "link tower.json")
  state = each("new", "saved", "deleted")
  on_machine(() => {
    file_details.make_symlink("tower.json", "link")
    editor = start_command(names, has_terminal: true)
    if state != "new" { expect becomes_true(2s, () => saved_taps() == 0) }
    if state == "deleted" { remove_file("tower.json") }
    expect finish(editor, "teq") == 0 and saved_taps() == 1
  })
}

test "e doesn't ask about the schedule of the layout as opened, or its last export" with scenarios {
  on_machine(() => {
    _ = export_two_taps()
    editor = start()
    for (across, taps) in [(20, 3), (60, 4)] {
      press(editor, "g{across}\t100\rte", "Exported {taps} taps")
      expect (read_file("taps.csv") else "").lines().size == 1 + taps
    }
  })
}

test "a note in the schedule is lost only after a yes" with scenarios {
  question = "Replace the schedule? It has 3 lines, and this layout has 2 taps."
  on_machine(() => {
    exported = export_two_taps()
    write_file("taps.csv", exported + note)
    editor = start()
    type_and_wait(editor, "e\rt")
    expect read_file("taps.csv") == exported + note
    expect screen(editor).contains(question) and saved_taps() == 2
    press(editor, "n", "Not exported.")
    expect read_file("taps.csv") == exported + note

    press(editor, "e", question)
    press(editor, "y", "Exported 2 taps, with 2 flagged.")
    expect read_file("taps.csv") == exported
    type_and_wait(editor, "e")
    expect screen(editor).contains("Exported 2 taps") and not screen(editor).contains("Replace")
  })
}

test "e asks about a schedule that a spreadsheet saved with CR endings or a byte order mark"
    with scenarios {
  (mark, ending) = each(("", "\r"), ("\u{feff}", "\r\n"), ("\u{feff}", "\r"))
  question = "Replace the schedule? It has 1 line, and this layout has 2 taps."
  on_machine(() => {
    editor = start()
    press(editor, "te", "Exported 1 tap")
    resaved = mark + (read_file("taps.csv") else panic("it was exported")).replace("\r\n", ending)
    with_notes = resaved.replace("too_close_to", "too_close_to,notes")
    write_file("taps.csv", with_notes)
    press(editor, "llte", "isn't a schedule")
    expect read_file("taps.csv") == with_notes

    write_file("taps.csv", resaved)
    press(editor, "e", question)
    press(editor, "n", "Not exported.")
    expect read_file("taps.csv") == resaved
    press(editor, "e", question)
    press(editor, "y", "Exported 2 taps")
    expect read_file("taps.csv")
      == schedule.to_csv(Survey(layout_of([at(:south, 5, 10), at(:south, 15, 10)])))
  })
}

test "a mistyped layout name doesn't empty the schedule" with scenarios {
  on_machine(() => {
    exported = export_two_taps()
    editor = start_command("towr.json taps.csv", has_terminal: true)
    press(editor, "", "South")
    type_and_wait(editor, "e")
    expect read_file("taps.csv") == exported
    press(editor, "", "Replace the schedule? It has 2 lines, and this layout has 0 taps.")
    press(editor, "\x1b", "Not exported.")
    expect finish(editor) == 0 and read_file("taps.csv") == exported
  })
}

test "a yes doesn't cover what's written while the question is up" with scenarios {
  on_machine(() => {
    corrected = export_two_taps().replace("34732", "34000")
    editor = start()
    press(editor, "e", "Exported 2 taps")
    write_file("taps.csv", corrected)
    press(editor, "e", "Replace the schedule? It has 2 lines, and this layout has 2 taps.")
    write_file("taps.csv", corrected + note)
    press(editor, "y", "Not exported: the file has changed")
    expect read_file("taps.csv") == corrected + note
    press(editor, "e", "Replace the schedule? It has 3 lines, and this layout has 2 taps.")
  })
}

test "of two editors that say yes at the same time, only one replaces the schedule" with scenarios {
  on_machine(() => {
    write_file("taps.csv", schedule_of(3) + note)
    editors = [start(), start_command("other.json taps.csv", has_terminal: true)]
    for i, editor in editors {
      press(editor, "", "South")
      press(editor, "{keys_to_change(0, i + 1)}e", "Replace the schedule?")
    }

    simulate(only: [], () => {
      for editor in editors { editor.type_text("y") }
      _ = tasks.sleep(1m)  // Exports take turns, as saves do.
    })

    winner =
      editors.find_where(editor => screen(editor).contains("Exported")) else panic("one wins")
    expect read_file("taps.csv") == schedule_of(winner + 1)
    expect screen(editors[1 - winner]).contains("Not exported:")
  })
}

test "Ctrl-C or a signal at the question saves the work, and leaves the schedule" with scenarios {
  is_signal = each(false, true)
  on_machine(() => {
    annotated = export_two_taps() + note
    write_file("taps.csv", annotated)
    editor = start()
    press(editor, "te", "Replace the schedule?")
    if is_signal {
      editor.signal(:term)
      expect editor.wait_for_exit(2s) == 143
    } else {
      expect finish(editor, "\x03") == 130
    }

    expect saved_taps() == 3 and read_file("taps.csv") == annotated
  })
}

// The rest is a model of when e asks.

// What someone else does to the schedule's file.
type Meddling = remove | empty | put_schedule(TapCount) | add_note | add_blank_line | change_a_tap

// Returns what the file has afterwards.
fn meddle(meddling: Meddling?) -> Text? {
  had = read_file("taps.csv") else ""
  match meddling {
    none => {}
    some(:remove) => if read_file("taps.csv") is not none { remove_file("taps.csv") }
    some(:empty) => write_file("taps.csv", "")
    some(:put_schedule(taps)) => write_file("taps.csv", schedule_of(taps))
    some(:add_note) => write_file("taps.csv", had + note)
    some(:add_blank_line) => write_file("taps.csv", had + "\r\n")
    some(:change_a_tap) => write_file("taps.csv", had.replace(",50,", ",51,"))
  }

  read_file("taps.csv")
}

// One press of e, with what leads up to it, and what follows if it asks.
data Round {
  reopens: Bool,
  taps: TapCount,
  before: Meddling?,
  meanwhile: Meddling?,
  says_yes: Bool,
}

test "whatever is edited or done to the file, e replaces only its own or what got a yes" (
  rounds: List<Round>,
) with scenarios {
  on_machine(() => {
    var editor = start(), opened: TapCount = 0, taps: TapCount = 0, exported: TapCount? = none
    for round in rounds.first_items(6) {
      if round.reopens {
        expect finish(editor) == 0
        (editor, opened, exported) = (start(), taps, none)
      }

      var kept = meddle(round.before)
      type_and_wait(editor, "{keys_to_change(taps, round.taps)}e")
      taps = round.taps

      found = copy kept else ""
      var outcome = "Exported {taps} tap"
      if not found.is_empty() and not found.starts_with(schedule_of(0)) {
        outcome = "Not exported: the file already holds something that isn't a schedule."
      } else if not found.is_empty()
          and not [taps, opened, exported else opened].any(own => found == schedule_of(own)) {
        expect read_file("taps.csv") == kept
        lines = found.lines()[1..].count(line => line != "").with_noun("line", "lines")
        question = "It has {lines}, and this layout has {taps.with_noun("tap", "taps")}."
        expect screen(editor).contains("Replace the schedule? {question}")

        kept = meddle(round.meanwhile)
        type_and_wait(editor, if round.says_yes { "y" } else { "n" })
        if kept != found { outcome = "Not exported: the file has changed" }
        if not round.says_yes { outcome = "Not exported." }
      }

      if outcome.starts_with("Exported") { (kept, exported) = (schedule_of(taps), taps) }
      expect read_file("taps.csv") == kept
      expect screen(editor).contains(outcome) and not screen(editor).contains("Replace")
    }
  })
}
