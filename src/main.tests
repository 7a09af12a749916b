// These tests run the real main on a simulated machine, where waiting takes no time. The files in
// scenarios/ have the rest of them, by subject, and use these helpers.
import json
import sockets { FakeSignals }
import system { FakeDisk, FakeEnv, FakeLog, FakeStdin, FakeStdout }
import unix { FakeTerminal }
import extra/tui
import server/scenarios { HostProcess, becomes_true, read_file, run_command, start_command }
import ./layout { Plan }

pub const arguments = "tower.json taps.csv"

pub fn on_machine(scene: fn()) { scenarios.run(main, autostart: false, scene) }

pub fn screen(editor: HostProcess) -> Text {
  var pane = tui.Pane.new(80, 24, 0)
  _ = pane.push(editor.terminal_output().bytes)
  pane.frame(0).text()
}

// Types the keys, and waits for the screen to show the text.
pub fn press(editor: HostProcess, keys: Str, expected: Str) {
  editor.type_text(keys)
  expect becomes_true(2s, () => screen(editor).contains(expected))
}

pub fn start() -> HostProcess {
  editor = start_command(arguments, has_terminal: true)
  press(editor, "", "South")
  editor
}

// Types the keys, and returns the exit code.
pub fn finish(editor: HostProcess, keys: Str = "q") -> Int? {
  editor.type_text(keys)
  editor.wait_for_exit(2s)
}

pub fn saved_plan() -> Plan? { json.try_decode<Plan>(try read_file("tower.json")) }

pub fn saved_taps() -> Int? {
  plan = try saved_plan()
  plan.taps.size
}

// Returns one column of the exported schedule, counting from 0.
pub fn exported_column(index: Size) -> List<Text> {
  exported = read_file("taps.csv") else panic("it was exported")
  exported.lines()[1..].map(line => "{line.split(',').list()[index]}")
}

// Saves a 114 × 76 × 457 tower with two taps, exports it and returns the schedule.
pub fn export_two_taps() -> Text {
  expect finish(start(), "s114\t76\t457\r{"\tg20\t100\rt".repeat(2)}eq") == 0
  exported = read_file("taps.csv") else panic("it was exported")
  expect exported.lines()[1..] == [
    "1,1,1,east,20,100,114,20,100,34732,600,true,true,",
    "2,1,2,north,20,100,94,76,100,52098,600,true,true,",
  ]
  exported
}

test "the README's example runs as shown" with scenarios {
  shown = """
    100 × 70 × 60 mm · 11 taps · 1 too large · 2 too close · 5 mm/column
                  South            East             North            West
       60 ┌━━───────────────━━┬━━─────────━━┬━━───────────────━━┬━━─────────━━┐
       50 │● ▕  ●▕║ ● ▕ ● ▕  !│!············│                   │             │
          │  ▕   ▕║   ▕   ▕   │·············│                   │             │
          │  ▕   ▕║   ▕   ▕   │·············│                   │             │
          │  ▕   ▕║   ▕   ▕   │·············│                   │             │
          │● ▕  ●▕║ ● ▕ ● ▕  ●│·············│                   │             │
        0 └━━───────────────━━┴━━─────────━━┴━━───────────────━━┴━━─────────━━┘
    East, 5 across, 45 up
    Tap 11 (port 1:11) at 5, 45 · 4200 mm², over the corner limit of 600
    Tap 10 on the south face is 2.8 mm from it inside, and the minimum is 8.
    Placed tap 11.
    """
  exported = """
    channel,scanner,port,face,from_left_mm,from_base_mm,x_mm,y_mm,z_mm,area_mm2,max_area_mm2,near_corner,too_large,too_close_to
    6,1,6,south,5,45,5,0,45,561,600,true,false,
    7,1,7,south,28,45,28,0,45,726,1200,false,false,
    8,1,8,south,50,45,50,0,45,726,1200,false,false,
    9,1,9,south,72,45,72,0,45,759,1200,false,false,
    10,1,10,south,95,45,95,0,45,528,600,true,false,
    1,1,1,south,5,10,5,0,10,459,600,true,false,
    2,1,2,south,28,10,28,0,10,594,1200,false,false,
    3,1,3,south,50,10,50,0,10,594,1200,false,false,
    4,1,4,south,72,10,72,0,10,621,1200,false,false,
    5,1,5,south,95,10,95,0,10,432,600,true,false,
    """
  on_machine(() => {
    editor = start()
    press(editor, "s\t\t60\rv40\rr\r", "5 taps · 5 too large")
    press(editor, "g5\t45\rr\r", "10 taps · 0 too large")
    press(editor, "\tt", "Placed tap 11.")
    lines = screen(editor).lines().map(line => "{line.trim_end()}")
    expect lines.filter(line => not line.is_empty()).join("\n") == shown
    expect finish(editor, "xeq") == 0
      and read_file("taps.csv") == "{exported}\n".replace("\n", "\r\n")
  })
}

test "it says so if there's no terminal" with scenarios {
  on_machine(() => {
    outcome = run_command(arguments)
    expect outcome.exit_code == 1 and outcome.stderr.contains("can't use the terminal")
  })
}

test "the terminal is put back after q, and after SIGTERM"
    with Env = FakeEnv { vars: Map(), arguments: ["tower.json", "taps.csv"] },
      Fs, Disk, FileInfo, FileControl = FakeDisk.new(),
      Log = FakeLog.new(),
      Signals = FakeSignals.new(),
      Stdin = FakeStdin { input: [], stays_open: true },
      Stdout, Console = FakeStdout.new(),
      Terminal = FakeTerminal.new() {
  run_as_written()  // If the q or the signal were lost, the program would rightly keep running.
  Stdin.after(1s, "q")
  expect main() == 0 and Terminal.mode is :normal

  Signals.after(1s, :term)
  _ = main()
  expect Terminal.mode is :normal and Signals.exit_signal == :term
}
