// These tests run the real main on a simulated machine, where waiting takes no time. The files in
// scenarios/ have the rest of them, by subject, and use these helpers.
import json
import sockets { FakeSignals }
import system { FakeDisk, FakeEnv, FakeLog, FakeStdin, FakeStdout }
import unix { FakeTerminal }
import extra/tui
import server/scenarios { HostProcess, becomes_true, read_file, run_command, start_command }
import ./layout { Plan }

pub const arguments = "tower.json taps.csv"

pub fn on_machine(scene: fn()) { scenarios.run(main, autostart: false, scene) }

pub fn screen(editor: HostProcess) -> Text {
  var pane = tui.Pane.new(80, 24, 0)
  _ = pane.push(editor.terminal_output().bytes)
  pane.frame(0).text()
}

// Types the keys, and waits for the screen to show the text.
pub fn press(editor: HostProcess, keys: Str, expected: Str) {
  editor.type_text(keys)
  expect becomes_true(2s, () => screen(editor).contains(expected))
}

pub fn start() -> HostProcess {
  editor = start_command(arguments, has_terminal: true)
  press(editor, "", "South")
  editor
}

// Types the keys, and returns the exit code.
pub fn finish(editor: HostProcess, keys: Str = "q") -> Int? {
  editor.type_text(keys)
  editor.wait_for_exit(2s)
}

pub fn saved_plan() -> Plan? { json.try_decode<Plan>(try read_file("tower.json")) }

pub fn saved_taps() -> Int? {
  plan = try saved_plan()
  plan.taps.size
}

// Returns one column of the exported schedule, counting from 0.
pub fn exported_column(index: Size) -> List<Text> {
  exported = read_file("taps.csv") else panic("it was exported")
  exported.lines()[1..].map(line => "{line.split(',').list()[index]}")
}

// Saves a 114 × 76 × 457 tower with two taps, exports it and returns the schedule.
pub fn export_two_taps() -> Text {
  expect finish(start(), "s114\t76\t457\r{"\tg20\t100\rt".repeat(2)}eq") == 0
  exported = read_file("taps.csv") else panic("it was exported")
  expect exported.lines()[1..] == [
    "1,1,1,east,20,100,114,20,100,34732,600,true,true,",
    "2,1,2,north,20,100,94,76,100,52098,600,true,true,",
  ]
  exported
}

test "it says so if there's no terminal" with scenarios {
  on_machine(() => {
    outcome = run_command(arguments)
    expect outcome.exit_code == 1 and outcome.stderr.contains("can't use the terminal")
  })
}

test "the terminal is put back after q, and after SIGTERM"
    with Env = FakeEnv { vars: Map(), arguments: ["tower.json", "taps.csv"] },
      Fs, Disk, FileInfo, FileControl = FakeDisk.new(),
      Log = FakeLog.new(),
      Signals = FakeSignals.new(),
      Stdin = FakeStdin { input: [], stays_open: true },
      Stdout, Console = FakeStdout.new(),
      Terminal = FakeTerminal.new() {
  run_as_written()  // If the q or the signal were lost, the program would rightly keep running.
  Stdin.after(1s, "q")
  expect main() == 0 and Terminal.mode is :normal

  Signals.after(1s, :term)
  _ = main()
  expect Terminal.mode is :normal and Signals.exit_signal == :term
}
