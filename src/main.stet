// taplayout LAYOUT SCHEDULE
//
// Lays out pressure taps on the unfolded faces of a wind tunnel model.
import cli
import file_changes
import io
import screen_io { ScreenIo }
import sockets
import system
import tasks
import terminal
import unix { SignalKind }
import extra/term_ui as ui
import ./app { App }
import ./layout { Layout }
import ./schedule { Exporter }
import ./storage { Storage }
import ./view

// Lays out pressure taps on a model tower. The work is kept in LAYOUT, which is created if it's
// missing. The e key exports the taps to SCHEDULE, as CSV.
data Options { layout: cli.File, schedule: cli.File }

Options is cli.Cli { layout as "LAYOUT", schedule as "SCHEDULE" }

// After one of these signals, the program has `time_to_stop` to finish the edit in hand, try a last
// save for up to `time_to_save`, and print the layout if that fails.
const stop_signals: List<SignalKind> = [:term, :int, :hup, :quit]
const time_to_stop = 10s
const time_to_save = 5s

const save_delay = 250ms

// Each of these says what it may overwrite, and nothing else touches a file.
claim never uses files except [
  Storage.open,
  Storage.save,
  Storage.save_if_missing,
  Storage.finish,
  Exporter.export,
]

// Reading a pipe or a terminal would freeze the editor, so a save or an export only looks into what
// it has just found to be a plain file, or missing.
claim before file_changes.snapshot(path, _) inside Storage.save, Storage.finish, Exporter.export {
  last io.stat(path) returned found and if found is some(stat) { stat.kind is :file }
}

data State { app: App, storage: Storage, exporter: Exporter }

// A save that fails is shown until one succeeds, and the work goes on meanwhile.
fn autosave(edit state: State, path: Path) {
  layout = state.app.survey.layout
  if state.storage.is_behind(layout) and ui.every("save", save_delay) {
    state.storage.save(path, layout) catch e { state.app.save_problem = "{e}" }
  }

  if not state.storage.is_behind(state.app.survey.layout) { state.app.save_problem = none }
}

fn export_if_wanted(edit state: State, layout_path: Path, schedule_path: Path) {
  edit editor = state.app
  consent = editor.wanted_export.take() else return

  // If both paths lead to one file, the export has to find the layout there, or it would take its
  // place. Comparing the paths would miss a link to a file that's missing.
  state.storage.save_if_missing(layout_path, editor.survey.layout) catch e {
    editor.save_problem = "{e}"
  }

  state.exporter.export(editor.survey, schedule_path, consent) catch e {
    match e {
      schedule.Unfamiliar(found) => editor.mode = :asking_to_replace(found)
      schedule.ChangedSinceAsked(_) =>
        editor.complain("Not exported: the file has changed since the question was asked.")
      schedule.NotASchedule(_) =>
        editor.complain("Not exported: the file already holds something that isn't a schedule.")
      io.Error(reason) => editor.complain("Not exported: {reason}")
    }

    return
  }

  editor.report_export()
}

// A signal is only noticed at a wait, and there's none between keys that arrive together. So this
// looks for one before each key, and then drops that key and the rest.
fn quit_at_signal() {
  ui.intercept_keys(_ => {
    if tasks.yield_now() { return false }
    ui.quit()
    true
  })
}

// Takes over the terminal, runs the view until it ends, and then puts the terminal back.
fn run_on_screen(edit state: State, layout_path: Path, schedule_path: Path) -> ui.Ending {
  options = ui.Options { uses_mouse: false, uses_alt: false }
  (ending, _) = terminal.full_screen(time_to_stop, screen => with ScreenIo = screen.io() {
    ui.run(edit state, options, (edit draft, edit provider) => with ui.View = edit provider {
      quit_at_signal()
      view.show(edit draft.app)
      autosave(edit draft, layout_path)
      export_if_wanted(edit draft, layout_path, schedule_path)
    })
  })

  ending
}

// A save waits its turn for as long as it takes, but after a signal it has to leave time to print.
fn save_at_end(edit state: State, path: Path) {
  layout = state.app.survey.layout
  state.storage.finish(path, layout) catch e {
    if not tasks.is_canceled() { fail e }
    tasks.uncanceled(time_to_save, () => state.storage.finish(path, layout))
  }
}

// Runs the editor, saves or prints its work, and returns the exit code.
fn edit_and_keep(edit state: State, layout_path: Path, schedule_path: Path) -> u8 {
  ending = run_on_screen(edit state, layout_path, schedule_path) catch e {
    return io.report(1, "taplayout: can't use the terminal: {e}")
  }

  save_at_end(edit state, layout_path) catch e {
    Console.print(storage.to_printout(state.app.survey.layout))
    return io.report(1, "taplayout: can't save the layout, so it's printed above: {e}")
  }

  match ending {
    :quit => 0
    :interrupted => 130  // as a shell reports Ctrl-C
  }
}

fn main() -> u8 {
  // Once the editor has run, it never exits with 0 unless the last save has succeeded.
  claim if result == 0 {
    after run_on_screen(_, _, _) returned _ { Storage.finish returned _ }
  }

  options = cli.read<Options>("taplayout") catch e { return cli.report(e) }
  path = options.layout.path()
  opened = Storage.open(path) catch e {
    return io.report(1, "taplayout: can't open the layout: {system.unquoted_line(e.message)}")
  }

  editor = App.new(opened.saved else Layout.new())
  var state = State { exporter: Exporter.new(editor.survey), app: editor, storage: opened }
  (exit_code, received) = sockets.until_signal(
    stop_signals,
    time_to_stop,
    () => edit_and_keep(edit state, path, options.schedule.path()),
  )

  // If a signal stopped the program, it exits by that signal once main has returned.
  if received is some(signal) { Signals.exit_with_signal(signal) }
  exit_code
}
