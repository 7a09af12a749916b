// taplayout LAYOUT SCHEDULE
//
// Lays out pressure taps on the unfolded faces of a wind tunnel model.
import cli
import file_changes
import io
import screen_io { ScreenIo }
import system
import terminal
import extra/term_ui as ui
import ./app { App }
import ./layout { Layout }
import ./schedule { Exporter }
import ./storage { Storage }
import ./view

// Lays out pressure taps on a model tower. The work is kept in LAYOUT, which is created if it's
// missing. The e key exports the taps to SCHEDULE, as CSV.
data Options { layout: cli.File, schedule: cli.File }

Options is cli.Cli { layout as "LAYOUT", schedule as "SCHEDULE" }

// How long the program has to finish after a signal such as SIGTERM.
const time_to_stop = 5s
const save_delay = 250ms

// Each of these says what it may overwrite, and nothing else touches a file.
claim never uses files except [
  Storage.open,
  Storage.save,
  Storage.save_if_missing,
  Storage.finish,
  Exporter.export,
]

// Reading a pipe or a terminal would freeze the editor, so a save or an export only looks into what
// it has just found to be a plain file, or missing.
claim before file_changes.snapshot(path, _) inside Storage.save, Storage.finish, Exporter.export {
  last io.stat(path) returned found and if found is some(stat) { stat.kind is :file }
}

data State { app: App, storage: Storage, exporter: Exporter }

// A save that fails is shown until one succeeds, and the work goes on meanwhile.
fn autosave(edit state: State, path: Path) {
  layout = state.app.survey.layout
  if state.storage.is_behind(layout) and ui.every("save", save_delay) {
    state.storage.save(path, layout) catch e { state.app.save_problem = "{e}" }
  }

  if not state.storage.is_behind(state.app.survey.layout) { state.app.save_problem = none }
}

fn export_if_wanted(edit state: State, layout_path: Path, schedule_path: Path) {
  edit editor = state.app
  consent = editor.wanted_export.take() else return

  // If both paths lead to one file, the export has to find the layout there, or it would take its
  // place. Comparing the paths would miss a link to a file that's missing.
  state.storage.save_if_missing(layout_path, editor.survey.layout) catch e {
    editor.save_problem = "{e}"
  }

  state.exporter.export(editor.survey, schedule_path, consent) catch e {
    match e {
      schedule.Unfamiliar(found) => editor.mode = :asking_to_replace(found)
      schedule.ChangedSinceAsked(_) =>
        editor.complain("Not exported: the file has changed since the question was asked.")
      schedule.NotASchedule(_) =>
        editor.complain("Not exported: the file already holds something that isn't a schedule.")
      io.Error(reason) => editor.complain("Not exported: {reason}")
    }

    return
  }

  editor.report_export()
}

// Takes over the terminal, runs the view until it ends, and then puts the terminal back.
fn run_on_screen(edit state: State, layout_path: Path, schedule_path: Path) -> ui.Ending {
  options = ui.Options { uses_mouse: false, uses_alt: false }
  (ending, received) = terminal.full_screen(time_to_stop, screen => with ScreenIo = screen.io() {
    ui.run(edit state, options, (edit draft, edit provider) => with ui.View = edit provider {
      view.show(edit draft.app)
      autosave(edit draft, layout_path)
      export_if_wanted(edit draft, layout_path, schedule_path)
    })
  })

  // If a signal stopped the program, it exits by that signal once main has returned.
  if received is some(signal) { Signals.exit_with_signal(signal) }
  ending
}

fn main() -> u8 {
  // Once the editor has run, it never exits with 0 unless the last save has succeeded.
  claim if result == 0 {
    after run_on_screen(_, _, _) returned _ { Storage.finish returned _ }
  }

  options = cli.read<Options>("taplayout") catch e { return cli.report(e) }
  path = options.layout.path()
  opened = Storage.open(path) catch e {
    return io.report(1, "taplayout: can't open the layout: {system.unquoted_line(e.message)}")
  }

  editor = App.new(opened.saved else Layout.new())
  var state = State { exporter: Exporter.new(editor.survey), app: editor, storage: opened }
  ending = run_on_screen(edit state, path, options.schedule.path()) catch e {
    return io.report(1, "taplayout: can't use the terminal: {e}")
  }

  layout = state.app.survey.layout
  state.storage.finish(path, layout) catch e {
    Console.print(storage.to_printout(layout))
    return io.report(1, "taplayout: can't save the layout, so it's printed above: {e}")
  }

  match ending {
    :quit => 0
    :interrupted => 130  // as a shell reports Ctrl-C
  }
}
