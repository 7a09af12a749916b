// Ctrl-C, signals and a kill. test/signals.py has those that come while keys are waiting.
import io
import tasks
import unix
import server/scenarios
import ../main { finish, on_machine, press, saved_taps, start }

test "Ctrl-C saves the work, but isn't a success" with scenarios {
  on_machine(() => { expect finish(start(), "t\x03") == 130 and saved_taps() == 1 })
}

test "SIGTERM saves the work" with scenarios {
  on_machine(() => {
    editor = start()
    press(editor, "t", "1 tap")
    editor.signal(:term)
    _ = editor.wait_for_exit(2s)
    expect saved_taps() == 1
  })
}

test "a kill loses only the last moment's work" with scenarios {
  on_machine(() => {
    editor = start()
    press(editor, "r\r", "5 taps")
    _ = tasks.sleep(1s)
    editor.signal(:kill)
    expect saved_taps() == 5
  })
}

// Starts to save the layout's file and then gives up, as an editor might that's been suspended.
fn hold_up_saves(time: Duration) {
  io.save_with("tower.json", _ => {
    _ = tasks.sleep(time)
    fail io.error("tower.json", :canceled)
  }) catch _ {}
}

test "a signal ends with the work saved or printed, however long another save keeps it waiting"
    with scenarios {
  (signal, held_for) = (each(unix.SignalKind.term, :hup, :int, :quit), each(1s, 4s, 1m))
  keys = each("t", "tq")  // After q, the signal comes during the last save.
  on_machine(() => {
    expect finish(start()) == 0
    editor = start()
    (_, code) = tasks.all(
      () => hold_up_saves(held_for),
      () => {
        editor.type_text(keys)
        _ = tasks.sleep(500ms)
        editor.signal(signal)
        editor.wait_for_exit(20s)
      },
    )

    is_printed = editor.terminal_output().contains(`"channel":1`)
    expect (saved_taps(), is_printed) == if held_for < 1m { (1, false) } else { (0, true) }
    expect code == Int(signal.exit_code())
  })
}
