// What the screen shows, and what each key does.
import extra/term_ui as ui
import extra/tui { Key, Run, Style }
import ./app { App }
import ./drawing
import ./form { Form }
import ./schedule { Unfamiliar }
import ./spacing
import ./tower { Face }

const rows_per_page = 10

const caution = Style { color: :yellow, bold: true }
const alarm = Style { color: :red, bold: true }

data Direction { arrow: Key, letter: Char, capital: Char, across: Int, up: Int }

const directions = [
  Direction { arrow: :left, letter: 'h', capital: 'H', across: -1, up: 0 },
  Direction { arrow: :down, letter: 'j', capital: 'J', across: 0, up: -1 },
  Direction { arrow: :up, letter: 'k', capital: 'K', across: 0, up: 1 },
  Direction { arrow: :right, letter: 'l', capital: 'L', across: 1, up: 0 },
]

const help = """
  arrows, h j k l    move the cursor        t, Space   place a tap
  with Shift         move it by 1 mm        r, R       row across, or up
  PgUp, PgDn         move it by 10 rows     m          move the tap
  Tab, Shift-Tab     turn to a face         x, Delete  remove the tap
  g                  go to an exact point   c          change its channel
  n                  next flagged tap       N          renumber all channels
  + -                zoom in or out         v, f       upright or floor rib
  s                  tower and limits       X          remove the rib
  e                  export the schedule    u, U       undo or redo
  q                  save and quit

  w                  select the tap's level, then its column, then its face
  then x, m, C       remove, move or copy that group (Escape cancels)
  or c               give its taps a run of channels, in schedule order

  ●  a tap                        ◉  the tap that the keys act on
  !  too close to another tap     ·  a patch that's too large (red)
  ◆  a tap in the selected group  ‼  one of those that's too close
  ║  a rib                        ━  a corner zone
  """

// This runs several times for each key, so the state changes only inside a handler.
pub fn show(edit state: App) {
  ui.styled_text(heading(state), wraps: false)
  ui.canvas((edit frame) => drawing.draw(edit frame, state))
  ui.label(cursor_line(state))
  if state.pending_row() is some(pending) {
    holes = pending.spots().size.with_commas()
    ui.label("Row of {holes} from {pending.first.across}, {pending.first.up}")
    ui.label("Move the cursor to set its other end. A hole marked × will be left out.")
  } else if state.selected_group() is some(chosen) {
    count = chosen.taps_in(state.survey.layout).size
    ui.label("{chosen.name()}: {count.with_noun("tap", "taps")}")
    ui.label(if state.mode is :copying_face(_) { "Copy it to which face?" } else { "" })
  } else if state.mode is :asking_to_replace(found) {
    ui.label("")
    ui.text(replace_question(state, found), style: caution)
  } else {
    ui.styled_text(tap_line(state), wraps: false)
    ui.label(crowding_line(state), style: caution)
  }

  notice_line(state)

  // This sees each key before its handler does.
  ui.intercept_keys(_ => {
    state.notice = none
    false
  })

  match state.mode {
    :browsing => browsing_keys(edit state)
    :filling(_) => form_dialog(edit state)
    :laying_row(_) => row_keys(edit state)
    :moving(_) => moving_keys(edit state)
    :selecting(_) => group_keys(edit state)
    :copying_face(face) => face_keys(edit state, face)
    :reading_help => help_dialog(edit state)
    :asking_to_replace(_) => answer_keys(edit state)
  }
}

fn browsing_keys(edit state: App) {
  cursor_keys(edit state)
  if ui.is_pressed(:char('t'), help: "tap") or ui.is_pressed(:char(' ')) { state.place_tap() }
  if ui.is_pressed(:char('r'), help: "row") { state.begin_row(is_upright: false) }
  if ui.is_pressed(:char('R')) { state.begin_row(is_upright: true) }
  if ui.is_pressed(:char('x'), help: "remove") or ui.is_pressed(:delete) { state.remove_tap() }
  if ui.is_pressed(:char('m')) { state.pick_up() }
  if ui.is_pressed(:char('w')) { state.select_next_group() }
  if ui.is_pressed(:char('u'), help: "undo") { state.undo() }
  if ui.is_pressed(:char('U')) { state.redo() }
  if ui.is_pressed(:char('c')) { state.begin_channel() }
  if ui.is_pressed(:char('N')) { state.renumber() }
  if ui.is_pressed(:char('v')) { state.begin_rib(:upright(state.cursor.face)) }
  if ui.is_pressed(:char('f')) { state.begin_rib(:floor) }
  if ui.is_pressed(:char('X')) { state.remove_rib() }
  if ui.is_pressed(:char('g')) { state.mode = :filling(form.go_to(state.cursor)) }
  if ui.is_pressed(:char('n')) { state.go_to_flagged() }
  if ui.is_pressed(:char('s'), help: "setup") {
    state.mode = :filling(form.setup(state.survey.layout.plan()))
  }

  if ui.is_pressed(:char('e'), help: "export") { state.wanted_export = :own_work }
  if ui.is_pressed(:char('?'), help: "all keys") { state.mode = :reading_help }
  if ui.is_pressed(:char('q'), help: "quit") { ui.quit() }
}

fn row_keys(edit state: App) {
  cursor_keys(edit state)
  if ui.is_pressed(:char('['), help: "fewer") { state.change_row_count(-1) }
  if ui.is_pressed(:char(']'), help: "more") { state.change_row_count(1) }
  if ui.is_pressed(:enter, help: "place the row") { state.place_row() }
  if ui.is_pressed(:escape, help: "cancel") { state.cancel_row() }
}

fn moving_keys(edit state: App) {
  cursor_keys(edit state)
  if ui.is_pressed(:enter, help: "move the tap here") { state.put_down() }
  if ui.is_pressed(:escape, help: "cancel") { state.mode = :browsing }
}

fn group_keys(edit state: App) {
  if ui.is_pressed(:char('w'), help: "next") { state.select_next_group() }
  if ui.is_pressed(:char('x'), help: "remove") or ui.is_pressed(:delete, help: "remove") {
    state.remove_group()
  }

  if ui.is_pressed(:char('m'), help: "move") { state.begin_group_move() }
  if ui.is_pressed(:char('C'), help: "copy") { state.begin_group_copy() }
  if ui.is_pressed(:char('c'), help: "channels") { state.begin_group_channels() }
  if ui.is_pressed(:escape, help: "cancel") { state.mode = :browsing }
}

fn face_keys(edit state: App, original: Face) {
  others = Face.all.filter(face => face != original)
  for face in others {
    if ui.is_pressed(:char(Char(face.name[0])), help: face.name) { state.copy_face_to([face]) }
  }

  if ui.is_pressed(:char('a'), help: "all three") { state.copy_face_to(others) }
  if ui.is_pressed(:escape, help: "cancel") { state.mode = :browsing }
}

fn answer_keys(edit state: App) {
  if ui.is_pressed(:char('y'), help: "replace it") { state.agree_to_replace() }
  if ui.is_pressed(:char('n'), help: "leave it alone") or ui.is_pressed(:escape) {
    state.decline_to_replace()
  }
}

fn heading(state: App) -> List<Run> {
  if state.save_problem is some(problem) {
    return [Run { text: "NOT SAVED: {problem}", style: alarm }]
  }

  tower = state.survey.layout.tower
  patches = state.survey.patches()
  too_large = patches.count(patch => patch.is_too_large())
  crowded = patches.count(patch => patch.is_crowded())
  [
    Run { text: "{tower.width} × {tower.depth} × {tower.height} mm", style: Style { bold: true } },
    Run { text: " · {patches.size.with_noun("tap", "taps")} · " },
    Run {
      text: "{too_large.with_commas()} too large",
      style: if too_large > 0 { alarm } else { Style {} },
    },
    Run { text: " · " },
    Run {
      text: "{crowded.with_commas()} too close",
      style: if crowded > 0 { caution } else { Style {} },
    },
    Run { text: " · {state.sheet().scale} mm/column", style: Style { dim: true } },
  ]
}

fn cursor_line(state: App) -> Text {
  cursor = state.cursor
  position = "{cursor.face.title}, {cursor.across} across, {cursor.up} up"
  if state.rib_at_cursor() is some(rib) {
    return "{position} · {rib.name()} is {rib.thickness} mm thick"
  }

  position
}

fn tap_line(state: App) -> List<Run> {
  tap = state.active_tap() else return [Run { text: "This face has no taps." }]
  patch = state.survey.patch_of(tap)
  port = state.survey.layout.scanners.port_name(tap.channel)
  verdict = if patch.is_too_large() { "over" } else { "within" }
  limit = if patch.is_near_corner { "corner limit" } else { "limit" }
  [
    Run { text: "Tap {tap.channel} (port {port}) at {tap.spot.across}, {tap.spot.up} · " },
    Run {
      text: "{patch.area} mm², {verdict} the {limit} of {patch.max_area}",
      style: if patch.is_too_large() { alarm } else { Style {} },
    },
  ]
}

fn crowding_line(state: App) -> Text {
  tap = state.active_tap() else return ""
  other = state.survey.patch_of(tap).crowded_by else return ""
  layout = state.survey.layout
  gap = spacing.gap_text(layout.tower, tap.spot, other.spot)
  "Tap {other.channel} on the {other.spot.face.name} face is {gap} mm from it inside, "
    + "and the minimum is {layout.limits.min_spacing}."
}

fn replace_question(state: App, found: Unfamiliar) -> Text {
  lines = found.lines.with_noun("line", "lines")
  taps = state.survey.layout.taps.size.with_noun("tap", "taps")
  "Replace the schedule? It has {lines}, and this layout has {taps}."
}

fn notice_line(state: App) {
  match state.notice {
    // A dialog lists its own keys.
    none if state.mode is :filling(_) | :reading_help => ui.label("")
    none => ui.key_help()
    some(:done(text)) => ui.label(text, style: Style { color: :green })
    some(:problem(text)) => ui.label(text, style: alarm)
  }
}

fn cursor_keys(edit state: App) {
  for way in directions {
    if ui.is_pressed(way.arrow) or ui.is_pressed(:char(way.letter)) {
      if way.up == 0 { state.step_sideways(way.across) } else { state.step_up(way.up) }
    }

    if ui.is_pressed(way.arrow, mods: :shift) or ui.is_pressed(:char(way.capital)) {
      state.nudge(way.across, way.up)
    }
  }

  if ui.is_pressed(:page_up) { state.step_up(rows_per_page) }
  if ui.is_pressed(:page_down) { state.step_up(-rows_per_page) }
  if ui.is_pressed(:tab) { state.turn_to(state.cursor.face.next) }
  if ui.is_pressed(:tab, mods: :shift) { state.turn_to(state.cursor.face.previous) }
  if ui.is_pressed(:char('+')) or ui.is_pressed(:char('=')) { state.zoom_in() }
  if ui.is_pressed(:char('-')) { state.zoom_out() }
}

fn help_dialog(edit state: App) {
  ui.dialog("help", "Keys and marks", width: :fixed(78), gap: 1, () => {
    ui.column(() => {
      for line in help.lines() { ui.label(line) }
    })

    ui.key_help()
    if ui.is_pressed(:escape, help: "close")
        or ui.is_pressed(:char('?'))
        or ui.is_pressed(:char('q')) {
      state.mode = :browsing
    }
  })
}

fn form_dialog(edit state: App) {
  :filling(shown) = copy state.mode else return
  ui.dialog("form", shown.title, () => {
    for index, field in shown.fields {
      ui.row(gap: 1, () => {
        ui.label(field.entry.label, width: :fixed(28))
        ui.label(field.typed.pad_start(8), style: Style { reverse: index == shown.focus })
        ui.label(field.entry.unit)
      })
    }

    ui.text(shown.problem, style: alarm)
    ui.key_help()
    if edit state.mode is :filling(open) { field_keys(edit open) }
    if ui.is_pressed(:enter, help: "apply") { state.submit() }
    if ui.is_pressed(:escape, help: "cancel") { state.mode = :browsing }
  })
}

fn field_keys(edit open: Form) {
  ui.on_event(event => {
    match event {
      :key(:char(character), :plain) => open.type_text("{character}")
      :paste(text) => open.type_text(text.trim())
      else => return false
    }

    true
  })

  // Some terminals send Ctrl-H for Backspace.
  if ui.is_pressed(:backspace) or ui.is_pressed(:char('h'), mods: :ctrl) { open.erase_last() }
  if ui.is_pressed(:tab, help: "next") or ui.is_pressed(:down) { open.move_focus(1) }
  if ui.is_pressed(:tab, mods: :shift) or ui.is_pressed(:up) { open.move_focus(-1) }
}
