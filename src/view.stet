// What the screen shows, and what each key does.
import extra/term_ui as ui
import extra/tui { Key, Run, Style }
import ./app { App }
import ./drawing
import ./spacing

const rows_per_page = 10

const caution = Style { color: :yellow, bold: true }
const alarm = Style { color: :red, bold: true }

data Direction { arrow: Key, letter: Char, capital: Char, across: Int, up: Int }

const directions = [
  Direction { arrow: :left, letter: 'h', capital: 'H', across: -1, up: 0 },
  Direction { arrow: :down, letter: 'j', capital: 'J', across: 0, up: -1 },
  Direction { arrow: :up, letter: 'k', capital: 'K', across: 0, up: 1 },
  Direction { arrow: :right, letter: 'l', capital: 'L', across: 1, up: 0 },
]

// This runs several times for each key, so the state changes only inside a handler.
pub fn show(edit state: App) {
  ui.styled_text(heading(state), wraps: false)
  ui.canvas((edit frame) => drawing.draw(edit frame, state))
  ui.label(cursor_line(state))
  ui.styled_text(tap_line(state), wraps: false)
  ui.label(crowding_line(state), style: caution)
  notice_line(state)

  // This sees each key before its handler does.
  ui.intercept_keys(_ => {
    state.notice = none
    false
  })

  cursor_keys(edit state)
  if ui.is_pressed(:char('t'), help: "tap") or ui.is_pressed(:char(' ')) { state.place_tap() }
  if ui.is_pressed(:char('x'), help: "remove") or ui.is_pressed(:delete) { state.remove_tap() }
  if ui.is_pressed(:char('q'), help: "quit") { ui.quit() }
}

fn heading(state: App) -> List<Run> {
  tower = state.survey.layout.tower
  patches = state.survey.patches()
  too_large = patches.count(patch => patch.is_too_large())
  crowded = patches.count(patch => patch.is_crowded())
  [
    Run { text: "{tower.width} × {tower.depth} × {tower.height} mm", style: Style { bold: true } },
    Run { text: " · {patches.size.with_noun("tap", "taps")} · " },
    Run { text: "{too_large} too large", style: if too_large > 0 { alarm } else { Style {} } },
    Run { text: " · " },
    Run { text: "{crowded} too close", style: if crowded > 0 { caution } else { Style {} } },
  ]
}

fn cursor_line(state: App) -> Text {
  cursor = state.cursor
  "{cursor.face.title}, {cursor.across} across, {cursor.up} up · a column is {state.sheet().scale} mm"
}

fn tap_line(state: App) -> List<Run> {
  tap = state.selected() else return [Run { text: "This face has no taps." }]
  patch = state.survey.patch_of(tap)
  verdict = if patch.is_too_large() { "over" } else { "within" }
  limit = if patch.is_near_corner { "corner limit" } else { "limit" }
  [
    Run { text: "Tap {tap.channel} at {tap.spot.across}, {tap.spot.up} · " },
    Run {
      text: "{patch.area} mm², {verdict} the {limit} of {patch.max_area}",
      style: if patch.is_too_large() { alarm } else { Style {} },
    },
  ]
}

fn crowding_line(state: App) -> Text {
  tap = state.selected() else return ""
  other = state.survey.patch_of(tap).crowded_by else return ""
  layout = state.survey.layout
  gap = spacing.gap_text(layout.tower, tap.spot, other.spot)
  "Tap {other.channel} on the {other.spot.face.name} face is {gap} mm from it inside, "
    + "and the minimum is {layout.limits.min_spacing}."
}

fn notice_line(state: App) {
  match state.notice {
    none => ui.key_help()
    some(:done(text)) => ui.label(text, style: Style { color: :green })
    some(:problem(text)) => ui.label(text, style: alarm)
  }
}

fn cursor_keys(edit state: App) {
  for way in directions {
    if ui.is_pressed(way.arrow) or ui.is_pressed(:char(way.letter)) {
      if way.up == 0 { state.step_sideways(way.across) } else { state.step_up(way.up) }
    }

    if ui.is_pressed(way.arrow, mods: :shift) or ui.is_pressed(:char(way.capital)) {
      state.nudge(way.across, way.up)
    }
  }

  if ui.is_pressed(:page_up) { state.step_up(rows_per_page) }
  if ui.is_pressed(:page_down) { state.step_up(-rows_per_page) }
  if ui.is_pressed(:tab) { state.turn_to(state.cursor.face.next) }
  if ui.is_pressed(:tab, mods: :shift) { state.turn_to(state.cursor.face.previous) }
  if ui.is_pressed(:char('+')) or ui.is_pressed(:char('=')) { state.zoom_out(-1) }
  if ui.is_pressed(:char('-')) { state.zoom_out(1) }
}
