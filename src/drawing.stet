// Draws the unfolded faces, with their names above and a scale of heights to the left.
import extra/tui { Color, Frame, Style }
import ./app { App }
import ./cells
import ./layout { Tap }
import ./rib { Rib }
import ./sheet { Sheet }
import ./survey { Patch, Survey }
import ./tower { Face, Spot }

const gutter = 6  // columns for the heights
const rows_between_heights = 5

const outline = Style { color: :numbered(250) }
const crowded = Style { color: :numbered(16), background: :numbered(220), bold: true }
const faint = Style { dim: true }

// Neighboring channels get different shades. The outlines and the dots say the same things
// without color.
const cool_shades: List<u8> = [24, 23, 60, 25, 29, 61, 30]
const hot_shades: List<u8> = [88, 124, 52]
const active_cool_shade: u8 = 32
const active_hot_shade: u8 = 160

// The part of the sheet that's on the screen, in the sheet's columns and rows.
data Window { sheet: Sheet, left: Int, bottom: Int, columns: Int, rows: Int }

// Keeps the cursor in the middle, unless that would scroll past an edge of the sheet.
fn Window.around(sheet: Sheet, cursor: Spot, frame: Frame) -> Window {
  columns = (frame.columns - gutter).clamp(0, sheet.columns())
  rows = (frame.rows - 1).clamp(0, sheet.rows())
  (column, row) = sheet.place_of(cursor)
  Window {
    sheet,
    left: (column - columns / 2).clamp(0, sheet.columns() - columns),
    bottom: (row - rows / 2).clamp(0, sheet.rows() - rows),
    columns,
    rows,
  }
}

// Returns where a place on the sheet is on the screen. The top row has the faces' names.
fn Window.on_screen(self, place: (Int, Int)) -> (Int, Int) {
  (gutter + place.0 - @left, @bottom + @rows - place.1)
}

fn Window.put(self, edit frame: Frame, place: (Int, Int), glyph: Str, style: Style) {
  if not (@left <= place.0 < @left + @columns and @bottom <= place.1 < @bottom + @rows) { return }
  (column, row) = @on_screen(place)
  frame.put(column, row, glyph, style)
}

// Returns the range of a face's lines across that are in view, without its folds.
fn Window.columns_of(self, face: Face) -> (Int, Int) {
  edge = @sheet.left_edge(face)
  (max(@left - edge, 1), min(@left + @columns - edge, @sheet.across(face).end()))
}

// Returns the range of rows that are in view, without the base and the roof.
fn Window.wall_rows(self) -> (Int, Int) {
  (max(@bottom, 1), min(@bottom + @rows, @sheet.up().end()))
}

pub fn draw(edit frame: Frame, state: App) {
  window = Window.around(state.sheet(), state.cursor, frame)
  draw_heights(edit frame, window)
  draw_outline(edit frame, window, state.survey.layout.limits.corner_zone)
  active = state.active_tap()
  for face in Face.all {
    draw_name(edit frame, window, face, face == state.cursor.face)
    draw_wall(edit frame, window, face, state.survey, active)
  }

  draw_taps(edit frame, window, state, active)
  if state.pending_row() is some(pending) {
    draw_proposed(edit frame, window, state, pending.spots())
  }

  if state.mode is :moving(tap) and tap.spot != state.cursor {
    draw_proposed(edit frame, window, state, [state.cursor])
  }
}

// Shows where holes would go, and which of them can't be drilled.
fn draw_proposed(edit frame: Frame, window: Window, state: App, spots: [Spot]) {
  for spot in spots {
    (glyph, color) = if state.survey.layout.obstacle_at(spot) is none {
      ("○", Color.green)
    } else {
      ("×", Color.red)
    }

    window.put(edit frame, window.sheet.place_of(spot), glyph, Style {
      color,
      bold: true,
      reverse: spot == state.cursor,
    })
  }
}

fn shade(patch: Patch, active: Tap?) -> Color {
  (usual, lit) = if patch.is_too_large() {
    (hot_shades[patch.tap.channel % hot_shades.size], active_hot_shade)
  } else {
    (cool_shades[patch.tap.channel % cool_shades.size], active_cool_shade)
  }

  :numbered(if patch.tap == active { lit } else { usual })
}

// Each character shows the patch of the cell in its middle, and any rib behind it. It has a line at
// its right or below it where the next character shows another patch.
fn draw_wall(edit frame: Frame, window: Window, face: Face, survey: Survey, active: Tap?) {
  (from, to) = window.columns_of(face)
  if from >= to { return }

  patches = survey.patches_on(face)
  taps = patches.map(patch => patch.tap)
  (across, up, edge) = (window.sheet.across(face), window.sheet.up(), window.sheet.left_edge(face))
  (low, high) = window.wall_rows()
  var below = List<Size>()
  for row in low..high {
    spots = List.filled_by(to - from, i => Spot {
      face,
      across: across.offset_of(from + i),
      up: up.offset_of(row),
    })

    owners: List<Size> = if taps.is_empty() {
      []
    } else {
      spots.map(spot => cells.owner(taps, spot.across, spot.up))
    }

    for i, spot in spots {
      var glyph: Str = " ", style = outline
      if owners.get(i) is some(owner) {
        glyph = fill(patches[owner], has_edge: owners.get(i + 1) is some(other) and other != owner)
        style.background = shade(patches[owner], active)
        style.underline = below.get(i) is some(other) and other != owner
      }

      glyph = rib_glyph(window.sheet, survey.layout.ribs, spot) else glyph
      window.put(edit frame, (edge + from + i, row), glyph, style)
    }

    below = owners
  }
}

fn fill(patch: Patch, has_edge: Bool) -> Str {
  if has_edge { "▕" } else if patch.is_too_large() { "·" } else { " " }
}

fn rib_glyph(sheet: Sheet, ribs: [Rib], spot: Spot) -> Str? {
  here = ribs.filter(rib => sheet.shows_rib_at(rib, spot))
  match (here.any(rib => rib.course is :upright(_)), here.any(rib => rib.course is :floor)) {
    (true, true) => "╬"
    (true, false) => "║"
    (false, true) => "═"
    (false, false) => none
  }
}

// The cursor is a cross, or else lights up the tap that it's on.
fn draw_taps(edit frame: Frame, window: Window, state: App, active: Tap?) {
  cursor = window.sheet.place_of(state.cursor)
  window.put(edit frame, cursor, "+", Style { reverse: true, bold: true })

  // Taps can share a character when zoomed out. So it's marked if any of them is in the group, and
  // those with a problem are drawn last.
  members = state.selected_group()?.taps_in(state.survey.layout) else []
  marked = Set.of(members.map(tap => window.sheet.place_of(tap.spot)))
  for patch in state.survey.patches()
      .sorted_by(patch => (patch.is_crowded(), patch.is_too_large())) {
    place = window.sheet.place_of(patch.tap.spot)
    (glyph, style) = if patch.is_crowded() {
      (if marked.has(place) { "‼" } else { "!" }, crowded)
    } else {
      plain = Style { color: :numbered(231), background: shade(patch, active) }
      (if marked.has(place) { "◆" } else if patch.tap == active { "◉" } else { "●" }, plain)
    }

    window.put(edit frame, place, glyph, Style { ..style, reverse: place == cursor })
  }
}

fn draw_heights(edit frame: Frame, window: Window) {
  axis = window.sheet.up()
  for row in window.bottom..window.bottom + window.rows {
    if row % rows_between_heights != 0 and row != axis.end() { continue }
    height = if row == 0 {
      0
    } else if row == axis.end() {
      axis.length
    } else {
      axis.offset_of(row)
    }

    frame.put(0, window.on_screen((0, row)).1, "{height}".pad_start(gutter - 1), faint)
  }
}

// The base and the roof are drawn heavier along the corner zones.
fn draw_outline(edit frame: Frame, window: Window, corner_zone: Int) {
  (right, roof) = (window.sheet.columns() - 1, window.sheet.rows() - 1)
  for face in Face.all {
    axis = window.sheet.across(face)
    (from, to) = window.columns_of(face)
    for line in from..to {
      offset = axis.offset_of(line)
      glyph = if min(offset, axis.length - offset) <= corner_zone { "━" } else { "─" }
      for row in [0, roof] {
        window.put(edit frame, (window.sheet.left_edge(face) + line, row), glyph, outline)
      }
    }
  }

  for fold in Face.all.map(face => window.sheet.left_edge(face)) + [right] {
    for row in window.bottom..window.bottom + window.rows {
      window.put(edit frame, (fold, row), "│", outline)
    }

    (top, foot) = if fold == 0 {
      ("┌", "└")
    } else if fold == right {
      ("┐", "┘")
    } else {
      ("┬", "┴")
    }

    window.put(edit frame, (fold, roof), top, outline)
    window.put(edit frame, (fold, 0), foot, outline)
  }
}

// Centers the name over the part of the face that's in view, or just its initial if that's narrow.
fn draw_name(edit frame: Frame, window: Window, face: Face, is_current: Bool) {
  (from, to) = window.columns_of(face)
  room = to - from
  if room <= 0 { return }

  name = if face.title.size <= room { face.title } else { face.title.first_bytes(1) }
  column = window.on_screen((window.sheet.left_edge(face) + from + (room - name.size) / 2, 0)).0
  frame.put(column, 0, name, Style { bold: is_current, dim: not is_current })
}
