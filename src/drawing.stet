// Draws the unfolded faces, with their names above and a scale of heights to the left.
import extra/tui { Frame, Style }
import ./app { App }
import ./sheet { Sheet }
import ./tower { Face, Spot }

const gutter = 6  // columns for the heights
const rows_between_heights = 5

const outline = Style { color: :numbered(250) }
const faint = Style { dim: true }

// The part of the sheet that's on the screen, in the sheet's columns and rows.
data Window { sheet: Sheet, left: Int, bottom: Int, columns: Int, rows: Int }

// Keeps the cursor in the middle, unless that would scroll past an edge of the sheet.
fn Window.around(sheet: Sheet, cursor: Spot, frame: Frame) -> Window {
  columns = (frame.columns - gutter).clamp(0, sheet.columns())
  rows = (frame.rows - 1).clamp(0, sheet.rows())
  (column, row) = sheet.place_of(cursor)
  Window {
    sheet,
    left: (column - columns / 2).clamp(0, sheet.columns() - columns),
    bottom: (row - rows / 2).clamp(0, sheet.rows() - rows),
    columns,
    rows,
  }
}

// Returns where a place on the sheet is on the screen. The top row has the faces' names.
fn Window.on_screen(self, place: (Int, Int)) -> (Int, Int) {
  (gutter + place.0 - @left, @bottom + @rows - place.1)
}

fn Window.put(self, edit frame: Frame, place: (Int, Int), glyph: Str, style: Style) {
  if not (@left <= place.0 < @left + @columns and @bottom <= place.1 < @bottom + @rows) { return }
  (column, row) = @on_screen(place)
  frame.put(column, row, glyph, style)
}

pub fn draw(edit frame: Frame, state: App) {
  window = Window.around(state.sheet(), state.cursor, frame)
  draw_heights(edit frame, window)
  draw_outline(edit frame, window)
  for face in Face.all {
    draw_name(edit frame, window, face, face == state.cursor.face)
  }

  draw_taps(edit frame, window, state)
}

// The cursor is a cross, or else lights up the tap that it's on.
fn draw_taps(edit frame: Frame, window: Window, state: App) {
  cursor = window.sheet.place_of(state.cursor)
  window.put(edit frame, cursor, "+", Style { reverse: true, bold: true })
  for tap in state.layout.taps {
    place = window.sheet.place_of(tap.spot)
    window.put(edit frame, place, "●", Style { reverse: place == cursor })
  }
}

fn draw_heights(edit frame: Frame, window: Window) {
  axis = window.sheet.up()
  for row in window.bottom..window.bottom + window.rows {
    if row % rows_between_heights != 0 and row != axis.end() { continue }
    height = if row == 0 {
      0
    } else if row == axis.end() {
      axis.length
    } else {
      axis.offset_of(row)
    }

    frame.put(0, window.on_screen((0, row)).1, "{height}".pad_start(gutter - 1), faint)
  }
}

fn draw_outline(edit frame: Frame, window: Window) {
  (right, roof) = (window.sheet.columns() - 1, window.sheet.rows() - 1)
  for column in window.left..window.left + window.columns {
    for row in [0, roof] { window.put(edit frame, (column, row), "─", outline) }
  }

  for fold in Face.all.map(face => window.sheet.left_edge(face)) + [right] {
    for row in window.bottom..window.bottom + window.rows {
      window.put(edit frame, (fold, row), "│", outline)
    }

    (top, foot) = if fold == 0 {
      ("┌", "└")
    } else if fold == right {
      ("┐", "┘")
    } else {
      ("┬", "┴")
    }

    window.put(edit frame, (fold, roof), top, outline)
    window.put(edit frame, (fold, 0), foot, outline)
  }
}

// Centers the name over the part of the face that's in view, or just its initial if that's narrow.
fn draw_name(edit frame: Frame, window: Window, face: Face, is_current: Bool) {
  edge = window.sheet.left_edge(face)
  from = max(edge + 1, window.left)
  room = min(edge + window.sheet.across(face).end(), window.left + window.columns) - from
  if room <= 0 { return }

  name = if face.title.size <= room { face.title } else { face.title.first_bytes(1) }
  column = window.on_screen((from + (room - name.size) / 2, 0)).0
  frame.put(column, 0, name, Style { bold: is_current, dim: not is_current })
}
