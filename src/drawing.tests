import ./group { Group }
import ./helpers { Sketch, at, layout_of }
import ./layout { Limits, usual_limits }
import ./tower { Tower }

// Draws all of a small tower at the closest zoom: 1 mm to a column, and 2 mm to a row. Returns each
// character with its style, by row and then by column.
fn drawn(state: App) -> List<List<(Char, Style)>> {
  var frame = Frame.new((120, 20))
  draw(edit frame, App { ..state, zoom: 0 })
  frame.runs()
    .map(runs => runs.flat_map(run => run.text.char_list().map(glyph => (glyph, run.style))))
}

// Returns the row and the column at which `drawn` has a spot. A tap is never on the roof's line.
fn position(spot: Spot, state: App) -> (Int, Int) {
  tower = state.survey.layout.tower
  left = [0, tower.width, tower.width + tower.depth, 2 * tower.width + tower.depth][Int(spot.face)]
  roof = tower.height.ceil_div(2)
  (1 + max(roof - spot.up.ceil_div(2), 1), gutter + left + spot.across)
}

// In a terminal's cube of 216 colors, these have red and no green or blue.
fn is_red(style: Style) -> Bool { style.background is :numbered(52 | 88 | 124 | 160 | 196) }

test "a piece of wall is red just when its nearest tap's patch is too large" (sketch: Sketch) {
  state = App.new(sketch.layout())
  (screen, tower, patches) = (drawn(state), state.survey.layout.tower, state.survey.patches())
  marks = patches.map(patch => position(patch.tap.spot, state)) + [position(state.cursor, state)]
  for face in Face.all {
    here = patches.filter(patch => patch.tap.spot.face == face)
    for up in 2..tower.height by 2 {
      for across in 1..tower.face_width(face) {
        (row, column) = position(Spot { face, across, up }, state)
        if marks.has((row, column)) { continue }
        nearest = here.min_by(patch => {
          (2 * (across - patch.tap.spot.across) + 1).pow(2)
            + (2 * (up - patch.tap.spot.up) + 1).pow(2)
        })

        (glyph, style) = screen[row][column]
        is_too_large = nearest is some(patch) and patch.area > patch.max_area
        expect is_red(style) == is_too_large and glyph != if is_too_large { ' ' } else { '·' }
      }
    }
  }
}

test "a tap's mark shows the worst flag of those that share its character" (sketch: Sketch) {
  state = App.new(sketch.layout())
  (screen, patches) = (drawn(state), state.survey.patches())
  for patch in patches {
    (row, column) = position(patch.tap.spot, state)
    sharing = patches.filter(other => position(other.tap.spot, state) == (row, column))
    (glyph, style) = screen[row][column]
    if sharing.any(other => other.crowded_by is not none) {
      expect glyph == '!'
    } else {
      expect glyph is '●' | '◉'
      expect is_red(style) == sharing.any(other => other.area > other.max_area)
    }
  }
}

test "a group's taps are marked, and that changes no flag and nothing else" (
  sketch: Sketch,
  choice: u8,
) {
  state = App.new(sketch.layout())
  taps = state.survey.layout.taps
  if taps.is_empty() { return }

  spot = taps[choice % taps.size].spot
  chosen: Group =
    each(:line(:level(spot.up)), :line(:column(spot.face, spot.across)), :face(spot.face))
  var expected = drawn(state)
  for tap in chosen.taps_in(state.survey.layout) {
    (row, column) = position(tap.spot, state)
    expected[row][column].0 = if expected[row][column].0 is '!' | '‼' { '‼' } else { '◆' }
  }

  expect drawn(App { ..state, mode: :selecting(chosen) }) == expected
}

test "a tap whose patch is too large isn't hidden by one whose patch is fine" {
  lower = each(5, 15)  // The larger patch is the upper tap's, and then the lower one's.
  spots = [at(:south, 10, lower), at(:south, 10, lower + 1)]
  tower = Tower { width: 20, depth: 20, height: 20, wall: 1, clearance: 1 }
  limits = Limits { ..usual_limits, max_corner_area: 200, min_spacing: 0 }
  state = App.new(layout_of(spots, tower, limits))
  (row, column) = position(spots[0], state)
  expect state.survey.patches().count(patch => patch.is_too_large()) == 1
  expect is_red(drawn(state)[row][column].1)
}
