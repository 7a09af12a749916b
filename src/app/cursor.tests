import random
import ../desk { Desk, after }
import ../helpers { Quarter, Small, along, at, cube }
import ../layout { usual_tower }
import ../tower { Tower }

test "the cursor moves by a character, a millimeter, a page or a face" {
  expect after("llkk\x1b[D").state.cursor == Spot { face: :south, across: 10, up: 30 }
  expect after("LL\x1b[1;2B").state.cursor == Spot { face: :south, across: 7, up: 9 }
  expect after("\x1b[5~\t").state.cursor == Spot { face: :east, across: 5, up: 110 }
  expect after("jj\x1b[Z").state.cursor == Spot { face: :west, across: 5, up: 10 }
}

test "the zoom stops at the closest and the farthest" {
  expect after("+".repeat(12) + "-").screen.contains(" 2 mm/column")
  expect after("-".repeat(12) + "+").screen.contains(" 500 mm/column")
}

test "the zoom is fitted again when the tower changes, but not when a limit does" {
  var desk = Desk.new()
  for (keys, height, scale) in [
    ("", 400, 5),
    ("=", 400, 2),
    ("s\t\t\t\t\t2000\r", 400, 2),
    ("s\t\t500\r", 500, 5),
    ("+", 500, 2),
    ("u", 400, 5),
  ] {
    desk.press(keys)
    top = desk.screen.lines()[0].trim_end()
    expect top.starts_with("100 × 70 × {height} mm") and top.ends_with(" {scale} mm/column")
  }
}

test "g goes to an exact point, if that's on the face" {
  expect after("g37\t123\r").state.cursor == Spot { face: :south, across: 37, up: 123 }
  expect after("g379\x7f\r").state.cursor == Spot { face: :south, across: 37, up: 10 }
  expect after("\tg70\r").screen.contains("From the left edge must be from 1 to 69.")
}

test "the cursor stays on a tower that shrinks" {
  expect after("g90\t390\rs50\t\t100\r").state.cursor == Spot { face: :south, across: 49, up: 99 }
}

test "undoing a larger tower brings the cursor back onto the wall" {
  expect after("s500\rg450\ru").state.cursor.across == 99
}

test "n visits each flagged tap in turn" {
  var desk = Desk.new(Tower { ..usual_tower, height: 20 })
  desk.press("n")
  expect desk.screen.contains("No tap is flagged.")
  desk.press("ltlllltllllllt\tt")
  for expected in ["Tap 3 ", "Tap 4 ", "Tap 3 "] {
    desk.press("n")
    expect desk.screen.contains(expected)
  }
}

test "a step and its opposite leave a row straight, and a moved tap where it was" {
  (keys, spots) = each(
    (each("rkj", "r\x1b[5~\x1b[6~"), along(:south, [9, 30, 50, 70, 91], 24)),
    ("Rlh", [24, 112, 200, 288, 376].map(up => at(:south, 9, up))),
    ("tmlhkj", along(:south, [9], 24)),
  )
  desk = after("g9\t24\r{keys}\r")
  expect desk.spots(1, 99) == spots and desk.state.mode is :browsing
}

test "Shift can still tilt a row, and the cursor alone doesn't come back to where it was" {
  expect after("g9\t24\rrKh\r").spots(5, 99) == [at(:south, 85, 25)]
  expect after("g9\t24\rkj").state.cursor == at(:south, 9, 20)
}

table Motion   | keys: Str | is_step: Bool {
  left         | "h"       | true
  right        | "l"       | true
  down         | "j"       | true
  up           | "k"       | true
  page_down    | "\x1b[6~" | true
  page_up      | "\x1b[5~" | true
  nudge_across | "L"       | false
  nudge_up     | "K"       | false
  turn         | "\t"      | false
  turn_back    | "\x1b[Z"  | false
}

// The tower is so small that steps often come back, meet an edge or go around a corner.
test "a step onto the screen's row or column of a row's start or a moved tap lines up with it" (
  face: Face,
  from: (Small, Small),
  zoom: Quarter,
  seed: u8,
) {
  var rng = random.new(seed)
  origin = at(face, 2 + from.0, 2 + 3 * from.1)
  var desk = Desk.new(Tower { ..cube, width: 19, depth: 23, height: 52 }, (40, 8))
  (desk.state.cursor, desk.state.zoom) = (origin, zoom)
  desk.press(each("r", "R", "tm"))
  for _ in 0..60 {
    motion = Motion.all[rng.below(Motion.all.size)]
    var browser = Desk.showing(App { ..desk.state, mode: :browsing }, (40, 8))
    browser.press(motion.keys)
    (was, sheet) = (desk.state.cursor, desk.state.sheet())
    var expected = copy browser.state.cursor
    if desk.state.mode is :laying_row(_) and expected.face != face { expected = copy was }

    (left, reached, home) = (sheet.place_of(was), sheet.place_of(expected), sheet.place_of(origin))
    if motion.is_step and left.0 != home.0 and reached.0 == home.0 {
      expected.across = origin.across
    }

    if motion.is_step and left.1 != home.1 and reached.1 == home.1 { expected.up = origin.up }
    desk.press(motion.keys)
    expect desk.state.cursor == expected
  }
}
