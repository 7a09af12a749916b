import ../desk { Desk, after }
import ../helpers { Quarter, Small, at }
import ../layout { usual_tower }
import ../tower { Tower }

test "ribs are drawn, refuse a tap, and can be removed" {
  var desk = after("v50\t12\rf30\t3\r")
  expect desk.screen.contains("│════════╬╬╬════════│═════════════│")
  expect desk.screen.contains("│+       ║║║        │             │")
  desk.press("kkt")
  expect desk.screen.contains("the hole would hit the floor rib at 30 up")
  desk.press("Xt")
  expect desk.screen.contains("Placed tap 1.") and not desk.screen.contains("═")
  desk.press("X")
  expect desk.screen.contains("There's no rib under the cursor.")
  desk.press("v\r")
  expect desk.screen.contains("for tap 1, the hole")
}

test "a corner post blocks just the faces that it's entered on" {
  on_south = "s114\t76\t457\rv106\t10\r\t"
  on_both = "{on_south}v8\t10\r"
  expect after("{on_both}g14\t200\rt").screen
    .contains("would hit the rib at 8 across the east face")
  expect after("{on_both}g15\t200\rt").screen.contains("Placed tap 1.")
  expect after("{on_south}g5\t200\rt").screen.contains("Placed tap 1.")
}

const tall_tower = "s300\t300\t1800\r"

test "of two ribs that share a character, X removes the nearer, which the cursor's line names" {
  var desk = after("{tall_tower}f100\rf115\r")
  for (up, center) in [(100, 100), (108, 115), (107, 100)] {
    desk.press("g50\t{up}\r")
    expect desk.screen.contains("{up} up · the floor rib at {center} up is 3 mm thick")
    desk.press("X")
    expect desk.screen.contains("Removed the floor rib at {center} up.")
    desk.press("u")
  }
}

test "X finds a rib that would stop a hole, though it's drawn in another character" {
  (up, message) = each(
    (50, "There's no rib under the cursor."),
    (51, "Removed the floor rib at 55 up."),
    (53, "Removed the floor rib at 55 up."),
  )
  expect after("f55\t6\rg50\t{up}\rX").screen.contains(message)
}

test "where an upright meets a floor rib, X removes the nearer, or else the one added last" {
  (keys, name) = each(
    ("{tall_tower}v100\rf115\rg100\t100", "the rib at 100 across the south face"),
    ("v50\rf100\rg50\t100", "the floor rib at 100 up"),
    ("f100\rv50\rg50\t100", "the rib at 50 across the south face"),
  )
  expect after("{keys}\rX").screen.contains("Removed {name}.")
}

test "a rib that's entered again isn't the one added last, and leaves nothing to undo" {
  var desk = after("v50\t7\rf100\rg50\t100\r")
  expect desk.screen.contains("the floor rib at 100 up is 7 mm thick")
  desk.press("v\rX")
  expect desk.screen.contains("Removed the floor rib at 100 up.")
  desk.press("uuu")
  expect desk.layout().ribs == [] and not desk.screen.contains("nothing to undo")
  desk.press("u")
  expect desk.screen.contains("There's nothing to undo.")
}

// A rib that's within 8 mm of the south face's point 50, 50, or of that point on the east face.
data NearbyRib { kind: Quarter, center: Small, thickness: Small }

fn NearbyRib.rib(self) -> Rib {
  Rib {
    course: match @kind {
      0 => :upright(:east)
      1 => :upright(:south)
      else => :floor
    },
    center: 42 + @center,
    thickness: 1 + @thickness % 8,
  }
}

// Looks at the ribs in the order that they were added, and measures in real millimeters.
fn rib_to_remove(state: App) -> Rib? {
  var best: Rib? = none, least = (F64.infinity(), 0.0)
  for rib in state.survey.layout.ribs {
    if rib.course is :upright(face) and face != state.cursor.face { continue }
    offset = if rib.course is :floor { state.cursor.up } else { state.cursor.across }
    to_center = F64(offset - rib.center).abs()
    to_side = max(to_center - F64(rib.thickness) / 2.0, 0.0)
    stops_a_hole = to_side < F64(state.survey.layout.tower.clearance)
    if not stops_a_hole and not state.sheet().shows_rib_at(rib, state.cursor) { continue }
    if to_side < least.0 or (to_side == least.0 and to_center <= least.1) {
      (best, least) = (rib, (to_side, to_center))
    }
  }

  best
}

test "at any zoom, X removes the ribs near the cursor in the order that a plain model does" (
  ribs: List<NearbyRib>,
  cursor: (Small, Small),
  clearance: Quarter,
  zoom: Small,
) {
  var layout = Layout.new(Tower { ..usual_tower, clearance: 1 + clearance })
  for nearby in ribs.first_items(8) { layout.add_rib(nearby.rib()) }
  state = App {
    ..App.new(layout),
    cursor: at(:south, 42 + cursor.0, 42 + cursor.1),
    zoom: zoom % 6,
  }

  var desk = Desk.showing(state, (100, 8))
  while rib_to_remove(desk.state) is some(rib) {
    expect desk.screen.contains(" up · {rib.name()} is {rib.thickness} mm thick")
    left = desk.layout().ribs.filter(other => other != rib)
    desk.press("X")
    expect desk.screen.contains("Removed {rib.name()}.") and desk.layout().ribs == left
  }

  expect not desk.screen.contains("thick")
  desk.press("X")
  expect desk.screen.contains("There's no rib under the cursor.")
}
