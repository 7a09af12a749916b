import ../desk { Desk, after }
import ../helpers { along, at, channels, cube }

test "r previews a row across the face, and Enter places what can be drilled" {
  var desk = after("v50\rlr")
  expect desk.screen.contains("│ ○   ○   ×   ○   ○ │") and desk.state.survey.layout.taps.is_empty()
  desk.press("\r")
  expect desk.screen.contains("Placed 4 of 5 taps.")
  expect desk.state.cursor == Spot { face: :south, across: 10, up: 10 }
  desk.press("r\r")
  expect desk.screen.contains("None of the row's holes can be drilled.")
}

test "a row's taps take the lowest free channels in turn, and one u removes them all" {
  var desk = after("r\rg28\t10\rxg72\t10\rx")
  expect channels(desk.layout()) == [1, 3, 5]
  desk.press("v70\rg90\t100\r")
  before = desk.layout()
  desk.press("r\r")
  expect desk.screen.contains("Placed 4 of 5 taps. The rest were on a rib, an edge or another tap.")
  expect desk.layout().taps[..4].map(tap => tap.spot) == along(:south, [10, 30, 50, 90], 100)
  expect channels(desk.layout()) == [7, 6, 4, 2, 1, 3, 5]
  desk.press("u")
  expect desk.layout() == before
}

test "a row's count and its other end can be changed, but not its face" {
  expect after("r]]\r").screen.contains("Placed 7 taps.")
  expect after("r[[[[[[lll\t\r").state.survey.layout.taps_on(:south).size == 2
  expect after("R[[\r").state.survey.layout.taps.map(tap => Int(tap.spot.up)) == [390, 200, 10]
  expect after("rkk\x1b").state == after("").state
}

test "a row's count comes back when it's lengthened again, and is kept for the next row" {
  var desk = after("r]]]]]")
  expect desk.screen.contains("Row of 10 from 5, 10")
  desk.press("h".repeat(17))
  expect desk.screen.contains("Row of 6 from 5, 10")
  desk.press("l".repeat(17))
  expect desk.screen.contains("Row of 10 from 5, 10")
  desk.press("\r")
  expect desk.screen.contains("Placed 10 taps.")
  desk.press("kkkr")
  expect desk.screen.contains("Row of 10 from 5, 40")
}

test "[ takes one from the number shown, however often ] was pressed" {
  var desk = after("r")
  for (key, times, holes) in [
    ("]", 200, 91),
    ("[", 1, 90),
    ("[", 19, 71),
    ("h", 10, 41),
    ("[", 1, 40),
  ] {
    desk.press(key.repeat(times))
    expect desk.screen.contains("Row of {holes} from 5, 10")
  }
}

test "whatever count a row starts with, [ and ] change the number shown by one, if they can" {
  (across, up) = (each(0..5), each(0, 3))
  room = 1 + max(across, up)
  var desk = Desk.new(cube, (40, 8))
  desk.state.row_count = each(2..8)
  desk.press("r")
  desk.state.cursor = at(:south, 1 + across, 2 + up)
  shown = min(desk.state.row_count, room)
  before = copy desk.state
  if each(true, false) {
    desk.press("[")
    expect desk.screen.contains("Row of {if shown > 2 { shown - 1 } else { shown }} from")
  } else {
    desk.press("]")
    expect desk.screen.contains("Row of {min(shown + 1, room)} from")
    expect shown < room or desk.state == before
  }
}
