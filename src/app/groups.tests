import ../desk { Desk, Reach, after, ring, ring_at }
import ../helpers { Sketch, at }

test "w selects the nearest tap's level, column and face in turn, until Escape" {
  var desk = after("r\rkkt\tjjt\x1b[ZL")
  for (name, marks) in [
    ("Level 10: 6 taps", 6),
    ("South column 5: 2 taps", 2),
    ("South face: 6 taps", 6),
    ("Level 10: 6 taps", 6),
  ] {
    desk.press("w")
    expect desk.screen.contains(name) and desk.screen.count("◆") + desk.screen.count("‼") == marks
  }

  desk.press("\x1b")
  expect desk.state.mode is :browsing and not desk.screen.contains("◆")
}

test "w complains on a face with no taps" {
  desk = after("t\tw")
  expect desk.screen.contains("There's no tap on this face.") and desk.state.mode is :browsing
}

test "only the keys that are listed act on a group, and Escape ends it at any point" {
  (opening_keys, acting, listed) = each(
    (
      each("w", "ww", "www"),
      "w x m C c \x1b[3~",
      "w next  x remove  delete remove  m move  shift+c copy  c channels  escape cancel",
    ),
    ("wwwC", "e n w a", "e east  n north  w west  a all three"),
    (each("wm", "wwm", "wC", "wwC", "wc", "wwc", "wwwc"), "", "enter apply"),
  )
  var desk = after("t{opening_keys}")
  expect desk.screen.contains(listed) and desk.screen.contains("escape cancel")
  if desk.state.mode is not :filling(_) { desk.expect_only_keys(acting) }
  desk.press("\x1b")
  expect desk.state == App { ..after("t").state, notice: none }
}

test "x or Delete removes a group, and one u brings it back" {
  (keys, message, left) =
    each(("w", "Removed 20 taps.", 0), ("ww", "Removed 1 tap.", 19), ("www", "Removed 5 taps.", 15))
  var desk = ring()
  desk.press(keys + each("x", "\x1b[3~"))
  expect desk.screen.contains(message) and desk.state.mode is :browsing
  expect desk.spots(1, 20) == ring_at(20).last_items(left)
  desk.press("u")
  expect desk.layout() == ring().layout()
}

test "a face that's removed and copied again has its old channels" {
  var desk = ring()
  for name in ["Level 20: 20 taps", "South column 9: 1 tap", "South face: 5 taps", "Level 20"] {
    desk.press("w")
    expect desk.screen.contains(name)
    before = copy desk.state
    desk.press("tueq")
    expect desk.state == before and not desk.session.has_quit()
  }

  desk.press("\x1b")
  desk.press("x")
  expect desk.spots(1, 20) == ring_at(20)[1..]
  desk.press("u\twwwx")
  expect desk.screen.contains("Removed 5 taps.")
  desk.press("w")
  expect desk.screen.contains("There's no tap on this face.")
  desk.press("\x1b[ZwwwCs")
  expect desk.state.mode is :copying_face(:south) and desk.layout().taps.size == 15
  desk.press("e")
  expect desk.screen.contains("Copied 5 taps.") and desk.layout() == ring().layout()
}

test "a level moves whole, or else the form names the first tap that can't" {
  var desk = ring()
  desk.press("\x1b[Zg38\t200\rt\tg9\t20\rwm")
  before = desk.layout()
  for (height, reason) in [
    ("200", "for tap 18, tap 21 is already there"),
    ("153", "for tap 1, the hole would hit the floor rib at 150 up"),
    ("453", "for tap 1, the hole would be too near the edge of the face"),
    ("500", "for tap 1, the hole would be too near the edge of the face"),
  ] {
    desk.press("{height}\r")
    expect desk.problem() == "Can't do that: {reason}." and desk.layout() == before
    expect desk.screen.contains("Level 20: 20 taps")
  }

  desk.press("154\r")
  expect desk.screen.contains("Moved 20 taps.") and desk.state.mode is :browsing
  expect desk.spots(1, 99) == ring_at(154) + [at(:west, 38, 200)]
  desk.press("u")
  expect desk.layout() == before
}

test "a group's refused number can be typed over, or corrected" {
  expect after("twm399\r{each("390", "\x7f0")}\r").spots(1, 1) == [at(:south, 5, 390)]
}

test "a move to the same place leaves nothing to undo" {
  var desk = ring()
  desk.press("{each("w", "ww")}m\r")
  expect desk.state.mode is :browsing and desk.layout() == ring().layout()
  desk.press("u")
  expect desk.layout().taps.size == 5
}

test "a face can't be moved, and stays selected" {
  desk = after("twwwm")
  expect desk.screen.contains("A face can't be moved.")
  expect desk.state.mode == :selecting(:face(:south))
}

test "a column is moved and copied across its own face" {
  var desk = ring()
  desk.press("wC120\rww")
  expect desk.screen.contains("South column 9: 2 taps")
  desk.press("m33\r")
  expect desk.problem() == "Can't do that: for tap 21, tap 22 is already there."
  desk.press("6\r")
  expect desk.spots(1, 20) == [at(:south, 6, 20)] + ring_at(20)[1..]
  expect desk.spots(21, 99) == [at(:south, 6, 120)] + ring_at(120)[1..]
  expect desk.screen.contains("Moved 2 taps.") and desk.screen.contains(" · 4 too close")

  desk.press("wwC16\t3\r")
  expect desk.screen.contains("Copied 6 taps.")
  expect desk.spots(41, 99) == [9, 13, 16].flat_map(x => [at(:south, x, 120), at(:south, x, 20)])
}

test "c gives a level its channels, frees its old ones, and is one step of undo" {
  var desk = ring()
  desk.press("wc")
  expect desk.screen.contains("First channel") and desk.typed() == "1"
  expect desk.screen.contains("Level 20: 20 taps")
  desk.press("65\r")
  expect desk.screen.contains("Connected 20 taps to channels 65 to 84 (ports 2:1 to 2:20).")
  expect desk.screen.contains("Tap 65 (port 2:1) at 9, 20")
  expect desk.state.mode is :browsing and desk.state.cursor == ring().state.cursor
  expect desk.spots(65, 84) == ring_at(20) and desk.layout().taps.size == 20

  connected = desk.layout()
  desk.press("g57\t100\rt")
  expect desk.spots(1, 1) == [at(:south, 57, 100)]
  desk.press("uu")
  expect desk.layout() == ring().layout()
  desk.press("U")
  expect desk.layout() == connected
}

test "a face's channels can run on to the next scanner" {
  var desk = ring()
  desk.press("wwwc62\r")
  expect desk.screen.contains("Connected 5 taps to channels 62 to 66 (ports 1:62 to 2:2).")
  expect desk.spots(62, 66) + desk.spots(6, 20) == ring_at(20)
  expect desk.schedule_lines()[3] == "65,2,1,south,81,20,81,0,20,10968,1200,false,true,"
}

test "a group of one tap gets one channel" {
  var desk = ring()
  desk.press("wwc100\r")
  expect desk.screen.contains("Connected 1 tap to channel 100 (port 2:36).")
  expect desk.spots(100, 100) + desk.spots(2, 20) == ring_at(20)
}

test "a column or a face gets its channels from the top down, whichever tap the cursor is on" {
  var desk = ring()
  desk.press("wC120\rwwc")
  expect desk.typed() == "21"
  desk.press("41\r")
  expect desk.screen.contains("Connected 2 taps to channels 41 to 42 (ports 1:41 to 1:42).")
  expect desk.spots(41, 42) == [at(:south, 9, 120), at(:south, 9, 20)]
  desk.press("uwwwc51\r")
  expect desk.spots(51, 60) == ring_at(120)[..5] + ring_at(20)[..5]
}

test "taps that are too close name each other by their new channels" {
  var desk = ring()
  desk.press("s\x1b[A16\rwwm6\rwc101\r")
  expect desk.screen.contains("Connected 20 taps to channels 101 to 120 (ports 7:5 to 8:8).")
  expect desk.screen.contains(" · 2 too close") and desk.screen.contains("Tap 120 on the west face")
  expect desk.schedule_lines().first() == "101,7,5,south,6,20,6,0,20,9140,600,true,true,120"
  expect desk.schedule_lines().last() == "120,8,8,west,67,20,0,9,20,7312,600,true,true,101"
}

test "a first channel that's refused is typed over, and after Escape c acts on one tap" {
  var desk = ring()
  desk.press("wc")
  for (number, problem) in [
    ("0", "First channel must be a number from 1 up."),
    ("12.5", "First channel must be a whole number, in digits only."),
    ("9223372036854775789", "Can't do that: the last tap's channel would be too large."),
    ("9223372036854775808", "First channel must be a number from 1 up."),
  ] {
    desk.press("{number}\r")
    expect desk.problem() == problem and desk.typed() == number
    expect desk.screen.contains(number.first_bytes(15))  // A field has room for no more.
    expect desk.layout() == ring().layout() and desk.state.past == ring().state.past
  }

  desk.press("\x1b")
  desk.press("c30\r")
  expect desk.screen.contains("Tap 1 is now tap 30.")
  expect desk.spots(30, 30) + desk.spots(2, 20) == ring_at(20)
}

test "a run that meets another tap's channel is refused, and another can be typed" {
  var desk = ring()
  desk.press("wwwc3\r")
  expect desk.problem() == "Can't do that: channel 6 is in use."
  expect desk.layout() == ring().layout() and desk.screen.contains("South face: 5 taps")
  desk.press("21\r")
  expect desk.spots(21, 25) + desk.spots(6, 20) == ring_at(20)
}

test "a run that changes no channel leaves nothing to undo" {
  var desk = ring()
  desk.press("{each("w", "ww", "www")}c\r")
  expect desk.screen.contains("Connected") and desk.state.mode is :browsing
  expect desk.layout() == ring().layout() and desk.state.past == ring().state.past
}

test "new channels for any group leave every patch and flag as it was" (
  sketch: Sketch,
  reach: Reach,
  first: u8,
) {
  var desk = Desk.showing(App.new(sketch.layout()))
  before = desk.state.survey.patches()
  desk.state.cursor = before.first()?.tap.spot else return
  desk.press("{reach.keys}c{first}\r")
  expect desk.state.survey.patches().size == before.size
  for i, patch in desk.state.survey.patches() {
    was = before[i]
    expect patch.tap.spot == was.tap.spot and patch.crowded_by?.spot == was.crowded_by?.spot
    expect patch.area == was.area and patch.max_area == was.max_area
  }
}

test "the README's first channels put three of those levels on each scanner" {
  var desk = after("r\rwwwCawC384\t11\r")
  for i, first in [233, 213, 193, 169, 149, 129, 105, 85, 65] {
    desk.press("g\t{384 - 34 * i}\rwc{first}\r")
    expect desk.screen.contains("Connected 20 taps")
  }

  layout = desk.layout()
  expect layout.taps.all(
    tap => layout.scanners.scanner_and_port(tap.channel).0 == 1 + tap.spot.up / (3 * 34)
  )
}
