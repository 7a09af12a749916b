// What the screen shows. What each key does is tested beside its part of the editor, in app/.
import ./desk { Desk, after, ring }
import ./helpers { Sketch, cube }
import ./layout { Layout, Limits, usual_tower }
import ./tower { Tower }

test "the four faces are unfolded side by side" {
  lines = after("--").screen.lines().map(line => "{line.trim_end()}")
  expect lines[1..4]
    == ["        S    E   N    W", "  400 ┌────┬──━┬────┬──━┐", "      │    │   │    │   │"]
  expect lines[11..13] == ["      │+   │   │    │   │", "    0 └────┴──━┴────┴──━┘"]
}

test "the sheet scrolls to follow the cursor" {
  expect not after("").screen.contains("┌") and after("").screen.contains("└")
  expect after("k".repeat(50)).screen.contains("  400 ┌")
  expect after("++h").screen.contains("South, 4 across")
}

test "any tower can be drawn on any screen" (tower: Tower, columns: u8, rows: u8, zoom: u8) {
  var desk = Desk.new(tower, (Int(columns), Int(rows) / 4))
  desk.state.zoom = zoom % 10
  desk.press("hk")
}

test "patches are outlined, and dotted only if they're too large" {
  var desk = Desk.new(Tower { ..usual_tower, height: 20 })
  desk.press("ltlllltllllllt")
  expect desk.screen.contains("│ ●▕  ● ▕···◉·······│")
  expect desk.screen.contains("3 taps · 1 too large")
  expect desk.screen.contains("Tap 3 (port 1:3) at 60, 10 · 1100 mm², over the corner limit of 600")
  desk.press("hhhhh")
  expect desk.screen.contains("Tap 2 (port 1:2) at 30, 10 · 500 mm², within the limit of 1200")
}

test "the corner zones are marked along the base" {
  expect after("").screen.contains("└━━───────────────━━┴━━─────────━━┴")
}

test "two taps that meet inside a corner are both flagged, at opposite ends of the sheet" {
  desk = after("tht")
  expect desk.screen.contains("│!··") and desk.screen.contains("··!│")
  expect desk.screen.contains("2 too close")
  expect desk.screen.contains("Tap 1 on the south face is 2.8 mm from it inside")
}

test "the tap that the keys act on can be hidden by one that shares its character" {
  var desk = after("g50\t96\rtg50\t104\rt")
  expect desk.screen.count("●") == 1 and not desk.screen.contains("◉")
  expect desk.screen.contains("\nTap 2 (port 1:2) at 50, 104 · 30000 mm²")
  desk.press("+")
  from_the_top = desk.screen.char_list().filter(glyph => glyph is '◉' | '●')
  expect from_the_top == ['◉', '●']
}

test "the top line counts the taps and flags that the schedule lists" (sketch: Sketch) {
  desk = Desk.showing(App.new(sketch.layout()))
  lines = desk.schedule_lines()
  too_large = lines.count(line => line.split(',').get(12) == "true")
  too_close = lines.count(line => not line.ends_with(","))
  taps = lines.size.with_noun("tap", "taps")
  expect desk.screen.lines()[0]
    .contains(" · {taps} · {too_large} too large · {too_close} too close")
}

test "the top line and the export's message write their counts with commas" {
  var desk = ring()
  desk.press("wC120\t100\r")
  expect desk.screen.contains("2,020 taps · 20 too large · 2,020 too close")
  desk.state.report_export()
  desk.press("")
  expect desk.screen.contains("Exported 2,020 taps, with 2,020 flagged.")
}

// Returns the screen's numbers that have four digits in a row, each with the word after it.
// Lengths, areas and channels are written that way, so they're left out.
fn Desk.counts_without_commas(self) -> List<Text> {
  words = @screen.words().list()
  var found = List<Text>()
  for i in 1..words.size - 1 {
    if words[i].trim_chars(ascii_set(",.")).parse_digits(10) is some(number)
        and number >= 1000
        and not ["mm", "mm²,", "×", "across,"].has(words[i + 1])
        and not ["Tap", "tap", "channels", "to"].has(words[i - 1]) {
      found.push("{words[i]} {words[i + 1]}")
    }
  }

  found
}

test "with over 1,000 taps, no screen has a count without its comma" {
  tower = Tower { ..cube, width: 1005, depth: 1005, height: 5 }
  limits = Limits { max_area: 1, max_corner_area: 1, corner_zone: 0, min_spacing: 2 }
  var desk = Desk.showing(App.new(Layout.new(tower, limits)), (120, 12))
  var found = List<Text>()
  for (keys, message) in [
    ("g2\t2\rtr{"]".repeat(997)}", "Row of"),
    ("\r", "The rest were on"),
    ("uur\r", "Placed"),
    ("w", "Level 2:"),
    ("m3\r", "Moved"),
    ("wc2\r", "Connected"),
    ("wC2\r", "Copied"),
    ("uwC4\r", "First left out"),
    ("wwwCa", "it would try"),
    ("\x1b", "too close"),
    ("wx", "Removed"),
    ("u", "too large"),
  ] {
    desk.press(keys)
    expect desk.screen.contains(message)
    found.append(desk.counts_without_commas())
  }

  // main brings up these two.
  desk.state.report_export()
  desk.state.mode = :asking_to_replace(Unfamiliar { contents: Frozen.of([]), lines: 1000 })
  desk.press("")
  expect desk.screen.contains("Exported") and desk.screen.contains("Replace")
  expect Set.of(found + desk.counts_without_commas()).keys() == []
}

test "the help and the line of keys fit an 80 by 24 screen" {
  var desk = after("?")
  for line in help.lines() { expect desk.screen.contains(line) }
  desk.press("\x1b")
  expect not desk.screen.contains("Keys and marks") and desk.screen.contains("q quit")
}

test "q or another ? closes the help, and doesn't quit" {
  var desk = Desk.new()
  for (key, is_open) in [("?", true), ("q", false), ("?", true), ("?", false)] {
    desk.press(key)
    expect desk.screen.contains("Keys and marks") == is_open and not desk.session.has_quit()
  }
}
