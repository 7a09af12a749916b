import ./desk { Desk, Reach, after, ring, ring_at }
import ./helpers { Quarter, Sketch, Small, along, at, cube, layout_of }
import ./layout { Layout, Limits, Plan, Tap, usual_tower }
import ./rib { Rib }
import ./tower { Face, Offset, Spot, Tower }

test "the four faces are unfolded side by side" {
  lines = after("--").screen.lines().map(line => "{line.trim_end()}")
  expect lines[1..4]
    == ["        S    E   N    W", "  400 ┌────┬──━┬────┬──━┐", "      │    │   │    │   │"]
  expect lines[11..13] == ["      │+   │   │    │   │", "    0 └────┴──━┴────┴──━┘"]
}

test "the sheet scrolls to follow the cursor" {
  expect not after("").screen.contains("┌") and after("").screen.contains("└")
  expect after("k".repeat(50)).screen.contains("  400 ┌")
  expect after("++h").screen.contains("South, 4 across")
}

test "any tower can be drawn on any screen" (tower: Tower, columns: u8, rows: u8, zoom: u8) {
  var desk = Desk.new(tower, (Int(columns), Int(rows) / 4))
  desk.state.zoom = zoom % 10
  desk.press("hk")
}

test "patches are outlined, and dotted only if they're too large" {
  var desk = Desk.new(Tower { ..usual_tower, height: 20 })
  desk.press("ltlllltllllllt")
  expect desk.screen.contains("│ ●▕  ● ▕···◉·······│")
  expect desk.screen.contains("3 taps · 1 too large")
  expect desk.screen.contains("Tap 3 (port 1:3) at 60, 10 · 1100 mm², over the corner limit of 600")
  desk.press("hhhhh")
  expect desk.screen.contains("Tap 2 (port 1:2) at 30, 10 · 500 mm², within the limit of 1200")
}

test "the corner zones are marked along the base" {
  expect after("").screen.contains("└━━───────────────━━┴━━─────────━━┴")
}

test "two taps that meet inside a corner are both flagged, at opposite ends of the sheet" {
  desk = after("tht")
  expect desk.screen.contains("│!··") and desk.screen.contains("··!│")
  expect desk.screen.contains("2 too close")
  expect desk.screen.contains("Tap 1 on the south face is 2.8 mm from it inside")
}

test "the top line counts the taps and flags that the schedule lists" (sketch: Sketch) {
  desk = Desk.showing(App.new(sketch.layout()))
  lines = desk.schedule_lines()
  too_large = lines.count(line => line.split(',').get(12) == "true")
  too_close = lines.count(line => not line.ends_with(","))
  taps = lines.size.with_noun("tap", "taps")
  expect desk.screen.lines()[0]
    .contains(" · {taps} · {too_large} too large · {too_close} too close")
}

test "the top line and the export's message write their counts with commas" {
  var desk = ring()
  desk.press("wC120\t100\r")
  expect desk.screen.contains("2,020 taps · 20 too large · 2,020 too close")
  desk.state.report_export()
  desk.press("")
  expect desk.screen.contains("Exported 2,020 taps, with 2,020 flagged.")
}

// Returns the screen's numbers that have four digits in a row, each with the word after it.
// Lengths, areas and channels are written that way, so they're left out.
fn Desk.counts_without_commas(self) -> List<Text> {
  words = @screen.words().list()
  var found = List<Text>()
  for i in 1..words.size - 1 {
    if words[i].trim_chars(ascii_set(",.")).parse_digits(10) is some(number)
        and number >= 1000
        and not ["mm", "mm²,", "×", "across,"].has(words[i + 1])
        and not ["Tap", "tap", "channels", "to"].has(words[i - 1]) {
      found.push("{words[i]} {words[i + 1]}")
    }
  }

  found
}

test "with over 1,000 taps, no screen has a count without its comma" {
  tower = Tower { ..cube, width: 1005, depth: 1005, height: 5 }
  limits = Limits { max_area: 1, max_corner_area: 1, corner_zone: 0, min_spacing: 2 }
  var desk = Desk.showing(App.new(Layout.new(tower, limits)), (120, 12))
  var found = List<Text>()
  for (keys, message) in [
    ("g2\t2\rtr{"]".repeat(997)}", "Row of"),
    ("\r", "The rest were on"),
    ("uur\r", "Placed"),
    ("w", "Level 2:"),
    ("m3\r", "Moved"),
    ("wc2\r", "Connected"),
    ("wC2\r", "Copied"),
    ("uwC4\r", "First left out"),
    ("wwwCa", "it would try"),
    ("\x1b", "too close"),
    ("wx", "Removed"),
    ("u", "too large"),
  ] {
    desk.press(keys)
    expect desk.screen.contains(message)
    found.append(desk.counts_without_commas())
  }

  // main brings up these two.
  desk.state.report_export()
  desk.state.mode = :asking_to_replace(Unfamiliar { contents: Frozen.of([]), lines: 1000 })
  desk.press("")
  expect desk.screen.contains("Exported") and desk.screen.contains("Replace")
  expect Set.of(found + desk.counts_without_commas()).keys() == []
}

test "the help and the line of keys fit an 80 by 24 screen" {
  var desk = after("?")
  for line in help.lines() { expect desk.screen.contains(line) }
  desk.press("\x1b")
  expect not desk.screen.contains("Keys and marks") and desk.screen.contains("q quit")
}

test "whatever is typed, the cursor stays on the wall and the patches cover each tapped face" (
  choices: List<u8>,
) {
  var desk = Desk.new(Tower { ..usual_tower, width: 40, depth: 15, height: 60 }, (50, 12))
  desk.press("r\rkk")
  for choice in choices.first_items(60) {
    var events = desk.session.active_events()
    if desk.state.mode is :filling(_) {
      // A form takes any character, so the session doesn't list these.
      for digit in "0123456789".chars { events.push(:key(:char(digit), :plain)) }
    }

    desk.session.send_event(events[choice % events.size])
    desk.press("")
    if desk.session.has_quit() { break }

    (cursor, tower) = (desk.state.cursor, desk.state.survey.layout.tower)
    expect 0 < cursor.across < tower.face_width(cursor.face) and 0 < cursor.up < tower.height
    expect desk.state.survey.patches().map(patch => patch.tap) == desk.state.survey.layout.taps
    for face in Face.all {
      patches = desk.state.survey.patches_on(face)
      expect patches.is_empty()
        or patches.sum(patch => patch.area) == tower.face_width(face) * tower.height
    }
  }
}

// With so few places, the steps often meet each other's taps and ribs.
data Place { face: Face, column: Quarter, row: Quarter }

fn Place.spot(self) -> Spot {
  Spot { face: @face, across: 2 + 4 * @column, up: 2 + 4 * @row }
}

type Step =
  | place(Place)
  | lay_row(Face, Quarter)
  | remove(Place)
  | move(Place, Place)
  | connect(Place, Quarter)
  | renumber
  | add_rib(Place, is_floor: Bool)
  | remove_rib(Place)
  | set_clearance(Quarter)
  | remove_group(Place, Reach)
  | move_group(Place, Reach, Quarter)
  | copy_line(Place, is_level: Bool, last: Quarter, count: Quarter)
  | copy_face(Place, to: Face?)
  | connect_group(Place, Reach, first: Small)
  | undo
  | redo

fn Desk.press_at(edit self, place: Place, keys: Str) {
  @state.cursor = place.spot()
  @press(keys)
}

fn Desk.press_on_group(edit self, place: Place, reach: Reach, keys: Str) {
  @press_at(place, reach.keys)
  if @state.mode is :selecting(_) { @press(keys) }
}

fn Desk.take_step(edit self, step: Step) {
  match step {
    :place(place) => @press_at(place, "t")
    :lay_row(face, row) => @press_at(Place { face, column: 0, row }, "r\r")
    :remove(place) => @press_at(place, "x")
    :move(from, to) => {
      @press_at(from, "m")
      @press_at(to, "\r")
    }
    :connect(place, channel) => @press_at(place, "c{channel}\r")
    :renumber => @press("N")
    :add_rib(place, is_floor) => @press_at(place, if is_floor { "f\r" } else { "v\r" })
    :remove_rib(place) => @press_at(place, "X")
    :set_clearance(clearance) => @press("s\t\t\t\t{clearance}\r")
    :remove_group(place, reach) => @press_on_group(place, reach, "x")
    :move_group(place, reach, to) => @press_on_group(place, reach, "m{2 + 4 * to}\r")
    :copy_line(place, is_level, last, count) =>
      @press_on_group(place, if is_level { :level } else { :column }, "C{2 + 4 * last}\t{count}\r")
    :copy_face(place, to) => @press_on_group(place, :face, "C{to?.name.first_bytes(1) else "a"}")
    :connect_group(place, reach, first) => @press_on_group(place, reach, "c{first}\r")
    :undo => @press("u")
    :redo => @press("U")
  }

  @press("\x1b")  // This leaves a form, a row or a move that was refused.
}

// A plain model of the editor, for a 16 mm cube whose walls and ribs are 1 mm thick. It makes each
// edit without looking, and then keeps it only if the whole plan is still allowed.
fn is_allowed(plan: Plan) -> Bool {
  gap = plan.tower.clearance
  plan.taps.all(tap => {
    spot = tap.spot
    [spot.across, spot.up].all(offset => 1 + gap <= offset <= 15 - gap)
      and plan.taps.count(other => other.spot == spot or other.channel == tap.channel) == 1
      and plan.ribs.all(rib => match rib.course {
        :floor => (spot.up - rib.center).abs() > gap
        :upright(face) => face != spot.face or (spot.across - rib.center).abs() > gap
      })
  })
}

fn kept_if_allowed(plan: Plan, take draft: Plan) -> Plan {
  draft.taps.sort_by(tap => (Int(tap.spot.face), -tap.spot.up, tap.spot.across))
  if is_allowed(draft) { draft } else { plan }
}

fn with_tap(plan: Plan, spot: Spot) -> Plan {
  var channel = 1
  while plan.taps.any(tap => tap.channel == channel) { channel += 1 }
  kept_if_allowed(plan, Plan { ..plan, taps: plan.taps + [Tap { spot, channel }] })
}

fn nearest(plan: Plan, place: Place) -> Int? {
  spot = place.spot()
  tap = try plan.taps
    .filter(tap => tap.spot.face == spot.face)
    .min_by(tap => (tap.spot.across - spot.across).pow(2) + (tap.spot.up - spot.up).pow(2))
  plan.taps.find(tap)
}

fn members(plan: Plan, place: Place, reach: Reach) -> List<Tap> {
  anchor = plan.taps[nearest(plan, place) else return []].spot
  plan.taps.filter(tap => match reach {
    :level => tap.spot.up == anchor.up
    :column => tap.spot.face == anchor.face and tap.spot.across == anchor.across
    :face => tap.spot.face == anchor.face
  })
}

// A row rounds a half away from its nearer end, or away from its first in the exact middle.
fn nth_copy(from: Int, last: Int, n: Int, count: Int) -> Offset {
  nearer_end = if 2 * n <= count { from } else { last }
  exact = from * count + (last - from) * n
  List.filled_by(16, i => i).min_by(x => ((x * count - exact).abs(), -(x - nearer_end).abs()))
    else panic("the list isn't empty")
}

fn with_line_copied(plan: Plan, place: Place, is_level: Bool, last: Int, count: Int) -> Plan {
  var draft = copy plan
  for n in 1..=count {
    for tap in members(plan, place, if is_level { :level } else { :column }) {
      from = if is_level { tap.spot.up } else { tap.spot.across }
      if count > (last - from).abs() { return plan }
      to = nth_copy(from, last, n, count)
      draft = with_tap(
        draft,
        if is_level { Spot { ..tap.spot, up: to } } else { Spot { ..tap.spot, across: to } },
      )
    }
  }

  draft
}

fn rib_at(place: Place, is_floor: Bool) -> Rib {
  if is_floor {
    return Rib { course: :floor, center: place.spot().up, thickness: 1 }
  }

  Rib { course: :upright(place.face), center: place.spot().across, thickness: 1 }
}

fn edited(plan: Plan, step: Step) -> Plan {
  var draft = copy plan
  match step {
    :place(place) => draft = with_tap(draft, place.spot())
    :lay_row(face, row) => for column in 0..4 {
      draft = with_tap(draft, Place { face, column, row }.spot())
    }
    :remove(place) => if nearest(plan, place) is some(at) { draft.taps.remove(at) }
    :move(from, to) => if nearest(plan, from) is some(at) { draft.taps[at].spot = to.spot() }
    :connect(place, channel) => if channel > 0 and nearest(plan, place) is some(at) {
      draft.taps[at].channel = channel
    }
    :renumber => for at in 0..draft.taps.size { draft.taps[at].channel = at + 1 }
    :add_rib(place, is_floor) => draft.ribs.push_unique(rib_at(place, is_floor))
    :remove_rib(place) => {
      here = [rib_at(place, true), rib_at(place, false)]
      if plan.ribs.find_last_where(rib => here.has(rib)) is some(at) { draft.ribs.remove(at) }
    }
    :set_clearance(clearance) => if clearance > 0 { draft.tower.clearance = clearance }
    :remove_group(place, reach) =>
      draft.taps.retain(tap => not members(plan, place, reach).has(tap))
    :move_group(place, reach, to) => for edit tap in draft.taps {
      if not members(plan, place, reach).has(tap) { continue }
      if reach is :level { tap.spot.up = 2 + 4 * to }
      if reach is :column { tap.spot.across = 2 + 4 * to }
    }
    :copy_line(place, is_level, last, count) =>
      draft = with_line_copied(plan, place, is_level, 2 + 4 * last, count)
    // The cube's faces are all as wide, and group.tests has those that aren't.
    :copy_face(place, to) => for face in Face.all {
      if face == place.face or (to is some(wanted) and wanted != face) { continue }
      for tap in members(plan, place, :face) { draft = with_tap(draft, Spot { ..tap.spot, face }) }
    }
    :connect_group(place, reach, first) => for edit tap in draft.taps {
      if first > 0 and members(plan, place, reach).find(tap) is some(at) {
        tap.channel = first + at
      }
    }
    :undo | :redo => {}
  }

  kept_if_allowed(plan, draft)
}

fn check_against_model(steps: [Step]) {
  var desk = Desk.new(cube, (40, 12))
  desk.press("r[")  // A row has four taps from here on.
  desk.press("\x1b")
  var versions: List<Plan> = [Layout.new(cube).plan()], current = 0
  for step in steps {
    desk.take_step(step)
    if step is :undo { current = max(current - 1, 0) }
    if step is :redo { current = min(current + 1, versions.size - 1) }
    next = edited(versions[current], step)
    if next != versions[current] {
      current += 1
      versions.truncate(current)
      versions.push(next)
    }

    expect desk.state.survey.layout.plan() == versions[current]
  }
}

// A few random steps seldom build much, so half of the runs begin with these.
const opening: List<Step> = [
  :add_rib(Place { face: :south, column: 1, row: 0 }, false),
  :add_rib(Place { face: :south, column: 2, row: 0 }, false),
  :add_rib(Place { face: :south, column: 0, row: 1 }, true),
  :add_rib(Place { face: :south, column: 0, row: 2 }, true),
  :lay_row(:south, 0),
  :lay_row(:east, 3),
  :lay_row(:north, 0),
  :lay_row(:west, 3),
]

test "the keys edit, undo and redo as a plain model does" (is_busy: Bool, steps: List<Step>) {
  check_against_model(
    if is_busy { opening + steps.first_items(30) } else { copy steps.first_items(30) }
  )
}

test "X removes just the rib at the cursor, and m can reach any place" {
  place = Place { face: :south, column: each(0..4), row: each(0..4) }
  check_against_model(opening + [:remove_rib(place), :move(Place { ..place, face: :east }, place)])
}

test "a line is moved and copied to any place as the model says, and then undone" {
  place = Place { face: :south, column: each(0, 3), row: 0 }
  (is_level, last) = (each(true, false), each(0..4))
  step: Step = each(
    :move_group(place, if is_level { :level } else { :column }, last),
    :copy_line(place, is_level, last, each(1..4)),
  )
  check_against_model(opening + [:remove(Place { ..place, face: :north }), step, :undo, :redo])
}

test "a group is given any first channel as the model says, and then undone" {
  place = Place { face: :south, column: 0, row: 0 }
  step: Step = :connect_group(place, each(Reach.all), each(0..10))
  check_against_model(opening + [:remove(Place { ..place, face: :east }), step, :undo, :redo])
}

test "the tap that the keys act on can be hidden by one that shares its character" {
  var desk = after("g50\t96\rtg50\t104\rt")
  expect desk.screen.count("●") == 1 and not desk.screen.contains("◉")
  expect desk.screen.contains("\nTap 2 (port 1:2) at 50, 104 · 30000 mm²")
  desk.press("+")
  from_the_top = desk.screen.char_list().filter(glyph => glyph is '◉' | '●')
  expect from_the_top == ['◉', '●']
}

test "q or another ? closes the help, and doesn't quit" {
  var desk = Desk.new()
  for (key, is_open) in [("?", true), ("q", false), ("?", true), ("?", false)] {
    desk.press(key)
    expect desk.screen.contains("Keys and marks") == is_open and not desk.session.has_quit()
  }
}
