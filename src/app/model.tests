// The whole editor, on generated sequences of keys and against a plain model.
import ../desk { Desk, Reach }
import ../helpers { Quarter, Small, cube }
import ../layout { Layout, Plan, Tap, usual_tower }
import ../rib { Rib }
import ../tower { Face, Offset, Spot, Tower }

test "whatever is typed, the cursor stays on the wall and the patches cover each tapped face" (
  choices: List<u8>,
) {
  var desk = Desk.new(Tower { ..usual_tower, width: 40, depth: 15, height: 60 }, (50, 12))
  desk.press("r\rkk")
  for choice in choices.first_items(60) {
    var events = desk.session.active_events()
    if desk.state.mode is :filling(_) {
      // A form takes any character, so the session doesn't list these.
      for digit in "0123456789".chars { events.push(:key(:char(digit), :plain)) }
    }

    desk.session.send_event(events[choice % events.size])
    desk.press("")
    if desk.session.has_quit() { break }

    (cursor, tower) = (desk.state.cursor, desk.state.survey.layout.tower)
    expect 0 < cursor.across < tower.face_width(cursor.face) and 0 < cursor.up < tower.height
    expect desk.state.survey.patches().map(patch => patch.tap) == desk.state.survey.layout.taps
    for face in Face.all {
      patches = desk.state.survey.patches_on(face)
      expect patches.is_empty()
        or patches.sum(patch => patch.area) == tower.face_width(face) * tower.height
    }
  }
}

// With so few places, the steps often meet each other's taps and ribs.
data Place { face: Face, column: Quarter, row: Quarter }

fn Place.spot(self) -> Spot {
  Spot { face: @face, across: 2 + 4 * @column, up: 2 + 4 * @row }
}

type Step =
  | place(Place)
  | lay_row(Face, Quarter)
  | remove(Place)
  | move(Place, Place)
  | connect(Place, Quarter)
  | renumber
  | add_rib(Place, is_floor: Bool)
  | remove_rib(Place)
  | set_clearance(Quarter)
  | remove_group(Place, Reach)
  | move_group(Place, Reach, Quarter)
  | copy_line(Place, is_level: Bool, last: Quarter, count: Quarter)
  | copy_face(Place, to: Face?)
  | connect_group(Place, Reach, first: Small)
  | undo
  | redo

fn Desk.press_at(edit self, place: Place, keys: Str) {
  @state.cursor = place.spot()
  @press(keys)
}

fn Desk.press_on_group(edit self, place: Place, reach: Reach, keys: Str) {
  @press_at(place, reach.keys)
  if @state.mode is :selecting(_) { @press(keys) }
}

fn Desk.take_step(edit self, step: Step) {
  match step {
    :place(place) => @press_at(place, "t")
    :lay_row(face, row) => @press_at(Place { face, column: 0, row }, "r\r")
    :remove(place) => @press_at(place, "x")
    :move(from, to) => {
      @press_at(from, "m")
      @press_at(to, "\r")
    }
    :connect(place, channel) => @press_at(place, "c{channel}\r")
    :renumber => @press("N")
    :add_rib(place, is_floor) => @press_at(place, if is_floor { "f\r" } else { "v\r" })
    :remove_rib(place) => @press_at(place, "X")
    :set_clearance(clearance) => @press("s\t\t\t\t{clearance}\r")
    :remove_group(place, reach) => @press_on_group(place, reach, "x")
    :move_group(place, reach, to) => @press_on_group(place, reach, "m{2 + 4 * to}\r")
    :copy_line(place, is_level, last, count) =>
      @press_on_group(place, if is_level { :level } else { :column }, "C{2 + 4 * last}\t{count}\r")
    :copy_face(place, to) => @press_on_group(place, :face, "C{to?.name.first_bytes(1) else "a"}")
    :connect_group(place, reach, first) => @press_on_group(place, reach, "c{first}\r")
    :undo => @press("u")
    :redo => @press("U")
  }

  @press("\x1b")  // This leaves a form, a row or a move that was refused.
}

// A plain model of the editor, for a 16 mm cube whose walls and ribs are 1 mm thick. It makes each
// edit without looking, and then keeps it only if the whole plan is still allowed.
fn is_allowed(plan: Plan) -> Bool {
  gap = plan.tower.clearance
  plan.taps.all(tap => {
    spot = tap.spot
    [spot.across, spot.up].all(offset => 1 + gap <= offset <= 15 - gap)
      and plan.taps.count(other => other.spot == spot or other.channel == tap.channel) == 1
      and plan.ribs.all(rib => match rib.course {
        :floor => (spot.up - rib.center).abs() > gap
        :upright(face) => face != spot.face or (spot.across - rib.center).abs() > gap
      })
  })
}

fn kept_if_allowed(plan: Plan, take draft: Plan) -> Plan {
  draft.taps.sort_by(tap => (Int(tap.spot.face), -tap.spot.up, tap.spot.across))
  if is_allowed(draft) { draft } else { plan }
}

fn with_tap(plan: Plan, spot: Spot) -> Plan {
  var channel = 1
  while plan.taps.any(tap => tap.channel == channel) { channel += 1 }
  kept_if_allowed(plan, Plan { ..plan, taps: plan.taps + [Tap { spot, channel }] })
}

fn nearest(plan: Plan, place: Place) -> Int? {
  spot = place.spot()
  tap = try plan.taps
    .filter(tap => tap.spot.face == spot.face)
    .min_by(tap => (tap.spot.across - spot.across).pow(2) + (tap.spot.up - spot.up).pow(2))
  plan.taps.find(tap)
}

fn members(plan: Plan, place: Place, reach: Reach) -> List<Tap> {
  anchor = plan.taps[nearest(plan, place) else return []].spot
  plan.taps.filter(tap => match reach {
    :level => tap.spot.up == anchor.up
    :column => tap.spot.face == anchor.face and tap.spot.across == anchor.across
    :face => tap.spot.face == anchor.face
  })
}

// A row rounds a half away from its nearer end, or away from its first in the exact middle.
fn nth_copy(from: Int, last: Int, n: Int, count: Int) -> Offset {
  nearer_end = if 2 * n <= count { from } else { last }
  exact = from * count + (last - from) * n
  List.filled_by(16, i => i).min_by(x => ((x * count - exact).abs(), -(x - nearer_end).abs()))
    else panic("the list isn't empty")
}

fn with_line_copied(plan: Plan, place: Place, is_level: Bool, last: Int, count: Int) -> Plan {
  var draft = copy plan
  for n in 1..=count {
    for tap in members(plan, place, if is_level { :level } else { :column }) {
      from = if is_level { tap.spot.up } else { tap.spot.across }
      if count > (last - from).abs() { return plan }
      to = nth_copy(from, last, n, count)
      draft = with_tap(
        draft,
        if is_level { Spot { ..tap.spot, up: to } } else { Spot { ..tap.spot, across: to } },
      )
    }
  }

  draft
}

fn rib_at(place: Place, is_floor: Bool) -> Rib {
  if is_floor {
    return Rib { course: :floor, center: place.spot().up, thickness: 1 }
  }

  Rib { course: :upright(place.face), center: place.spot().across, thickness: 1 }
}

fn edited(plan: Plan, step: Step) -> Plan {
  var draft = copy plan
  match step {
    :place(place) => draft = with_tap(draft, place.spot())
    :lay_row(face, row) => for column in 0..4 {
      draft = with_tap(draft, Place { face, column, row }.spot())
    }
    :remove(place) => if nearest(plan, place) is some(at) { draft.taps.remove(at) }
    :move(from, to) => if nearest(plan, from) is some(at) { draft.taps[at].spot = to.spot() }
    :connect(place, channel) => if channel > 0 and nearest(plan, place) is some(at) {
      draft.taps[at].channel = channel
    }
    :renumber => for at in 0..draft.taps.size { draft.taps[at].channel = at + 1 }
    :add_rib(place, is_floor) => draft.ribs.push_unique(rib_at(place, is_floor))
    :remove_rib(place) => {
      here = [rib_at(place, true), rib_at(place, false)]
      if plan.ribs.find_last_where(rib => here.has(rib)) is some(at) { draft.ribs.remove(at) }
    }
    :set_clearance(clearance) => if clearance > 0 { draft.tower.clearance = clearance }
    :remove_group(place, reach) =>
      draft.taps.retain(tap => not members(plan, place, reach).has(tap))
    :move_group(place, reach, to) => for edit tap in draft.taps {
      if not members(plan, place, reach).has(tap) { continue }
      if reach is :level { tap.spot.up = 2 + 4 * to }
      if reach is :column { tap.spot.across = 2 + 4 * to }
    }
    :copy_line(place, is_level, last, count) =>
      draft = with_line_copied(plan, place, is_level, 2 + 4 * last, count)
    // The cube's faces are all as wide, and group.tests has those that aren't.
    :copy_face(place, to) => for face in Face.all {
      if face == place.face or (to is some(wanted) and wanted != face) { continue }
      for tap in members(plan, place, :face) { draft = with_tap(draft, Spot { ..tap.spot, face }) }
    }
    :connect_group(place, reach, first) => for edit tap in draft.taps {
      if first > 0 and members(plan, place, reach).find(tap) is some(at) {
        tap.channel = first + at
      }
    }
    :undo | :redo => {}
  }

  kept_if_allowed(plan, draft)
}

fn check_against_model(steps: [Step]) {
  var desk = Desk.new(cube, (40, 12))
  desk.press("r[")  // A row has four taps from here on.
  desk.press("\x1b")
  var versions: List<Plan> = [Layout.new(cube).plan()], current = 0
  for step in steps {
    desk.take_step(step)
    if step is :undo { current = max(current - 1, 0) }
    if step is :redo { current = min(current + 1, versions.size - 1) }
    next = edited(versions[current], step)
    if next != versions[current] {
      current += 1
      versions.truncate(current)
      versions.push(next)
    }

    expect desk.state.survey.layout.plan() == versions[current]
  }
}

// A few random steps seldom build much, so half of the runs begin with these.
const opening: List<Step> = [
  :add_rib(Place { face: :south, column: 1, row: 0 }, false),
  :add_rib(Place { face: :south, column: 2, row: 0 }, false),
  :add_rib(Place { face: :south, column: 0, row: 1 }, true),
  :add_rib(Place { face: :south, column: 0, row: 2 }, true),
  :lay_row(:south, 0),
  :lay_row(:east, 3),
  :lay_row(:north, 0),
  :lay_row(:west, 3),
]

test "the keys edit, undo and redo as a plain model does" (is_busy: Bool, steps: List<Step>) {
  check_against_model(
    if is_busy { opening + steps.first_items(30) } else { copy steps.first_items(30) }
  )
}

test "X removes just the rib at the cursor, and m can reach any place" {
  place = Place { face: :south, column: each(0..4), row: each(0..4) }
  check_against_model(opening + [:remove_rib(place), :move(Place { ..place, face: :east }, place)])
}

test "a line is moved and copied to any place as the model says, and then undone" {
  place = Place { face: :south, column: each(0, 3), row: 0 }
  (is_level, last) = (each(true, false), each(0..4))
  step: Step = each(
    :move_group(place, if is_level { :level } else { :column }, last),
    :copy_line(place, is_level, last, each(1..4)),
  )
  check_against_model(opening + [:remove(Place { ..place, face: :north }), step, :undo, :redo])
}

test "a group is given any first channel as the model says, and then undone" {
  place = Place { face: :south, column: 0, row: 0 }
  step: Step = :connect_group(place, each(Reach.all), each(0..10))
  check_against_model(opening + [:remove(Place { ..place, face: :east }), step, :undo, :redo])
}
