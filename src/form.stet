// A few whole numbers that are typed in together.
import ./group { Group, Line }
import ./layout { Channel, Limits, Plan, Scanners, Tap }
import ./rib { Course, Rib }
import ./tower { Face, Length, Offset, Spot, Tower, max_length }

pub table Entry   | label: Str                | unit: Str {
  width           | "Width (south, north)"    | "mm"
  depth           | "Depth (east, west)"      | "mm"
  height          | "Height"                  | "mm"
  wall            | "Wall thickness"          | "mm"
  clearance       | "Clearance around a hole" | "mm"
  max_area        | "Largest patch"           | "mm²"
  max_corner_area | "Largest corner patch"    | "mm²"
  corner_zone     | "Corner zone"             | "mm"
  min_spacing     | "Tap spacing inside"      | "mm"
  ports           | "Ports on a scanner"      | ""
  channel         | "Channel"                 | ""
  first_channel   | "First channel"           | ""
  across          | "From the left edge"      | "mm"
  up              | "Above the base"          | "mm"
  center          | "Center"                  | "mm"
  thickness       | "Thickness"               | "mm"
  copies          | "Copies"                  | ""
}

pub type Purpose =
  | setup
  | go_to
  | rib(Course)
  | channel(Tap)
  | move_line(Line)
  | copy_line(Line)
  | connect_group(Group)

// A field keeps all that's typed, and not just the digits, or 12.5 would be read as 125.
pub data Field { entry: Entry, typed: Text }

pub data Form {
  purpose: Purpose,
  title: Text,
  fields: List<Field>,
  focus: Size = 0,
  is_typing: Bool = false,  // Until then, typing replaces what the field has.
  problem: Text = "",
}

pub data Invalid { message: Text }

fn fields(values: [(Entry, Int)]) -> List<Field> {
  values.map(((entry, number)) => Field { entry, typed: "{number}" })
}

pub fn setup(plan: Plan) -> Form {
  (tower, limits) = (plan.tower, plan.limits)
  Form {
    purpose: :setup,
    title: "Tower and limits",
    fields: fields([
      (:width, tower.width),
      (:depth, tower.depth),
      (:height, tower.height),
      (:wall, tower.wall),
      (:clearance, tower.clearance),
      (:max_area, limits.max_area),
      (:max_corner_area, limits.max_corner_area),
      (:corner_zone, limits.corner_zone),
      (:min_spacing, limits.min_spacing),
      (:ports, plan.scanners.ports),
    ]),
  }
}

pub fn go_to(spot: Spot) -> Form {
  Form {
    purpose: :go_to,
    title: "Go to a point on the {spot.face.name} face",
    fields: fields([(:across, spot.across), (:up, spot.up)]),
  }
}

pub fn new_rib(rib: Rib) -> Form {
  Form {
    purpose: :rib(rib.course),
    title: match rib.course {
      :upright(face) => "Upright rib behind the {face.name} face"
      :floor => "Floor rib behind all four faces"
    },
    fields: fields([(:center, rib.center), (:thickness, rib.thickness)]),
  }
}

pub fn new_channel(tap: Tap) -> Form {
  Form {
    purpose: :channel(tap),
    title: "Connect tap {tap.channel} to another channel",
    fields: fields([(:channel, tap.channel)]),
  }
}

// The field that says where a level or a column goes.
fn place_entry(line: Line) -> Entry {
  if line is :level(_) { :up } else { :across }
}

pub fn move_line(line: Line) -> Form {
  Form {
    purpose: :move_line(line),
    title: "Move the whole {line.noun()}",
    fields: fields([(place_entry(line), line.offset())]),
  }
}

pub fn copy_line(line: Line) -> Form {
  Form {
    purpose: :copy_line(line),
    title: "Where does the {line.noun()}'s last copy go?",
    fields: fields([(place_entry(line), line.offset()), (:copies, 1)]),
  }
}

pub fn connect_group(chosen: Group, first: Channel) -> Form {
  Form {
    purpose: :connect_group(chosen),
    title: "Connect the whole group to a run of channels",
    fields: fields([(:first_channel, first)]),
  }
}

// The group that the form is about.
pub fn Form.group(self) -> Group? {
  match @purpose {
    :move_line(line) | :copy_line(line) => Group.line(line)
    :connect_group(chosen) => chosen
    else => none
  }
}

// A group is often tried in several places, so what's typed next replaces its refused number.
pub fn Form.refused(self, problem: Str) -> Form {
  Form { ..self, problem, is_typing: @is_typing and @group() is none }
}

pub fn Form.move_focus(edit self, steps: Int) {
  @focus = (@focus + steps).floor_mod(@fields.size)
  @is_typing = false
}

pub fn Form.type_text(edit self, text: Str) {
  if not @is_typing { @fields[@focus].typed.clear() }
  @fields[@focus].typed.add(text)
  @is_typing = true
}

pub fn Form.erase_last(edit self) {
  _ = @fields[@focus].typed.pop()
  @is_typing = true
}

// Reads a field, and fails unless it's a whole number from `low` to `high`.
fn Form.number(self, entry: Entry, low: Int, high: Int = Int.max_value()) -> Int {
  field = @fields.first_where(field => field.entry == entry) else panic("the form has this field")
  if not field.typed.bytes.all(byte => byte.is_digit()) {
    fail Invalid { message: "{entry.label} must be a whole number, in digits only." }
  }

  if field.typed.to_int() is some(number) and low <= number <= high { return number }

  range = if high == Int.max_value() { "a number from {low} up" } else { "from {low} to {high}" }
  fail Invalid { message: "{entry.label} must be {range}." }
}

fn Form.length(self, entry: Entry) -> Length { @number(entry, 1, max_length) }

fn Form.offset(self, entry: Entry) -> Offset { @number(entry, 0, max_length) }

fn Form.tower(self) -> Tower {
  (width, depth, height) = (@length(:width), @length(:depth), @length(:height))
  (wall, clearance) = (@length(:wall), @length(:clearance))
  if 2 * (wall + clearance) > min(min(width, depth), height) {
    fail Invalid { message: "The walls and the clearance leave no room for a tap." }
  }

  Tower { width, depth, height, wall, clearance }
}

fn Form.limits(self) -> Limits {
  max_area = @number(:max_area, 1)
  Limits {
    max_area,
    max_corner_area: @number(:max_corner_area, 1, max_area),
    corner_zone: @offset(:corner_zone),
    min_spacing: @offset(:min_spacing),
  }
}

// Returns the plan with the setup that this form has.
pub fn Form.applied_to(self, take plan: Plan) -> Plan {
  Plan {
    ..plan,
    tower: @tower(),
    limits: @limits(),
    scanners: Scanners { ports: @number(:ports, 1) },
  }
}

pub fn Form.spot(self, face: Face, tower: Tower) -> Spot {
  Spot {
    face,
    across: @number(:across, 1, tower.face_width(face) - 1),
    up: @number(:up, 1, tower.height - 1),
  }
}

pub fn Form.channel(self) -> Channel { @number(:channel, 1) }

pub fn Form.first_channel(self) -> Channel { @number(:first_channel, 1) }

pub fn Form.rib(self, course: Course, tower: Tower) -> Rib {
  Rib { course, center: @number(:center, 0, course.span(tower)), thickness: @length(:thickness) }
}

// A place that's off the face is left for the layout to refuse, since that names the tap.
pub fn Form.new_place(self, line: Line) -> Offset { @offset(place_entry(line)) }

// Returns where the copies of a level or a column go.
pub fn Form.copies(self, line: Line, tower: Tower) -> List<Group> {
  span = if line is :column(face, _) { tower.face_width(face) } else { tower.height }
  last: Offset = @number(place_entry(line), 1, span - 1)
  if last == line.offset() {
    fail Invalid { message: "The last copy can't go where the {line.noun()} already is." }
  }

  line.copies(last, @number(:copies, 1, (last - line.offset()).abs()))
}
