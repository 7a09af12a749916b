import system { FakeDisk }
import ./helpers { Sketch, Small, at, layout_of }
import ./layout { Plan, Scanners, usual_tower }

test "the schedule has each tap's position, area, channel and flags" {
  spots = [
    at(:west, 30, 10),
    at(:north, 20, 12),
    at(:east, 6, 10),
    at(:south, 94, 10),
    at(:south, 46, 10),
    at(:south, 6, 10),
  ]
  plan = layout_of(spots, Tower { ..usual_tower, height: 20 }).plan()
  layout = Layout.from_plan(Plan { ..plan, scanners: Scanners { ports: 4 } })
  expect to_csv(Survey(layout)).lines() == [
    "channel,scanner,port,face,from_left_mm,from_base_mm,x_mm,y_mm,z_mm,area_mm2,max_area_mm2,near_corner,too_large,too_close_to",
    "6,2,2,south,6,10,6,0,10,520,600,true,false,",
    "5,2,1,south,46,10,46,0,10,880,1200,false,false,",
    "4,1,4,south,94,10,94,0,10,600,600,true,false,3",
    "3,1,3,east,6,10,100,6,10,1400,600,true,true,4",
    "2,1,2,north,20,12,80,70,12,2000,600,true,true,",
    "1,1,1,west,30,10,0,40,10,1400,600,true,true,",
  ]
}

test "a layout with no taps has just the header" {
  expect to_csv(Survey(Layout.new())).lines().size == 1
}

expect count_lines("header") == 0
expect count_lines("header\r\n\r\n\n") == 0
expect count_lines("header\r\ntap\r\n\r\n \nan unfinished note") == 3
expect count_lines(concat(["header\n20 ", [0xb0], "C in Latin-1\n"])) == 1

with Fs, Disk, FileInfo, FileControl = FakeDisk.new()

const mark = "\u{feff}"  // a byte order mark

table LineEnd | bytes: Str {
  cr          | "\r"
  lf          | "\n"
  cr_lf       | "\r\n"
}

fn header_line() -> Text { to_csv(Survey(Layout.new())).trim_end() }

// Exports one tap, with no yes, to a file that has these contents.
fn export_over(contents: Str) {
  io.save("taps.csv", contents)
  survey = Survey(layout_of([at(:south, 50, 50)]))
  var exporter = Exporter.new(survey)
  exporter.export(survey, "taps.csv", :own_work)
}

test "a schedule is asked about and its lines are counted, however they end, with a mark or none" (
  lines: List<(LineEnd, Small)>,
) {
  var contents = each("", mark) + header_line()
  for (ending, length) in lines { contents.add("{ending.bytes}{" ".repeat(length % 3)}") }
  var asked: Int? = none
  export_over(contents) catch Unfamiliar(found) { asked = found.lines }
  expect asked == lines.count(((_, length)) => length % 3 > 0)
  expect io.read_text("taps.csv") == contents
}

test "a header that's changed in any other way isn't a schedule's" {
  header = header_line()
  at = each(0, 1, 7, header.size - 1, header.size)
  added = each("", " ", "\t", ",", "\"", "X", "\x0c", mark.repeat(2))
  changed = if added.is_empty() {
    header[..max(at - 1, 0)] + header[max(at, 1)..]
  } else {
    header[..at] + added + header[at..]
  }

  contents = each("", mark) + changed + each(LineEnd.all).bytes
  expect export_over(contents) fails NotASchedule {}
  expect io.read_text("taps.csv") == contents
}

// The rest is a slow model of the schedule, which shares no geometry with the program.

// Walks around the base from its south-west corner, turning left at each corner. Returns where a
// spot is, at some depth behind the surface, and how wide its face is.
fn walk_to(spot: Spot, tower: Tower, depth: Int) -> ((Int, Int, Int), Int) {
  var x = 0, y = 0, dx = 1, dy = 0
  for name in ["south", "east", "north", "west"] {
    side: Int = if dx != 0 { tower.width } else { tower.depth }
    if name == spot.face.name {
      return ((x + dx * spot.across - dy * depth, y + dy * spot.across + dx * depth, spot.up), side)
    }

    (x, y, dx, dy) = (x + dx * side, y + dy * side, -dy, dx)
  }

  panic("there are four faces")
}

// Returns the column of each cell that's nearer to this tap than to any other on its face.
fn columns_of_cells(tap: Tap, layout: Layout, width: Int) -> List<Int> {
  rivals = layout.taps.filter(other => other.spot.face == tap.spot.face)
  var columns = List<Int>()
  for row in 0..layout.tower.height {
    for column in 0..width {
      nearest = rivals.min_by(rival => {
        across = F64(column) + 0.5 - F64(rival.spot.across)
        up = F64(row) + 0.5 - F64(rival.spot.up)
        (across * across + up * up, -rival.spot.up, rival.spot.across)
      })

      if nearest == tap { columns.push(column) }
    }
  }

  columns
}

fn gap_inside(a: Tap, b: Tap, tower: Tower) -> F64 {
  (p, q) = (walk_to(a.spot, tower, tower.wall).0, walk_to(b.spot, tower, tower.wall).0)
  F64((p.0 - q.0).pow(2) + (p.1 - q.1).pow(2) + (p.2 - q.2).pow(2)).sqrt()
}

fn model_lines(layout: Layout) -> List<Text> {
  (tower, limits) = (layout.tower, layout.limits)
  taps = layout.taps.sorted_by(tap => (Int(tap.spot.face), -tap.spot.up, tap.spot.across))
  taps.map(tap => {
    var scanner = 1, port = Int(tap.channel)
    while port > layout.scanners.ports {
      (scanner, port) = (scanner + 1, port - layout.scanners.ports)
    }

    ((x, y, z), width) = walk_to(tap.spot, tower, 0)
    columns = columns_of_cells(tap, layout, width)
    is_corner = columns.any(column => min(column, width - 1 - column) < limits.corner_zone)
    limit = if is_corner { limits.max_corner_area } else { limits.max_area }
    crowder = taps
      .filter(other => other != tap and gap_inside(tap, other, tower) < F64(limits.min_spacing))
      .min_by(other => gap_inside(tap, other, tower))
      .map(other => "{other.channel}")
    "{tap.channel},{scanner},{port},{tap.spot.face.name},{tap.spot.across},{tap.spot.up},"
      + "{x},{y},{z},{columns.size},{limit},{is_corner},{columns.size > limit},{crowder else ""}"
  })
}

test "the schedule's text is what measuring every cell and every pair of taps gives" (
  sketch: Sketch,
) {
  layout = sketch.layout()
  expect to_csv(Survey(layout)).lines()[1..].map(line => "{line}") == model_lines(layout)
}
