// The tap schedule: a CSV file with each tap's drilling position, patch area and channel.
import csv
import file_changes
import ./layout { Channel }
import ./survey { Patch, Survey }
import ./tower { Face }

// One tap. The model's coordinates are those of the hole's outer end.
data Line {
  channel: Int,
  scanner: Int,
  socket: Int,
  face: Face,
  from_left_mm: Int,
  from_base_mm: Int,
  x_mm: Int,
  y_mm: Int,
  z_mm: Int,
  area_mm2: Int,
  max_area_mm2: Int,
  near_corner: Bool,
  too_large: Bool,
  too_close_to: Channel?,
}

Line is csv.Csv { socket as "port" }

fn line_for(survey: Survey, patch: Patch) -> Line {
  spot = patch.tap.spot
  (scanner, socket) = survey.layout.scanners.socket_of(patch.tap.channel)
  point = survey.layout.tower.point_at(spot, 0)
  Line {
    channel: patch.tap.channel,
    scanner,
    socket,
    face: spot.face,
    from_left_mm: spot.across,
    from_base_mm: spot.up,
    x_mm: point.x,
    y_mm: point.y,
    z_mm: point.z,
    area_mm2: patch.area,
    max_area_mm2: patch.max_area,
    near_corner: patch.is_near_corner,
    too_large: patch.is_too_large(),
    too_close_to: patch.crowded_by?.channel,
  }
}

// The taps are in reading order, so that each face can be drilled from the top down.
pub fn to_csv(survey: Survey) -> Text {
  var writer = csv.Writer.for_people(',')
  writer.write_header<Line>()
  for patch in survey.patches() {
    writer.write_record(line_for(survey, patch)) catch _ {
      panic("a line has only numbers and names")
    }
  }

  writer.take_text()
}

pub data NotASchedule {}

// Only an earlier schedule is replaced, so a slip on the command line can't destroy a layout.
pub fn export(survey: Survey, path: Path) {
  schedule = to_csv(survey)
  current = file_changes.snapshot(path)
  if current.bytes is some(contents)
      and not contents.is_empty()
      and first_line(contents) != first_line(schedule) {
    fail NotASchedule {}
  }

  current.replace_if_unchanged(path, schedule)
}

fn first_line(contents: [u8]) -> [u8] { contents.cut('\n').0.trim_end() }
