// The tap schedule: a CSV file with each tap's drilling position, patch area and channel.
import csv
import file_changes
import io
import ./layout { Channel, Layout, Tap }
import ./plain_file
import ./spacing
import ./survey { Patch, Survey, area_to_cover, cells_of }
import ./tower { Face, Spot, Tower }

// What the schedule says of one tap. The model's coordinates are those of the hole's outer end.
data Record {
  channel: Int,
  scanner: Int,
  port: Int,
  face: Face,
  from_left_mm: Int,
  from_base_mm: Int,
  x_mm: Int,
  y_mm: Int,
  z_mm: Int,
  area_mm2: Int,
  max_area_mm2: Int,
  near_corner: Bool,
  too_large: Bool,
  too_close_to: Channel?,
}

Record is csv.Csv

// Whether both of a record's positions are this spot, on the outside of the tower.
spec fn Record.drills_at(self, spot: Spot, tower: Tower) -> Bool {
  @face == spot.face
    and @from_left_mm == spot.across
    and @from_base_mm == spot.up
    and @z_mm == spot.up
    and match spot.face {
      :south => @y_mm == 0 and @x_mm == spot.across
      :east => @x_mm == tower.width and @y_mm == spot.across
      :north => @y_mm == tower.depth and @x_mm + spot.across == tower.width
      :west => @x_mm == 0 and @y_mm + spot.across == tower.depth
    }
}

// Whether a record has this channel, and names a port that exists and that carries it.
spec fn Record.connects_to(self, channel: Channel, ports: Int) -> Bool {
  @channel == channel
    and @scanner >= 1
    and 1 <= @port <= ports
    and (@scanner - 1) * ports + @port == channel
}

// Whether a record has the area of this tap's patch, its limit and its flags.
spec fn Record.rates(self, tap: Tap, layout: Layout) -> Bool {
  (limits, width) = (layout.limits, layout.tower.face_width(tap.spot.face))
  strip = min(limits.corner_zone, width)
  @area_mm2 == cells_of(layout, tap, 0, width)
    and @near_corner
      == (cells_of(layout, tap, 0, strip) > 0 or cells_of(layout, tap, width - strip, width) > 0)
    and @max_area_mm2 == if @near_corner { limits.max_corner_area } else { limits.max_area }
    and @too_large == (@area_mm2 > @max_area_mm2)
    and match @too_close_to {
      none => spacing.is_nearest_too_close(layout, tap, none)
      some(channel) => any other in layout.taps {
        other.channel == channel and spacing.is_nearest_too_close(layout, tap, other)
      }
    }
}

spec fn Record.is_true_of(self, tap: Tap, layout: Layout) -> Bool {
  @drills_at(tap.spot, layout.tower)
    and @connects_to(tap.channel, layout.scanners.ports)
    and @rates(tap, layout)
}

fn record_for(survey: Survey, patch: Patch) -> Record {
  proved require patch.is_true_of(survey.layout)
  claim result.is_true_of(patch.tap, survey.layout)

  spot = patch.tap.spot
  (scanner, port) = survey.layout.scanners.scanner_and_port(patch.tap.channel)
  point = survey.layout.tower.point_at(spot, 0)
  Record {
    channel: patch.tap.channel,
    scanner,
    port,
    face: spot.face,
    from_left_mm: spot.across,
    from_base_mm: spot.up,
    x_mm: point.x,
    y_mm: point.y,
    z_mm: point.z,
    area_mm2: patch.area,
    max_area_mm2: patch.max_area,
    near_corner: patch.is_near_corner,
    too_large: patch.is_too_large(),
    too_close_to: patch.crowded_by?.channel,
  }
}

// The taps are in reading order, so that each face can be drilled from the top down.
fn records(survey: Survey) -> List<Record> {
  spec laid_out = survey.layout
  claim result.size == laid_out.taps.size
  claim every i, record in result { record.is_true_of(laid_out.taps[i], laid_out) }

  // The areas that are listed for a tapped face add up exactly to its area.
  claim every face: Face {
    result.sum(record => if record.face == face { record.area_mm2 } else { 0 })
      == area_to_cover(laid_out, face)
  }

  // Whoever follows the schedule never drills one point twice, or plugs two tubes into one port.
  claim every j, record in result {
    every earlier in result[..j] {
      (record.x_mm, record.y_mm, record.z_mm) != (earlier.x_mm, earlier.y_mm, earlier.z_mm)
        and (record.scanner, record.port) != (earlier.scanner, earlier.port)
    }
  }

  survey.patches().map(patch => record_for(survey, patch))
}

pub fn to_csv(survey: Survey) -> Text {
  // Each of those records is written once, in turn.
  claim before csv.Writer.write_record<Record>(_, record) {
    record == records(survey)[csv.Writer.write_record<Record>.calls.size]
  }

  claim csv.Writer.write_record<Record>.calls.size == survey.layout.taps.size

  var writer = csv.Writer.for_people(',')
  writer.write_header<Record>()
  for record in records(survey) {
    writer.write_record(record) catch _ { panic("a record has only numbers and names") }
  }

  writer.take_text()
}

// What the technician lets an export replace: this run's own work, or exactly these contents.
pub type Consent = own_work | contents(Frozen<List<u8>>)

// A schedule that isn't this run's own work, so it's replaced only after a yes. `lines` counts the
// lines below its header that aren't empty.
pub data Unfamiliar { contents: Frozen<List<u8>>, lines: Int }

pub data NotASchedule {}
pub data ChangedSinceAsked {}

// Remembers which schedules are this run's own work.
pub type Exporter { as_opened: Text, last_exported: Text? = none }

pub fn Exporter.new(opened: Survey) -> Exporter {
  claim result.as_opened == to_csv(opened) and result.last_exported is none

  Exporter { as_opened: to_csv(opened) }
}

// Only an earlier schedule is replaced, so a slip on the command line can't destroy a layout.
pub fn Exporter.export(edit self, survey: Survey, path: Path, consent: Consent) {
  claim never uses files except [
    io.stat,
    plain_file.check_writable,
    file_changes.snapshot,
    file_changes.Snapshot.replace_if_unchanged,
  ]
  claim before file_changes.Snapshot.replace_if_unchanged(seen, target, written, _) {
    target == path
      and written == to_csv(survey).bytes
      and any file_changes.snapshot(from, _) returned found {
        from == path and found.bytes == seen.bytes
      }
      and if seen.bytes is some(found) {
        found.is_empty() or first_line(found) == first_line(written)
      }
  }

  // Nothing is lost but one of this run's three schedules, or exactly what got a yes.
  claim before file_changes.Snapshot.replace_if_unchanged(seen, _, written, _) {
    match consent {
      :own_work => if seen.bytes is some(found) {
        found.is_empty()
          or found == written
          or found == (old @as_opened).bytes
          or (old @last_exported is some(exported) and found == exported.bytes)
      }
      :contents(agreed) => seen.bytes is some(found) and found == agreed.value
    }
  }

  claim @as_opened == old @as_opened
  claim if succeeds {
    @last_exported == to_csv(survey)
  } else {
    @last_exported == old @last_exported
  }

  claim if succeeds { file_changes.Snapshot.replace_if_unchanged returned _ }

  schedule = to_csv(survey)
  current = plain_file.snapshot(path)
  if consent is :contents(agreed) and current.bytes != agreed.value { fail ChangedSinceAsked {} }
  if current.bytes is some(contents) and not contents.is_empty() {
    if first_line(contents) != first_line(schedule) { fail NotASchedule {} }
    if consent is :own_work and contents != schedule.bytes and not @remembers(contents) {
      plain_file.check_writable(path)  // There's no point in asking if a yes would be refused.
      fail Unfamiliar { contents: Frozen.of(contents), lines: count_lines(contents) }
    }
  }

  current.replace_if_unchanged(path, schedule)
  @last_exported = schedule
}

fn Exporter.remembers(self, contents: [u8]) -> Bool {
  contents == @as_opened.bytes or (@last_exported is some(exported) and contents == exported.bytes)
}

// A spreadsheet may end its lines with CR, LF or both, and put a byte order mark before the first.
const line_ends = ascii_set("\r\n")
const byte_order_mark = "\u{feff}"

fn first_line(contents: [u8]) -> [u8] {
  text = contents.strip_prefix(byte_order_mark) else contents
  text[..text.find_in(line_ends) else text.size]
}

// Counts the lines that start after the first and aren't empty. A note may not be UTF-8, so this
// goes by bytes.
fn count_lines(schedule: [u8]) -> Int {
  var lines = 0
  for at in 1..schedule.size {
    if line_ends.has(schedule[at - 1]) and not line_ends.has(schedule[at]) { lines += 1 }
  }

  lines
}
