// The unfolded faces as a grid of characters, at some zoom. Columns count from the south face's
// left edge, and rows count up from the base. Each fold, the base and the roof take a line of their
// own.
import ./rib { Rib }
import ./tower { Face, Offset, Spot, Tower }

// The millimeters that a column can stand for, from the closest zoom to the farthest.
pub const scales: List<Int> = [1, 2, 5, 10, 20, 50, 100, 200, 500, 1000]

// One direction of one face. Its lines 0 and `end()` are its edges, and line n between them shows
// the point n * step millimeters along.
pub data Axis { length: Int, step: Int }

pub fn Axis.end(self) -> Int { max(@length.ceil_div(@step), 2) }

// Returns the line nearest to a point. That's never an edge, so that no tap is drawn on a fold.
pub fn Axis.line_of(self, offset: Int) -> Int {
  ((offset + @step / 2) / @step).clamp(1, @end() - 1)
}

// Returns the point that a line shows. A face that's no longer than a step has just one line.
pub fn Axis.offset_of(self, line: Int) -> Offset {
  if @length <= @step { @length / 2 } else { line * @step }
}

// Returns the point some lines from this one, stopping at the last line before an edge.
pub fn Axis.moved(self, offset: Offset, lines: Int) -> Offset {
  line = (@line_of(offset) + lines).clamp(1, @end() - 1)
  if line == @line_of(offset) { offset } else { @offset_of(line) }
}

pub data Sheet { tower: Tower, scale: Int }

pub fn Sheet.across(self, face: Face) -> Axis {
  Axis { length: @tower.face_width(face), step: @scale }
}

// A character is about twice as tall as it's wide.
pub fn Sheet.up(self) -> Axis { Axis { length: @tower.height, step: 2 * @scale } }

// Returns the column of the fold at a face's left edge.
pub fn Sheet.left_edge(self, face: Face) -> Int {
  Face.all[..Int(face)].sum(before => @across(before).end())
}

pub fn Sheet.columns(self) -> Int { @left_edge(:west) + @across(:west).end() + 1 }

pub fn Sheet.rows(self) -> Int { @up().end() + 1 }

// Returns the column and row at which a spot is drawn.
pub fn Sheet.place_of(self, spot: Spot) -> (Int, Int) {
  (@left_edge(spot.face) + @across(spot.face).line_of(spot.across), @up().line_of(spot.up))
}

// Returns whether a rib is drawn in the same character as a spot. However thin it is, it takes the
// line nearest to its center.
pub fn Sheet.shows_rib_at(self, rib: Rib, spot: Spot) -> Bool {
  offset = rib.course.offset_of(spot) else return false
  axis = if rib.course is :floor { @up() } else { @across(spot.face) }
  line = axis.line_of(offset)
  line == axis.line_of(rib.center) or 2 * (axis.offset_of(line) - rib.center).abs() <= rib.thickness
}

// Returns the spot one column to the left (-1) or right (1), which may be around a corner.
pub fn Sheet.beside(self, spot: Spot, direction: Int) -> Spot {
  across = @across(spot.face).moved(spot.across, direction)
  if across != spot.across { return Spot { ..spot, across } }

  face = if direction > 0 { spot.face.next } else { spot.face.previous }
  axis = @across(face)
  Spot { face, across: axis.offset_of(if direction > 0 { 1 } else { axis.end() - 1 }), up: spot.up }
}

// Returns the closest zoom, as an index into `scales`, at which all four faces fit side by side.
pub fn zoom_to_fit(tower: Tower, columns: Int) -> Size {
  scales.find_where(scale => Sheet { tower, scale }.columns() <= columns) else scales.size - 1
}
