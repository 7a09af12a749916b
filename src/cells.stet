// Shares out one face's wall cells among its taps. A cell is a square millimeter, named by its
// bottom left corner. Taps are on the cells' corners, so two that are an even distance apart split
// the wall between them exactly.
import ./layout { Layout, Tap }
import ./tower { Face, Offset }

// The square of the distance from a tap to the middle of a cell, in half millimeters.
spec fn distance(tap: Tap, column: Int, row: Int) -> Int {
  across = 2 * column + 1 - 2 * tap.spot.across
  up = 2 * row + 1 - 2 * tap.spot.up
  across * across + up * up
}

// A cell belongs to its nearest tap, and to the earlier one in a tie.
pub spec fn owns(taps: [Tap], index: Int, column: Int, row: Int) -> Bool {
  0 <= index < taps.size and every other in 0..taps.size {
    distance(taps[index], column, row) < distance(taps[other], column, row)
      or (distance(taps[index], column, row) == distance(taps[other], column, row)
        and index <= other)
  }
}

// In a layout, a cell that's as near to two taps goes to the higher one, or at one height to the
// left one.
pub proof fn ties_go_up_and_left(layout: Layout, face: Face, index: Int, column: Int, row: Int) {
  spec taps = layout.taps_on(face)

  require owns(taps, index, column, row)

  spec winner = taps[index]
  claim every rival in taps {
    if rival != winner and distance(rival, column, row) == distance(winner, column, row) {
      winner.spot.up > rival.spot.up
        or (winner.spot.up == rival.spot.up and winner.spot.across < rival.spot.across)
    }
  }
}

spec fn owned_in_row(taps: [Tap], index: Int, from: Int, to: Int, row: Int) -> Int {
  range_list(from, to).count(column => owns(taps, index, column, row))
}

// How many cells a tap owns in the columns from..to of a face.
pub spec fn owned(taps: [Tap], index: Int, from: Int, to: Int, height: Int) -> Int {
  range_list(0, height).sum(row => owned_in_row(taps, index, from, to, row))
}

fn squared_distance(tap: Tap, column: Offset, row: Offset) -> Int {
  claim result == distance(tap, column, row)

  across = 2 * column + 1 - 2 * tap.spot.across
  up = 2 * row + 1 - 2 * tap.spot.up
  across * across + up * up
}

// Returns the index of the tap that a cell belongs to.
pub fn owner(taps: [Tap], column: Offset, row: Offset) -> Size {
  require not taps.is_empty()
  claim owns(taps, result, column, row)

  var best: Size = 0, least = squared_distance(taps[0], column, row)
  for index, tap in taps {
    invariant best < taps.size and best <= index and least == distance(taps[best], column, row)

    gap = squared_distance(tap, column, row)
    if gap < least { (best, least) = (index, gap) }
  }

  best
}

// Returns the column, up to `limit`, before which the holder stays at least `margin` nearer than
// the rival. The rival gains the same amount with each column, so one division says when that ends.
fn held_until(
  holder: Tap,
  rival: Tap,
  margin: Int,
  start: Offset,
  limit: Offset,
  row: Offset,
) -> Offset {
  proved require start < limit and 0 <= margin <= 1
  proved require distance(holder, start, row) + margin <= distance(rival, start, row)
  claim start < result <= limit
  claim every column in start..result {
    distance(holder, column, row) + margin <= distance(rival, column, row)
  }

  gain = 8 * (rival.spot.across - holder.spot.across)
  lead = squared_distance(rival, start, row) - squared_distance(holder, start, row) - margin
  end = if gain * (limit - 1 - start) > lead { start + lead / gain + 1 } else { limit }
  prove every column in start..end {
    distance(holder, column, row) + margin <= distance(rival, column, row)
  } by {
    prove gain * (column - start) <= lead
  }

  end
}

// Returns the column at which a tap's run of cells along a row ends, given that it owns the one at
// `start`. Going by runs saves visiting each of a large face's million cells.
fn run_end(taps: [Tap], index: Size, start: Offset, limit: Offset, row: Offset) -> Offset {
  proved require start < limit and owns(taps, index, start, row)
  claim start < result <= limit
  claim every column in start..result { owns(taps, index, column, row) }

  holder = taps[index]
  var end = limit
  for other, rival in taps {
    // The holder beats every rival so far, all along the run. An earlier tap would win a tie.
    invariant every passed in 0..other {
      every column in start..end {
        distance(holder, column, row) + Int(passed < index) <= distance(taps[passed], column, row)
      }
    }

    end = held_until(holder, rival, Int(other < index), start, end, row)
  }

  end
}

// Adds one row's cells in the columns from..to to their owners' counts.
fn count_row(edit counts: List<Int>, taps: [Tap], from: Offset, to: Offset, row: Offset) {
  proved require counts.size == taps.size > 0 and from <= to
  claim counts.size == taps.size
  claim counts.sum() == (old counts).sum() + to - from
  claim every i in 0..taps.size {
    counts[i] == (old counts)[i] + owned_in_row(taps, i, from, to, row)
  }

  var start = from
  while start < to {
    index = owner(taps, start, row)
    end = run_end(taps, index, start, to, row)
    prove every i in 0..taps.size {
      owned_in_row(taps, i, from, end, row)
        == owned_in_row(taps, i, from, start, row) + if i == index { end - start } else { 0 }
    } by {
      run_is_counted(taps, i, index, from, start, end, row)
    }

    counts[index] += end - start
    start = end
  }
}

// A run of cells adds its length to its owner's count, and nothing to any other tap's.
proof fn run_is_counted(
  taps: [Tap],
  i: Int,
  index: Int,
  from: Int,
  start: Int,
  end: Int,
  row: Int,
) {
  require from <= start <= end, every column in start..end { owns(taps, index, column, row) }
  decreases end - start
  claim owned_in_row(taps, i, from, end, row)
    == owned_in_row(taps, i, from, start, row) + if i == index { end - start } else { 0 }

  if start < end {
    run_is_counted(taps, i, index, from, start, end - 1, row)
    prove owns(taps, index, end - 1, row)
  }
}

// Returns how many cells each tap owns in the columns from..to of a face.
pub fn count(taps: [Tap], from: Offset, to: Offset, height: Offset) -> List<Int> {
  require not taps.is_empty() and from <= to
  claim result.size == taps.size
  claim every i in 0..taps.size { result[i] == owned(taps, i, from, to, height) }

  // No cell is lost or counted twice.
  claim result.sum() == (to - from) * height

  var counts = List.filled(taps.size, 0)
  for row in 0..height { count_row(edit counts, taps, from, to, row) }

  counts
}
