// Shares out one face's wall cells among its taps. A cell is a square millimeter, named by its
// bottom left corner. Taps are on the cells' corners, so two that are an even distance apart split
// the wall between them exactly.
import ./layout { Layout, Tap }
import ./tower { Face, Offset }

// The square of the distance from a tap to the middle of a cell, in half millimeters.
spec fn distance(tap: Tap, column: Int, row: Int) -> Int {
  across = 2 * column + 1 - 2 * tap.spot.across
  up = 2 * row + 1 - 2 * tap.spot.up
  across * across + up * up
}

// A cell belongs to its nearest tap, and to the earlier one in a tie.
pub spec fn owns(taps: [Tap], index: Int, column: Int, row: Int) -> Bool {
  0 <= index < taps.size and every other in 0..taps.size {
    distance(taps[index], column, row) < distance(taps[other], column, row)
      or (distance(taps[index], column, row) == distance(taps[other], column, row)
        and index <= other)
  }
}

// In a layout, a cell that's as near to two taps goes to the higher one, or at one height to the
// left one.
pub proof fn ties_go_up_and_left(layout: Layout, face: Face, index: Int, column: Int, row: Int) {
  spec taps = layout.taps_on(face)

  require owns(taps, index, column, row)

  spec winner = taps[index]
  claim every rival in taps {
    if rival != winner and distance(rival, column, row) == distance(winner, column, row) {
      winner.spot.up > rival.spot.up
        or (winner.spot.up == rival.spot.up and winner.spot.across < rival.spot.across)
    }
  }
}

spec fn owned_in_row(taps: [Tap], index: Int, from: Int, to: Int, row: Int) -> Int {
  range_list(from, to).count(column => owns(taps, index, column, row))
}

// How many cells a tap owns in the columns from..to of a face.
pub spec fn owned(taps: [Tap], index: Int, from: Int, to: Int, height: Int) -> Int {
  range_list(0, height).sum(row => owned_in_row(taps, index, from, to, row))
}

fn squared_distance(tap: Tap, column: Offset, row: Offset) -> Int {
  claim result == distance(tap, column, row)

  across = 2 * column + 1 - 2 * tap.spot.across
  up = 2 * row + 1 - 2 * tap.spot.up
  across * across + up * up
}

// Returns the index of the tap that a cell belongs to.
pub fn owner(taps: [Tap], column: Offset, row: Offset) -> Size {
  require not taps.is_empty()
  claim owns(taps, result, column, row)

  var best: Size = 0, least = squared_distance(taps[0], column, row)
  for index, tap in taps {
    invariant best < taps.size and best <= index and least == distance(taps[best], column, row)

    gap = squared_distance(tap, column, row)
    if gap < least { (best, least) = (index, gap) }
  }

  best
}

// Whether a cell goes to tap `a` and not to tap `b`, if it's between those two.
spec fn beats(taps: [Tap], a: Int, b: Int, column: Int, row: Int) -> Bool {
  distance(taps[a], column, row) + Int(b < a) <= distance(taps[b], column, row)
}

// Returns the column in start..=limit at which a rival that's no farther left takes over from the
// holder. It gains the same amount with each column, so one division says when, and it never loses
// its lead again.
fn takeover(
  taps: [Tap],
  holder: Size,
  rival: Size,
  start: Offset,
  limit: Offset,
  row: Offset,
) -> Offset {
  proved require holder < taps.size and rival < taps.size and start < limit
  proved require taps[holder].spot.across <= taps[rival].spot.across
  claim start <= result <= limit
  claim if result > start {
    every column in 0..result { beats(taps, holder, rival, column, row) }
  }

  claim every column in result..limit { beats(taps, rival, holder, column, row) }

  gain = 8 * (taps[rival].spot.across - taps[holder].spot.across)
  lead = squared_distance(taps[rival], start, row)
    - squared_distance(taps[holder], start, row)
    - Int(rival < holder)
  end = if lead < 0 {
    start
  } else if gain * (limit - 1 - start) > lead {
    start + lead / gain + 1
  } else {
    limit
  }

  prove every column in end..limit { beats(taps, rival, holder, column, row) } by {
    prove gain * (column - start) > lead
  }

  end
}

// The cells start..end of one row, and the index of the tap that has them. Going by runs saves
// visiting each of a large face's million cells.
data Run { holder: Size, start: Offset, end: Offset }

// Whether the runs cover the columns from..to, in order.
spec fn tile(runs: [Run], from: Int, to: Int) -> Bool {
  to == if runs.is_empty() { from } else { runs[runs.size - 1].end }
    and every k, run in runs {
      run.start < run.end and run.start == if k == 0 { from } else { runs[k - 1].end }
    }
    and every k, run in runs {
      every j in 0..k { runs[j].end <= run.start }
    }
}

// Whether a tap beats all of these rivals, all along the columns from..to.
spec fn beats_all(taps: [Tap], a: Int, rivals: [Size], from: Int, to: Int, row: Int) -> Bool {
  every column in from..to {
    every rival in rivals { beats(taps, a, rival, column, row) }
  }
}

// Whether each run's holder is one of these taps, and the nearest of them.
spec fn are_shared(runs: [Run], taps: [Tap], among: [Size], row: Int) -> Bool {
  every run in runs {
    among.has(run.holder) and beats_all(taps, run.holder, among, run.start, run.end, row)
  }
}

// Whether this lists the index of every tap, from left to right.
spec fn is_left_to_right(order: [Size], taps: [Tap]) -> Bool {
  every i in 0..taps.size { order.has(i) } and every k, index in order {
    index < taps.size and every j in 0..k { taps[order[j]].spot.across <= taps[index].spot.across }
  }
}

// Shares out one row's cells in the columns from..to. The taps join from left to right, so each can
// only take cells from the right-hand end. It adds at most one run, so the time for a row goes with
// the number of taps, wherever they are.
fn runs_in_row(taps: [Tap], order: [Size], from: Offset, to: Offset, row: Offset) -> List<Run> {
  proved require from <= to and not taps.is_empty() and is_left_to_right(order, taps)
  claim tile(result, from, to)
  claim every run in result {
    run.holder < taps.size
      and every column in run.start..run.end { owns(taps, run.holder, column, row) }
  }

  var runs = List<Run>()
  for at, newcomer in order {
    // Once a tap has joined, the runs cover the row as if no other were still to come.
    invariant tile(runs, from, if at == 0 { from } else { to })
    invariant are_shared(runs, taps, order[..at], row)

    var start = if runs.is_empty() { from } else { to }
    while runs.pop() is some(last) {
      invariant tile(runs, from, start) and start <= to
      invariant are_shared(runs, taps, order[..at], row)
      invariant beats_all(taps, newcomer, order[..at], start, to, row)

      start = takeover(taps, last.holder, newcomer, last.start, last.end, row)
      if start > last.start {
        runs.push(Run { ..last, end: start })
        break
      }
    }

    if start < to { runs.push(Run { holder: newcomer, start, end: to }) }
  }

  runs
}

// Adds one row's cells in the columns from..to to their owners' counts.
fn count_row(
  edit counts: List<Int>,
  taps: [Tap],
  order: [Size],
  from: Offset,
  to: Offset,
  row: Offset,
) {
  proved require counts.size == taps.size > 0 and from <= to and is_left_to_right(order, taps)
  claim counts.size == taps.size
  claim counts.sum() == (old counts).sum() + to - from
  claim every i in 0..taps.size {
    counts[i] == (old counts)[i] + owned_in_row(taps, i, from, to, row)
  }

  runs = runs_in_row(taps, order, from, to, row)
  for at, run in runs {
    invariant counts.sum()
      == (old counts).sum() + (if at == 0 { from } else { runs[at - 1].end }) - from
    invariant every i in 0..taps.size {
      counts[i]
        == (old counts)[i]
          + owned_in_row(taps, i, from, if at == 0 { from } else { runs[at - 1].end }, row)
    }

    prove every i in 0..taps.size {
      owned_in_row(taps, i, from, run.end, row)
        == owned_in_row(taps, i, from, run.start, row)
          + if i == run.holder { run.end - run.start } else { 0 }
    } by {
      run_is_counted(taps, i, run.holder, from, run.start, run.end, row)
    }

    counts[run.holder] += run.end - run.start
  }
}

// A run of cells adds its length to its owner's count, and nothing to any other tap's.
proof fn run_is_counted(
  taps: [Tap],
  i: Int,
  index: Int,
  from: Int,
  start: Int,
  end: Int,
  row: Int,
) {
  require from <= start <= end, every column in start..end { owns(taps, index, column, row) }
  decreases end - start
  claim owned_in_row(taps, i, from, end, row)
    == owned_in_row(taps, i, from, start, row) + if i == index { end - start } else { 0 }

  if start < end {
    run_is_counted(taps, i, index, from, start, end - 1, row)
    prove owns(taps, index, end - 1, row)
  }
}

// Returns how many cells each tap owns in the columns from..to of a face.
pub fn count(taps: [Tap], from: Offset, to: Offset, height: Offset) -> List<Int> {
  require not taps.is_empty() and from <= to
  claim result.size == taps.size
  claim every i in 0..taps.size { result[i] == owned(taps, i, from, to, height) }

  // No cell is lost or counted twice.
  claim result.sum() == (to - from) * height

  order = List.filled_by(taps.size, i => Size(i)).sorted_by(i => taps[i].spot.across)
  var counts = List.filled(taps.size, 0)
  for row in 0..height { count_row(edit counts, taps, order, from, to, row) }

  counts
}
