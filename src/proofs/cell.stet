// Why no cell that holds a point of a segment is passed over.
part of cell

pub proof fn passing_is_near(segment: Segment, cell: Cell) {
  claim if passes(segment, cell) {
    is_near(cell, segment.bounds()) and is_in_reach(cell, segment)
  }

  prove every at: Fraction {
    if has_point(cell, segment, at) {
      is_near(cell, segment.bounds()) and is_in_reach(cell, segment)
    }
  } by {
    point_is_in_reach(cell, segment, at)
  }
}

spec fn is_in_reach(cell: Cell, segment: Segment) -> Bool {
  (side, dx, dy) = (1 << cell.level, segment.to.x - segment.from.x, segment.to.y - segment.from.y)
  offset = dx * ((2 * cell.row + 1) * side - 2 * segment.from.y)
    - dy * ((2 * cell.column + 1) * side - 2 * segment.from.x)
  max(offset, -offset) <= (max(dx, -dx) + max(dy, -dy)) * side
}

proof fn point_is_in_reach(cell: Cell, segment: Segment, at: Fraction) {
  require has_point(cell, segment, at)
  claim is_in_reach(cell, segment)

  side = 1 << cell.level
  line_is_in_reach(
    segment.to.x - segment.from.x,
    segment.to.y - segment.from.y,
    (2 * cell.column + 1) * side - 2 * segment.from.x,
    (2 * cell.row + 1) * side - 2 * segment.from.y,
    side,
    at,
  )
}

// The cell's center is half of (x, y) from the segment's start.
proof fn line_is_in_reach(dx: Int, dy: Int, x: Int, y: Int, side: Int, at: Fraction) {
  require at.whole > 0
  require -side * at.whole <= x * at.whole - 2 * dx * at.part <= side * at.whole
  require -side * at.whole <= y * at.whole - 2 * dy * at.part <= side * at.whole
  claim max(dx * y - dy * x, dy * x - dx * y) <= (max(dx, -dx) + max(dy, -dy)) * side
}

// At x, the line through the two points is at this height, rounded down.
spec fn is_height(left: Point, right: Point, x: Int, height: Int) -> Bool {
  (run, rise) = (right.x - left.x, (right.y - left.y) * (x - left.x))
  (height - left.y) * run <= rise < (height + 1 - left.y) * run
}

// The segment enters the cell's column at one height, and leaves it at the other.
spec fn spans_column(left: Point, right: Point, cell: Cell, entry: Int, exit: Int) -> Bool {
  (start, end) = (cell.column * (1 << cell.level), (cell.column + 1) * (1 << cell.level))
  (if start <= left.x { entry == left.y } else { is_height(left, right, start, entry) })
    and (if right.x < end { exit == right.y } else { is_height(left, right, end, exit) })
}

spec fn is_in_rows(cell: Cell, entry: Int, exit: Int) -> Bool {
  cell.row * (1 << cell.level) <= max(entry, exit)
    and min(entry, exit) < (cell.row + 1) * (1 << cell.level)
}

proof fn passing_is_in_rows(
  segment: Segment,
  left: Point,
  right: Point,
  cell: Cell,
  entry: Int,
  exit: Int,
) {
  require passes(segment, cell), left.x <= right.x, spans_column(left, right, cell, entry, exit)
  require (left == segment.from and right == segment.to)
    or (left == segment.to and right == segment.from)
  claim is_in_rows(cell, entry, exit)

  prove every at: Fraction {
    if has_point(cell, segment, at) { is_in_rows(cell, entry, exit) }
  } by {
    if left == segment.from and right == segment.to {
      point_is_in_rows(left, right, cell, entry, exit, at.part, at.whole)
    } else {
      point_is_in_rows(left, right, cell, entry, exit, at.whole - at.part, at.whole)
    }
  }
}

proof fn point_is_in_rows(
  left: Point,
  right: Point,
  cell: Cell,
  entry: Int,
  exit: Int,
  part: Int,
  whole: Int,
) {
  spec (run, rise) = (right.x - left.x, right.y - left.y)

  require 0 <= part <= whole,
    whole > 0,
    left.x <= right.x,
    spans_column(left, right, cell, entry, exit)
  require has(cell, left.x * whole + run * part, left.y * whole + rise * part, whole)

  claim is_in_rows(cell, entry, exit)

  side = 1 << cell.level
  (start, end) = (cell.column * side - left.x, (cell.column + 1) * side - left.x)
  (bottom, top) = (cell.row * side - left.y, (cell.row + 1) * side - left.y)
  if start > 0 {
    compare_heights(rise, start, run, part, whole, entry - left.y, bottom, top)
  }

  if end <= run {
    compare_heights(rise, end, run, part, whole, exit - left.y, bottom, top)
  }
}

// A line is at `height` when it's `x / run` of the way along, and from `bottom` up to `top` at
// `part / whole`.
proof fn compare_heights(
  rise: Int,
  x: Int,
  run: Int,
  part: Int,
  whole: Int,
  height: Int,
  bottom: Int,
  top: Int,
) {
  require run > 0, whole > 0
  require height * run <= rise * x < (height + 1) * run, bottom * whole <= rise * part < top * whole

  spec (is_before, is_after) = (x * whole <= run * part, x * whole >= run * part)
  claim if (rise >= 0 and is_before) or (rise <= 0 and is_after) { height < top }
  claim if (rise >= 0 and is_after) or (rise <= 0 and is_before) { bottom <= height }
}

// A point is in the same cells however it's written.
pub proof fn same_point_is_in_cell(
  cell: Cell,
  a: Segment,
  on_a: Fraction,
  b: Segment,
  on_b: Fraction,
) {
  require has_point(cell, a, on_a), 0 <= on_b.part <= on_b.whole, on_b.whole > 0
  require (a.from.x * on_a.whole + (a.to.x - a.from.x) * on_a.part) * on_b.whole
    == (b.from.x * on_b.whole + (b.to.x - b.from.x) * on_b.part) * on_a.whole
  require (a.from.y * on_a.whole + (a.to.y - a.from.y) * on_a.part) * on_b.whole
    == (b.from.y * on_b.whole + (b.to.y - b.from.y) * on_b.part) * on_a.whole
  claim has_point(cell, b, on_b), passes(b, cell)

  side = 1 << cell.level
  same_ratio_is_in_range(
    a.from.x * on_a.whole + (a.to.x - a.from.x) * on_a.part,
    on_a.whole,
    b.from.x * on_b.whole + (b.to.x - b.from.x) * on_b.part,
    on_b.whole,
    cell.column * side,
    (cell.column + 1) * side,
  )
  same_ratio_is_in_range(
    a.from.y * on_a.whole + (a.to.y - a.from.y) * on_a.part,
    on_a.whole,
    b.from.y * on_b.whole + (b.to.y - b.from.y) * on_b.part,
    on_b.whole,
    cell.row * side,
    (cell.row + 1) * side,
  )
}

proof fn same_ratio_is_in_range(a: Int, a_whole: Int, b: Int, b_whole: Int, low: Int, high: Int) {
  require a_whole > 0, b_whole > 0, a * b_whole == b * a_whole, a_whole * low <= a < a_whole * high
  claim b_whole * low <= b < b_whole * high
}

pub proof fn point_is_in_a_quarter(
  cell: Cell,
  quarters: [Cell; 4],
  segment: Segment,
  at: Fraction,
) {
  require has_point(cell, segment, at), are_quarters(quarters, cell)
  claim any quarter in quarters { has_point(quarter, segment, at) }

  prove 1 << cell.level == 2 * (1 << quarters[0].level)
}

// The column or the row of the point that's this far from `from` to `to`.
spec fn band_of(from: i32, to: i32, at: Fraction, level: Level) -> i32 {
  require 0 <= at.part <= at.whole, at.whole > 0
  claim at.whole * result * (1 << level)
    <= from * at.whole + (to - from) * at.part
    < at.whole * (result + 1) * (1 << level)

  scaled = from * at.whole + (to - from) * at.part
  prove at.whole * min(from, to) <= scaled <= at.whole * max(from, to)
  floor = min(from, to) + (scaled - at.whole * min(from, to)) / at.whole
  prove at.whole * floor <= scaled < at.whole * (floor + 1)
  prove min(from, to) <= floor <= max(from, to)
  band = i32(floor) >> level
  prove band * (1 << level) <= floor < (band + 1) * (1 << level)
  prove at.whole * (band * (1 << level)) <= at.whole * floor
    and at.whole * (floor + 1) <= at.whole * ((band + 1) * (1 << level))
  band
}

pub spec fn cell_of(segment: Segment, at: Fraction, level: Level) -> Cell {
  opaque

  require 0 <= at.part <= at.whole, at.whole > 0
  claim result.level == level and has_point(result, segment, at)

  Cell {
    column: band_of(segment.from.x, segment.to.x, at, level),
    row: band_of(segment.from.y, segment.to.y, at, level),
    level,
  }
}

pub proof fn passing_a_quarter_passes_the_whole(segment: Segment, quarter: Cell, whole: Cell) {
  require is_quarter(quarter, whole)
  claim if passes(segment, quarter) { passes(segment, whole) }
}
