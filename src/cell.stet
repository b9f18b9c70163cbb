// Square cells, and the segments that pass through them.
import ./geometry { Fraction, Segment }

// A cell's side is 2 to this power.
pub type Level = Int where 0 <= it <= 31

// A cell has its left and bottom borders but not the other two, so a point is in just one cell of
// each level.
pub data Cell { column: i32, row: i32, level: Level }

// Says whether the point at a fraction of the way along a segment is in this cell. It's exact.
pub fn Cell.holds(self, segment: Segment, at: Fraction) -> Bool {
  x = at.scaled_between(segment.from.x, segment.to.x)
  y = at.scaled_between(segment.from.y, segment.to.y)
  at.whole * @left() <= x < at.whole * (@left() + @side())
    and at.whole * @bottom() <= y < at.whole * (@bottom() + @side())
}

pub fn Cell.side(self) -> Int { 1 << @level }
fn Cell.left(self) -> Int { @column * @side() }
fn Cell.bottom(self) -> Int { @row * @side() }

// Calls `visit` once with the column and row of each cell that holds a point of the segment. It may
// also name a cell that the segment only touches at a corner.
pub inline fn each_passed(segment: Segment, level: Level, visit: fn(i32, i32)) {
  (left, right) = if segment.from.x <= segment.to.x {
    (segment.from, segment.to)
  } else {
    (segment.to, segment.from)
  }

  // In each column, the segment covers the rows from the height where it enters to where it leaves.
  var entry = left.y
  last_column = right.x >> level
  for column in Int(left.x >> level)..=last_column {
    exit = if column == last_column {
      right.y
    } else {
      run = (column + 1) * (1 << level) - left.x
      rise = (Int(right.y) - left.y).mul_div(run, Int(right.x) - left.x, :floor)
      i32(left.y + (rise else panic("the rise is at most the segment's")))
    }

    for row in Int(min(entry, exit) >> level)..=(max(entry, exit) >> level) {
      visit(i32(column), i32(row))
    }

    entry = exit
  }
}
