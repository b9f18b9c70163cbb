// Square cells, and the segments that pass through them.
part proofs/cell

import ./geometry { Bounds, Fraction, Point, Segment }

// A cell's side is 2 to this power.
pub type Level = Int where 0 <= it <= 31

// A cell has its left and bottom borders but not the other two, so a point is in just one cell of
// each level.
pub data Cell { column: i32, row: i32, level: Level }

// Says whether the point at a fraction of the way along a segment is in this cell. It's exact.
pub fn Cell.holds(self, segment: Segment, at: Fraction) -> Bool {
  claim result == has(
    self,
    at.scaled_between(segment.from.x, segment.to.x),
    at.scaled_between(segment.from.y, segment.to.y),
    at.whole,
  )

  x = at.scaled_between(segment.from.x, segment.to.x)
  y = at.scaled_between(segment.from.y, segment.to.y)
  at.whole * @left() <= x < at.whole * (@left() + @side())
    and at.whole * @bottom() <= y < at.whole * (@bottom() + @side())
}

// Returns the four cells of the next level down. Quarter n is to the right if n is odd, and above
// if n is 2 or 3.
pub fn Cell.quarters(self) -> [Cell; 4] {
  require @level > 0

  // Each point of a cell is in exactly one quarter, and no other point is in any.
  claim every x: Int, y: Int, whole: Int {
    if whole > 0 {
      Int(has(result[0], x, y, whole))
          + Int(has(result[1], x, y, whole))
          + Int(has(result[2], x, y, whole))
          + Int(has(result[3], x, y, whole))
        == Int(has(self, x, y, whole))
    }
  }

  claim are_quarters(result, self)

  (column, row, level) = (2 * @column, 2 * @row, @level - 1)
  [
    Cell { column, row, level },
    Cell { column: column + 1, row, level },
    Cell { column, row: row + 1, level },
    Cell { column: column + 1, row: row + 1, level },
  ]
}

pub spec fn are_quarters(quarters: [Cell; 4], cell: Cell) -> Bool {
  every n, own in quarters {
    own.level == cell.level - 1
      and own.column == 2 * cell.column + n % 2
      and own.row == 2 * cell.row + n / 2
  }
}

pub spec fn is_quarter(own: Cell, cell: Cell) -> Bool {
  own.level == cell.level - 1
    and 0 <= own.column - 2 * cell.column <= 1
    and 0 <= own.row - 2 * cell.row <= 1
}

// Some point of the segment is in the cell.
pub spec fn passes(segment: Segment, cell: Cell) -> Bool {
  opaque
  any at: Fraction { has_point(cell, segment, at) }
}

// The point at a fraction of the way along the segment is in the cell.
pub spec fn has_point(cell: Cell, segment: Segment, at: Fraction) -> Bool {
  x = segment.from.x * at.whole + (segment.to.x - segment.from.x) * at.part
  y = segment.from.y * at.whole + (segment.to.y - segment.from.y) * at.part
  0 <= at.part <= at.whole and at.whole > 0 and has(cell, x, y, at.whole)
}

// The point is (x / whole, y / whole).
spec fn has(cell: Cell, x: Int, y: Int, whole: Int) -> Bool {
  side = 1 << cell.level
  whole * cell.column * side <= x < whole * (cell.column + 1) * side
    and whole * cell.row * side <= y < whole * (cell.row + 1) * side
}

// Returns true if the cell holds a point of the segment, and perhaps if that only touches a corner.
pub inline fn Cell.is_passed_by(self, segment: Segment) -> Bool {
  claim if passes(segment, self) { result }

  proof passing_is_near(segment, self)
  if not @bounds().overlaps(segment.bounds()) { return false }
  (right, top) = (@left() + @side(), @bottom() + @side())

  // The segment's line misses the cell if the center is further from it than the corners reach.
  (dx, dy) = (Int(segment.to.x) - segment.from.x, Int(segment.to.y) - segment.from.y)
  offset = i128(dx) * (@bottom() + top - 2 * Int(segment.from.y))
    - i128(dy) * (@left() + right - 2 * Int(segment.from.x))
  offset.abs() <= i128(dx.abs() + dy.abs()) * @side()
}

// Returns the bounds of the whole points in the cell. They overlap a segment's if the cell does.
pub inline fn Cell.bounds(self) -> Bounds {
  claim every other: Bounds { result.overlaps(other) == is_near(self, other) }

  (left, bottom, last) = (@left(), @bottom(), @side() - 1)
  Bounds { left: i32(left), right: i32(left + last), bottom: i32(bottom), top: i32(bottom + last) }
}

// The cell has a point within the bounds.
pub spec fn is_near(cell: Cell, bounds: Bounds) -> Bool {
  side = 1 << cell.level
  cell.column * side <= bounds.right
    and bounds.left < (cell.column + 1) * side
    and cell.row * side <= bounds.top
    and bounds.bottom < (cell.row + 1) * side
}

// What spans a cell lands in two or three of its quarters, which leaves as many pairs to test as
// before. So dividing only pays while a fair share of what's in it is smaller than that.
pub fn Cell.gains_by_dividing(self, small_count: Int, count: Int) -> Bool {
  @level > 0 and 2 * small_count >= count
}

pub fn Cell.side(self) -> Int { 1 << @level }
fn Cell.left(self) -> Int { @column * @side() }
fn Cell.bottom(self) -> Int { @row * @side() }

// Where a cell is, among the cells of a level that is known.
pub data Address { column: i32, row: i32 }

pub spec fn Cell.address(self) -> Address { Address { column: @column, row: @row } }

// Adds each cell that holds a point of the segment, unless it's the list's last already. It may
// also add a cell that the segment only touches at a corner.
pub inline fn add_passed(segment: Segment, level: Level, edit addresses: List<Address>) {
  claim every cell: Cell {
    if cell.level == level and passes(segment, cell) { addresses.has(cell.address()) }
  }

  claim every kept in old addresses { addresses.has(kept) }

  (left, right) = if segment.from.x <= segment.to.x {
    (segment.from, segment.to)
  } else {
    (segment.to, segment.from)
  }

  // In each column, the segment covers the rows from the height where it enters to where it leaves.
  var entry = left.y
  (first_column, last_column) = (Int(left.x >> level), Int(right.x >> level))
  prove every cell: Cell {
    if cell.level == level and passes(segment, cell) { first_column <= cell.column <= last_column }
  }

  for column in first_column..last_column + 1 {
    invariant if column == first_column {
      entry == left.y
    } else {
      column > last_column or is_height(left, right, column * (1 << level), entry)
    }

    invariant every cell: Cell {
      if cell.level == level and passes(segment, cell) and cell.column < column {
        addresses.has(cell.address())
      }
    }

    exit = if column == last_column {
      right.y
    } else {
      run = (column + 1) * (1 << level) - left.x
      rise = (Int(right.y) - left.y).mul_div(run, Int(right.x) - left.x, :floor)
      i32(left.y + (rise else panic("the rise is at most the segment's")))
    }

    (first_row, last_row) = (Int(min(entry, exit) >> level), Int(max(entry, exit) >> level))
    prove column == last_column or is_height(left, right, (column + 1) * (1 << level), exit)
    prove every cell: Cell {
      if cell.level == level and passes(segment, cell) and cell.column == column {
        first_row <= cell.row <= last_row
      }
    } by {
      passing_is_in_rows(segment, left, right, cell, entry, exit)
    }

    add_rows(i32(column), first_row, last_row, edit addresses)
    entry = exit
  }
}

inline fn add_rows(column: i32, first: Int, last: Int, edit addresses: List<Address>) {
  claim every own: Address {
    if own.column == column and first <= own.row <= last { addresses.has(own) }
  }

  claim every kept in old addresses { addresses.has(kept) }

  for row in first..last + 1 {
    address = Address { column, row: i32(row) }
    if addresses.last() != address { addresses.push(address) }
  }
}
