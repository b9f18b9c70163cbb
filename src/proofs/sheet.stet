// What each stage of a sheet establishes, and why they add up to a right row.
part of sheet

spec fn Fractions.at(self, row: RowIndex) -> Fraction {
  Fraction { part: @parts[row], whole: @wholes[row] }
}

spec fn Sheet.is_looked_up(self, track: Track, row: RowIndex) -> Bool {
  Pair { earlier, later } = @pair(row)
  not track.has_steps(@pair(row))
    or (@earlier.has_step(row, track.legs[leg_of(earlier)], place_of(earlier))
      and @later.has_step(row, track.legs[leg_of(later)], place_of(later)))
}

// The row is known to cross or not. If it does, its fractions say where, unless they're too large.
spec fn Sheet.is_decided(self, track: Track, row: RowIndex, crosses: Bool) -> Bool {
  (first, second) = (@on_earlier.wholes[row], @on_later.wholes[row])
  is_placed = first == 0
    or second == 0
    or (max(first, second) < most_factor and track.crosses_at(@pair(row), @meeting(row)))
  not track.has_steps(@pair(row))
    or (crosses == track.crosses(@pair(row)) and (is_placed or not crosses))
}

spec fn meets_inside(
  ax: Int,
  ay: Int,
  bx: Int,
  by: Int,
  x: Int,
  y: Int,
  first: Int,
  second: Int,
  whole: Int,
) -> Bool {
  sign = if ax * by < ay * bx { -1 } else { 1 }
  0 < first < whole < most_factor
    and 0 < second <= whole
    and whole == sign * (ax * by - ay * bx)
    and first == sign * (x * by - y * bx)
    and second == sign * (x * ay - y * ax)
}

spec fn is_clear_cut(earlier: Segment, later: Segment, at: Meeting) -> Bool {
  at.on_earlier.whole == at.on_later.whole
    and meets_inside(
      earlier.to.x - earlier.from.x,
      earlier.to.y - earlier.from.y,
      later.to.x - later.from.x,
      later.to.y - later.from.y,
      later.from.x - earlier.from.x,
      later.from.y - earlier.from.y,
      at.on_earlier.part,
      at.on_later.part,
      at.on_later.whole,
    )
}

proof fn clear_segments_cross(earlier: Segment, onward: Point?, later: Segment, at: Meeting) {
  require is_clear_cut(earlier, later, at)
  claim geometry.is_crossing(earlier, onward, later, at)
}

proof fn clear_row_crosses(sheet: Sheet, track: Track, row: RowIndex) {
  spec pair = sheet.pair(row)

  require if track.has_steps(pair) {
    is_clear_cut(track.step(pair.earlier), track.step(pair.later), sheet.meeting(row))
  }

  claim sheet.is_decided(track, row, true)

  if track.has_steps(pair) {
    clear_segments_cross(
      track.step(pair.earlier),
      track.next_point(pair.earlier),
      track.step(pair.later),
      sheet.meeting(row),
    )
  }
}

spec fn is_confirmed(value: Int, start: Int, rise: Int, at: Fraction) -> Bool {
  at.whole > 0
    and -most_value < value < most_value
    and (not (0 <= at.part <= at.whole < most_factor) or is_nearest(value, start, start + rise, at))
}

spec fn is_between(
  steps: Steps,
  column: leg.Column,
  scale: Int,
  at: Fractions,
  values: Column,
  row: RowIndex,
) -> Bool {
  opaque
  is_confirmed(
    values[row],
    steps.starts[column][row] *% scale,
    steps.rises[column][row] *% scale,
    at.at(row),
  )
}

spec fn Sheet.is_interpolated(self, row: RowIndex) -> Bool {
  is_between(@later, leg.x, 1000, @on_later, @values[east], row)
    and is_between(@later, leg.y, 1000, @on_later, @values[north], row)
    and is_between(@later, leg.time, 1, @on_later, @values[time_2], row)
    and is_between(@later, leg.depth, 1, @on_later, @values[depth_2], row)
    and is_between(@earlier, leg.time, 1, @on_earlier, @values[time_1], row)
    and is_between(@earlier, leg.depth, 1, @on_earlier, @values[depth_1], row)
    and @values[difference][row] == @values[depth_2][row] -% @values[depth_1][row]
}

proof fn value_is_nearest(
  steps: Steps,
  column: leg.Column,
  scale: Int,
  at: Fractions,
  values: Column,
  row: RowIndex,
) {
  spec start = steps.starts[column][row]
  spec end = start + steps.rises[column][row]

  require is_between(steps, column, scale, at, values, row), scale == 1 or scale == 1000
  require leg.fits(column, start), leg.fits(column, end)

  claim at.wholes[row] > 0 and -most_value < values[row] < most_value
  claim if 0 <= at.parts[row] <= at.wholes[row] < most_factor {
    is_nearest(values[row], scale * start, scale * end, at.at(row))
  }
}

proof fn depth_is_right(
  value: Int,
  start: Int,
  end: Int,
  from: Int?,
  to: Int?,
  at: Fraction,
  lacks: Bool,
) {
  require 0 <= at.part <= at.whole, at.whole > 0, is_nearest(value, start, end, at)
  require (from else start) == start, (to else end) == end
  require lacks == ((from is none and at.part < at.whole) or (to is none and at.part > 0))
  claim is_depth(if lacks { none } else { value }, from, to, at)
}

proof fn row_is_right(sheet: Sheet, track: Track, marks: Marks, row: RowIndex) {
  spec pair = sheet.pair(row)

  require track.has_steps(pair),
    sheet.is_looked_up(track, row),
    sheet.is_decided(track, row, true),
    sheet.is_interpolated(row)
  require has_bit(marks.lacks_first, row) == lacks_depth(
    sheet.earlier.missing[row],
    sheet.on_earlier.parts[row],
    sheet.on_earlier.wholes[row],
  )
  require has_bit(marks.lacks_second, row)
    == lacks_depth(sheet.later.missing[row], sheet.on_later.parts[row], sheet.on_later.wholes[row])

  claim sheet.is_right(track, marks, row)

  Sheet { earlier, later, on_earlier, on_later, values, .. } = sheet
  value_is_nearest(later, leg.x, 1000, on_later, values[east], row)
  value_is_nearest(later, leg.y, 1000, on_later, values[north], row)
  value_is_nearest(later, leg.time, 1, on_later, values[time_2], row)
  value_is_nearest(later, leg.depth, 1, on_later, values[depth_2], row)
  value_is_nearest(earlier, leg.time, 1, on_earlier, values[time_1], row)
  value_is_nearest(earlier, leg.depth, 1, on_earlier, values[depth_1], row)
  prove track.crosses_at(pair, sheet.meeting(row))
  (first, second) = (earlier.starts[leg.depth][row], later.starts[leg.depth][row])
  depth_is_right(
    values[depth_1][row],
    first,
    first + earlier.rises[leg.depth][row],
    track.sample(pair.earlier).depth,
    track.sample(pair.earlier + 1).depth,
    on_earlier.at(row),
    has_bit(marks.lacks_first, row),
  )
  depth_is_right(
    values[depth_2][row],
    second,
    second + later.rises[leg.depth][row],
    track.sample(pair.later).depth,
    track.sample(pair.later + 1).depth,
    on_later.at(row),
    has_bit(marks.lacks_second, row),
  )
}
