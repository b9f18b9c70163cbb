// Why a row of `Steps` has the numbers that its leg holds.
part of leg

// What `Steps.set` puts in a row.
pub spec data PackedStep {
  x_base: Int,
  y_base: Int,
  time_base: Int,
  depth_base: Int,
  slopes: u64,
  formats: u64,
  place: u8,
  own: u64,
  next: u64,
  line: u32,
  missing: u8,
}

pub spec fn Steps.packed(self, row: StepIndex) -> PackedStep {
  PackedStep {
    x_base: @x_bases[row],
    y_base: @y_bases[row],
    time_base: @time_bases[row],
    depth_base: @depth_bases[row],
    slopes: @slopes[row],
    formats: @formats[row],
    place: @places[row],
    own: @own_bits[row],
    next: @next_bits[row],
    line: @lines[row],
    missing: @missing[row],
  }
}

pub spec fn Steps.is_set(self, row: StepIndex, leg: Leg, bytes: [u8], place: Place) -> Bool {
  @x_bases[row] == leg.x_base
    and @y_bases[row] == leg.y_base
    and @time_bases[row] == leg.time_base
    and @depth_bases[row] == leg.depth_base
    and @slopes[row] == leg.slopes
    and @formats[row] == leg.formats
    and @places[row] == place
    and is_fix(@own_bits[row], leg, bytes, place)
    and is_fix(@next_bits[row], leg, bytes, place + 1)
    and (place + 1 >= leg.size or @is_labeled(row, leg, place))
}

spec fn is_fix(word: u64, leg: Leg, bytes: [u8], place: Int) -> Bool {
  opaque
  word_matches(word, bytes, 8 * leg.at + place * leg.fix_width, 0, bits.widest)
}

// A fix's bits without its first `count` columns.
spec fn after_columns(word: u64, formats: u64, count: Int) -> u64 {
  opaque

  decreases max(count, 0)

  if 0 < count <= 4 {
    after_columns(word, formats, count - 1) >> width_in(formats, count - 1)
  } else {
    word
  }
}

spec fn Steps.has_left(self, row: StepIndex, count: Int, own: u64, next: u64) -> Bool {
  own == after_columns(@own_bits[row], @formats[row], count)
    and next == after_columns(@next_bits[row], @formats[row], count)
}

pub spec fn Steps.is_unpacked(self, row: StepIndex, column: Column) -> Bool {
  base = if column == x {
    Int(@x_bases[row])
  } else if column == y {
    Int(@y_bases[row])
  } else if column == time {
    @time_bases[row]
  } else {
    @depth_bases[row]
  }

  own = after_columns(@own_bits[row], @formats[row], column)
  next = after_columns(@next_bits[row], @formats[row], column)
  (start, rise) = start_and_rise(column, base, @slopes[row], @formats[row], @places[row], own, next)
  @starts[column][row] == start and @rises[column][row] == rise
}

spec fn Steps.has_stored(
  self,
  row: StepIndex,
  column: Column,
  leg: Leg,
  bytes: [u8],
  place: Int,
) -> Bool {
  start = leg.stored(bytes, place, column)
  @starts[column][row] == start
    and @rises[column][row] == leg.stored(bytes, place + 1, column) - start
}

pub spec fn Steps.has_others_of(self, before: Steps, row: StepIndex) -> Bool {
  every c in 0..4 {
    every n in 0..step_count {
      n == row or (@starts[c][n] == before.starts[c][n] and @rises[c][n] == before.rises[c][n])
    }
  }
}

pub proof fn narrow_step_is_unpacked(
  steps: Steps,
  row: StepIndex,
  leg: Leg,
  bytes: [u8],
  place: Place,
) {
  require leg.is_in(bytes),
    leg.is_narrow(),
    place + 1 < leg.size,
    steps.is_set(row, leg, bytes, place)
  require every c in 0..4 { steps.is_unpacked(row, c) }
  claim steps.has_step(row, leg, place)

  sample_is_stored(leg, bytes, place)
  sample_is_stored(leg, bytes, place + 1)
  prove every c in 0..4 { steps.has_stored(row, c, leg, bytes, place) } by {
    column_is_lowest(steps.own_bits[row], leg, bytes, place, c)
    own = after_columns(steps.own_bits[row], leg.formats, c)
    next = after_columns(steps.next_bits[row], leg.formats, c)
    nothing_wraps(leg, bytes, place, c, own, next)
  }
}

spec fn has_offset(word: u64, leg: Leg, bytes: [u8], place: Int, column: Column) -> Bool {
  width = width_in(leg.formats, column)
  offset = number_at(bytes, leg.position(place, column), width)
  Int.wrap(word & ((u64(1) <<% width) -% 1)) == offset and 0 <= offset < 1 << 52
}

proof fn column_is_lowest(word: u64, leg: Leg, bytes: [u8], place: Int, column: Column) {
  require leg.is_narrow(), is_fix(word, leg, bytes, place)
  claim has_offset(after_columns(word, leg.formats, column), leg, bytes, place, column)

  (start, width) = (start_in(leg.formats, column), width_in(leg.formats, column))
  prove start + width <= bits.widest
  columns_are_skipped(word, leg, column)
  low_bits.field_is_number(word, bytes, 8 * leg.at + place * leg.fix_width, start, width)
  prove (word >> start) & low_bits.low_mask(width) == (word >> start) & ((u64(1) <<% width) -% 1)
  prove (word >> start) & ((u64(1) <<% width) -% 1) < 1 << 52
}

proof fn columns_are_skipped(word: u64, leg: Leg, column: Column) {
  require leg.is_narrow()
  decreases column
  claim start_in(leg.formats, column) <= bits.widest
    and after_columns(word, leg.formats, column) == word >> start_in(leg.formats, column)

  starts_add_up(leg.formats)
  unfold after_columns(word, leg.formats, column)
  if column > 0 { columns_are_skipped(word, leg, column - 1) }
}

proof fn nothing_wraps(leg: Leg, bytes: [u8], place: Place, column: Column, own: u64, next: u64) {
  spec start = leg.stored(bytes, place, column)
  spec end = leg.stored(bytes, place + 1, column)
  spec base = if column == x {
    Int(leg.x_base)
  } else if column == y {
    Int(leg.y_base)
  } else {
    leg.bases[column]
  }

  spec found = start_and_rise(column, base, leg.slopes, leg.formats, u8(place), own, next)

  require has_offset(own, leg, bytes, place, column),
    has_offset(next, leg, bytes, place + 1, column)
  require fits(column, start), fits(column, end)

  claim found.0 == start, found.1 == end - start
}
