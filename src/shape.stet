// Reads rows that are laid out like an earlier one, with a few vector instructions for each.
//
// Nearly every row of a log differs from the one before it only in the last digits of its numbers.
// If that's all that differs from a row that `rows.parse` accepted, this one is valid too.
import masks
import cpu/simd512
import ./bits { first_bits }
import ./leg { Column, Draft, fits, most_fixes }

const longest_row = 64
const field_ends = ascii_set(",\r\n")

const column_order: [Column; 4] = [leg.time, leg.x, leg.y, leg.depth]

// How many of each number's last digits may differ.
const free_digits = 8

// The largest size of each column, in thousandths for a time or a depth.
const limits = [2_147_483_647, 2_147_483_647, 999_999_999_999_999, 999_999_999_999_999]

// A row fits if its byte k is from `lowest[k]` to `lowest[k] + leeway[k]`. Column c's free digits
// are at the offsets from `picks[8 * c]` on, and its value in units is
// `bases[c] + scales[c] * digits`.
pub type Shape {
  pub readonly row_size: RowSize,
  pub readonly units: [u16; 4],
  lowest: [u8; longest_row] = [0; longest_row],
  leeway: [u8; longest_row] = [255; longest_row],
  picks: [u8; 4 * free_digits] = [0; 4 * free_digits],
  bases: [Int; 4] = [0; 4],
  scales: [Int; 4] = [0; 4],
  digits: [u8; 32 * most_fixes] = [0; 32 * most_fixes],  // Scratch space for `read_rows`.
}
  // Whatever its free digits are, a row that fits has numbers in range.
  claim @leeway[0] == 0 and every pick in @picks { pick < longest_row and @leeway[pick] <= 9 }
  claim every c in 0..4 {
    fits(c, @bases[c] * @units[c])
      and fits(c, (@bases[c] + @scales[c] * largest(@picks, c)) * @units[c])
  }

spec fn most_digit(pick: u8) -> Int {
  if pick == 0 { 0 } else { 9 }
}

// The most that a column's free digits can be.
spec fn largest(picks: [u8; 4 * free_digits], column: Column) -> Int {
  at = free_digits * column
  10_000_000 * most_digit(picks[at])
    + 1_000_000 * most_digit(picks[at + 1])
    + 100_000 * most_digit(picks[at + 2])
    + 10_000 * most_digit(picks[at + 3])
    + 1000 * most_digit(picks[at + 4])
    + 100 * most_digit(picks[at + 5])
    + 10 * most_digit(picks[at + 6])
    + most_digit(picks[at + 7])
}

spec fn Shape.is_fixed(self, column: Column) -> Bool {
  @bases[column] == 0
    and @scales[column] == 0
    and every k in 0..free_digits { @picks[free_digits * column + k] == 0 }
}

type RowSize = Int where 0 < it <= longest_row

// Takes the row, with its line ending, that became the draft's last fix. Returns none if it's too
// long, has digits to round, or could go out of range in its free digits.
pub fn Shape.learn(row: [u8], edit draft: Draft) -> Shape? {
  proved require draft.is_valid()
  claim draft.is_valid() and draft.size == old draft.size and draft.starts_with(old draft, 0)

  if not row.ends_with("\n") { return none }
  var shape = Shape { row_size: try RowSize.of(row.size), units: draft.units }
  shape.lowest[..row.size].copy_from(row)
  shape.leeway[..row.size].fill(0)

  var start = row.find_or_end(',') + 1
  for n, column in column_order {
    invariant every later in n..4 { shape.is_fixed(column_order[later]) }

    size = row[start..].find_in_or_end(field_ends)
    if column != leg.depth or draft.reading(draft.size - 1).depth is not none {
      if not shape.free_column(column, row[start..start + size], start, edit draft) { return none }
    }

    start += size + 1
  }

  shape
}

// Lets a field's last digits differ, and returns false if it can't.
// A pick that isn't set is the row's first byte, which is fixed and so counts as 0.
fn Shape.free_column(
  edit self,
  column: Column,
  field: [u8],
  start: Int,
  edit draft: Draft,
) -> Bool {
  proved require draft.is_valid(), @units == draft.units, @is_fixed(column), start > 0
  claim draft.is_valid() and draft.is_rescaled(old draft, column) and @units == draft.units
  claim every c in 0..4 {
    if c != column and (old self).is_fixed(c) { @is_fixed(c) }
  }

  decimals = (field.cut('.').1 else []).size
  if decimals > 3 { return false }
  last_place = if column is leg.x | leg.y { 1 } else { 10.pow(3 - decimals) }
  scale = draft.in_units(column, if field.starts_with("-") { -last_place } else { last_place })
  @units = draft.units

  var count = 0, digits = 0, place = 1
  for offset, byte in reverse field {
    invariant 0 <= count <= free_digits
      and place == [1, 10, 100, 1000, 10_000, 100_000, 1_000_000, 10_000_000, 100_000_000][count]
    invariant @leeway[0] == 0 and every pick in @picks { pick < longest_row and @leeway[pick] <= 9 }
    invariant every k in 0..32 {
      if k / free_digits == column {
        (@picks[k] != 0) == (k >= free_digits * (column + 1) - count)
      } else {
        @picks[k] == (old @picks)[k]
      }
    }

    if not byte.is_digit() or count == free_digits { continue }
    count += 1
    (@lowest[start + offset], @leeway[start + offset]) = ('0', 9)
    @picks[free_digits * (column + 1) - count] = u8(start + offset)
    (digits, place) = (digits + Int(byte - '0') * place, place * 10)
  }

  prove largest(@picks, column) == place - 1 by { cases count }
  prove every c in 0..4 { c == column or largest(@picks, c) == largest(old @picks, c) }
  base = draft.values[4 * (draft.size - 1) + column] - scale * digits
  reach = max(base.abs(), (base + scale * (place - 1)).abs())
  if reach * draft.units[column] > limits[column] { return false }
  (@bases[column], @scales[column]) = (base, scale)
  true
}

// Adds rows from the start of the text to the draft, and returns how many. It stops when the draft
// is full, or at a row that doesn't fit or isn't 0 to `longest_step` time units after the last.
pub simd fn Shape.read_rows(edit self, text: [u8], longest_step: Size, edit draft: Draft) -> Int {
  require draft.size > 0, draft.units == @units
  proved require draft.is_valid()
  claim draft.is_valid()
    and draft.size == old draft.size + result
    and draft.starts_with(old draft, 0)
  claim every place in old draft.size..draft.size { 0 <= time_step(draft, place) <= longest_step }
  claim draft.units == @units and @units == old @units

  simd512.enable()

  first = draft.size
  var end = first + @pick_digits(text, most_fixes - first)
  has_depth = @scales[leg.depth] != 0
  depth_base = if has_depth { @bases[leg.depth] } else { draft.filler() }

  // A row of numbers has two fixes. If the last has only one, the other lands in the draft's spare.
  // The shape keeps each value within its column's limit, so none really wraps.
  var bases = [0; 8], scales = [0; 8]
  for k in 0..8 {
    (bases[k], scales[k]) =
      (if k % 4 == leg.depth { depth_base } else { @bases[k % 4] }, @scales[k % 4])
  }

  prove every k in 0..8 {
    fits(k % 4, bases[k] * @units[k % 4])
      and fits(k % 4, (bases[k] + scales[k] * largest(@picks, k % 4)) * @units[k % 4])
  } by {
    cases k
  }

  for pair in 0..(end - first + 1) / 2 {
    invariant every i in 0..4 * first { draft.values[i] == (old draft).values[i] }
    invariant every place in first..min(first + 2 * pair, end) {
      every c in 0..4 { fits(c, draft.number(place, c)) }
    }

    (eights, values) = (numbers_in(@digits[64 * pair..64 * pair + 64]), 4 * first + 8 * pair)
    for k in 0..8 {
      draft.values[values + k] = bases[k] +% scales[k] *% eights[k]
    }

    // So each number is between the least and the most that the shape can spell, which both fit.
    prove every k in 0..8 {
      if first + 2 * pair + k / 4 < end { 0 <= eights[k] <= largest(@picks, k % 4) }
    }
  }

  end = first_break(draft, end, longest_step)
  if not has_depth { draft.missing |= first_bits(end) & ~first_bits(first) }
  draft.size = end
  end - first
}

// Reads eight numbers of eight digits each.
inline fn numbers_in(ones: [u8]) -> [i32; 8] {
  claim ones.size >= 64 and every k in 0..8 {
    if every i in 8 * k..8 * k + 8 { ones[i] <= 9 } {
      result[k] == 10_000 * four_digits(ones, 8 * k) + four_digits(ones, 8 * k + 4)
    }
  }

  var twos = [i16(0); 32], fours = [i32(0); 16]
  for k in 0..32 {
    twos[k] = i16((ones.load_le16(2 * k) *% ((10 << 8) + 1)) >> 8)
  }

  for k in 0..16 { fours[k] = i32(twos[2 * k]) * 100 + i32(twos[2 * k + 1]) }
  var narrow = [i16(0); 16], eights = [i32(0); 8]
  for k in 0..16 { narrow[k] = i16.wrap(fours[k]) }
  prove every k in 0..16 {
    if every i in 4 * k..4 * k + 4 { ones[i] <= 9 } { narrow[k] == four_digits(ones, 4 * k) }
  }

  for k in 0..8 {
    eights[k] = i32(narrow[2 * k]) * 10_000 + i32(narrow[2 * k + 1])
  }

  eights
}

spec fn four_digits(ones: [u8], at: Int) -> Int {
  require 0 <= at, at + 4 <= ones.size

  1000 * ones[at] + 100 * ones[at + 1] + 10 * ones[at + 2] + ones[at + 3]
}

// Copies the free digits of each row that fits, up to `most` rows, and returns how many fit.
inline fn Shape.pick_digits(edit self, text: [u8], most: Int) -> Int {
  proved require 0 <= most <= most_fixes
  claim 0 <= result <= most
    and every i in 0..32 * result { @digits[i] <= most_digit(@picks[i % 32]) }

  (lowest, leeway, picks, row_size) = (@lowest, @leeway, @picks, @row_size)
  var at: Size = 0
  for count in 0..most {
    if at + longest_row > text.size { return count }
    var row = [u8(0); longest_row]
    for k in 0..longest_row { row[k] = text[at + k] -% lowest[k] }
    if masks.bitmask_x64(k => row[k] > leeway[k]) != 0 { return count }
    for k in 0..32 { @digits[32 * count + k] = row[Int(picks[k] & 63)] }
    at += row_size
  }

  most
}

// How many units of time after the fix before it this one is.
pub spec fn time_step(draft: Draft, place: leg.Place) -> Int {
  require place > 0

  draft.values[4 * place + leg.time] - draft.values[4 * place - 4 + leg.time]
}

// Returns the place of the first new fix that isn't joined to the one before, or else `end`.
inline fn first_break(draft: Draft, end: Int, longest_step: Size) -> Int {
  proved require 0 < draft.size <= end <= most_fixes
  proved require every place in 0..end { fits(leg.time, draft.values[4 * place + leg.time]) }
  claim draft.size <= result <= end
  claim every place in draft.size..result { 0 <= time_step(draft, place) <= longest_step }

  var before = draft.values[4 * draft.size - 4 + leg.time]
  for place in draft.size..end {
    time = draft.values[4 * place + leg.time]
    if u64.wrap(time -% before) > u64(longest_step) { return place }
    before = time
  }

  end
}
