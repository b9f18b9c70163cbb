// Reads rows that are laid out like an earlier one, with a few vector instructions for each.
//
// Nearly every row of a log differs from the one before it only in the last digits of its numbers.
// If that's all that differs from a row that `rows.parse` accepted, this one is valid too.
import masks
import cpu/simd512
import ./bits { first_bits }
import ./leg { Draft, most_fixes }

const longest_row = 64
const field_ends = ascii_set(",\r\n")

// How many of each number's last digits may differ.
const free_digits = 8

// The largest size of each column, in thousandths for a time or a depth.
const limits = [2_147_483_647, 2_147_483_647, 999_999_999_999_999, 999_999_999_999_999]

// A row fits if its byte k is from `lowest[k]` to `lowest[k] + leeway[k]`. Column c's free digits
// are at the offsets from `picks[8 * c]` on, and its value in units is
// `bases[c] + scales[c] * digits`.
pub type Shape {
  pub readonly row_size: RowSize,
  pub readonly units: [u16; 4],
  lowest: [u8; longest_row] = [0; longest_row],
  leeway: [u8; longest_row] = [255; longest_row],
  picks: [u8; 4 * free_digits] = [0; 4 * free_digits],
  bases: [Int; 4] = [0; 4],
  scales: [Int; 4] = [0; 4],
  digits: [u8; 32 * most_fixes] = [0; 32 * most_fixes],  // Scratch space for `read_rows`.
}

type RowSize = Int where 0 < it <= longest_row

// Takes the row, with its line ending, that became the draft's last fix. Returns none if it's too
// long, has digits to round, or could go out of range in its free digits.
pub fn Shape.learn(row: [u8], edit draft: Draft) -> Shape? {
  if not row.ends_with("\n") { return none }
  var shape = Shape { row_size: try RowSize.of(row.size), units: draft.units }
  shape.lowest[..row.size].copy_from(row)
  shape.leeway[..row.size].fill(0)

  var start = row.find_or_end(',') + 1
  for column in [leg.time, leg.x, leg.y, leg.depth] {
    size = row[start..].find_in_or_end(field_ends)
    if column != leg.depth or draft.reading(draft.size - 1).depth is not none {
      if not shape.free_column(column, row[start..start + size], start, edit draft) { return none }
    }

    start += size + 1
  }

  Shape { ..shape, units: draft.units }
}

// Lets a field's last digits differ, and returns false if it can't.
// A pick that isn't set is the row's first byte, which is fixed and so counts as 0.
fn Shape.free_column(edit self, column: Int, field: [u8], start: Int, edit draft: Draft) -> Bool {
  decimals = (field.cut('.').1 else []).size
  if decimals > 3 { return false }
  last_place = if column is leg.x | leg.y { 1 } else { 10.pow(3 - decimals) }
  scale = draft.in_units(column, if field.starts_with("-") { -last_place } else { last_place })

  var count = 0, digits = 0, place = 1
  for offset, byte in reverse field {
    if not byte.is_digit() or count == free_digits { continue }
    count += 1
    (@lowest[start + offset], @leeway[start + offset]) = ('0', 9)
    @picks[free_digits * (column + 1) - count] = u8(start + offset)
    (digits, place) = (digits + Int(byte - '0') * place, place * 10)
  }

  @scales[column] = scale
  @bases[column] = draft.values[4 * (draft.size - 1) + column] - scale * digits
  (@bases[column] + scale * (place - 1)).abs() * draft.units[column] <= limits[column]
}

// Adds rows from the start of the text to the draft, and returns how many. It stops when the draft
// is full, or at a row that doesn't fit or isn't 0 to `longest_step` time units after the last.
pub simd fn Shape.read_rows(edit self, text: [u8], longest_step: Size, edit draft: Draft) -> Int {
  require draft.size > 0, draft.units == @units

  simd512.enable()

  first = draft.size
  var end = first + @pick_digits(text, most_fixes - first)
  has_depth = @scales[leg.depth] != 0
  filler = if has_depth { 0 } else { draft.filler() }

  // A row of numbers has two fixes. If the last has only one, the other lands in the draft's spare.
  // The shape keeps each value within its column's limit, so none really wraps.
  var bases = [0; 8], scales = [0; 8]
  for k in 0..8 {
    (bases[k], scales[k]) =
      (@bases[k % 4] +% if k % 4 == leg.depth { filler } else { 0 }, @scales[k % 4])
  }

  for pair in 0..(end - first + 1) / 2 {
    (ones, values) = (@digits[64 * pair..64 * pair + 64], 4 * first + 8 * pair)
    var twos = [i16(0); 32], fours = [i32(0); 16]
    for k in 0..32 {
      twos[k] = i16((ones.load_le16(2 * k) *% ((10 << 8) + 1)) >> 8)
    }

    for k in 0..16 { fours[k] = i32(twos[2 * k]) * 100 + i32(twos[2 * k + 1]) }
    var narrow = [i16(0); 16], eights = [i32(0); 8]
    for k in 0..16 { narrow[k] = i16.wrap(fours[k]) }
    for k in 0..8 {
      eights[k] = i32(narrow[2 * k]) * 10_000 + i32(narrow[2 * k + 1])
    }

    for k in 0..8 {
      draft.values[values + k] = bases[k] +% scales[k] *% eights[k]
    }
  }

  end = first_break(draft, end, longest_step)
  if not has_depth { draft.missing |= first_bits(end) & ~first_bits(first) }
  draft.size = end
  end - first
}

// Copies the free digits of each row that fits, up to `most` rows, and returns how many fit.
inline fn Shape.pick_digits(edit self, text: [u8], most: Int) -> Int {
  (lowest, leeway, picks, row_size) = (@lowest, @leeway, @picks, @row_size)
  var at: Size = 0
  for count in 0..most {
    if at + longest_row > text.size { return count }
    var row = [u8(0); longest_row]
    for k in 0..longest_row { row[k] = text[at + k] -% lowest[k] }
    if masks.bitmask_x64(k => row[k] > leeway[k]) != 0 { return count }
    for k in 0..32 { @digits[32 * count + k] = row[Int(picks[k] & 63)] }
    at += row_size
  }

  most
}

// Returns the place of the first new fix that isn't joined to the one before, or else `end`.
inline fn first_break(draft: Draft, end: Int, longest_step: Size) -> Int {
  var before = draft.values[4 * draft.size - 4 + leg.time]
  for place in draft.size..end {
    time = draft.values[4 * place + leg.time]
    if u64.wrap(time -% before) > u64(longest_step) { return place }
    before = time
  }

  end
}
