// Turns a column of numbers into CSV fields with vector instructions.
import masks
import cpu/simd512
import ./bits { set_bits }

pub const row_count = 64
pub type RowIndex = Int where 0 <= it < row_count

// Each field has a slot of 11 digits, the point, three decimals and the separator.
pub const slot_bytes = 16

// Numbers of thousandths have to be smaller than this, which leaves room for a sign.
pub const limit = 10_000_000_000_000

// A field is the end of its slot, from the lowest bit that's set in its mark.
pub type Numerals {
  slots: [u8; slot_bytes * row_count] = [0; slot_bytes * row_count],
  marks: [u8; 2 * row_count] = [0; 2 * row_count],
}

pub fn Numerals.new() -> Numerals { Numerals {} }

// Takes numbers of thousandths. One that's past the limit gets a field that means nothing.
pub simd fn Numerals.set(edit self, numbers: [Int; row_count], separator: u8) {
  simd512.enable()

  // A slot is split into two numbers of eight digits, with zeros for the point and the separator.
  var groups = [u8(0); 8 * row_count]
  for n in 0..row_count {
    size = F64(numbers[n]).abs()
    (thousands, units) = (quotient(size, 1e6), quotient(size, 1e3))
    tail = thousands.mul_add(-1e3, units).mul_add(1e5, 10.0 * units.mul_add(-1e3, size))
    groups.store_le64(8 * n, eight_digits(thousands) | (eight_digits(tail) << 32))
  }

  for n in 0..2 * row_count {
    eight = groups.load_le32(4 * n)
    groups.store_le32(4 * n, side_by_side(eight, eight / 10_000, 10_000, 16))
  }

  // The multiplications divide by 100, and then both halves of the word by 10.
  zeros: [u32; 4] = [0x3030_3030, 0x3030_3030, 0x2e30_3030, 0x0030_3030 | (u32(separator) << 24)]
  for part in 0..row_count / 4 {
    for k in 0..16 {
      four = u32(groups.load_le16(32 * part + 2 * k))
      twos = side_by_side(four, (four * 5243) >> 19, 100, 16)
      ones = side_by_side(twos, ((twos *% 103) >> 10) & 0x000f_000f, 10, 8)
      @slots.store_le32(64 * part + 4 * k, ones | zeros[k % 4])
    }

    // A field starts at its first digit that isn't 0, or else at the one before the point.
    marks = masks.bitmask_x64(k => @slots[64 * part + k] != '0') | 0x0400_0400_0400_0400
    @marks.store_le64(8 * part, marks)
  }

  for row in set_bits(masks.bitmask_x64(n => numbers[n] < 0)) {
    start = max(@start(row) - 1, 0)
    @slots[slot_bytes * row + start] = '-'
    @marks.store_le16(2 * row, u16(1) << start)
  }
}

// Returns a word with a quotient in its lowest bits, and the remainder `shift` bits above.
inline fn side_by_side(number: u32, high: u32, divisor: u32, shift: Int) -> u32 {
  (number <<% shift) -% high *% ((divisor << shift) - 1)
}

// Divides a whole number below 2^48. Adding a half keeps the rounding of the reciprocal from
// changing the quotient.
inline fn quotient(number: F64, divisor: F64) -> F64 {
  number.mul_add(1.0 / divisor, 0.5 / divisor).floor()
}

inline fn eight_digits(number: F64) -> u64 { u64(number.to_int_clamped(0, 99_999_999)) }

inline fn Numerals.start(self, row: RowIndex) -> Int {
  masks.first_set_bit(u64(@marks.load_le16(2 * row)))
}

// Leaves only the separator.
pub fn Numerals.blank(edit self, row: RowIndex) { @marks.store_le16(2 * row, 1 << 15) }

// Writes the field so that it ends at `end`, and returns where it starts. It may change all of the
// 16 bytes before `end`.
pub inline fn Numerals.write_before(self, row: RowIndex, edit out: [u8], end: Int) -> Int {
  out[end - slot_bytes..end].copy_from(@slots.chunk(row, slot_bytes))
  end - slot_bytes + @start(row)
}
