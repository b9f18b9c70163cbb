// Turns a column of numbers into CSV fields with vector instructions.
import cpu/simd512

pub const row_count = 64
pub type Row = Int where 0 <= it < row_count

// Numbers of thousandths have to be smaller than this, so that a field fits in 16 bytes.
pub const limit = 1e13

// Row n's field, with the separator after it, is the last `sizes[n]` bytes of its head and tail.
pub type Numerals {
  heads: [u64; row_count] = [0; row_count],
  tails: [u64; row_count] = [0; row_count],
  sizes: [u8; row_count] = [0; row_count],
}

pub fn Numerals.new() -> Numerals { Numerals {} }

const each_byte: u64 = 0x0101_0101_0101_0101

// Takes whole numbers of thousandths. One that's past the limit gets a field that means nothing.
pub simd fn Numerals.set(edit self, numbers: [F64; row_count], separator: u8) {
  simd512.enable()

  // A tail is three digits, the point, three decimals and the separator.
  tail_zeros = 0x0030_3030_2e30_3030 | (u64(separator) << 56)
  for n in 0..row_count {
    (thousands, rest) = divide(numbers[n].abs(), 1e6)
    (first, second) = divide(thousands, 1e4)
    (units, decimals) = divide(rest, 1e3)
    head = digits_of(second.mul_add(4_294_967_296.0, first))
    tail = digits_of(10.0 * decimals.mul_add(4_294_967_296.0, units))

    // Leading zeros turn into minus signs, and a negative number keeps the last of them.
    head_blanks = leading_zeros(head)
    tail_blanks = if head == 0 { leading_zeros(tail) & 0x0101 } else { 0 }
    @heads[n] = head +% '0' *% each_byte -% ('0' - '-') *% head_blanks
    @tails[n] = tail +% tail_zeros -% ('0' - '-') *% tail_blanks
    blank_count = ((head_blanks +% tail_blanks) *% each_byte) >> 56
    @sizes[n] = u8.wrap((if numbers[n] < 0.0 { 17 } else { 16 }) -% blank_count)
  }
}

// Returns the quotient and remainder of a whole number below 2^48. Adding a half keeps the rounding
// of the reciprocal from changing the quotient.
inline fn divide(number: F64, divisor: F64) -> (F64, F64) {
  quotient = number.mul_add(1.0 / divisor, 0.5 / divisor).floor()
  (quotient, quotient.mul_add(-divisor, number))
}

// Takes a number below 10,000 in each half of a word, and returns their digits, one in each byte.
// It divides all the parts of the word at once, first by 100 and then by 10.
inline fn digits_of(halves: F64) -> u64 {
  fours = (halves + 4_503_599_627_370_496.0).bits() & 0xffff_0000_ffff
  hundreds = ((fours *% 10_486) >> 20) & 0x7f_0000_007f
  twos = (fours << 16) -% hundreds *% ((100 << 16) - 1)
  tens = ((twos *% 103) >> 10) & 0x000f_000f_000f_000f
  (twos <<% 8) -% tens *% ((10 << 8) - 1)
}

// Returns a 1 in each byte before the first that isn't 0.
inline fn leading_zeros(digits: u64) -> u64 { (((digits -% 1) & ~digits) >> 7) & each_byte }

// Leaves only the separator.
pub fn Numerals.blank(edit self, row: Row) { @sizes[row] = 1 }

// Writes the field so that it ends at `end`, and returns where it starts. It may change all of the
// 16 bytes before `end`.
pub inline fn Numerals.write_before(self, row: Row, edit out: [u8], end: Int) -> Int {
  out.store_le64(end - 16, @heads[row])
  out.store_le64(end - 8, @tails[row])
  end - @sizes[row]
}
