// Numbers of any width up to 56 bits, packed one after another into bytes, and masks.
import masks

pub const widest = 56
pub type Width = Int where 0 <= it <= widest

// Both reading and writing move 8 bytes at once, so that many have to follow the last number.
pub const slack = 8

// `pending` has the bits of the byte at `at` that have been written.
pub type Writer { at: Size, pending: u64 = 0, used: Used = 0 }
type Used = Int where 0 <= it < 8

pub inline fn Writer.new(at: Size) -> Writer { Writer { at } }

// The number has to fit in the width.
pub inline fn Writer.put(edit self, edit bytes: [u8], number: u64, width: Width) {
  word = @pending | (number <<% @used)
  bytes.store_le64(@at, word)
  total = @used + width
  @at += total >> 3
  @pending = word >> (total & 56)
  @used = total & 7
}

// Returns at least `widest` bits, of which the lowest is the one at `position`.
pub inline fn starting_at(bytes: [u8], position: Int) -> u64 {
  bytes.load_le64(position >> 3) >> (position & 7)
}

pub inline fn lowest(word: u64, width: Width) -> Int { Int(word & ((u64(1) << width) - 1)) }

pub inline fn get(bytes: [u8], position: Int, width: Width) -> Int {
  lowest(starting_at(bytes, position), width)
}

// Returns a mask of the lowest `count` bits, or of all 64.
pub inline fn first_bits(count: Size) -> u64 {
  claim every k in 0..64 { has_bit(result, k) == (k < count) }

  if count < 64 { (u64(1) << count) - 1 } else { u64.max_value() }
}

// Visits the position of each bit that's set, from the lowest up.
pub inline fn each_set(mask: u64, visit: fn(masks.Lane64)) {
  var rest = mask
  while rest != 0 {
    visit(masks.first_set_bit(rest))
    rest = masks.clear_first_set_bit(rest)
  }
}
