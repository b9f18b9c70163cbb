// Numbers of any width up to 56 bits, packed one after another into bytes, and masks.
import masks
import cursor/low_bits { bit_at, number_at, word_matches }

pub const widest = 56
pub type Width = Int where 0 <= it <= widest

// Both reading and writing move 8 bytes at once, so that many have to follow the last number.
pub const slack = 8

// `pending` has the bits of the byte at `at` that have been written.
pub type Writer { at: Size, pending: u64 = 0, used: Used = 0 }
  claim @pending >> @used == 0

type Used = Int where 0 <= it < 8

pub inline fn Writer.new(at: Size) -> Writer { Writer { at } }

// The writer has come this many bits into the bytes.
pub spec fn Writer.is_at(self, bytes: [u8], position: Int) -> Bool {
  position == 8 * @at + @used and word_matches(@pending, bytes, 8 * @at, 0, @used)
}

pub spec fn Writer.position(self) -> Int { 8 * @at + @used }

pub spec fn is_same_before(a: [u8], b: [u8], end: Int) -> Bool {
  every i in 0..end { bit_at(a, i) == bit_at(b, i) }
}

pub inline fn Writer.put(edit self, edit bytes: [u8], number: u64, width: Width) {
  spec start = (old self).position()
  proved require @is_at(bytes, start), number >> width == 0
  claim @is_at(bytes, start + width) and word_matches(number, bytes, start, 0, width)
  claim is_same_before(bytes, old bytes, start)

  word = @pending | (number <<% @used)
  bytes.store_le64(@at, word)
  total = @used + width
  prove (word >> (total & 56)) >> (total & 7) == 0
  proof low_bits.load_matches(bytes, @at)
  @at += total >> 3
  @pending = word >> (total & 56)
  @used = total & 7
}

// Returns at least `widest` bits, of which the lowest is the one at `position`.
pub inline fn starting_at(bytes: [u8], position: Int) -> u64 {
  claim word_matches(result, bytes, position, 0, widest)

  word = bytes.load_le64(position >> 3) >> (position & 7)
  proof low_bits.shifted_load_matches(bytes, position)
  word
}

pub inline fn lowest(word: u64, width: Width) -> Int { Int(word & ((u64(1) << width) - 1)) }

pub inline fn get(bytes: [u8], position: Int, width: Width) -> Int {
  claim result == number_at(bytes, position, width)

  word = starting_at(bytes, position)
  proof low_bits.field_is_number(word, bytes, position, 0, width)
  lowest(word, width)
}

// Returns a mask of the lowest `count` bits, or of all 64.
pub inline fn first_bits(count: Size) -> u64 {
  claim every k in 0..64 { has_bit(result, k) == (k < count) }

  if count < 64 { (u64(1) << count) - 1 } else { u64.max_value() }
}

// The positions of a mask's set bits, from the lowest up. Those below `done` have been given.
pub type SetBits { rest: u64, pub readonly mask: ProofOnly<u64>, pub readonly done: ProofOnly<Int> }
  claim 0 <= @done <= 64
    and every k in 0..64 { has_bit(@rest, k) == (k >= @done and has_bit(@mask, k)) }

pub inline fn set_bits(mask: u64) -> SetBits {
  SetBits { rest: mask, mask: proof_only(mask), done: proof_only(0) }
}

pub SetBits is Iterator {
  inline fn next(edit self) -> masks.Lane64? {
    claim @mask == old @mask and every k in old @done..(result else 64) { not has_bit(@mask, k) }
    claim if result is some(k) { k >= old @done and has_bit(@mask, k) and @done == k + 1 }

    if @rest == 0 { return none }
    position = masks.first_set_bit(@rest)
    (@rest, @done) = (masks.clear_first_set_bit(@rest), proof_only(position + 1))
    position
  }
}

pub proof fn same_bits_are_same_bytes(a: [u8], b: [u8], count: Int) {
  require 0 <= count <= min(a.size, b.size), is_same_before(a, b, 8 * count)
  claim a[..count] == b[..count]

  prove every i in 0..count { a[i] == b[i] } by {
    low_bits.same_bits_give_same_number(a, 8 * i, b, 8 * i, 8)
  }
}

// Two numbers that are put side by side in a word keep their bits.
pub proof fn joined_words(low: u64, high: u64, low_width: Width, high_width: Width) {
  require low >> low_width == 0, high >> high_width == 0, low_width + high_width <= widest

  spec word = low | (high <<% low_width)
  claim word >> (low_width + high_width) == 0
  claim every i in 0..low_width { has_bit(word, i) == has_bit(low, i) }
  claim every i in 0..high_width { has_bit(word, low_width + i) == has_bit(high, i) }
}
