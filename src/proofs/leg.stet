// Why a leg's bytes hold what was packed.
part of leg

spec fn is_small(number: Int) -> Bool { -(1 << 50) < number < 1 << 50 }

spec fn is_slope(slopes: [Int; 8], line: [Int; 8], climb: [Int; 8]) -> Bool {
  every k in 0..8 {
    slopes[k] == slopes[k % 4]
      and -32_768 < slopes[k] < 32_768
      and line[k] == k / 4 * slopes[k]
      and climb[k] == 2 * slopes[k]
  }
}

spec fn Ranges.is_small(self) -> Bool {
  every k in 0..8 { -(1 << 51) < @below[k] <= @above[k] < 1 << 51 }
}

// Lane k's ranges have this fix's column, and its step to the next fix.
spec fn Ranges.has(self, draft: Draft, slopes: [Int; 8], place: Place, k: Int) -> Bool {
  require 0 <= k < 8

  @has_lane(k, draft, 4 * place + k % 4, place * slopes[k % 4], place + 1 < draft.size)
}

spec fn Ranges.has_lane(self, k: Int, draft: Draft, at: Int, trend: Int, has_step: Bool) -> Bool {
  require 0 <= k < 8, 0 <= at < 4 * most_fixes

  value = draft.values[at]
  @low[k] <= value <= @high[k]
    and @below[k] <= value - trend <= @above[k]
    and (not has_step or @least[k] <= draft.values[at + 4] - value <= @most[k])
}

spec fn Ranges.includes(self, k: Int, other: Ranges, j: Int) -> Bool {
  require 0 <= k < 8, 0 <= j < 8

  @low[k] <= other.low[j]
    and other.high[j] <= @high[k]
    and @below[k] <= other.below[j]
    and other.above[j] <= @above[k]
    and @least[k] <= other.least[j]
    and other.most[j] <= @most[k]
}

spec fn field_in(word: u64, column: Column) -> u64 { (word >> (16 * column)) & 0xffff }

proof fn slope_is_set(slopes: u64, column: Column, slope: Int) {
  require field_in(slopes, column) == 0, -32_768 < slope < 32_768

  spec after = slopes | (u64(u16.wrap(slope)) <<% (16 * column))
  claim slope_in(after, column) == slope
  claim every c in 0..4 {
    c == column
      or (field_in(after, c) == field_in(slopes, c) and slope_in(after, c) == slope_in(slopes, c))
  }
}

proof fn format_is_set(formats: u64, column: Column, unit: u16, width: Width) {
  require field_in(formats, column) == 0, unit <= 1000

  spec after = formats | (((u64(unit) <<% 6) | u64(width)) <<% (16 * column))
  claim width_in(formats, column) == 0
    and width_in(after, column) == width
    and unit_in(after, column) == unit
  claim every c in 0..4 {
    c == column
      or (field_in(after, c) == field_in(formats, c)
        and width_in(after, c) == width_in(formats, c)
        and unit_in(after, c) == unit_in(formats, c))
  }
}

proof fn starts_add_up(formats: u64) {
  claim start_in(formats, 0) == 0
  claim every c in 1..4 {
    start_in(formats, c) == start_in(formats, c - 1) + width_in(formats, c - 1)
  }
}

spec fn Leg.is_of(self, draft: Draft) -> Bool {
  @size == draft.size
    and @has_missing == (draft.missing != 0)
    and (every c in 0..4 { unit_in(@formats, c) == draft.units[c] })
    and (every place in 0..draft.size { @samples[place] == draft.sample(place) })
}

spec fn Leg.offset_for(self, draft: Draft, place: Place, column: Column) -> Int {
  draft.values[4 * place + column] - @bases[column] - place * slope_in(@slopes, column)
}

spec fn Leg.has_room_for(self, draft: Draft) -> Bool {
  every place in 0..draft.size {
    every c in 0..4 {
      0 <= @offset_for(draft, place, c) < 1 << width_in(@formats, c)
    }
  }
}

spec fn Leg.is_trend(self, line: [Int; 8], climb: [Int; 8]) -> Bool {
  every k in 0..8 {
    line[k] == @bases[k % 4] + k / 4 * slope_in(@slopes, k % 4)
      and climb[k] == 2 * slope_in(@slopes, k % 4)
  }
}

spec fn Leg.bits_for(self, draft: Draft, place: Place, column: Column) -> u64 {
  u64.wrap(@offset_for(draft, place, column))
}

spec fn Leg.field_for(self, draft: Draft, place: Place, column: Column) -> u64 {
  @bits_for(draft, place, column) <<% (start_in(@formats, column) & 63)
}

spec fn Leg.word_for(self, draft: Draft, place: Place) -> u64 {
  (@field_for(draft, place, 0) | @field_for(draft, place, 1))
    | (@field_for(draft, place, 2) | @field_for(draft, place, 3))
}

// The first `count` offsets are in the bytes, before bit `end`.
spec fn Leg.is_written(self, bytes: [u8], draft: Draft, count: Int, end: Int) -> Bool {
  every place in 0..most_fixes {
    every c in 0..4 {
      if 4 * place + c < count {
        (position, width) = (@position(place, c), width_in(@formats, c))
        position + width <= end
          and word_matches(@bits_for(draft, place, c), bytes, position, 0, width)
      }
    }
  }
}

spec fn Leg.has_written(
  self,
  writer: bits.Writer,
  bytes: [u8],
  before: [u8],
  draft: Draft,
  count: Int,
  end: Int,
) -> Bool {
  writer.is_at(bytes, end)
    and 8 * @at <= end
    and @is_written(bytes, draft, count, end)
    and is_same_before(bytes, before, 8 * @at)
}

proof fn word_has_room(leg: Leg, draft: Draft, place: Place) {
  require leg.has_room_for(draft), place < draft.size, leg.fix_width <= bits.widest

  spec word = leg.word_for(draft, place)
  claim word >> Int(leg.fix_width) == 0
  claim every c in 0..4 {
    every i in 0..width_in(leg.formats, c) {
      has_bit(word, start_in(leg.formats, c) + i) == has_bit(leg.bits_for(draft, place, c), i)
    }
  }

  starts_add_up(leg.formats)
  (a, b, c, d) = (
    leg.bits_for(draft, place, 0),
    leg.bits_for(draft, place, 1),
    leg.bits_for(draft, place, 2),
    leg.bits_for(draft, place, 3),
  )
  (second, third, fourth) =
    (start_in(leg.formats, 1), start_in(leg.formats, 2), start_in(leg.formats, 3))

  bits.joined_words(a, b, second, width_in(leg.formats, 1))
  bits.joined_words(a | (b <<% second), c, third, width_in(leg.formats, 2))
  bits.joined_words((a | (b <<% second)) | (c <<% third), d, fourth, width_in(leg.formats, 3))
  prove word == ((a | (b <<% second)) | (c <<% third)) | (d <<% fourth)
}

proof fn word_is_written(leg: Leg, before: [u8], bytes: [u8], draft: Draft, place: Place) {
  require leg.has_room_for(draft), place < draft.size, leg.fix_width <= bits.widest
  require leg.is_written(before, draft, 4 * place, leg.position(place, 0))
  require is_same_before(bytes, before, leg.position(place, 0))
  require word_matches(leg.word_for(draft, place), bytes, leg.position(place, 0), 0, leg.fix_width)
  claim leg.is_written(bytes, draft, 4 * place + 4, leg.position(place + 1, 0))

  starts_add_up(leg.formats)
  word_has_room(leg, draft, place)
  prove every c in 0..4 {
    word_matches(
      leg.bits_for(draft, place, c),
      bytes,
      leg.position(place, c),
      0,
      width_in(leg.formats, c),
    )
  }
}

proof fn packed_leg_is_in(leg: Leg, draft: Draft, written: [u8], bytes: [u8]) {
  require draft.is_valid(), leg.is_of(draft), leg.has_room_for(draft)
  require leg.is_written(written, draft, 4 * draft.size, leg.position(draft.size, 0))
  require bytes.is_prefix_of(written), leg.position(draft.size, 0) <= 8 * bytes.size
  require if leg.has_missing {
    leg.at >= 8 and leg.at <= bytes.size and bytes.load_le64(leg.at - 8) == draft.missing
  }

  claim leg.is_in(bytes)

  if leg.has_missing { low_bits.load_matches(bytes, leg.at - 8) }
  prove every place in 0..draft.size {
    every c in 0..4 { leg.stored(bytes, place, c) == draft.number(place, c) }
  } by {
    (position, width, word) =
      (leg.position(place, c), width_in(leg.formats, c), leg.bits_for(draft, place, c))
    low_bits.field_is_number(word, bytes, position, 0, width)
    mask_keeps_small(leg.offset_for(draft, place, c), width)
  }
}

proof fn mask_keeps_small(number: Int, width: Width) {
  require 0 <= number < 1 << width
  claim u64.wrap(number) & low_bits.low_mask(width) == number
}

proof fn sample_is_stored(leg: Leg, bytes: [u8], place: Place) {
  claim if leg.is_in(bytes) and place < leg.size {
    leg.samples[place] == leg.stored_sample(bytes, place)
      and every c in 0..4 { fits(c, leg.stored(bytes, place, c)) }
  }
}

// A leg is still there when bytes are added before or after its own.
pub proof fn moved_leg_is_in(leg: Leg, bytes: [u8], moved: Leg, more: [u8], shift: Int) {
  require leg.is_in(bytes), moved.is_moved(leg, shift)
  require 0 <= shift <= more.size - bytes.size, more[shift..shift + bytes.size] == bytes
  claim moved.is_in(more)

  starts_add_up(leg.formats)
  prove every i in 0..8 * bytes.size { bit_at(more, 8 * shift + i) == bit_at(bytes, i) }
  prove every place in 0..Int(leg.size) {
    every c in 0..4 { moved.stored(more, place, c) == leg.stored(bytes, place, c) }
  } by {
    (position, width) = (leg.position(place, c), width_in(leg.formats, c))
    prove 0 <= place * leg.fix_width <= (leg.size - 1) * leg.fix_width
    prove 0 <= position and position + width <= 8 * bytes.size
    low_bits.slice_has_same_number(more, shift, shift + bytes.size, position, width)
  }
}

proof fn narrow_load_matches(bytes: [u8], at: Int) {
  require 0 <= at, at + 4 <= bytes.size
  claim word_matches(bytes.load_le32(at), bytes, 8 * at, 0, 32)
}

// A fix's first 32 bits have its point, if it's narrower than that.
proof fn narrow_fix_has_point(leg: Leg, bytes: [u8], place: Place, offsets: u32) {
  spec (x_width, y_width) = (width_in(leg.formats, x) & 31, width_in(leg.formats, y) & 31)

  require leg.fix_width < 32,
    word_matches(offsets, bytes, 8 * leg.at + place * leg.fix_width, 0, 32)

  claim leg.stored(bytes, place, x)
    == leg.bases[x] + place * slope_in(leg.slopes, x) + (offsets & ((u32(1) <<% x_width) -% 1))
  claim leg.stored(bytes, place, y)
    == leg.bases[y]
      + place * slope_in(leg.slopes, y)
      + ((offsets >> x_width) & ((u32(1) <<% y_width) -% 1))

  starts_add_up(leg.formats)
  prove x_width == width_in(leg.formats, x) and y_width == width_in(leg.formats, y)
  low_bits.field_is_number(offsets, bytes, leg.position(place, x), 0, x_width)
  low_bits.field_is_number(offsets, bytes, leg.position(place, x), x_width, y_width)
  prove offsets & ((u32(1) <<% x_width) -% 1) == u64(offsets) & low_bits.low_mask(x_width)
}
