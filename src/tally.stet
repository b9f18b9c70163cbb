// Gathers differences in depth by the pair of lines that crossed, and packs them into a few bits
// each, since a port can have very many.
import ./bits { Width }
import ./track { LineId }

const slot_bits = 8
const slot_count = 1 << slot_bits

// How much deeper the second line read than the first, at some of their crossings. Each difference
// is `least` plus a number of `width` bits, and those are in the tally's bytes from `at` on.
pub data Run { first: LineId, second: LineId, least: Int, at: Size, count: u32, width: u8 }

pub data Tally { runs: List<Run> = [], bytes: List<u8> = [] }

pub inline fn Run.each_difference(self, bytes: [u8], visit: fn(Int)) {
  (least, width, own) = (@least, Width(@width), bytes[@at..])
  for n in 0..Int(@count) { visit(least + bits.get(own, n * width, width)) }
}

// No difference in the run is more than this.
pub fn Run.ceiling(self) -> Int { @least + (1 << @width) - 1 }

// A hash table of the pairs of lines that are being gathered, whose slots are probed in a line.
// It's emptied into the tally when it's half full. A line isn't compared with itself, so no key
// is 0.
pub type Gatherer {
  keys: [u64; slot_count] = [0; slot_count],
  differences: List<List<Int>> = List.filled(slot_count, []),
  used: List<u8> = [],
  tally: Tally = Tally {},
}

pub fn Gatherer.new() -> Gatherer { Gatherer {} }

// Where a line crosses itself, its bias is in both readings, so that says nothing about it.
pub inline fn Gatherer.add(edit self, first: LineId, second: LineId, difference: Int) {
  if first == second { return }
  key = (u64(first) << 32) | second
  var slot = u8((key *% 0x9e37_79b9_7f4a_7c15) >> (64 - slot_bits))
  if @keys[slot] != key { slot = @find(key, slot) }
  @differences[slot].push(difference)
}

fn Gatherer.find(edit self, key: u64, home: u8) -> u8 {
  if 2 * @used.size >= slot_count { @empty() }
  var slot = home
  while @keys[slot] != key and @keys[slot] != 0 { slot = slot +% 1 }
  if @keys[slot] == 0 {
    @keys[slot] = key
    @used.push(slot)
  }

  slot
}

fn Gatherer.empty(edit self) {
  for slot in @used {
    @tally.add_run(LineId(@keys[slot] >> 32), LineId.wrap(@keys[slot]), @differences[slot])
    @keys[slot] = 0
    @differences[slot].clear()
  }

  @used.clear()
}

pub fn Gatherer.finish(edit self) -> Tally {
  @empty()
  @tally.bytes.grow_by(bits.slack, 0)
  @tally.bytes.shrink_to_fit()
  @tally.runs.shrink_to_fit()
  replace(edit @tally, Tally {})
}

simd fn Tally.add_run(edit self, first: LineId, second: LineId, differences: [Int]) {
  var least = differences[0], most = differences[0]
  for difference in differences {
    (least, most) = (min(least, difference), max(most, difference))
  }

  (at, width) = (@bytes.size, Width((most - least).bit_width()))
  end = at + (differences.size * width).ceil_div(8)
  @bytes.grow_to(end + bits.slack, 0)
  var writer = bits.Writer.new(at)
  for difference in differences { writer.put(edit @bytes, u64(difference - least), width) }
  @bytes.truncate(end)
  @runs.push(Run { first, second, least, at, count: u32(differences.size), width: u8(width) })
}
