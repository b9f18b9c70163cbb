// Gathers differences in depth by the pair of lines that crossed. Most take two bytes each, since a
// port can have very many.
import ./track { LineId }

const slot_bits = 8
const slot_count = 1 << slot_bits

// How much deeper the second line read than the first, at `count` of their crossings. They're in a
// tally from `at` on: as offsets from `least` if they're close together, and otherwise whole.
pub data Run { first: LineId, second: LineId, least: Int, most: Int, at: u32, count: u32 }
  where first != second

pub data Tally { runs: List<Run> = [], offsets: List<u16> = [], differences: List<Int> = [] }

fn Run.is_narrow(self) -> Bool { @most - @least < 1 << 16 }

// Returns the run's nth difference.
pub inline fn Tally.difference(self, run: Run, n: Int) -> Int {
  claim result == @nth_of(run, n)

  if run.is_narrow() { run.least + @offsets[run.at + n] } else { @differences[run.at + n] }
}

pub spec fn Tally.nth_of(self, run: Run, n: Int) -> Int {
  if run.most - run.least < 1 << 16 {
    run.least + (@offsets.get(run.at + n) else 0)
  } else {
    @differences.get(run.at + n) else 0
  }
}

// A hash table of the pairs of lines that are being gathered, whose slots are probed in a line.
// It's emptied into the tally when it's half full. A line isn't compared with itself, so no key
// is 0.
pub type Gatherer {
  keys: [u64; slot_count] = [0; slot_count],
  differences: List<List<Int>> = List.filled(slot_count, []),
  used: List<u8> = [],
  tally: Tally = Tally {},
}

pub fn Gatherer.new() -> Gatherer { Gatherer {} }

// Where a line crosses itself, its bias is in both readings, so that says nothing about it.
pub inline fn Gatherer.add(edit self, first: LineId, second: LineId, difference: Int) {
  if first == second { return }
  key = (u64(first) << 32) | second
  var slot = u8((key *% 0x9e37_79b9_7f4a_7c15) >> (64 - slot_bits))
  if @keys[slot] != key { slot = @find(key, slot) }
  @differences[slot].push(difference)
}

fn Gatherer.find(edit self, key: u64, home: u8) -> u8 {
  if 2 * @used.size >= slot_count { @empty() }
  var slot = home
  while @keys[slot] != key and @keys[slot] != 0 { slot = slot +% 1 }
  if @keys[slot] == 0 {
    @keys[slot] = key
    @used.push(slot)
  }

  slot
}

fn Gatherer.empty(edit self) {
  for slot in @used {
    @tally.add_run(LineId(@keys[slot] >> 32), LineId.wrap(@keys[slot]), @differences[slot])
    @keys[slot] = 0
    @differences[slot].clear()
  }

  @used.clear()
}

pub fn Gatherer.finish(edit self) -> Tally {
  @empty()
  @tally.offsets.shrink_to_fit()
  @tally.differences.shrink_to_fit()
  @tally.runs.shrink_to_fit()
  replace(edit @tally, Tally {})
}

simd fn Tally.add_run(edit self, first: LineId, second: LineId, differences: [Int]) {
  var least = differences[0], most = differences[0]
  for difference in differences {
    (least, most) = (min(least, difference), max(most, difference))
  }

  run = Run { first, second, least, most, at: 0, count: u32(differences.size) }
  if run.is_narrow() {
    @runs.push(Run { ..run, at: u32(@offsets.size) })
    for difference in differences { @offsets.push(u16.wrap(difference -% least)) }
  } else {
    @runs.push(Run { ..run, at: u32(@differences.size) })
    @differences.extend(differences)
  }
}
