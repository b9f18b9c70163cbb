// A hash table that numbers the cells in use, in the order in which they're first named. The grid
// may have 2^64 cells, and a survey visits few of them.

// Slots are probed in a line. A slot with the number 0 is empty, so it stores a cell's number + 1.
data Slot { key: u64, number: Int }

// The number of slots is a power of two, and at least half of them are empty.
pub type Directory { slots: List<Slot>, pub readonly size: Size } where slots.size > 0

pub fn Directory.new() -> Directory { Directory { slots: empty_slots(16), size: 0 } }

// Returns the cell's number. A new cell gets the next one, which is the old `size`.
pub fn Directory.number(edit self, column: i32, row: i32) -> Int {
  key = key_of(column, row)
  place = find(@slots, key)
  if @slots[place].number != 0 { return @slots[place].number - 1 }

  @size += 1
  @slots[place] = Slot { key, number: @size }
  if @size > @slots.size / 2 { @grow() }
  @size - 1
}

// Starts to load a cell's slot, for a call of `number` that will come soon.
pub fn Directory.prefetch(self, column: i32, row: i32) {
  @slots.prefetch(home(@slots, key_of(column, row)))
}

fn Directory.grow(edit self) {
  var larger = empty_slots(2 * @slots.size)
  for slot in @slots {
    if slot.number != 0 { larger[find(larger, slot.key)] = slot }
  }

  @slots = larger
}

fn empty_slots(count: Int) -> List<Slot> { List.filled(count, Slot { key: 0, number: 0 }) }

fn key_of(column: i32, row: i32) -> u64 { (u64(u32.wrap(column)) << 32) | u64(u32.wrap(row)) }

// Returns the slot that has the key, or else the empty one where it belongs.
inline fn find(slots: [Slot], key: u64) -> Int {
  var place = home(slots, key)
  while slots[place].number != 0 and slots[place].key != key {
    place = (place + 1) & (slots.size - 1)
  }

  place
}

// Survey lines make keys in even steps, so they're mixed twice to keep them from bunching up.
inline fn home(slots: [Slot], key: u64) -> Int {
  once = key *% 0xbf58_476d_1ce4_e5b9
  twice = (once ^ (once >> 32)) *% 0x94d0_49bb_1331_11eb
  Int((twice ^ (twice >> 32)) & u64(slots.size - 1))
}
