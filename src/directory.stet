// A hash table that numbers the cells in use, in the order in which they're first named. The grid
// may have 2^64 cells, and a survey visits few of them.
import ./cell { Address }

// Slots are probed in a line. A slot with the number 0 is empty, so it stores a cell's number + 1.
data Slot { key: u64, number: Int }

// At least half of the slots are empty. `addresses` has the cells in the order of their numbers.
pub type Directory {
  slots: List<Slot>,
  pub readonly size: Size,
  pub readonly addresses: ProofOnly<List<Address>>,
} where slots.size > 0
  claim @addresses.size == @size and is_probed(@slots)
  claim every n, address in @addresses { @slots.has(Slot { key: key_of(address), number: n + 1 }) }
  claim every slot in @slots {
    slot.number == 0
      or (0 < slot.number <= @size and slot.key == key_of(@addresses[slot.number - 1]))
  }

pub fn Directory.new() -> Directory {
  claim result.addresses.is_empty()

  Directory { slots: empty_slots(16), size: 0, addresses: proof_only([]) }
}

// Returns the cell's number. A new cell gets the next one, which is the old `size`.
pub fn Directory.number(edit self, address: Address) -> Int {
  // A cell keeps its number, and no other cell has it.
  claim @addresses
    == if (old @addresses).has(address) { old @addresses } else { old @addresses + [address] }
  claim 0 <= result < @addresses.size and @addresses[result] == address

  key = key_of(address)
  at = find(@slots, key)

  if @slots[at].number != 0 { return @slots[at].number - 1 }

  @size += 1
  @slots[at] = Slot { key, number: @size }
  @addresses = proof_only(@addresses + [address])
  if @size > @slots.size / 2 { @slots = doubled(@slots) }
  @size - 1
}

// Starts to load a cell's slot, for a call of `number` that will come soon.
pub fn Directory.prefetch(self, address: Address) {
  @slots.prefetch(home(@slots.size, key_of(address)))
}

fn doubled(slots: [Slot]) -> List<Slot> {
  proved require is_probed(slots)
  claim is_probed(result)
  claim every slot in slots { slot.number == 0 or result.has(slot) }
  claim every slot in result { slot.number == 0 or slots.has(slot) }

  var larger = empty_slots(2 * slots.size)
  for n, slot in slots {
    if slot.number != 0 {
      at = find(larger, slot.key)
      prove every i in 0..n { slots[i].number == 0 or slots[i].key != slot.key }
      larger[at] = slot
    }
  }

  larger
}

fn empty_slots(count: Int) -> List<Slot> { List.filled(count, Slot { key: 0, number: 0 }) }

fn key_of(address: Address) -> u64 {
  (u64(u32.wrap(address.column)) << 32) | u64(u32.wrap(address.row))
}

// A search for each key finds its slot.
spec fn is_probed(slots: [Slot]) -> Bool {
  slots.size > 0
    and slots.size <= 1 << 48
    and slots.size.is_power_of_two()
    and every at in 0..slots.size { slots[at].number == 0 or leads_to(slots, slots[at].key, at) }
}

// Each slot from the key's home up to this one, going round the end, has some other key.
spec fn leads_to(slots: [Slot], key: u64, end: Int) -> Bool {
  require 0 < slots.size <= 1 << 48

  start = home(slots.size, key)
  every at in 0..slots.size {
    if (if start <= end { start <= at < end } else { start <= at or at < end }) {
      slots[at].number != 0 and slots[at].key != key
    }
  }
}

// Returns the slot that has the key, or else the empty one where it belongs.
inline fn find(slots: [Slot], key: u64) -> Int {
  proved require is_probed(slots)
  claim 0 <= result < slots.size and leads_to(slots, key, result)
  claim slots[result].number == 0 or slots[result].key == key
  claim every at in 0..slots.size {
    if slots[at].number != 0 and slots[at].key == key { at == result }
  }

  var at = home(slots.size, key)
  while slots[at].number != 0 and slots[at].key != key { at = (at + 1) & (slots.size - 1) }

  at
}

// Survey lines make keys in even steps, so they're mixed twice to keep them from bunching up.
inline fn home(count: Size, key: u64) -> Int {
  require count > 0

  once = key *% 0xbf58_476d_1ce4_e5b9
  twice = (once ^ (once >> 32)) *% 0x94d0_49bb_1331_11eb
  Int((twice ^ (twice >> 32)) & u64(count - 1))
}
