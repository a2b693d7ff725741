// A flat hash table of one depth's survivors, with open addressing.
//
// Each key is stored once, in a dense list, and a slot holds only a position in that list. So the
// slots' order is never seen from outside, and callers can keep what they know about each box in
// plain lists of their own.
import ./keys { BoxKey }

const empty: u32 = 0
const prefetch_distance = 16

// A slot is either empty, or one more than a position in `keys`.
pub type BoxTable { pub readonly keys: List<BoxKey>, slots: List<u32> } where slots.size > 0

pub fn bytes_needed(key_count: Size) -> Int { 8 * key_count + 4 * slots_for(key_count) }

// Over half of the slots are left empty, so a search soon reaches one.
fn slots_for(key_count: Size) -> Int { 2 * key_count + 1 }

// The keys keep their order.
pub fn BoxTable.new(take keys: List<BoxKey>) -> BoxTable {
  require keys.size < 1 << 32
  claim result.keys == old keys

  var slots = List.filled(slots_for(keys.size), empty)
  for position, key in keys {
    if keys.get(position + prefetch_distance) is some(later) {
      slots.prefetch(home_slot(later, slots.size))
    }

    var slot = home_slot(key, slots.size)
    while slots[slot] != empty { slot = next_slot(slot, slots.size) }
    slots[slot] = u32(position + 1)
  }

  BoxTable { keys, slots }
}

// Returns the key's position in `keys`.
pub inline fn BoxTable.find(self, key: BoxKey) -> Int? {
  claim if result is some(position) { 0 <= position < @keys.size and @keys[position] == key }

  var slot = home_slot(key, @slots.size)
  while @slots[slot] != empty {
    position = Int(@slots[slot]) - 1
    if @keys[position] == key { return position }
    slot = next_slot(slot, @slots.size)
  }

  none
}

// Frees the slots.
pub fn BoxTable.into_keys(take self) -> List<BoxKey> { take @keys }

// Starts fetching the slot that a later `find` of this key will read first.
pub inline fn BoxTable.prefetch(self, key: BoxKey) { @slots.prefetch(home_slot(key, @slots.size)) }

// The factor is 2^64 over the golden ratio. The hash is scaled to the table, and not masked, so a
// table needn't be rounded up to a power of two.
inline fn home_slot(key: BoxKey, slot_count: Size) -> Int {
  factor = u64(0x9e37_79b9_7f4a_7c15)
  hash = ((key *% factor) ^ key.mul_high(factor)) *% factor
  Int(hash.mul_high(u64(slot_count)))
}

inline fn next_slot(slot: Int, slot_count: Size) -> Int {
  if slot + 1 == slot_count { 0 } else { slot + 1 }
}
