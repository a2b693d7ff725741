// A flat hash table of one depth's survivors, with open addressing.
//
// Each key is stored once, in a dense list, and a slot holds only positions in that list. So the
// slots' order is never seen from outside, and callers can keep what they know about each box in
// plain lists of their own.
//
// Keys that differ only in their last five bits are a family, and their boxes are neighbors. A run
// of them that follow each other in the list shares one slot. That makes the slots few enough to
// stay in the cache, since samples that start together land together.
import parallel
import ./keys { BoxKey }

const family_bits = 5
const keys_per_job = 1 << 15
const prefetch_distance = 16

// The low 32 bits say which of a family's keys are in the run, and the next 31 give the position of
// its first. The top bit is set if another run had to pass over this slot.
type Slot = u64

const empty: Slot = 0
const passed_over: Slot = 1 << 63

inline fn member_bit(key: BoxKey) -> Slot { u64(1) << Int(key & ((1 << family_bits) - 1)) }
inline fn first_position(slot: Slot) -> Int { Int((slot & ~passed_over) >> 32) }

pub type BoxTable { pub readonly keys: List<BoxKey>, slots: List<Slot> } where slots.size > 0

// Two thirds of the slots are left empty, so a search seldom reads a second one. But if the boxes
// are so scattered that few share a slot, the table is fuller, and takes 10 bytes for each.
fn slots_for(run_count: Size, key_count: Size) -> Int {
  min(3 * run_count, key_count + key_count / 4) + 1
}

// The keys keep their order. It may be any, but sorted keys have the longest runs.
pub fn BoxTable.new(take keys: List<BoxKey>) -> BoxTable {
  require keys.size < 1 << 31
  claim result.keys == old keys

  jobs = parallel.filled_by(keys.size.ceil_div(keys_per_job), job => {
    runs_between(keys, job * keys_per_job, min((job + 1) * keys_per_job, keys.size))
  })

  var slots = List.filled(slots_for(jobs.sum(runs => runs.size), keys.size), empty)
  for runs in jobs {
    for i, run in runs {
      if runs.get(i + prefetch_distance) is some(later) {
        slots.prefetch(home_slot(keys[first_position(later)], slots.size))
      }

      var at = home_slot(keys[first_position(run)], slots.size)
      while slots[at] != empty {
        slots[at] |= passed_over
        at = next_slot(at, slots.size)
      }

      slots[at] = run
    }
  }

  BoxTable { keys, slots }
}

fn runs_between(keys: [BoxKey], start: Int, end: Int) -> List<Slot> {
  var runs = List<Slot>(), at = start
  while at < end {
    var run = (u64(at) << 32) | member_bit(keys[at])
    at += 1
    while at < end and keys[at] > keys[at - 1] and (keys[at] ^ keys[at - 1]) >> family_bits == 0 {
      run |= member_bit(keys[at])
      at += 1
    }

    runs.push(run)
  }

  runs
}

// Returns the key's position in `keys`.
pub inline fn BoxTable.find(self, key: BoxKey) -> Int? {
  claim if result is some(position) { 0 <= position < @keys.size and @keys[position] == key }

  bit = member_bit(key)
  var at = home_slot(key, @slots.size)
  loop {
    slot = @slots[at]
    if slot & bit != 0 {
      position = first_position(slot) + (slot & (bit - 1)).count_ones()
      if @keys[position] == key { return position }
    }

    if slot & passed_over == 0 { return none }
    at = next_slot(at, @slots.size)
  }
}

// If this is false, the key isn't here. It reads one slot and takes no branch, so it's a quick way
// to thin out a list of keys before calling `find`.
pub inline fn BoxTable.may_have(self, key: BoxKey) -> Bool {
  @slots[home_slot(key, @slots.size)] & (member_bit(key) | passed_over) != 0
}

// Frees the slots.
pub fn BoxTable.into_keys(take self) -> List<BoxKey> { take @keys }

// Starts fetching the slot that a later `find` of this key will read first.
pub inline fn BoxTable.prefetch(self, key: BoxKey) { @slots.prefetch(home_slot(key, @slots.size)) }

// The factor is 2^64 over the golden ratio. The hash is scaled to the table, and not masked, so a
// table needn't be rounded up to a power of two.
inline fn home_slot(key: BoxKey, slot_count: Size) -> Int {
  Int(((key >> family_bits) *% 0x9e37_79b9_7f4a_7c15).mul_high(u64(slot_count)))
}

inline fn next_slot(at: Int, slot_count: Size) -> Int {
  if at + 1 == slot_count { 0 } else { at + 1 }
}
