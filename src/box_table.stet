// A flat hash table of one depth's survivors, with open addressing.
//
// Each key is stored once, in a sorted list, and the table gives its position in that list. So the
// slots' order is never seen from outside, and callers can keep what they know about each box in
// plain lists of their own.
//
// Keys that differ only in their last 5 bits are a family, and those that differ only in their last
// 10 are a clan. Their boxes are neighbors, and a clan shares one slot. It has a bit for each of
// its families, and a family has a bit for each of its keys, so counting bits leads to a position.
// That keeps the table small enough for the cache, where a slot for each key would not be.
part proofs/groups, proofs/slots

import masks
import parallel
import cpu/simd
import cpu/simd512
import ./gravity { lanes }
import ./key_list { KeyList, are_in_order }
import ./keys { BoxKey }
import ./links

const family_bits = 5
const clan_bits = 2 * family_bits
const keys_per_job = 1 << 13

// The position of a key that isn't here.
pub const missing = u32.max_value()

// The low 32 bits say which members are here, and the high ones give the position of the first.
type Group = u64

// Each slot has a clan and its families, and it's empty if those are none. The clan also has the
// bit `passed_over` if another had to go further on.
data Slots { clans: List<u64> = [], families: List<Group> = [] } where clans.size == families.size

const passed_over: u64 = 1 << 63
const family_bytes = 8
const slot_bytes = 16

// If the boxes are so scattered that the families and slots would take more than `most_bytes`,
// there are none, and a key is found by searching the list.
pub type BoxTable { pub readonly keys: read KeyList, families: List<Group>, slots: Slots }
  claim @keys.size < missing and @bytes() <= most_bytes(@keys.size)
  claim @families.is_empty() or are_families(@keys.boxes, @families)
  claim @families.is_empty() or holds_all(@slots.clans, @slots.families, family_names(@keys.boxes))

// What a table takes besides its keys, and the most that it may.
pub spec fn BoxTable.bytes(self) -> Int {
  8 * (@families.size + @slots.clans.size + @slots.families.size)
}

pub fn most_bytes(key_count: Size) -> Int { 11 * key_count + 4096 }

// The more slots there are for each clan, the fewer searches read a second one.
pub fn BoxTable.new(keys: KeyList, slots_per_clan: Size = 8) -> BoxTable {
  require keys.size < missing, slots_per_clan >= 1
  claim result.keys == keys

  counts = parallel.filled_by(keys.size.ceil_div(keys_per_job), job => count_groups(keys, job))
  var bounds: List<Int> = [0], family_count = 0, clan_count = 0
  for job, (families, clans) in counts {
    invariant bounds.size == job + 1 and family_count == bounds[job] and clan_count >= 0
    invariant every j, bound in bounds { bound == families_before_job(keys.boxes, j) }

    (family_count, clan_count) = (family_count + families, clan_count + clans)
    bounds.push(family_count)
  }

  room = (most_bytes(keys.size) - family_bytes * family_count) / slot_bytes
  if keys.size == 0 or room <= clan_count + clan_count / 4 {
    return BoxTable { keys, families: [], slots: Slots {} }
  }

  var families = List.filled(family_count, u64(0))
  parallel.parts(edit families, bounds, (job, edit part) => {
    invariant every number in 0..families_before_job(keys.boxes, job) {
      number < families.size and is_family(keys.boxes, number, families[number])
    }

    fill_families(keys, job, edit part)
  })

  slots = Slots.new(keys, families, min(slots_per_clan * clan_count + 1, room))
  BoxTable { keys, families, slots }
}

// Returns how many families and clans begin among a job's keys.
simd fn count_groups(list: KeyList, job: Size) -> (Size, Size) {
  proved require job * keys_per_job < list.size
  claim result.0 == families_before_job(list.boxes, job + 1) - families_before_job(list.boxes, job)

  spec start = max(job * keys_per_job - 1, 0)
  keys = list.between(max(job * keys_per_job - 1, 0), min((job + 1) * keys_per_job, list.size))
  var families = Int(job == 0), clans = Int(job == 0)
  for at in 1..keys.size {
    invariant families
      == names_below(list.boxes, start + at).size - families_before_job(list.boxes, job)

    proof same_family(keys[at], keys[at - 1])
    families += Int((keys[at] ^ keys[at - 1]) >> family_bits != 0)
    clans += Int((keys[at] ^ keys[at - 1]) >> clan_bits != 0)
  }

  (families, clans)
}

// Fills in the families that begin among a job's keys. The last may run on into the next job's.
fn fill_families(list: KeyList, job: Size, edit families: [Group]) {
  spec earlier = families_before_job(list.boxes, job)
  proved require job * keys_per_job < list.size < missing
  proved require families.size == families_before_job(list.boxes, job + 1) - earlier
  claim every i, family in families { is_family(list.boxes, earlier + i, family) }

  start = max(job * keys_per_job - 1, 0)
  keys = list.between(start, min((job + 1) * keys_per_job + (1 << family_bits), list.size))
  var at = Int(job > 0)
  while 0 < at < keys.size and keys[at] >> family_bits == keys[at - 1] >> family_bits {
    invariant Int(job > 0) <= at <= keys.size
      and names_below(list.boxes, start + at).size == earlier

    at += 1
  }

  for i in 0..families.size {
    invariant 0 <= at <= keys.size and names_below(list.boxes, start + at).size == earlier + i
    invariant at == keys.size or begins_family(list.boxes, start + at)
    invariant every j in 0..i { is_family(list.boxes, earlier + j, families[j]) }

    proof names_grow(list.boxes, min((job + 1) * keys_per_job, list.size), start + at)
    (first, name) = (start + at, keys[at] >> family_bits)
    var family = u64(first) << 32
    proof starts_family(list.boxes, first)
    while at < keys.size and keys[at] >> family_bits == name {
      // The family is right about every key so far.
      invariant answers(list.boxes, start + at, family, name) and runs_to(family, start + at)

      // It has at most 32 keys, so it ends among those that were read.
      invariant if start + at == first {
        family == u64(first) << 32
      } else {
        has_members(family)
          and list.boxes[start + at - 1] >> family_bits == name
          and list.boxes[start + at - 1] % 32 >= start + at - 1 - first
          and names_below(list.boxes, start + at).size == earlier + i + 1
      }

      proof adds_member(list.boxes, start + at, family)
      family |= bit_of(keys[at])
      at += 1
    }

    proof ends_family(list.boxes, first, start + at, family)
    families[i] = family
  }
}

fn Slots.new(keys: KeyList, families: [Group], slot_count: Size) -> Slots {
  spec names = family_names(keys.boxes)
  proved require keys.size < missing and are_families(keys.boxes, families) and slot_count > 0
  claim result.clans.size == slot_count and holds_all(result.clans, result.families, names)

  proof names_are_in_order(keys.boxes, keys.size)
  var clans = List.filled(slot_count, u64(0)), groups = List.filled(slot_count, u64(0))
  for number, family in families {
    invariant holds(clans, groups, names, number)

    name = keys.get(Int(family >> 32)) >> family_bits
    prove name == names[number]
    clan = name >> family_bits
    var at = Int(home_slot(clan, u32(slot_count)))
    while groups[at] != 0 and clans[at] & ~passed_over != clan {
      invariant 0 <= at < slot_count and clans.size == slot_count

      // Each slot on the way is marked, so a later search for this clan gets here too.
      invariant holds(clans, groups, names, number) and leads_to(clans, clan, at)

      spec before = clans
      clans[at] |= passed_over
      proof passes_over(before, clans, groups, names, number, clan, at)
      at = next_slot(at, slot_count)
    }

    spec (old_clans, old_groups) = (clans, groups)
    if groups[at] == 0 { (clans[at], groups[at]) = (clan, u64(number) << 32) }
    groups[at] |= bit_of(name)
    proof adds_family(old_clans, old_groups, clans, groups, names, number, at)
  }

  Slots { clans, families: groups }
}

// Returns each key's position in `keys`, or `missing`.
pub simd fn BoxTable.find_each(self, wanted: [BoxKey; lanes]) -> [u32; lanes] {
  // It never answers with another box, and it finds every box that it has.
  claim every k, position in result {
    if position == missing {
      not @keys.boxes.has(wanted[k])
    } else {
      @keys.boxes.get(position) == wanted[k]
    }
  }

  simd512.enable()
  simd.enable_gathers()

  var positions = [missing; lanes]
  if @slots.clans.is_empty() or @families.is_empty() {
    for k, key in wanted { positions[k] = @search_list(key) }
    return positions
  }

  // No index is past the end. Each `min` only shows that, so that the loads can be gathered.
  (slot_count, last_slot, last_family) =
    (u32(@slots.clans.size), u32(@slots.clans.size - 1), u32(@families.size - 1))
  var homes = [u32(0); lanes], clans = [u64(0); lanes], groups = [u64(0); lanes]
  for k in 0..lanes { homes[k] = home_slot(wanted[k] >> clan_bits, slot_count) }
  for k in 0..lanes { clans[k] = @slots.clans[min(homes[k], last_slot)] }
  for k in 0..lanes { groups[k] = @slots.families[min(homes[k], last_slot)] }
  for k in 0..lanes { clans[k] ^= wanted[k] >> clan_bits }

  var displaced = masks.bitmask_x32(k => clans[k] > passed_over)
  for k in 0..lanes {
    groups[k] = if clans[k] & ~passed_over == 0 { groups[k] } else { 0 }
  }

  spec names = family_names(@keys.boxes)
  prove every k in 0..lanes {
    has_bit(displaced, k) or answers(names, names.size, groups[k], wanted[k] >> clan_bits)
  } by {
    reads_home(@slots.clans, @slots.families, names, wanted[k] >> clan_bits)
  }

  while displaced != 0 {
    invariant every i in 0..lanes {
      has_bit(displaced, i) or answers(names, names.size, groups[i], wanted[i] >> clan_bits)
    }

    k = displaced.trailing_zeros()
    proof links.clears_first_bit(displaced)
    displaced &= displaced - 1
    groups[k] = @families_of(wanted[k] >> clan_bits, homes[k])
  }

  var numbers = [u32(0); lanes], families = [u64(0); lanes]
  for k in 0..lanes {
    numbers[k] = position_in(groups[k], wanted[k] >> family_bits)
  }

  // Here a missing family reads the last one, which is then ignored.
  for k in 0..lanes { families[k] = @families[min(numbers[k], last_family)] }
  for k in 0..lanes {
    positions[k] = if numbers[k] == missing { missing } else { position_in(families[k], wanted[k]) }
  }

  prove every k in 0..lanes { is_answer(@keys.boxes, @keys.size, wanted[k], positions[k]) } by {
    finds_key(@keys.boxes, @families, groups[k], wanted[k])
  }

  positions
}

// Two tables of the same keys give the same answers, whatever the number and order of their slots.
pub proof fn order_changes_nothing(one: BoxTable, other: BoxTable, wanted: [BoxKey; lanes]) {
  require one.keys.boxes == other.keys.boxes
  claim if one.find_each(wanted) returns found and other.find_each(wanted) returns again {
    found == again
  }
}

inline fn BoxTable.families_of(self, clan: u64, home: u32) -> Group {
  spec names = family_names(@keys.boxes)
  proved require not @families.is_empty() and clan < passed_over
  proved require home == home_of(clan, @slots.clans.size)
  claim answers(names, names.size, result, clan)

  var at = Int(home)
  while @slots.clans[at] ^ clan > passed_over { at = next_slot(at, @slots.clans.size) }

  proof ends_search(@slots.clans, @slots.families, names, clan, at)
  if @slots.clans[at] & ~passed_over == clan { @slots.families[at] } else { 0 }
}

fn BoxTable.search_list(self, key: BoxKey) -> u32 {
  claim is_answer(@keys.boxes, @keys.size, key, result)

  var low = 0, high = @keys.size
  while low < high {
    middle = (low + high) / 2
    if @keys.get(middle) == key { return u32(middle) }
    if @keys.get(middle) < key { low = middle + 1 } else { high = middle }
  }

  missing
}

// These only look at a name's last 5 bits.
inline fn bit_of(name: u64) -> u64 { u64(1) << Int(name % 32) }

inline fn position_in(group: Group, name: u64) -> u32 {
  up_to_name = u32.wrap(group) <<% Int(~u32.wrap(name) & 31)
  position = u32.wrap(group >> 32) +% u32(up_to_name.count_ones()) -% 1
  if up_to_name >> 31 == 1 { position } else { missing }
}

// The factor is 2^64 over the golden ratio. The hash is scaled to the table, and not masked, so a
// table needn't be rounded up to a power of two.
inline fn home_slot(clan: u64, slot_count: u32) -> u32 {
  claim if slot_count > 0 { result < slot_count }

  u32((((clan *% 0x9e37_79b9_7f4a_7c15) >> 32) * u64(slot_count)) >> 32)
}

inline fn next_slot(at: Int, slot_count: Size) -> Int {
  if at + 1 == slot_count { 0 } else { at + 1 }
}
