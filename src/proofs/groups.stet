// What a group says about a sorted list of names. A family is a group of keys, and a slot has a
// group of families, so the same lemmas serve both.
part of box_table

// `position` is where the name is among the first `end`, or `missing` if it isn't there.
spec fn is_answer(names: [u64], end: Int, name: u64, position: u32) -> Bool {
  if position == missing {
    every p in 0..end { names.get(p) != name }
  } else {
    position < end and names.get(position) == name
  }
}

// The group gives the right answer for every name that starts with this prefix.
spec fn answers(names: [u64], end: Int, group: Group, prefix: u64) -> Bool {
  every name: u64 {
    if name >> family_bits == prefix { is_answer(names, end, name, position_of(group, name)) }
  }
}

spec fn position_of(group: Group, name: u64) -> u32 {
  opaque
  position_in(group, name)
}

spec fn has_members(group: Group) -> Bool { u32.wrap(group) != 0 }

// The names of the families that the first `end` keys belong to, in order.
spec fn names_below(boxes: [BoxKey], end: Int) -> [u64] {
  decreases end
  claim result.size <= max(end, 0)
  claim if 0 < end <= boxes.size {
    result.size > 0 and result[result.size - 1] == boxes[end - 1] >> family_bits
  }

  if not (0 < end <= boxes.size) { return [] }
  earlier = names_below(boxes, end - 1)
  if begins_family(boxes, end - 1) { earlier + [boxes[end - 1] >> family_bits] } else { earlier }
}

spec fn begins_family(boxes: [BoxKey], at: Int) -> Bool {
  at == 0 or (0 < at < boxes.size and boxes[at] >> family_bits != boxes[at - 1] >> family_bits)
}

spec fn family_names(boxes: [BoxKey]) -> [u64] { names_below(boxes, boxes.size) }

spec fn families_before_job(boxes: [BoxKey], job: Int) -> Int {
  names_below(boxes, min(job * keys_per_job, boxes.size)).size
}

spec fn is_family(boxes: [BoxKey], number: Int, family: Group) -> Bool {
  boxes.get(family >> 32) is some(first)
    and family_names(boxes).get(number) == first >> family_bits
    and answers(boxes, boxes.size, family, first >> family_bits)
}

spec fn are_families(boxes: [BoxKey], families: [Group]) -> Bool {
  families.size == family_names(boxes).size
    and every number, family in families { is_family(boxes, number, family) }
}

proof fn same_family(a: u64, b: u64) {
  claim ((a ^ b) >> family_bits == 0) == (a >> family_bits == b >> family_bits) by bits
}

proof fn names_grow(boxes: [BoxKey], early: Int, late: Int) {
  decreases late
  claim if early <= late <= boxes.size {
    names_below(boxes, early).is_prefix_of(names_below(boxes, late))
  }

  if 0 < late and early < late <= boxes.size { names_grow(boxes, early, late - 1) }
}

proof fn names_are_in_order(boxes: [BoxKey], end: Int) {
  require are_in_order(boxes), 0 <= end <= boxes.size
  decreases end
  claim are_in_order(names_below(boxes, end))

  if end > 0 { names_are_in_order(boxes, end - 1) }
}

// A new member that's above the others goes after them, and doesn't move them.
proof fn counts_new_member(group: Group, name: u64, other: u64) {
  require u32.wrap(group) >> (name % 32) == 0

  spec grown = group | bit_of(name)
  claim if other % 32 != name % 32 { position_in(grown, other) == position_in(group, other) }
  claim if other % 32 == name % 32 {
    position_in(grown, other) == u32.wrap(group >> 32) +% u32(u32.wrap(group).count_ones())
  }

  (before, after) = (up_to(group, other), up_to(group | bit_of(name), other))
  prove (group | bit_of(name)) >> 32 == group >> 32 by bits
  prove if other % 32 < name % 32 { before == after } by bits
  prove if other % 32 > name % 32 { before >> 31 == 0 and after >> 31 == 0 } by bits
  prove if other % 32 == name % 32 {
    after >> 31 == 1 and after.count_ones() == u32.wrap(group).count_ones() + 1
  } by bits
}

spec fn up_to(group: Group, name: u64) -> u32 { u32.wrap(group) <<% Int(~u32.wrap(name) & 31) }

spec fn last_member(group: Group) -> u64 { u64(max(u32.wrap(group).bit_width() - 1, 0)) }

proof fn finds_last_member(group: Group, name: u64) {
  require has_members(group), name % 32 == last_member(group)
  claim position_in(group, name) == u32.wrap(group >> 32) +% u32(u32.wrap(group).count_ones()) -% 1

  prove up_to(group, name) >> 31 == 1
    and up_to(group, name).count_ones() == u32.wrap(group).count_ones() by bits
}

// The group's members are the names just before number `end`.
spec fn runs_to(group: Group, end: Int) -> Bool {
  (group >> 32) + u32.wrap(group).count_ones() == end
}

// The next name can join its group by setting a bit.
proof fn adds_member(names: [u64], end: Int, group: Group) {
  require are_in_order(names), 0 <= end < names.size < missing
  require answers(names, end, group, names[end] >> family_bits), runs_to(group, end)

  spec grown = group | bit_of(names[end])
  claim answers(names, end + 1, grown, names[end] >> family_bits)
  claim has_members(grown) and grown >> 32 == group >> 32 and runs_to(grown, end + 1)

  name = names[end]
  if has_members(group) {
    last = u64((name >> family_bits) * 32 + last_member(group))
    finds_last_member(group, last)
    prove is_answer(names, end, last, position_of(group, last))
    prove last < name
  }

  sets_bit(group, name)
  prove every other: u64 {
    if other >> family_bits == name >> family_bits {
      is_answer(names, end + 1, other, position_of(group | bit_of(name), other))
    }
  } by {
    counts_new_member(group, name, other)
    prove is_answer(names, end, other, position_of(group, other))
  }
}

proof fn sets_bit(group: Group, name: u64) {
  require u32.wrap(group) >> (name % 32) == 0

  spec grown = group | bit_of(name)
  claim has_members(grown) and grown >> 32 == group >> 32 by bits
  claim u32.wrap(grown).count_ones() == u32.wrap(group).count_ones() + 1 by bits
}

proof fn starts_family(boxes: [BoxKey], first: Int) {
  require are_in_order(boxes), 0 <= first < boxes.size < missing, begins_family(boxes, first)

  spec group = u64(first << 32)
  claim answers(boxes, first, group, boxes[first] >> family_bits) and runs_to(group, first)
}

proof fn ends_family(boxes: [BoxKey], first: Int, end: Int, family: Group) {
  require are_in_order(boxes), 0 <= first < end <= boxes.size, family >> 32 == first
  require boxes[end - 1] >> family_bits == boxes[first] >> family_bits
  require end == boxes.size or begins_family(boxes, end)
  require answers(boxes, end, family, boxes[first] >> family_bits)
  claim is_family(boxes, names_below(boxes, end).size - 1, family)

  names_grow(boxes, end, boxes.size)
}

// A clan's group leads to a family, and that leads to a key.
proof fn finds_key(boxes: [BoxKey], families: [Group], clan: Group, key: BoxKey) {
  require are_families(boxes, families)
  require answers(family_names(boxes), families.size, clan, key >> clan_bits)

  spec number = position_in(clan, key >> family_bits)
  claim number == missing or number < families.size
  claim is_answer(
    boxes,
    boxes.size,
    key,
    if number == missing { missing } else { position_in(families[number], key) },
  )

  found = position_of(clan, key >> family_bits)
  if found == missing {
    prove every p in 0..boxes.size { boxes[p] != key } by { names_grow(boxes, p + 1, boxes.size) }
  } else {
    prove is_family(boxes, found, families[found])
  }
}
