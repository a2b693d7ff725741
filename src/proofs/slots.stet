// Why a search of the slots ends at its clan's, or at none if the clan isn't there.
part of box_table

spec fn clan_in(slot: u64) -> u64 { slot & ~passed_over }

// A search for the clan goes on past this slot.
spec fn is_passed(slot: u64, clan: u64) -> Bool { slot >= passed_over and clan_in(slot) != clan }

spec fn home_of(clan: u64, slot_count: Int) -> Int {
  opaque

  claim 0 <= result < max(slot_count, 1)

  if 0 < slot_count <= u32.max_value() { home_slot(clan, u32(slot_count)) } else { 0 }
}

// Going round from `home`, slot `at` comes before slot `end`.
spec fn is_on_way(home: Int, at: Int, end: Int) -> Bool {
  if home <= end { home <= at < end } else { at >= home or at < end }
}

// A search for the clan gets as far as this slot.
spec fn leads_to(clans: [u64], clan: u64, end: Int) -> Bool {
  every at, slot in clans {
    if is_on_way(home_of(clan, clans.size), at, end) { is_passed(slot, clan) }
  }
}

// The slots have the first `count` families, and no others.
spec fn holds(clans: [u64], groups: [Group], names: [u64], count: Int) -> Bool {
  clans.size == groups.size
    and 0 <= count <= names.size
    and (every at, group in groups {
      if group == 0 {
        clans[at] == 0
      } else {
        is_clan(names, count, group, clan_in(clans[at])) and leads_to(clans, clan_in(clans[at]), at)
      }
    })
    and every number in 0..count { has_clan(clans, groups, names[number] >> family_bits) }
}

spec fn holds_all(clans: [u64], groups: [Group], names: [u64]) -> Bool {
  holds(clans, groups, names, names.size)
}

spec fn has_clan(clans: [u64], groups: [Group], clan: u64) -> Bool {
  any at in 0..min(clans.size, groups.size) { groups[at] != 0 and clan_in(clans[at]) == clan }
}

// The group is right for the first `count` names, and is ready for the next if that's in its clan.
spec fn is_clan(names: [u64], count: Int, group: Group, clan: u64) -> Bool {
  opaque
  0 < count <= names.size
    and answers(names, count, group, clan)
    and clan <= names[count - 1] >> family_bits
    and (clan < names[count - 1] >> family_bits or runs_to(group, count))
}

proof fn passes_over(
  before: [u64],
  clans: [u64],
  groups: [Group],
  names: [u64],
  count: Int,
  clan: u64,
  at: Int,
) {
  require holds(before, groups, names, count), 0 <= at < before.size, leads_to(before, clan, at)
  require groups[at] != 0, clan_in(before[at]) != clan
  require clans == before.with_item_at(at, before[at] | passed_over)
  claim holds(clans, groups, names, count)
  claim leads_to(clans, clan, if at + 1 == clans.size { 0 } else { at + 1 })

  prove clan_in(before[at] | passed_over) == clan_in(before[at])
    and before[at] | passed_over >= passed_over by bits
}

// Where a search stops is the only slot that its clan can have.
proof fn has_one_slot(clans: [u64], groups: [Group], names: [u64], count: Int, clan: u64, at: Int) {
  require holds(clans, groups, names, count), 0 <= at < clans.size
  require leads_to(clans, clan, at), not is_passed(clans[at], clan)
  claim every other, group in groups {
    if group != 0 and clan_in(clans[other]) == clan { other == at }
  }

  claim if groups[at] == 0 or clan_in(clans[at]) != clan {
    every number in 0..count { names[number] >> family_bits != clan }
  }
}

proof fn stays_right(names: [u64], count: Int, group: Group, clan: u64) {
  require are_in_order(names), count < names.size, is_clan(names, count, group, clan)
  require clan != names[count] >> family_bits
  claim is_clan(names, count + 1, group, clan)
}

proof fn adds_family(
  old_clans: [u64],
  old_groups: [Group],
  clans: [u64],
  groups: [Group],
  names: [u64],
  count: Int,
  at: Int,
) {
  require are_in_order(names), 0 <= count < names.size < missing, 0 <= at < old_clans.size

  spec clan = names[count] >> family_bits

  require holds(old_clans, old_groups, names, count), leads_to(old_clans, clan, at)
  require old_groups[at] == 0 or clan_in(old_clans[at]) == clan

  spec group = if old_groups[at] == 0 { u64(count << 32) } else { old_groups[at] }

  require clans
    == old_clans.with_item_at(at, if old_groups[at] == 0 { clan } else { old_clans[at] })
  require groups == old_groups.with_item_at(at, group | bit_of(names[count]))

  claim holds(clans, groups, names, count + 1)

  has_one_slot(old_clans, old_groups, names, count, clan, at)

  adds_member(names, count, group)
  prove every i in 0..groups.size {
    if i != at and groups[i] != 0 { is_clan(names, count + 1, groups[i], clan_in(clans[i])) }
  } by {
    stays_right(names, count, groups[i], clan_in(clans[i]))
  }
}

proof fn tests_slot(slot: u64, clan: u64) {
  about is_passed(slot, clan)

  require clan < passed_over

  claim (slot ^ clan > passed_over) == is_passed(slot, clan) by bits
  claim ((slot ^ clan) & ~passed_over == 0) == (clan_in(slot) == clan) by bits
}

proof fn ends_search(clans: [u64], groups: [Group], names: [u64], clan: u64, at: Int) {
  require holds_all(clans, groups, names), 0 <= at < clans.size
  require leads_to(clans, clan, at), not is_passed(clans[at], clan)
  claim answers(names, names.size, if clan_in(clans[at]) == clan { groups[at] } else { 0 }, clan)
}

// Most searches stop at the first slot that they read.
proof fn reads_home(clans: [u64], groups: [Group], names: [u64], clan: u64) {
  require holds_all(clans, groups, names), clans.size > 0, clan < passed_over

  spec home = home_of(clan, clans.size)
  spec differing = clans[home] ^ clan
  claim differing > passed_over
    or answers(
      names,
      names.size,
      if differing & ~passed_over == 0 { groups[home] } else { 0 },
      clan,
    )

  tests_slot(clans[home], clan)
  if not is_passed(clans[home], clan) { ends_search(clans, groups, names, clan, home) }
}
