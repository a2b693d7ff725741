type Shift = Int where 0 <= it <= 53
type Spare = Int where 1 <= it <= 9

fn BoxTable.find(self, key: BoxKey) -> Int? {
  position = @find_each([key; lanes])[0]
  if position == missing { none } else { Int(position) }
}

// Checks the table's answer for each of these keys.
fn expect_found(boxes: BoxTable, wanted: [BoxKey], position_of: fn(BoxKey) -> Int?) {
  for few in wanted.chunks(lanes) {
    var row = [u64(0); lanes]
    row[..few.size].copy_from(few)
    for k, position in boxes.find_each(row) {
      expect Int(position) == (position_of(row[k]) else Int(missing))
    }
  }
}

// The number of slots decides their order, and which clans collide.
test "it finds what a scan of the list finds, in any order of slots" (
  numbers: List<u8>,
  shift: Shift,
  spare: Spare,
) {
  keys = Set.of(numbers.map(number => u64(number) << shift)).keys().sorted()
  wanted = List.filled_by(256, number => u64(number) << shift)
  expect_found(BoxTable.new(keys, spare), wanted, key => keys.find(key))
}

test "an empty table finds nothing" { expect BoxTable.new([]).find(each(0, 1, 2)) is none }

test "a search wraps around from the last slot to the first" {
  clans = List.filled_by(200, i => u64(i)).filter(clan => home_slot(clan, 7) == 6)
  colliding = clans.map(clan => clan << clan_bits)
  boxes = BoxTable.new(colliding[..3], 2)
  expect boxes.slots.families == [(1 << 32) | 1, (2 << 32) | 1, 0, 0, 0, 0, 1]
  expect boxes.find(colliding[2]) == 2
  expect boxes.find(colliding[3]) is none
}

test "neighbors share a slot, and a family that two jobs divide is still found" {
  keys = List.filled_by(keys_per_job + each(1, 100), i => u64(3 * i + 20))
  boxes = BoxTable.new(keys)
  expect 0 < boxes.slots.clans.size < keys.size / 30
  wanted = List.filled_by(3 * keys.size + 18, key => u64(key))
  expect_found(boxes, wanted, key => if key >= 20 and key % 3 == 2 {
    Int(key - 20) / 3
  } else {
    none
  })
}

test "however scattered the boxes are, the table keeps to its size and finds them" {
  gap: u64 = each(1, 20, 70, 140, 500, 5000)
  keys = List.filled_by(3000, i => u64(i + 1) * gap)
  boxes = BoxTable.new(keys)
  expect family_bytes * boxes.families.size + slot_bytes * boxes.slots.clans.size
    <= most_bytes(keys.size)
  expect boxes.slots.clans.is_empty() == (gap >= 500)
  expect_found(boxes, keys + keys.map(key => key + 1), key => {
    if key % gap == 0 and 1 <= key / gap <= 3000 { Int(key / gap) - 1 } else { none }
  })
}
