import ./key_list { KeyList }

type Shift = Int where 0 <= it <= 52
type Spare = Int where 1 <= it <= 9

const deepest: u64 = 1 << 60

// Checks the answer for each wanted box. Boxes are given without the bit that marks their depth.
fn expect_found(boxes: BoxTable, wanted: [u64], position_of: fn(u64) -> Int?) {
  for few in wanted.chunks(lanes) {
    var row = [deepest; lanes]
    for k, box in few { row[k] += box }
    for k, position in boxes.find_each(row) {
      expect Int(position) == (position_of(row[k] - deepest) else Int(missing))
    }
  }
}

fn list_of(boxes: [u64]) -> KeyList { KeyList.of(60, boxes.map(box => deepest + box)) }

// The number of slots decides their order, and which clans collide.
test "it finds what a scan of the list finds, in any order of slots" (
  numbers: List<u8>,
  shift: Shift,
  spare: Spare,
) {
  boxes = Set.of(numbers.map(number => u64(number) << shift)).keys().sorted()
  wanted = List.filled_by(256, number => u64(number) << shift)
  expect_found(BoxTable.new(list_of(boxes), spare), wanted, box => boxes.find(box))
}

test "an empty table finds nothing" {
  expect_found(BoxTable.new(list_of([])), [0, 1, 2], _ => none)
}

test "a search wraps around from the last slot to the first" {
  colliding = List
    .filled_by(200, i => u64(i) << clan_bits)
    .filter(box => home_slot((deepest + box) >> clan_bits, 7) == 6)
  list = list_of(colliding[..3])
  boxes = BoxTable.new(list, 2)
  expect boxes.slots.families == [(1 << 32) | 1, (2 << 32) | 1, 0, 0, 0, 0, 1]
  expect_found(boxes, colliding[..4], box => colliding[..3].find(box))
}

test "neighbors share a slot, and a family that two jobs divide is still found" {
  list = list_of(List.filled_by(keys_per_job + each(1, 100), i => u64(3 * i + 20)))
  boxes = BoxTable.new(list)
  expect 0 < boxes.slots.clans.size < list.size / 30
  expect_found(boxes, List.filled_by(3 * list.size + 18, box => u64(box)), box => {
    if box >= 20 and box % 3 == 2 { Int(box - 20) / 3 } else { none }
  })
}

test "however scattered the boxes are, the table keeps to its size and finds them" {
  gap: u64 = each(1, 20, 70, 140, 500, 5000)
  spaced = List.filled_by(3000, i => u64(i + 1) * gap)
  list = list_of(spaced)
  boxes = BoxTable.new(list)
  expect family_bytes * boxes.families.size + slot_bytes * boxes.slots.clans.size
    <= most_bytes(list.size)
  expect boxes.slots.clans.is_empty() == (gap >= 500)
  expect_found(boxes, spaced + spaced.map(box => box + 1), box => {
    if box % gap == 0 and 1 <= box / gap <= 3000 { Int(box / gap) - 1 } else { none }
  })
}
