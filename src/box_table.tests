type Shift = Int where 0 <= it <= 53

test "it finds what a scan of the list finds" (numbers: List<u8>, shift: Shift, is_sorted: Bool) {
  var keys = Set.of(numbers.map(number => u64(number) << shift)).keys()
  if is_sorted { keys.sort() }
  boxes = BoxTable.new(keys)
  for number in 0..256 {
    key = u64(number) << shift
    expect boxes.find(key) == keys.find(key)
    expect boxes.may_have(key) or not keys.has(key)
  }
}

test "an empty table finds nothing" { expect BoxTable.new([]).find(each(0, 1, 2)) is none }

test "a search wraps around from the last slot to the first" {
  colliding = List.filled_by(200, i => u64(i) << family_bits).filter(key => home_slot(key, 4) == 3)
  boxes = BoxTable.new(colliding[..3])
  expect boxes.slots == [passed_over | (1 << 32) | 1, (2 << 32) | 1, empty, passed_over | 1]
  expect boxes.find(colliding[2]) == 2
  expect boxes.find(colliding[3]) is none
}

test "neighbors share a slot, and a family that two jobs divide is still found" {
  keys = List.filled_by(keys_per_job + 100, i => u64(3 * i + 20))
  boxes = BoxTable.new(keys)
  expect boxes.slots.size < keys.size / 3
  for key in 0..3 * keys.size + 18 {
    position: Int? = if key >= 20 and key % 3 == 2 { (key - 20) / 3 } else { none }
    expect boxes.find(u64(key)) == position
  }
}
