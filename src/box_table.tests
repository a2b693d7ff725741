type Shift = Int where 0 <= it <= 53

test "it finds what a scan of the list finds" (numbers: List<u8>, shift: Shift) {
  keys = Set.of(numbers.map(number => u64(number) << shift)).keys()
  boxes = BoxTable.new(keys)
  for number in 0..256 {
    key = u64(number) << shift
    expect boxes.find(key) == keys.find(key)
  }
}

test "an empty table finds nothing" { expect BoxTable.new([]).find(each(0, 1, 2)) is none }

test "a search wraps around from the last slot to the first" {
  colliding = List.filled_by(200, i => u64(i)).filter(key => home_slot(key, 7) == 6)
  boxes = BoxTable.new(colliding[..3])
  expect boxes.slots == [2, 3, 0, 0, 0, 0, 1]
  expect boxes.find(colliding[2]) == 2
  expect boxes.find(colliding[3]) is none
}
