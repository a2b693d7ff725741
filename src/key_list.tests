import random

type Shallower = Int where 0 <= it < keys.max_depth

fn expect_halves(depth: Depth, count: Size, seed: u64) {
  var rng = random.new(seed)
  boxes = List.filled_by(count, _ => u64((1 << depth) + rng.below(1 << depth)))
  list = KeyList.of(depth, boxes)
  expect list.list() == boxes

  var kept = List.filled(2 * count / row_length + 1, u32(0)), expected = List<BoxKey>()
  for number, key in boxes.flat_map(box => [2 * box, 2 * box + 1]) {
    if rng.below(3) > 0 {
      kept[number / row_length] |= u32(1) << (number % row_length)
      expected.push(key)
    }
  }

  halves = list.halves(kept)
  expect halves.depth == depth + 1 and halves.list() == expected
}

test "keys and their halves come back, at any depth" (depth: Shallower, count: u8, seed: u64) {
  expect_halves(depth, count, seed)
}

test "so they do when jobs share the work" {
  expect_halves(each(7, 32, 59), 16 * rows_per_job + 50, 1)
}
