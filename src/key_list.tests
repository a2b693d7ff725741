import random

type Shallower = Int where 0 <= it < keys.max_depth

fn expect_halves(depth: Depth, count: Size, seed: u64) {
  var rng = random.new(seed)

  // The gaps are of one size for a while, so that blocks get every scale.
  var boxes = List<BoxKey>(), next = 1 << depth, gap = 1
  while boxes.size < count and next < 2 << depth {
    boxes.push(u64(next))
    if rng.below(100) == 0 { gap = 1 << rng.below(max(depth - count.bit_width(), 1)) }
    next += 1 + rng.below(gap)
  }

  list = KeyList.of(depth, boxes)
  expect List.filled_by(list.size, position => list.get(position)) == boxes
  end = rng.below(boxes.size + 1)
  start = rng.below(end + 1)
  expect list.between(start, end) == boxes[start..end]

  var kept = List.filled(2 * boxes.size / row_length + 1, u32(0)), expected = List<BoxKey>()
  for number, key in boxes.flat_map(box => [2 * box, 2 * box + 1]) {
    if rng.below(3) > 0 {
      kept[number / row_length] |= u32(1) << (number % row_length)
      expected.push(key)
    }
  }

  halves = list.halves(kept)
  if not boxes.is_empty() {
    var numbers = [u32(0); lanes]
    for edit number in numbers { number = u32(rng.below(2 * boxes.size)) }
    for k, key in list.half_each(numbers) {
      expect key == 2 * boxes[numbers[k] / 2] + numbers[k] % 2
    }
  }

  expect halves.depth == depth + 1 and halves.list() == expected
}

test "keys and their halves come back, at any depth" (depth: Shallower, count: u8, seed: u64) {
  expect_halves(depth, count, seed)
}

test "so they do when jobs share the work" {
  expect_halves(each(17, 32, 59), blocks_per_job * block_size + 50, 1)
}

test "a distance that just fills its bits, or just doesn't, comes back" {
  boxes = [1 << 60, (u64(1) << 60) + (u64(1) << each(8, 16, 32, 59)) - each(u64(0), 1)]
  expect KeyList.of(60, boxes).list() == boxes
}
