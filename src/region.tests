const region = Region { reach: 40_000.0, speed: 7.3 }

test "the first sample is the center of the box" {
  expect region.sample(keys.whole_region, 0, 0) == [0.0, 0.0, 0.0, 0.0]
  expect region.sample(0b1_1001, 4, 0) == [20_000.0, -20_000.0, -3.65, 3.65]
}

test "a sample is inside its box" (cell: keys.Cell, depth: Depth, number: sobol.Number) {
  key = keys.containing(cell, depth)
  point = region.sample(key, depth, number)
  expect region.locate(point, depth) == key
  for axis in 0..4 {
    low = keys.corner(key, depth)[axis]
    high = low + keys.width(depth, axis)
    expect region.value_at(axis, F64(low)) < point[axis] < region.value_at(axis, F64(high))
  }
}

test "samples spread evenly over a box" {
  var counts = [0; 16]
  for number in 0..1600 {
    key = region.locate(region.sample(keys.whole_region, 0, number), 4) else panic("outside")
    counts[Int(key) - 16] += 1
  }

  expect counts.all(count => 99 <= count <= 101)
}

test "the region has its lower edges, and not its upper ones" {
  expect region.locate([-40_000.0, -40_000.0, -7.3, -7.3], 4) == 0b1_0000
  expect region.locate([0.0, 0.0, 0.0, 0.0], 4) == 0b1_1111
  expect region.locate([40_000.0, 0.0, 0.0, 0.0], 4) is none
  expect region.locate([0.0, -40_000.1, 0.0, 0.0], 4) is none
  expect region.locate([0.0, 0.0, 0.0, each(7.3, -7.31, 1e300, F64.infinity(), F64.nan())], 4)
    is none
}
