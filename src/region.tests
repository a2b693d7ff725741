const region = Region { reach: 40_000.0, speed: 7.3 }

test "the first sample is the center of the box" {
  expect region.sample(keys.whole_region, 0, 0) == [0.0, 0.0, 0.0, 0.0]
  expect region.sample(0b1_1001, 4, 0) == [20_000.0, -20_000.0, -3.65, 3.65]
}

test "a sample is inside its box" (cell: keys.Cell, depth: Depth, number: sobol.Number) {
  key = keys.containing(cell, depth)
  point = region.sample(key, depth, number)
  expect region.locate(point, depth) == key
  for axis in 0..4 {
    low = keys.corner(key, depth)[axis]
    high = low + keys.width(depth, axis)
    expect region.value_at(axis, F64(low)) < point[axis] < region.value_at(axis, F64(high))
  }
}

test "samples spread evenly over a box" {
  var counts = [0; 16]
  for number in 0..1600 {
    key = region.locate(region.sample(keys.whole_region, 0, number), 4) else panic("outside")
    counts[Int(key) - 16] += 1
  }

  expect counts.all(count => 99 <= count <= 101)
}

test "the region has its lower edges, and not its upper ones" {
  expect region.locate([-40_000.0, -40_000.0, -7.3, -7.3], 4) == 0b1_0000
  expect region.locate([0.0, 0.0, 0.0, 0.0], 4) == 0b1_1111
  expect region.locate([40_000.0, 0.0, 0.0, 0.0], 4) is none
  expect region.locate([0.0, -40_000.1, 0.0, 0.0], 4) is none
  expect region.locate([0.0, 0.0, 0.0, each(7.3, -7.31, 1e300, F64.infinity(), F64.nan())], 4)
    is none
}

test "a batch has the samples and boxes that single points do" (
  cells: [keys.Cell; lanes],
  depth: Depth,
  numbers: [sobol.Number; lanes],
) {
  var boxes = [keys.no_box; lanes], narrow = [u32(0); lanes]
  for k in 0..lanes {
    (boxes[k], narrow[k]) = (keys.containing(cells[k], depth), u32(numbers[k]))
  }

  var batch = Batch {}
  region.sample_each(boxes, depth, narrow, edit batch)
  for k in 0..lanes {
    expect batch.get(k) == region.sample(boxes[k], depth, numbers[k])
  }

  expect region.locate_each(batch, depth) == boxes
}

test "a batch has the same edges as a single point" {
  axis = each(0..4)
  scale = each(-1.0, 1.0, -1.000001, 0.9999999999999999, 0.0, -1e-17, 1e300, F64.nan())
  var point = [1.0; 4], batch = Batch {}
  point[axis] = scale * region.extent(axis)
  batch.set(5, point)
  expect region.locate_each(batch, 60)[5] == (region.locate(point, 60) else keys.no_box)
}

// Returns the candidates for a forecast that's this many cells from the region's middle.
fn enclosed(cells: [F32; 4], error: F32, fate: u32) -> (BoxKey, BoxKey, u32) {
  // A cell is one unit of this flight, in position and in velocity.
  flight = Flight.new(gravity.Moon { gm: 0.0, radius: 1.0, turn_rate: 0.0 }, middle, 1.0, 1)
  var ends = Forecasts {}, found = Candidates {}
  (ends.x[7], ends.y[7], ends.vx[7], ends.vy[7]) = (cells[0], cells[1], cells[2], cells[3])
  (ends.position_error[7], ends.velocity_error[7], ends.fate[7]) = (error, error, fate)
  Region { reach: middle, speed: middle }.enclose(flight, ends, 60, edit found)
  (found.lowest[7], found.highest[7], found.verdict[7])
}

test "a forecast is certain only if it's clear, and all in one box" {
  axis = each(0..4)
  half = grid_side / 2
  (clear, key) = (forecast.surely_clear, keys.containing([half; 4], 60))
  var cells = [F32(0.5); 4], below: keys.Cell = [half; 4]
  expect enclosed(cells, 0.4, clear) == (key, key, certain)
  expect enclosed(cells, 0.4, forecast.unsure) == (key, key, possible)
  expect enclosed(cells, 0.4, forecast.surely_lost) == (keys.no_box, keys.no_box, certain)
  expect enclosed(cells, each(0.6, F32.infinity()), clear).2 == anywhere

  (cells[axis], below[axis]) = (0.3, half - 1)
  expect enclosed(cells, 0.4, clear) == (keys.containing(below, 60), key, possible)

  side: F32 = each(-1.0, 1.0)
  cells[axis] = side * 16_384.25
  expect enclosed(cells, 0.4, clear).2 == possible
  expect enclosed(cells, 0.1, clear) == (keys.no_box, keys.no_box, certain)
  expect enclosed(cells, F32.infinity(), forecast.unsure).2 == anywhere
}
