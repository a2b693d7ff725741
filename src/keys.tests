test "the axes are halved in turn" {
  middle = grid_side / 2
  expect corner(whole_region, 0) == [0, 0, 0, 0]
  expect corner(0b1_1, 1) == [middle, 0, 0, 0]
  expect corner(0b1_01, 2) == [0, middle, 0, 0]
  expect corner(0b1_0011_1, 5) == [middle / 2, 0, middle, middle]
  expect width(5, 0) == middle / 2 and width(5, 1) == middle
}

test "the deepest boxes are single cells" {
  last = grid_side - 1
  expect containing([last, last, last, last], max_depth) == (1 << 61) - 1
  expect corner((1 << 61) - 1, max_depth) == [last, last, last, last]
  expect width(max_depth, each(0..4)) == 1
}

test "a key is what halving the region step by step gives" (cell: Cell, depth: Depth) {
  var key: u64 = 1, lows = [0; 4], widths = [32_768; 4]
  for step in 0..depth {
    axis = step % 4
    widths[axis] /= 2
    key *= 2
    if cell[axis] >= lows[axis] + widths[axis] {
      lows[axis] += widths[axis]
      key += 1
    }
  }

  expect containing(cell, depth) == key
  for axis in 0..4 {
    expect corner(key, depth)[axis] == lows[axis] and width(depth, axis) == widths[axis]
  }
}
