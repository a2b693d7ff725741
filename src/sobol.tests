test "the first points are the published ones" {
  expect point(0) == [0.5, 0.5, 0.5, 0.5]
  expect point(1) == [0.25, 0.75, 0.75, 0.75]
  expect point(2) == [0.75, 0.25, 0.25, 0.25]
  expect point(3) == [0.125, 0.625, 0.375, 0.125]
  expect point(7) == [0.0625, 0.9375, 0.5625, 0.3125]
}

test "no point is on an edge" (number: Number) {
  expect point(number).all(fraction => 0.0 < fraction < 1.0)
}
