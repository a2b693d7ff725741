test "the default count doubles after depth 20, and then every eight depths" {
  depth = each(1..=60)
  expect Steps.growing(19).at(depth) == 19 << [20, 28, 36, 44, 52].count(last => depth > last)
}

test "a count that's given is the same at every depth" (count: Count, depth: Depth) {
  expect Steps.fixed(count).at(depth) == count
}
