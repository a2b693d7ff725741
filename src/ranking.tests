import random

fn row(key: BoxKey, stayed: Size, nearest: Distance) -> Row {
  Row { key, stayed, sample: 0, nearest, farthest: 1e6 }
}

fn best_of(rows: [Row], limit: Size, after: Row? = none) -> List<Row> {
  var shortlist = Shortlist.new(limit, after)
  for offered in rows { shortlist.offer(offered) }
  shortlist.into_rows()
}

test "a higher count comes first, then a greater nearest, and then a smaller key" {
  rows = [row(8, 9, 20_000.0), row(11, 10, 9999.0), row(10, 10, 10_000.0), row(9, 10, 9999.0)]
  expect best_of(rows, 5).map(best => best.key) == [10, 9, 11, 8]

  // A tie adds no row.
  expect best_of(rows, 2).map(best => best.key) == [10, 9]
  expect best_of([], 2).is_empty()
}

// There are so few counts and distances that most rows tie in both.
test "each shortlist goes on from the last, as sorting all the rows would" (count: u8, seed: u64) {
  var rng = random.new(seed)
  var rows = List.filled_by(count, i => row(u64(256 + i), 1 + rng.below(3), F64(1 + rng.below(4))))
  rng.shuffle(edit rows)
  limit = 1 + rng.below(count + 2)
  var last: Row? = none
  for expected in rows.sorted_by(one => (-one.stayed, -one.nearest, one.key)).chunks(limit) {
    expect best_of(rows, limit, last) == expected
    last = expected.last()
  }

  expect best_of(rows, limit, last).is_empty()
}
