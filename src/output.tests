import random
import ./gravity { Batch, Extremes, Flight, Moon, State }
import ./key_list { KeyList }
import ./landing { Model }

// There's no gravity, and the flight is so short that each box's center stays in it.
const still = Model {
  region: Region { reach: 1024.0, speed: 2.0 },
  flight: Flight.new(Moon { gm: 0.0, radius: 1.0, turn_rate: 0.0 }, 1024.0, 0.001, 1),
}

fn text_of(level: Level, format: Format, region: Region = still.region) -> Text {
  var bytes = List<u8>()
  survivors = level.parents.halves(level.links.kept)
  match format {
    :boxes => write_boxes(survivors, region, piece => bytes.extend(piece))
    :paths => write_paths(level, region, piece => bytes.extend(piece))
    :keys => write_keys(survivors, piece => bytes.extend(piece))
  }

  bytes.utf8_lossy()
}

test "each format" {
  level = Level.new(still, KeyList.of(4, [0b1_1001]), 1)
  expect text_of(level, :keys) == "5,50\n5,51\n"
  expect text_of(level, :boxes) == "5,50,0,512,-1024,0,-2,0,0,2\n5,51,512,1024,-1024,0,-2,0,0,2\n"
  expect text_of(level, :paths) == "5,50,256,-512,-1,1,50\n5,51,768,-512,-1,1,51\n"
}

test "a level of many pieces has each row once, in order" {
  count = 2 * pieces_at_once * boxes_per_piece + 100
  parents = List.filled_by(count / 2, i => u64((1 << 15) + i))
  expect text_of(Level.new(still, KeyList.of(15, parents), 1), :keys)
    == List.filled_by(count, i => "16,{(1 << 16) + i}\n").join("")
}

// The plain version formats each number of each row by itself.
fn plain_text(level: Level, format: Format, region: Region) -> Text {
  var text = ""
  depth = level.depth()
  for half in 0..level.half_count() {
    survivor = level.survivor(half) else continue
    text.add("{depth},{survivor.key}")
    match format {
      :boxes => for axis, cell in keys.corner(survivor.key, depth) {
        text.add(
          ",{region.value_at(axis, F64(cell))},{region.value_at(axis, F64(cell + keys.width(depth, axis)))}"
        )
      }
      :paths => {
        [x, y, vx, vy] = region.sample(survivor.key, depth, survivor.sample)
        text.add(",{x},{y},{vx},{vy},{survivor.next}")
      }
      :keys => {}
    }

    text.push('\n')
  }

  text
}

type SomeDepth = Int where 1 <= it <= 60

// The region is printed at any scale that the options allow. At the first depths there are enough
// rows to share their fields.
test "the rows are the plain version's" (depth: SomeDepth, count: u8, seed: u64) {
  var rng = random.new(seed)
  boxes = List.filled_by(count, _ => u64((1 << (depth - 1)) + rng.below(1 << (depth - 1))))
  level = Level.new(still, KeyList.of(depth - 1, Set.of(boxes).keys().sorted()), 1)
  region = Region { reach: 10.0.pow(36.0 * rng.float() - 12.0), speed: 1e-5 * rng.float() + 1e-12 }
  for format in Format.all {
    expect text_of(level, format, region) == plain_text(level, format, region)
  }
}

test "so they are for paths from early and late samples" {
  // These flights are so short, and the region so small, that only the boxes' corners miss the
  // moon.
  tight = Model {
    region: Region { reach: 1.0, speed: 2.0 },
    flight: Flight.new(Moon { gm: 0.0, radius: 1.0, turn_rate: 0.0 }, 1.0, 0.001, 1),
  }

  level = Level.new(tight, KeyList.of(9, List.filled_by(512, i => u64(512 + i))), 40)
  samples = List.filled_by(1024, half => level.survivor(half)?.sample else 0)
  expect samples.has(1) and samples.any(sample => sample >= 16)
  expect text_of(level, :paths, tight.region) == plain_text(level, :paths, tight.region)
}

test "numbers of every length" {
  number = u64(10).pow(each(0..19)) * each(u64(1), 2) - each(u64(0), 1)
  if number == 0 { return }
  var text = [u8(0); 32]
  end = put_number(edit text, 0, number)
  expect text[..end] == "{number}".bytes
}

test "a stay's rows and totals leave out the boxes where nothing stays" {
  // Only the last box's center is still in the region after 600 s.
  flight = Flight.new(Moon { gm: 0.0, radius: 1.0, turn_rate: 0.0 }, 1024.0, 300.0, 1)
  stay = Stay { model: Model { ..still, flight }, samples: 1, flights: 2 }
  var bytes = List<u8>()
  totals = write_stays(KeyList.of(5, [0b10_0000, 0b11_1001]), stay, piece => bytes.extend(piece))
  expect bytes.utf8_lossy() == "5,57,768,512,-1,-1,1,1,189.7,923\n"
  expect totals == Totals { tried: 2, stayed: 1, boxes: 1, rows: 1 }
}

// Flies one start by itself. Returns how near it comes, in meters, or none if it's lost.
fn nearest_approach(start: State, flight: Flight, flights: Int) -> F64? {
  var batch = Batch {}, extremes = Extremes {}
  batch.set(0, start)
  for _ in 0..flights {
    if flight.advance_measuring(edit batch, edit extremes) & 1 == 1 { return none }
  }

  min(start[0].hypot(start[1]), extremes.nearest[0].sqrt() * flight.length_unit)
}

type Few = Int where 1 <= it <= 3

// These steps are so long that many a path only stays because of their error.
test "a printed start stays with both counts of steps, and no safer sample of its box does" (
  steps: Few,
  flights: Few,
  seed: u64,
) {
  var rng = random.new(seed)
  moon = Moon { gm: 96_200.0, radius: 6200.0, turn_rate: 1e-4 * rng.float() }
  region = Region { reach: 8000.0 + 8000.0 * rng.float(), speed: 4.0 }
  seconds = 1200.0 * F64(steps) * (1.0 + rng.float())
  own = Flight.new(moon, region.reach, seconds, steps)
  finer = Flight.new(moon, region.reach, seconds, 4 * steps)
  (depth, samples) = (1 + rng.below(16), 1 + rng.below(40))
  boxes = Set.of(List.filled_by(12, _ => u64((1 << depth) + rng.below(1 << depth)))).keys().sorted()

  var expected = List<Text>()
  for key in boxes {
    var stayed = 0, safest: (State, F64)? = none
    for sample in 0..samples {
      start = region.sample(key, depth, sample)
      nearest = nearest_approach(start, own, flights) else continue
      stayed += 1
      if safest is some((_, best)) and nearest <= best { continue }
      if nearest_approach(start, finer, flights) is not none { safest = (start, nearest) }
    }

    ([x, y, vx, vy], nearest) = safest else continue
    expected.push("{depth},{key},{x},{y},{vx},{vy},{stayed},{samples},{to_four_digits(nearest)}")
  }

  var bytes = List<u8>()
  stay = Stay { model: Model { region, flight: own }, samples, flights }
  _ = write_stays(KeyList.of(depth, boxes), stay, piece => bytes.extend(piece))
  expect bytes.utf8_lossy().lines().map(row => "{row.cut_last(',').0}") == expected
}

// The plain version sorts all of the printed rows, by their text alone.
fn plain_best(text: Str, count: Int) -> List<Text> {
  ranked = text.lines().map(line => "{line}").sorted_by(line => {
    fields = line.split(',').list()
    (some(key), some(stayed), some(nearest)) = (
      fields[1].to_int(),
      fields[6].to_int(),
      fields[8].to_float(),
    ) else panic("a row isn't made of numbers")
    (-stayed, -nearest, key)
  })

  copy ranked.first_items(count)
}

// Half of the boxes are neighbors, whose distances may only differ after four digits. The others
// are anywhere, so some lose a few of their samples, and some lose them all.
test "the best rows are the first of them all, however few there's room for" (
  depth: SomeDepth,
  seed: u64,
) {
  var rng = random.new(seed)
  center = rng.below(1 << depth)
  boxes = List.filled_by(rng.below(24), i => {
    u64((1 << depth) + if i % 2 == 0 { rng.below(1 << depth) } else { (center + i) % (1 << depth) })
  })

  survivors = KeyList.of(depth, Set.of(boxes).keys().sorted())
  flight = Flight.new(Moon { gm: 0.0, radius: 1.0, turn_rate: 0.0 }, 1024.0, 300.0, 1)
  stay = Stay { model: Model { ..still, flight }, samples: 1 + rng.below(5), flights: 1 }
  (count, room) = (1 + rng.below(boxes.size + 1), 1 + rng.below(boxes.size + 1))
  var all = List<u8>(), best = List<u8>()
  totals = write_stays(survivors, stay, piece => all.extend(piece))
  expect write_best_stays(survivors, stay, count, room, piece => best.extend(piece)) == totals
  expect best.utf8_lossy() == plain_best(all.utf8_lossy(), count).map(row => "{row}\n").join("")
}

test "the best rows leave out the boxes that finer steps leave no start in" {
  flight = Flight.new(Moon { gm: 96_200.0, radius: 6200.0, turn_rate: 0.0 }, 8000.0, 3600.0, 2)
  model = Model { region: Region { reach: 8000.0, speed: 4.0 }, flight }
  stay = Stay { model, samples: 4096, flights: 5 }
  survivors = KeyList.of(4, List.filled_by(16, i => u64(16 + i)))
  (count, room) = each((7, 7), (8, 7), (9, 2))
  var all = List<u8>(), best = List<u8>()
  totals = write_stays(survivors, stay, piece => all.extend(piece))
  expect totals == Totals { tried: 65_536, stayed: 54, boxes: 9, rows: 7 }
  expect write_best_stays(survivors, stay, count, room, piece => best.extend(piece)) == totals
  expect best.utf8_lossy() == plain_best(all.utf8_lossy(), count).map(row => "{row}\n").join("")
}

test "the stay is only flown again for rows that there's no room for" {
  // These boxes are far from both the moon and the region's edge, so each has a row.
  survivors = KeyList.of(60, List.filled_by(6, i => u64((0b1_0000_1111 << 52) + i)))
  stay = Stay { model: still, samples: 1, flights: 1 }
  (count, room, expected) =
    each((3, 3, "3"), (4, 3, "31"), (Int.max_value(), 2, "222"), (Int.max_value(), 1 << 40, "6"))

  // Each time that it's flown, its rows are written as one piece.
  var sizes = ""
  _ = write_best_stays(survivors, stay, count, room, piece => {
    sizes.add_int(piece.count(byte => byte == '\n'))
  })

  expect sizes == expected
}

test "distances are rounded to the nearest four digits, at any scale" {
  (distance, text) = each(
    (23_644.9, "23640"),
    (87.005_1, "87.01"),
    (291.96, "292"),
    (7.0, "7"),
    (9999.4, "9999"),
    (9999.6, "10000"),
    (10_004.999_999_999_998, "10000"),
    (16_865.0, "16870"),
    (1.234_51e-12, "{1.235e-12}"),
    (1.414_213_562_373_095e24, "{1.414e24}"),
  )

  expect "{to_four_digits(distance)}" == text
}
