import math { tau }
import random
import ./gravity { Moon }
import ./region { Region }

const deimos = Moon { gm: 96_200.0, radius: 6200.0, turn_rate: tau / 109_075.0 }

fn Stay.tallies(self, survivors: KeyList) -> List<Tally> {
  var found = List<Tally>()
  @tally(survivors, some_tallies => found.extend(some_tallies))
  found
}

fn Tally.start(self) -> Start { @safest else panic("the box has no start") }

// The plain version flies one sample at a time.
fn Stay.plain_start(self, key: BoxKey, depth: Depth, sample: Int) -> Start? {
  start = @model.region.sample(key, depth, sample)
  var batch = Batch {}, extremes = Extremes {}
  batch.set(0, start)
  for _ in 0..@flights {
    if @model.flight.advance_measuring(edit batch, edit extremes) & 1 == 1 { return none }
  }

  distances = [
    start[0].hypot(start[1]),
    extremes.nearest[0].sqrt() * @model.flight.length_unit,
    extremes.farthest[0].sqrt() * @model.flight.length_unit,
  ].sorted()
  Start { sample, nearest: distances[0], farthest: distances[2] }
}

// This is only for a `rough_stay`.
fn Stay.plain_tallies(self, survivors: KeyList) -> List<Tally> {
  finer = rough_stay(@samples, @flights, steps: 4 * @model.flight.steps)
  survivors.list().filter_map(key => {
    starts = List
      .filled_by(@samples, sample => sample)
      .filter_map(sample => @plain_start(key, survivors.depth, sample))
    if starts.is_empty() { return none }
    safest = starts
      .filter(start => finer.plain_start(key, survivors.depth, start.sample) is not none)
      .sorted_by(start => (-start.nearest, start.sample))
      .first()
    Tally { key, stayed: starts.size, safest }
  })
}

fn rough_stay(samples: Size, flights: Flights, steps: Int = 2) -> Stay {
  region = Region { reach: 30_000.0, speed: 4.0 }
  Stay {
    model: Model { region, flight: Flight.new(deimos, 30_000.0, 2500.0, steps) },
    samples,
    flights,
  }
}

fn drawn_boxes(edit rng: random.Rng, depth: Depth, count: Size) -> KeyList {
  boxes = List.filled_by(count, _ => u64((1 << depth) + rng.below(1 << depth)))
  KeyList.of(depth, Set.of(boxes).keys().sorted())
}

type SomeDepth = Int where 1 <= it <= 60
type Few = Int where 1 <= it <= 6

test "the tallies are the plain version's, and a longer stay raises none" (
  depth: SomeDepth,
  flights: Few,
  seed: u64,
) {
  var rng = random.new(seed)
  survivors = drawn_boxes(edit rng, depth, rng.below(8))
  stay = rough_stay(1 + rng.below(20), flights)
  tallies = stay.tallies(survivors)
  expect tallies == stay.plain_tallies(survivors)
  for longer in Stay { ..stay, flights: flights + 1 }.tallies(survivors) {
    expect tallies.any(shorter => shorter.key == longer.key and shorter.stayed >= longer.stayed)
  }
}

test "so they are when boxes are split between jobs, or jobs between reports" {
  (box_count, samples) = each((3, samples_per_job + 7), (jobs_at_once * boxes_per_job + 50, 1))
  var rng = random.new(1)
  (survivors, stay) = (drawn_boxes(edit rng, 30, box_count), rough_stay(samples, 2))
  tallies = stay.tallies(survivors)
  expect tallies.size > box_count / 4 and tallies == stay.plain_tallies(survivors)
}

test "a box's start may come from any of its jobs, whatever finer steps leave of the others" {
  (safe, safer) = (
    Start { sample: 0, nearest: 7.0, farthest: 9.0 },
    Start { sample: 1, nearest: 8.0, farthest: 9.0 },
  )
  found: [Start?; 3] = [each(none, safe, safer), each(none, safe, safer), each(none, safe, safer)]
  var tallies = List<Tally>()
  for safest in found { add(edit tallies, Tally { key: 5, stayed: 2, safest }) }

  safest = found.filter_map(start => start).max_by(start => start.nearest)
  expect tallies == [Tally { key: 5, stayed: 6, safest }]
}

// There's no gravity, and nothing moves far enough to change its place.
fn still_stay(samples: Size) -> Stay {
  flight = Flight.new(Moon { gm: 0.0, radius: 1.0, turn_rate: 0.0 }, 1024.0, 1e-9, 1)
  Stay {
    model: Model { region: Region { reach: 1024.0, speed: 1e-12 }, flight },
    samples,
    flights: 1,
  }
}

test "a box that's split between reports has one tally, with all of its samples" {
  stay = still_stay(jobs_at_once * samples_per_job * 3 / 4)
  boxes: List<BoxKey> = [256, 257, 511]
  tallies = stay.tallies(KeyList.of(8, boxes))
  expect tallies.map(tally => (tally.key, tally.stayed)) == boxes.map(key => (key, stay.samples))
  for tally in tallies {
    distances = List.filled_by(stay.samples, sample => {
      [x, y, _, _] = stay.model.region.sample(tally.key, 8, sample)
      x.hypot(y)
    })

    expect distances.max() is some(most) and tally.start().nearest.is_near(most, 1e-9)
  }
}

// In these boxes, sample 2 has sample 1's x and y the other way round, and all three samples head
// away from the moon.
test "a tie goes to the earlier sample" (seed: u64) {
  var rng = random.new(seed)
  (radius, reach) = (1.0 + rng.float(), 1000.0 * (1.0 + rng.float()))
  flight = Flight.new(Moon { gm: 0.0, radius, turn_rate: 0.0 }, reach, 1.0, 1)
  stay = Stay {
    model: Model { region: Region { reach, speed: 1.0 }, flight },
    samples: 3,
    flights: 2,
  }

  tallies = stay.tallies(KeyList.of(4, [0b1_0000, 0b1_1111]))
  expect tallies.map(tally => (tally.stayed, tally.start().sample)) == [(3, 1), (3, 1)]
}

test "a path is lost in whichever flight it leaves or hits the moon" {
  // The centers of these boxes are at x = y = 512, and move along the diagonal by 100 in a flight.
  flight = Flight.new(Moon { gm: 0.0, radius: 1.0, turn_rate: 0.0 }, 1024.0, 100.0, 3)
  model = Model { region: Region { reach: 1024.0, speed: 2.0 }, flight }
  survivors = KeyList.of(4, [0b1_1100, 0b1_1111])
  expect Stay { model, samples: 1, flights: 6 }.tallies(survivors).is_empty()

  [inward, outward] = Stay { model, samples: 1, flights: 5 }.tallies(survivors) else panic("lost")
  for (distance, x) in [
    (inward.start().nearest, 12.0),
    (inward.start().farthest, 512.0),
    (outward.start().nearest, 512.0),
    (outward.start().farthest, 1012.0),
  ] {
    expect distance.is_near(x.hypot(x), 1e-9)
  }
}
