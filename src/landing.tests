import math { tau }
import random
import ./flights { drawn_flight, drawn_start }
import ./gravity { Moon }
import ./key_list { KeyList }
import ./keys { BoxKey }
import ./links { nowhere }

const moons = [
  Moon { gm: 96_200.0, radius: 6200.0, turn_rate: tau / 109_080.0 },
  Moon { gm: 96_200.0, radius: 6200.0, turn_rate: 0.0 },
  Moon { gm: 711_200.0, radius: 11_100.0, turn_rate: tau / 27_554.0 },
]

// The plain version makes each sample by itself, and flies it with every test.
fn plain_landings(model: Model, depth: Depth, starts: [(BoxKey, u32)]) -> List<BoxKey?> {
  var landings = List<BoxKey?>()
  for few in starts.chunks(lanes) {
    var batch = Batch {}
    for k, (key, sample) in few { batch.set(k, model.region.sample(key, depth, sample)) }
    lost = model.flight.advance(edit batch)
    for k in 0..few.size {
      landings.push(
        if (lost >> k) & 1 == 1 { none } else { model.region.locate(batch.get(k), depth) }
      )
    }
  }

  landings
}

// Flies a sample from each of some random boxes.
fn compare(seed: u64, depth: Depth, steps: Int, count: Size) {
  var rng = random.new(seed)
  moon = moons[rng.below(moons.size)]
  reach = moon.radius * (1.5 + 5.0 * rng.float())
  escape = (2.0 * moon.gm / moon.radius).sqrt()
  model = Model {
    region: Region { reach, speed: escape * (0.3 + 2.0 * rng.float()) },
    flight: Flight.new(
      moon,
      reach,
      F64(steps) * moon.radius / escape / steps_per_radius(edit rng),
      steps,
    ),
  }

  starts =
    List.filled_by(count, _ => (u64((1 << depth) + rng.below(1 << depth)), u32(rng.below(300))))
  compare_starts(edit rng, model, depth, starts)
}

// Most of the boxes where the samples land are in the table, and so are some of their neighbors,
// which a forecast could take for them.
fn compare_starts(edit rng: random.Rng, model: Model, depth: Depth, starts: [(BoxKey, u32)]) {
  landings = plain_landings(model, depth, starts)
  var family = Set.of(starts.map(start => keys.parent(start.0)))
  for landing in landings {
    key = landing else continue
    if rng.below(4) > 0 { family.add(keys.parent(key)) }
    family.add(keys.parent(key ^ u64(rng.below(1 << min(depth, 8)))))
  }

  sorted = family.keys().sorted()
  list = KeyList.of(depth - 1, sorted)
  parents = BoxTable.new(list)
  kept =
    List.filled_by(parents.keys.size / 16 + 1, _ => u32(rng.below(1 << 32) | rng.below(1 << 32)))
  probes = starts.map(((key, sample)) => Probe { box: plain_number(sorted, key), sample })
  expected = landings.map(landing => {
    number = plain_number(sorted, landing else keys.no_box)
    if number != nowhere and links.is_marked(kept, number) { number } else { nowhere }
  })

  halves = Halves.new(model, parents)
  expect halves.land(probes, kept) == expected
  expect halves.land_both(probes, kept).chunks(2).map(both => both[0]) == expected
}

// How many steps it takes to cross the moon's radius at escape speed.
fn steps_per_radius(edit rng: random.Rng) -> F64 { [8.0, 8.0, 6.0, 30.0, 0.7][rng.below(5)] }

fn plain_number(parents: [BoxKey], key: BoxKey) -> u32 {
  position = parents.find(key / 2) else return nowhere
  u32(2 * position + Int(key % 2))
}

type StepCount = Int where 1 <= it <= 40
type SomeDepth = Int where 1 <= it <= 60

test "each sample lands where the plain version says" (
  seed: u64,
  depth: SomeDepth,
  steps: StepCount,
  count: u8,
) {
  compare(seed, depth, steps, count)
}

// From depth 44 on, a forecast's error is a good part of a box.
test "so it does for a full pool" { compare(each(1, 2, 3), each(3, 30, 44, 52, 60), 24, 900) }

type FineDepth = Int where 32 <= it <= 60

test "so it does for any flight that's forecast, however long or wide" (
  seed: u64,
  depth: FineDepth,
) {
  var rng = random.new(seed)
  (flight, speed) = drawn_flight(edit rng)
  region = Region { reach: flight.reach * flight.length_unit, speed: 2.0 * speed }
  var starts = List<(BoxKey, u32)>()
  while starts.size < width {
    key = region.locate(drawn_start(edit rng, flight, speed), depth) else continue
    starts.push((key, u32(rng.below(300))))
  }

  compare_starts(edit rng, Model { region, flight }, depth, starts)
}

test "about one set of forecasts in 128 is spot checked" {
  expect List
      .filled_by(128_000, box => Probe { box: u32(96 * box), sample: 0 })
      .count(probe => is_spot_checked(probe))
    is 950..=1050
}
