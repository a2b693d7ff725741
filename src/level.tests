import math { tau }
import ./gravity { Batch, Flight }
import ./region { Region }

const deimos = gravity.Moon { gm: 96_200.0, radius: 6200.0, turn_rate: tau / 109_075.0 }

// The flights are short and rough, to keep the tests quick.
const model = Model {
  region: Region { reach: 30_000.0, speed: 6.0 },
  flight: Flight.new(deimos, 30_000.0, 2500.0, 4),
}

fn every_box(depth: Depth) -> List<BoxKey> {
  List.filled_by(1 << depth, i => u64((1 << depth) + i))
}

fn level_at(chosen: Model, parents: [BoxKey], depth: Depth, samples: u32) -> Level {
  Level.new(chosen, KeyList.of(depth - 1, parents), samples)
}

fn Level.survivors(self) -> List<Survivor> {
  List.filled_by(@half_count(), half => half).filter_map(half => @survivor(half))
}

// The plain version flies every sample of every half by itself, and keeps the boxes in a Map.
fn plain_survivors(parents: [BoxKey], depth: Depth, samples: Size) -> List<Survivor> {
  var landings = Map<BoxKey, List<BoxKey?>>()
  for key in parents.flat_map(parent => [2 * parent, 2 * parent + 1]) {
    landings[key] = List.filled_by(samples, number => {
      var batch = Batch {}
      batch.set(0, model.region.sample(key, depth, number))
      is_lost = model.flight.advance(edit batch) & 1 == 1
      if is_lost { none } else { model.region.locate(batch.get(0), depth) }
    })
  }

  loop {
    var found = List<Survivor>()
    for key, ends in landings {
      sample = ends.find_where(end => end is some(next) and landings.has(next)) else continue
      found.push(Survivor { key, sample, next: ends[sample] else panic("it was just found") })
    }

    if found.size == landings.size { return found }
    kept = Set.of(found.map(survivor => survivor.key))
    landings.retain((key, _) => kept.has(key))
  }
}

test "it agrees with the plain version" {
  samples = each(1, 2, 5)
  var parents = every_box(5)
  for depth in 6..=10 {
    level = level_at(model, parents, depth, u32(samples))
    expected = plain_survivors(parents, depth, samples)
    expect level.survivors() == expected
    expect level.links.kept_count() == expected.size and 0 < expected.size < level.half_count()
    parents = level.into_survivors().list()
    expect parents == expected.map(survivor => survivor.key)
  }
}

// The number of slots decides their order, and which keys collide.
test "the table's order doesn't change the survivors or their paths" {
  parents = every_box(14).filter(key => key % 8 < 2)
  expected = level_at(model, parents, 15, 2).survivors()
  expect expected.size > 100
  list = KeyList.of(14, parents)
  found = link_halves(model, BoxTable.new(list, each(1, 2, 3)), 2)
  expect Level { parents: list, links: found }.survivors() == expected
}

test "a path into a box that didn't survive the last depth is no help" {
  whole = level_at(model, every_box(7), 8, 4).survivors()
  mover =
    whole.first_where(survivor => survivor.next / 2 != survivor.key / 2) else panic("none move")
  alone = level_at(model, [mover.key / 2], 8, 4).survivors()
  expect alone == plain_survivors([mover.key / 2], 8, 4)
  expect not alone.has(mover)
}

test "the deepest boxes can be halved and found" {
  instant = Model { ..model, flight: Flight.new(deimos, 30_000.0, 0.001, 1) }
  key = model.region.locate([20_000.0, 9000.0, 1.0, -2.0], keys.max_depth) else panic("outside")
  level = level_at(instant, [key / 2], keys.max_depth, 1)
  expect level.links.kept_count() == 2
    and level.survivors().has(Survivor { key, sample: 0, next: key })
}
