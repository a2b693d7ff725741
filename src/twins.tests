import math { tau }
import random
import ./box_table { BoxTable }
import ./gravity { Flight, Moon }
import ./key_list { KeyList }
import ./landing { Model }
import ./region { Region }

const deimos = Moon { gm: 96_200.0, radius: 6200.0, turn_rate: tau / 109_080.0 }
const space = Region { reach: 32_768.0, speed: 4.0 }

// Checks every link against the samples flown one box at a time. Returns how many boxes were tried.
fn tried_count(flight: Flight, parents: KeyList, samples: u32) -> Size {
  boxes = BoxTable.new(parents)
  halves = Halves.new(Model { region: space, flight }, boxes)
  var state = Links.new(2 * parents.size, samples)
  link_twins(halves, edit state, samples)

  found = List.filled_by(2 * parents.size, box => state.get(u32(box)))
  var probes = List<Probe>(), expected = List<u32>()
  for box, link in found {
    expect link.tried <= samples
    for sample in 0..link.tried {
      probes.push(Probe { box: u32(box), sample: u32(sample) })
      is_hit = sample + 1 == link.tried and link.target != state.layout.count
      expected.push(if is_hit { link.target } else { nowhere })
    }
  }

  expect halves.land(probes, state.kept) == expected
  found.count(link => link.tried > 0)
}

fn every_box(depth: keys.Depth) -> List<u64> {
  List.filled_by(1 << depth, i => u64((1 << depth) + i))
}

type SomeDepth = Int where 0 <= it <= 7
type Samples = u32 where 1 <= it <= 5

test "twins get the links that their own flights would give" (
  depth: SomeDepth,
  samples: Samples,
  seed: u64,
) {
  var rng = random.new(seed)
  parents = every_box(depth).filter(_ => rng.below(4) > 0)
  steps = 4 + rng.below(20)
  flight = Flight.new(deimos, space.reach, 130.0 * F64(steps), steps)
  expect tried_count(flight, KeyList.of(depth, parents), samples)
    == 2 * parents.count(key => parents.has(keys.mirror(key, depth)))
}

// With no gravity and these numbers, samples end exactly on the edges of boxes.
test "so they do when flights end on an edge, where opposite points aren't in twin boxes" {
  flight = Flight.new(
    Moon { gm: 0.0, radius: 1.0, turn_rate: 0.0 },
    space.reach,
    each(8192.0, 16_384.0),
    1,
  )
  expect tried_count(flight, KeyList.of(7, every_box(7)), 3) == 256
}

test "so they do when there are more boxes than one set of jobs takes" {
  count = jobs_at_once * rows_per_job * row_length / 2 + 100
  firsts = List.filled_by(count, i => u64((1 << 18) + i))
  parents = KeyList.of(18, firsts + firsts.reversed().map(key => keys.mirror(key, 18)))
  expect tried_count(Flight.new(deimos, space.reach, 100.0, 1), parents, 1) == 4 * count
}
