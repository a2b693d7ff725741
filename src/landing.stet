// Finds the half where each sample lands.
//
// There are three ways to fly a sample, each slower and surer than the last. They all give the same
// answer, and each leaves the samples that it can't decide to the next.
import masks
import cpu/simd512
import ./box_table { BoxTable }
import ./ends { Ends, undecided }
import ./forecast { Forecaster, Forecasts, width }
import ./gravity { Batch, Fates, Flight, lanes }
import ./keys { Depth }
import ./links { Marks }
import ./pruning { Probe }
import ./region { Candidates, Region, certain, possible }

const forecasts_per_job = 8

pub data Model { region: Region, flight: Flight }

pub type Halves {
  model: Model,
  forecaster: Forecaster?,
  pub readonly parents: read BoxTable,
  pub readonly depth: Depth,
}

pub fn Halves.new(model: Model, parents: BoxTable) -> Halves {
  require 2 * parents.keys.size <= undecided

  Halves {
    model,
    forecaster: Forecaster.new(model.flight, model.region.speed / 2.0),
    parents,
    depth: parents.keys.depth + 1,
  }
}

// Returns the number of the half where each probe lands, or `nowhere` if that isn't marked in
// `kept`.
pub fn Halves.land(self, probes: [Probe], kept: [Marks]) -> List<u32> {
  @land_sides(probes, 1, kept)
}

// Returns two numbers for each probe: the same, and then the one for the opposite start, which has
// minus its position and velocity. Every operation of a flight treats the two alike, so they end
// exactly opposite each other, and only one has to be flown.
pub fn Halves.land_both(self, probes: [Probe], kept: [Marks]) -> List<u32> {
  @land_sides(probes, 2, kept)
}

type Sides = Int where 1 <= it <= 2

// A round's parts take unequal times, so idle cores join in here.
fn Halves.land_sides(self, probes: [Probe], sides: Sides, kept: [Marks]) -> List<u32> {
  var targets = List.filled(sides * probes.size, undecided)
  if probes.size > 2 * lanes and @forecaster is some(forecaster) {
    @land_by(probes, sides, kept, forecasts_per_job * width, edit targets, few => {
      ends = @foresee(forecaster, few)
      opposite = if sides == 2 { ends.mirrored(@depth) } else { Ends.with_room(0) }
      [ends, opposite]
    })
  }

  @decide(probes, sides, kept, 2 * lanes, edit targets, few => @fly_pair(few, sides))
  @decide(probes, sides, kept, lanes, edit targets, few => @fly_carefully(few, sides))
  targets
}

// Passes the probes to `fly`, `size` at a time.
inline fn Halves.land_by(
  self,
  probes: [Probe],
  sides: Sides,
  kept: [Marks],
  size: Size,
  edit targets: [u32],
  fly: pure fn([Probe]) -> [Ends; 2],
) {
  targets.parallel_chunks(sides * size, (first, edit part) => {
    ends = fly(probes[first / sides..(first + part.size) / sides])
    if sides == 1 { return ends[0].settle(@parents, kept, edit part) }

    var found = List.filled(part.size / 2, undecided)
    for side in 0..2 {
      ends[side].settle(@parents, kept, edit found)
      for i, target in found { part[2 * i + side] = target }
    }
  })
}

// The same, for just the probes that are undecided on either side.
inline fn Halves.decide(
  self,
  probes: [Probe],
  sides: Sides,
  kept: [Marks],
  size: Size,
  edit targets: [u32],
  fly: pure fn([Probe]) -> [Ends; 2],
) {
  var places = places_of(undecided, targets)
  if sides == 2 {
    for edit place in places { place /= 2 }
    places.dedup()
  }

  var found = List.filled(sides * places.size, undecided)
  @land_by(places.map(place => probes[place]), sides, kept, size, edit found, fly)
  for side in 0..sides {
    for i, place in places { targets[sides * place + side] = found[sides * i + side] }
  }
}

simd fn places_of(wanted: u32, values: [u32]) -> List<u32> {
  simd512.enable()

  var places = List<u32>(), first: Size = 0
  while first + 64 <= values.size {
    var found = masks.bitmask_x64(k => values[first + k] == wanted)
    while found != 0 {
      places.push(u32(first + found.trailing_zeros()))
      found &= found - 1
    }

    first += 64
  }

  for at in first..values.size {
    if values[at] == wanted { places.push(u32(at)) }
  }

  places
}

fn Halves.foresee(self, forecaster: Forecaster, probes: [Probe]) -> Ends {
  var starts = [Batch {}; forecast.batches], forecasts = Forecasts {}, found = Candidates {}
  var ends = Ends.with_room(probes.size)
  while ends.verdicts.size < probes.size {
    next = probes[ends.verdicts.size..].first_items(width)
    for number, edit batch in starts {
      @start(next[min(number * lanes, next.size)..].first_items(lanes), edit batch)
    }

    forecaster.fly(starts, edit forecasts)
    if is_spot_checked(next[0]) and not forecaster.bears_out(starts[0], forecasts) {
      panic("a flight ended outside its forecast's bound")
    }

    @model.region.enclose(@model.flight, forecasts, @depth, edit found)
    ends.add(found.lowest[..next.size], found.verdict[..next.size])
    ends.add_others(found, next.size)

    // Near the moon, errors grow too fast for a forecast to help. The next probes are from
    // neighboring boxes, so they'd most likely fare no better.
    if 2 * doubt(found) > 3 * width {
      ends.skip_to(min(ends.verdicts.size + 3 * width, probes.size))
    }
  }

  ends
}

// The bound isn't proved, so every run tries it on its own flights. This picks one set of forecasts
// in 128, and a third of those are flown. The factor is 2^32 over the golden ratio.
inline fn is_spot_checked(first: Probe) -> Bool {
  ((first.box +% first.sample) *% 0x9e37_79b9) >> 25 == 0
}

simd fn doubt(found: Candidates) -> u32 {
  var total: u32 = 0
  for verdict in found.verdict { total +%= verdict }
  total
}

fn Halves.fly_pair(self, probes: [Probe], sides: Sides) -> [Ends; 2] {
  require probes.size <= 2 * lanes

  var ends = [Ends.with_room(probes.size), Ends.with_room((sides - 1) * probes.size)]
  var first = Batch {}, second = Batch {}
  split = min(probes.size, lanes)
  @start(probes[..split], edit first)
  @start(probes[split..], edit second)
  Fates { lost, doubtful } = @model.flight.advance_pair(edit first, edit second)
  @add_landings(edit ends[..sides], edit first, split, u32.wrap(lost), u32.wrap(doubtful))
  (rest, rest_lost, rest_doubtful) =
    (probes.size - split, u32(lost >> lanes), u32(doubtful >> lanes))
  @add_landings(edit ends[..sides], edit second, rest, rest_lost, rest_doubtful)
  ends
}

fn Halves.fly_carefully(self, probes: [Probe], sides: Sides) -> [Ends; 2] {
  var ends = [Ends.with_room(lanes), Ends.with_room(lanes)], batch = Batch {}
  @start(probes, edit batch)
  lost = @model.flight.advance(edit batch)
  @add_landings(edit ends[..sides], edit batch, probes.size, lost, 0)
  ends
}

// Adds the first `count` lanes of a batch that has been flown, and their opposites if there are two
// sides.
simd fn Halves.add_landings(
  self,
  edit sides: [Ends],
  edit batch: Batch,
  count: Size,
  lost: u32,
  doubtful: u32,
) {
  for side, edit ends in sides {
    if side == 1 { batch.negate() }
    var boxes = @model.region.locate_each(batch, @depth), verdicts = [certain; lanes]
    for k in 0..lanes {
      boxes[k] = if (lost >> k) & 1 == 1 { keys.no_box } else { boxes[k] }
      verdicts[k] = if (doubtful >> k) & 1 == 1 { possible } else { certain }
    }

    ends.add(boxes[..count], verdicts[..count])
  }
}

// Spare lanes start at the moon's center, and so are lost at once.
simd fn Halves.start(self, probes: [Probe], edit batch: Batch) {
  require probes.size <= lanes

  simd512.enable()

  var boxes = [u32(0); lanes], samples = [u32(0); lanes]
  if probes.size == lanes {
    for k in 0..lanes { (boxes[k], samples[k]) = (probes[k].box, probes[k].sample) }
  } else {
    for k, probe in probes { (boxes[k], samples[k]) = (probe.box, probe.sample) }
  }

  @model.region.sample_each(@parents.keys.half_each(boxes), @depth, samples, edit batch)
  for k in probes.size..lanes { batch.set(k, [0.0; 4]) }
}
