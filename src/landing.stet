// Finds the half where each sample lands.
//
// Only the last depth's survivors are in the hash table. Their halves are numbered, so that the
// survivor at position p has halves 2p and 2p + 1, and a point is looked up by the parent of its
// box.
//
// There are three ways to fly a sample, each slower and surer than the last. They all give the same
// answer, and each leaves the samples that it can't decide to the next.
import ./box_table { BoxTable }
import ./forecast { Forecaster, Forecasts, width }
import ./gravity { Batch, Flight, lanes }
import ./keys { BoxKey, Depth }
import ./links { Marks, nowhere }
import ./pruning { Probe }
import ./region { Candidates, Region }

const undecided = nowhere - 1
const forecasts_per_job = 8

pub data Model { region: Region, flight: Flight }

pub type Halves { model: Model, forecaster: Forecaster?, parents: read BoxTable, depth: Depth }

pub fn Halves.new(model: Model, parents: BoxTable, depth: Depth) -> Halves {
  require 2 * parents.keys.size <= undecided

  Halves {
    model,
    forecaster: Forecaster.new(model.flight, model.region.speed / 2.0),
    parents,
    depth,
  }
}

// Returns the number of the half where each probe lands, or `nowhere` if that isn't marked in
// `kept`. A round's parts take unequal times, so idle cores join in here.
pub fn Halves.land(self, probes: [Probe], kept: [Marks]) -> List<u32> {
  var targets = List.filled(probes.size, undecided)
  if probes.size > 2 * lanes and @forecaster is some(forecaster) {
    targets.parallel_chunks(forecasts_per_job * width, (first, edit part) => {
      @foresee(forecaster, probes[first..first + part.size], kept, edit part)
    })
  }

  decide(probes, edit targets, 2 * lanes, (few, edit found) => @fly_pair(few, kept, edit found))
  decide(probes, edit targets, lanes, (few, edit found) => @fly_carefully(few, kept, edit found))
  targets
}

// Passes the undecided probes to `fly`, `size` at a time.
inline fn decide(
  probes: [Probe],
  edit targets: [u32],
  size: Size,
  fly: pure fn([Probe], edit [u32]),
) {
  places = places_where(targets.size, i => targets[i] == undecided)
  chosen = places.map(place => probes[place])
  var found = List.filled(places.size, undecided)
  found.parallel_chunks(
    size,
    (first, edit part) => fly(chosen[first..first + part.size], edit part),
  )
  for i, place in places { targets[place] = found[i] }
}

inline fn places_where(count: Size, is_wanted: fn(Int) -> Bool) -> List<u32> {
  var places = List.filled(count, u32(0)), found = 0
  for i in 0..count {
    places[found] = u32(i)
    found += Int(is_wanted(i))
  }

  places.truncate(found)
  places
}

fn Halves.foresee(
  self,
  forecaster: Forecaster,
  probes: [Probe],
  kept: [Marks],
  edit targets: [u32],
) {
  require probes.size == targets.size

  var starts = [Batch {}; forecast.batches], ends = Forecasts {}, found = Candidates {}
  var first = 0
  while first < probes.size {
    end = min(first + width, probes.size)
    for number, edit batch in starts {
      @start(
        probes[min(first + number * lanes, end)..min(first + (number + 1) * lanes, end)],
        edit batch,
      )
    }

    forecaster.fly(starts, edit ends)
    @model.region.enclose(@model.flight, ends, @depth, edit found)
    left = @judge(found, kept, edit targets[first..end])

    // Near the moon, errors grow too fast for a forecast to help. The next probes are from
    // neighboring boxes, so they'd most likely fare no better.
    first = if 3 * left > 2 * width { end + 3 * width } else { end }
  }
}

// Returns how many are left undecided.
fn Halves.judge(self, found: Candidates, kept: [Marks], edit targets: [u32]) -> Size {
  require targets.size <= width

  // Most samples land in no box. Which ones do can't be predicted, so they're picked out first.
  var hopeful = [u8(0); width + 1], unsure = [u8(0); width + 1], hopeful_count = 0, unsure_count = 0
  for k, edit target in targets {
    target = nowhere
    hopeful[hopeful_count] = u8(k)
    hopeful_count += Int(@parents.may_have(keys.parent(found.lowest[k])))
    unsure[unsure_count] = u8(k)
    unsure_count += Int(found.verdict[k] != region.certain)
  }

  for k in hopeful[..hopeful_count] { targets[k] = @number_of(found.lowest[k], kept) }

  var left: Size = 0
  for k in unsure[..unsure_count] {
    if found.verdict[k] == region.anywhere
        or targets[k] != nowhere
        or @keeps_any_after(found.lowest[k], found.highest[k], kept) {
      targets[k] = undecided
      left += 1
    }
  }

  left
}

// Whether any box is kept that has some of its axes from `highest`, and the rest from `lowest`.
inline fn Halves.keeps_any_after(self, lowest: BoxKey, highest: BoxKey, kept: [Marks]) -> Bool {
  differing = lowest ^ highest
  all = keys.axes_in(differing)
  var chosen = all
  while chosen != 0 {
    if @number_of(lowest ^ (differing & keys.bits_of(chosen)), kept) != nowhere { return true }
    chosen = (chosen - 1) & all
  }

  false
}

fn Halves.fly_pair(self, probes: [Probe], kept: [Marks], edit targets: [u32]) {
  require probes.size == targets.size, probes.size <= 2 * lanes

  split = min(probes.size, lanes)
  var first = Batch {}, second = Batch {}
  @start(probes[..split], edit first)
  @start(probes[split..], edit second)
  fates = @model.flight.advance_pair(edit first, edit second)
  @look_up(first, u32.wrap(fates.lost), kept, edit targets[..split])
  @look_up(second, u32.wrap(fates.lost >> lanes), kept, edit targets[split..])

  // Whether a doubtful path was lost only matters if it ends in a kept box.
  for k, edit target in targets {
    if (fates.doubtful >> k) & 1 == 1 and target != nowhere { target = undecided }
  }
}

fn Halves.fly_carefully(self, probes: [Probe], kept: [Marks], edit targets: [u32]) {
  require probes.size == targets.size, probes.size <= lanes

  var batch = Batch {}
  @start(probes, edit batch)
  lost = @model.flight.advance(edit batch)
  @look_up(batch, lost, kept, edit targets)
}

// Spare lanes start at the moon's center, and so are lost at once.
fn Halves.start(self, probes: [Probe], edit batch: Batch) {
  require probes.size <= lanes

  var boxes = [keys.no_box; lanes], numbers = [u32(0); lanes]
  for k, probe in probes {
    (boxes[k], numbers[k]) = (key_of(@parents.keys, probe.box), probe.sample)
  }

  @model.region.sample_each(boxes, @depth, numbers, edit batch)
  for k in probes.size..lanes { batch.set(k, [0.0; 4]) }
}

fn Halves.look_up(self, ends: Batch, lost: u32, kept: [Marks], edit targets: [u32]) {
  require targets.size <= lanes

  landings = @model.region.locate_each(ends, @depth)
  for key in landings { @parents.prefetch(keys.parent(key)) }
  for k, edit target in targets {
    target = if (lost >> k) & 1 == 1 { nowhere } else { @number_of(landings[k], kept) }
  }
}

// No survivor is the parent of `keys.no_box`.
inline fn Halves.number_of(self, key: BoxKey, kept: [Marks]) -> u32 {
  position = @parents.find(keys.parent(key)) else return nowhere
  number = u32(2 * position + keys.side(key))
  if links.is_marked(kept, number) { number } else { nowhere }
}

pub inline fn key_of(parents: [BoxKey], half: Int) -> BoxKey {
  keys.half(parents[half / 2], half % 2)
}
