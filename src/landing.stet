// Finds the half where each sample lands.
//
// Only the last depth's survivors are in the hash table. Their halves are numbered, so that the
// survivor at position p has halves 2p and 2p + 1, and a point is looked up by the parent of its
// box.
//
// There are three ways to fly a sample, each slower and surer than the last. They all give the same
// answer, and each leaves the samples that it can't decide to the next.
import masks
import cpu/simd
import cpu/simd512
import ./box_table { BoxTable }
import ./forecast { Forecaster, Forecasts, width }
import ./gravity { Batch, Flight, lanes }
import ./keys { BoxKey, Depth }
import ./links { Marks, nowhere }
import ./pruning { Probe }
import ./region { Candidates, Region, anywhere, certain, possible }

const undecided = nowhere - 1
const forecasts_per_job = 8
const pairs_per_job = 4

pub data Model { region: Region, flight: Flight }

pub type Halves { model: Model, forecaster: Forecaster?, parents: read BoxTable, depth: Depth }

pub fn Halves.new(model: Model, parents: BoxTable) -> Halves {
  require 2 * parents.keys.size <= undecided

  Halves {
    model,
    forecaster: Forecaster.new(model.flight, model.region.speed / 2.0),
    parents,
    depth: parents.keys.depth + 1,
  }
}

// Returns the number of the half where each probe lands, or `nowhere` if that isn't marked in
// `kept`. A round's parts take unequal times, so idle cores join in here.
pub fn Halves.land(self, probes: [Probe], kept: [Marks]) -> List<u32> {
  var targets = List.filled(probes.size, undecided)
  if probes.size > 2 * lanes and @forecaster is some(forecaster) {
    targets.parallel_chunks(forecasts_per_job * width, (first, edit part) => {
      @settle(@foresee(forecaster, probes[first..first + part.size]), kept, edit part)
    })
  }

  decide(
    probes,
    edit targets,
    pairs_per_job * 2 * lanes,
    (few, edit found) => @settle(@fly_pairs(few), kept, edit found),
  )
  decide(
    probes,
    edit targets,
    lanes,
    (few, edit found) => @settle(@fly_carefully(few), kept, edit found),
  )
  targets
}

// Passes the undecided probes to `fly`, `size` at a time.
inline fn decide(
  probes: [Probe],
  edit targets: [u32],
  size: Size,
  fly: pure fn([Probe], edit [u32]),
) {
  places = places_of(undecided, targets)
  chosen = places.map(place => probes[place])
  var found = List.filled(places.size, undecided)
  found.parallel_chunks(
    size,
    (first, edit part) => fly(chosen[first..first + part.size], edit part),
  )
  for i, place in places { targets[place] = found[i] }
}

simd fn places_of(wanted: u32, values: [u32]) -> List<u32> {
  simd512.enable()

  var places = List<u32>(), first: Size = 0
  while first + 64 <= values.size {
    var found = masks.bitmask_x64(k => values[first + k] == wanted)
    while found != 0 {
      places.push(u32(first + found.trailing_zeros()))
      found &= found - 1
    }

    first += 64
  }

  for at in first..values.size {
    if values[at] == wanted { places.push(u32(at)) }
  }

  places
}

// Where some flights end. Each has a verdict and a box. One that might end in several boxes has the
// rest in `others`, and `owners` says whose they are.
data Ends {
  verdicts: List<u32> = [],
  boxes: List<BoxKey> = [],
  others: List<BoxKey> = [],
  owners: List<u32> = [],
}

// A flight that only might end in a kept box is undecided. If none of its boxes is kept, it doesn't
// matter which it ends in.
simd fn Halves.settle(self, ends: Ends, kept: [Marks], edit targets: [u32]) {
  require ends.verdicts.size == targets.size

  @number_each(ends.boxes, kept, edit targets)
  for i, verdict in ends.verdicts {
    is_open = (verdict == anywhere) | ((verdict == possible) & (targets[i] != nowhere))
    targets[i] = if is_open { undecided } else { targets[i] }
  }

  var numbers = List.filled(ends.others.size, u32(0))
  @number_each(ends.others, kept, edit numbers)
  for i, owner in ends.owners {
    targets[owner] = min(targets[owner], max(numbers[i], undecided))
  }
}

// Gives each box's number, or `nowhere` if it isn't kept.
simd fn Halves.number_each(self, boxes: [BoxKey], kept: [Marks], edit numbers: [u32]) {
  require boxes.size == numbers.size

  var row = [keys.no_box; lanes], first: Size = 0
  while first + lanes <= boxes.size {
    for k in 0..lanes { row[k] = boxes[first + k] }
    found = @number_row(row, kept)
    for k in 0..lanes { numbers[first + k] = found[k] }
    first += lanes
  }

  if first < boxes.size {
    row[..boxes.size - first].copy_from(boxes[first..])
    numbers[first..].copy_from(@number_row(row, kept)[..boxes.size - first])
  }
}

// No survivor is the parent of `keys.no_box`.
inline fn Halves.number_row(self, boxes: [BoxKey; lanes], kept: [Marks]) -> [u32; lanes] {
  require kept.size > 0

  simd512.enable()
  simd.enable_gathers()

  var parents = [keys.no_box; lanes], numbers = [nowhere; lanes], marks = [u32(0); lanes]
  for k in 0..lanes { parents[k] = keys.parent(boxes[k]) }
  positions = @parents.find_each(parents)
  for k in 0..lanes { numbers[k] = (positions[k] <<% 1) | (u32.wrap(boxes[k]) & 1) }

  // A missing box reads the last marks, which are then ignored.
  last_row = u32(kept.size - 1)
  for k in 0..lanes {
    marks[k] = kept[min(numbers[k] / links.row_length, last_row)] >> Int(numbers[k] & 31)
  }

  for k in 0..lanes {
    numbers[k] = if (positions[k] != box_table.missing) & (marks[k] & 1 == 1) {
      numbers[k]
    } else {
      nowhere
    }
  }

  numbers
}

fn Halves.foresee(self, forecaster: Forecaster, probes: [Probe]) -> Ends {
  var starts = [Batch {}; forecast.batches], forecasts = Forecasts {}, found = Candidates {}
  var ends = Ends.with_room(probes.size)
  while ends.verdicts.size < probes.size {
    next = probes[ends.verdicts.size..].first_items(width)
    for number, edit batch in starts {
      @start(next[min(number * lanes, next.size)..].first_items(lanes), edit batch)
    }

    forecaster.fly(starts, edit forecasts)
    @model.region.enclose(@model.flight, forecasts, @depth, edit found)
    ends.add(found.lowest[..next.size], found.verdict[..next.size])
    ends.add_others(found, next.size)

    // Near the moon, errors grow too fast for a forecast to help. The next probes are from
    // neighboring boxes, so they'd most likely fare no better.
    if 2 * doubt(found) > 3 * width {
      skipped_to = min(ends.verdicts.size + 3 * width, probes.size)
      ends.verdicts.grow_to(skipped_to, anywhere)
      ends.boxes.grow_to(skipped_to, keys.no_box)
    }
  }

  ends
}

simd fn doubt(found: Candidates) -> u32 {
  var total: u32 = 0
  for verdict in found.verdict { total +%= verdict }
  total
}

fn Ends.with_room(count: Size) -> Ends {
  var ends = Ends {}
  ends.verdicts.reserve(count)
  ends.boxes.reserve(count)
  ends
}

// Adds some flights, with one box each.
fn Ends.add(edit self, boxes: [BoxKey], verdicts: [u32]) {
  require boxes.size == verdicts.size

  @boxes.extend(boxes)
  @verdicts.extend(verdicts)
}

// For the last `count` flights, adds each box that has some axes from the highest candidate, and
// the rest from the lowest.
simd fn Ends.add_others(edit self, found: Candidates, count: Size) {
  simd512.enable()

  first = @verdicts.size - count
  for row in 0..forecast.batches {
    var spread =
      masks.bitmask_x32(k => found.lowest[row * lanes + k] != found.highest[row * lanes + k])
    while spread != 0 {
      k = row * lanes + spread.trailing_zeros()
      spread &= spread - 1
      if k >= count { return }
      differing = found.lowest[k] ^ found.highest[k]
      all = keys.axes_in(differing)
      var chosen = all
      while chosen != 0 {
        @others.push(found.lowest[k] ^ (differing & keys.bits_of(chosen)))
        @owners.push(u32(first + k))
        chosen = (chosen - 1) & all
      }
    }
  }
}

fn Halves.fly_pairs(self, probes: [Probe]) -> Ends {
  var ends = Ends.with_room(probes.size), first = Batch {}, second = Batch {}
  for few in probes.chunks(2 * lanes) {
    split = min(few.size, lanes)
    @start(few[..split], edit first)
    @start(few[split..], edit second)
    fates = @model.flight.advance_pair(edit first, edit second)
    @add_landings(edit ends, first, split, u32.wrap(fates.lost), u32.wrap(fates.doubtful))
    @add_landings(
      edit ends,
      second,
      few.size - split,
      u32(fates.lost >> lanes),
      u32(fates.doubtful >> lanes),
    )
  }

  ends
}

fn Halves.fly_carefully(self, probes: [Probe]) -> Ends {
  var ends = Ends {}, batch = Batch {}
  @start(probes, edit batch)
  lost = @model.flight.advance(edit batch)
  @add_landings(edit ends, batch, probes.size, lost, 0)
  ends
}

// Adds the first `count` lanes of a batch that has been flown.
simd fn Halves.add_landings(
  self,
  edit ends: Ends,
  batch: Batch,
  count: Size,
  lost: u32,
  doubtful: u32,
) {
  var boxes = @model.region.locate_each(batch, @depth), verdicts = [certain; lanes]
  for k in 0..lanes {
    boxes[k] = if (lost >> k) & 1 == 1 { keys.no_box } else { boxes[k] }
    verdicts[k] = if (doubtful >> k) & 1 == 1 { possible } else { certain }
  }

  ends.add(boxes[..count], verdicts[..count])
}

// Spare lanes start at the moon's center, and so are lost at once.
fn Halves.start(self, probes: [Probe], edit batch: Batch) {
  require probes.size <= lanes

  var boxes = [keys.no_box; lanes], numbers = [u32(0); lanes]
  for k, probe in probes {
    (boxes[k], numbers[k]) = (@parents.keys.half(probe.box), probe.sample)
  }

  @model.region.sample_each(boxes, @depth, numbers, edit batch)
  for k in probes.size..lanes { batch.set(k, [0.0; 4]) }
}
