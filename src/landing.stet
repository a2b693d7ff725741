// Finds the half where each sample lands.
//
// Only the last depth's survivors are in the hash table. Their halves are numbered, so that the
// survivor at position p has halves 2p and 2p + 1, and a point is looked up by the parent of its
// box.
import ./box_table { BoxTable }
import ./gravity { Batch, Flight, lanes }
import ./keys { BoxKey, Depth }
import ./links { Marks, nowhere }
import ./pruning { Probe }
import ./region { Region }

pub data Model { region: Region, flight: Flight }

pub data Halves { model: Model, parents: read BoxTable, depth: Depth }

// Returns the number of the half where each probe lands. The first depths have too few blocks to
// keep every core busy, so idle ones join in here.
pub fn Halves.land(self, probes: [Probe], kept: [Marks]) -> List<u32> {
  var targets = List.filled(probes.size, nowhere)
  targets.parallel_chunks(2 * lanes, (first, edit part) => {
    @land_pair(probes[first..first + part.size], edit part)
  })

  for edit target in targets {
    if target != nowhere and not links.is_marked(kept, target) { target = nowhere }
  }

  targets
}

fn Halves.land_pair(self, probes: [Probe], edit targets: [u32]) {
  require probes.size == targets.size, probes.size <= 2 * lanes

  split = min(probes.size, lanes)
  var first = Batch {}, second = Batch {}
  @start(probes[..split], edit first)
  @start(probes[split..], edit second)
  fates = @model.flight.advance_pair(edit first, edit second)
  @look_up(first, u32.wrap(fates.lost), edit targets[..split])
  @look_up(second, u32.wrap(fates.lost >> lanes), edit targets[split..])
  @settle(probes[..split], u32.wrap(fates.doubtful), edit targets[..split])
  @settle(probes[split..], u32.wrap(fates.doubtful >> lanes), edit targets[split..])
}

// Spare lanes start at the moon's center, and so are lost at once.
fn Halves.start(self, probes: [Probe], edit batch: Batch) {
  require probes.size <= lanes

  var boxes = [keys.no_box; lanes], numbers = [u32(0); lanes]
  for k, probe in probes {
    (boxes[k], numbers[k]) = (key_of(@parents.keys, probe.box), probe.sample)
  }

  @model.region.sample_each(boxes, @depth, numbers, edit batch)
  for k in probes.size..lanes { batch.set(k, [0.0; 4]) }
}

fn Halves.look_up(self, ends: Batch, lost: u32, edit targets: [u32]) {
  require targets.size <= lanes

  // The table is too large for the cache, so all of the batch's slots are asked for first.
  landings = @model.region.locate_each(ends, @depth)
  for key in landings { @parents.prefetch(keys.parent(key)) }
  for k, edit target in targets {
    target = if (lost >> k) & 1 == 1 { nowhere } else { @number_of(landings[k]) else nowhere }
  }
}

// Whether a doubtful path was lost only matters if it ends in a half. Then it's flown again, with
// every test.
fn Halves.settle(self, probes: [Probe], doubtful: u32, edit targets: [u32]) {
  require probes.size == targets.size, probes.size <= lanes

  if doubtful == 0 { return }
  var landed: u32 = 0
  for k, target in targets { landed |= u32(target != nowhere) << k }
  if doubtful & landed == 0 { return }

  var batch = Batch {}
  @start(probes, edit batch)
  lost = @model.flight.advance(edit batch)
  for k, edit target in targets {
    if (lost >> k) & 1 == 1 { target = nowhere }
  }
}

inline fn Halves.number_of(self, key: BoxKey) -> u32? {
  if key == keys.no_box { return none }
  position = try @parents.find(keys.parent(key))
  u32(2 * position + keys.side(key))
}

pub inline fn key_of(parents: [BoxKey], half: Int) -> BoxKey {
  keys.half(parents[half / 2], half % 2)
}
