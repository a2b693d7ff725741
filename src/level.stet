// Works out one depth: halves the last depth's survivors, and keeps the halves that linger.
//
// Only the survivors are in the hash table. Their halves are numbered, so that the survivor at
// position p has halves 2p and 2p + 1, and a point is looked up by the parent of its box.
import ./box_table { BoxTable }
import ./gravity { Batch, Flight, lanes }
import ./keys { BoxKey, Depth }
import ./pruning { Link, Probe, nowhere }
import ./region { Region }

pub data Model { region: Region, flight: Flight }

// A box that was kept, with the first of its samples that lands in another.
pub data Survivor { key: BoxKey, sample: Int, next: BoxKey }

pub type Level {
  pub readonly depth: Depth,
  pub readonly survivor_count: Int,
  parents: List<BoxKey>,
  links: List<Link>,
} where links.size == 2 * parents.size
  claim pruning.is_closed(@links)
  claim @survivor_count == @links.count(link => link.target != nowhere)

// `parents` are the survivors of the depth before this one. If they're sorted, so is the result.
pub fn Level.new(model: Model, take parents: List<BoxKey>, depth: Depth, samples: u32) -> Level {
  claim result.depth == depth and result.parents == old parents

  boxes = BoxTable.new(parents)
  links = pruning.prune(2 * boxes.keys.size, samples, probes => land(model, boxes, depth, probes))
  survivor_count = links.count(link => link.target != nowhere)
  Level { depth, survivor_count, parents: boxes.into_keys(), links }
}

pub fn Level.half_count(self) -> Size { @links.size }

// Returns none if that half was removed.
pub inline fn Level.survivor(self, half: Int) -> Survivor? {
  claim (result is not none) == (@links[half].target != nowhere)
  claim if result is some(found) { @parents.has(keys.parent(found.key)) and @keeps(found.next) }

  link = @links[half]
  if link.target == nowhere { return none }
  Survivor {
    key: key_of(@parents, half),
    sample: Int(link.tried) - 1,
    next: key_of(@parents, link.target),
  }
}

pub fn Level.survivor_keys(self) -> List<BoxKey> {
  claim result.size == @survivor_count
  claim every key in result { @parents.has(keys.parent(key)) }

  var found = List<BoxKey>()
  found.reserve_exact(@survivor_count)
  for half, link in @links {
    invariant found.size == @links[..half].count(done => done.target != nowhere)

    if link.target != nowhere { found.push(key_of(@parents, half)) }
  }

  found
}

spec fn Level.keeps(self, key: BoxKey) -> Bool {
  any half in 0..@links.size {
    @links[half].target != nowhere and key == 2 * @parents[half / 2] + half % 2
  }
}

inline fn key_of(parents: [BoxKey], half: Int) -> BoxKey { keys.half(parents[half / 2], half % 2) }

// Returns the number of the half where each probe lands. The first depths have too few blocks to
// keep every core busy, so idle ones join in here.
fn land(model: Model, parents: BoxTable, depth: Depth, probes: [Probe]) -> List<u32> {
  var targets = List.filled(probes.size, nowhere)
  targets.parallel_chunks(lanes, (first, edit part) => {
    land_batch(model, parents, depth, probes[first..first + part.size], edit part)
  })

  targets
}

fn land_batch(model: Model, parents: BoxTable, depth: Depth, probes: [Probe], edit targets: [u32]) {
  require probes.size == targets.size, probes.size <= lanes

  var boxes = [keys.no_box; lanes], numbers = [u32(0); lanes]
  for k, probe in probes {
    (boxes[k], numbers[k]) = (key_of(parents.keys, probe.box), probe.sample)
  }

  var batch = Batch {}
  model.region.sample_each(boxes, depth, numbers, edit batch)
  lost = model.flight.advance(edit batch)

  // The table is too large for the cache, so all of the batch's slots are asked for first.
  var landings = model.region.locate_each(batch, depth)
  for k in 0..probes.size {
    if (lost >> k) & 1 == 1 { landings[k] = keys.no_box }
    parents.prefetch(keys.parent(landings[k]))
  }

  for k, edit target in targets { target = half_number(parents, landings[k]) else nowhere }
}

inline fn half_number(parents: BoxTable, key: BoxKey) -> u32? {
  if key == keys.no_box { return none }
  position = try parents.find(keys.parent(key))
  u32(2 * position + keys.side(key))
}
