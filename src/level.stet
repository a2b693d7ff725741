// Works out one depth: halves the last depth's survivors, and keeps the halves that linger.
import ./box_table { BoxTable }
import ./keys { BoxKey, Depth }
import ./landing { Halves, Model, key_of }
import ./pruning { Link, nowhere }

// A box that was kept, with the first of its samples that lands in another.
pub data Survivor { key: BoxKey, sample: Int, next: BoxKey }

pub type Level {
  pub readonly depth: Depth,
  pub readonly survivor_count: Int,
  parents: List<BoxKey>,
  links: List<Link>,
} where links.size == 2 * parents.size
  claim pruning.is_closed(@links)
  claim @survivor_count == @links.count(link => link.target != nowhere)

// `parents` are the survivors of the depth before this one. If they're sorted, so is the result.
pub fn Level.new(model: Model, take parents: List<BoxKey>, depth: Depth, samples: u32) -> Level {
  claim result.depth == depth and result.parents == old parents

  boxes = BoxTable.new(parents)
  halves = Halves { model, parents: boxes, depth }
  links = pruning.prune(2 * boxes.keys.size, samples, probes => halves.land(probes))
  survivor_count = links.count(link => link.target != nowhere)
  Level { depth, survivor_count, parents: boxes.into_keys(), links }
}

pub fn Level.half_count(self) -> Size { @links.size }

// Returns none if that half was removed.
pub inline fn Level.survivor(self, half: Int) -> Survivor? {
  claim (result is not none) == (@links[half].target != nowhere)
  claim if result is some(found) { @parents.has(keys.parent(found.key)) and @keeps(found.next) }

  link = @links[half]
  if link.target == nowhere { return none }
  Survivor {
    key: key_of(@parents, half),
    sample: Int(link.tried) - 1,
    next: key_of(@parents, link.target),
  }
}

pub fn Level.survivor_keys(self) -> List<BoxKey> {
  claim result.size == @survivor_count
  claim every key in result { @parents.has(keys.parent(key)) }

  var found = List<BoxKey>()
  found.reserve_exact(@survivor_count)
  for half, link in @links {
    invariant found.size == @links[..half].count(done => done.target != nowhere)

    if link.target != nowhere { found.push(key_of(@parents, half)) }
  }

  found
}

spec fn Level.keeps(self, key: BoxKey) -> Bool {
  any half in 0..@links.size {
    @links[half].target != nowhere and key == 2 * @parents[half / 2] + half % 2
  }
}
