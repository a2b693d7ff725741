// Works out one depth: halves the last depth's survivors, and keeps the halves that linger.
import ./box_table { BoxTable }
import ./keys { BoxKey, Depth }
import ./landing { Halves, Model, key_of }
import ./links { Links, nowhere }
import ./pruning

// A box that was kept, with the first of its samples that lands in another.
pub data Survivor { key: BoxKey, sample: Int, next: BoxKey }

pub type Level {
  pub readonly depth: Depth,
  pub readonly survivor_count: Int,
  parents: List<BoxKey>,
  links: Links,
} where links.layout.count == 2 * parents.size
  tested claim @links.is_closed()
  tested claim @survivor_count == @links.kept_count()

// `parents` are the survivors of the depth before this one, in order.
pub fn Level.new(model: Model, take parents: List<BoxKey>, depth: Depth, samples: u32) -> Level {
  tested claim result.depth == depth and result.parents == old parents

  Level.of_table(model, BoxTable.new(parents), depth, samples)
}

fn Level.of_table(model: Model, take boxes: BoxTable, depth: Depth, samples: u32) -> Level {
  halves = Halves.new(model, boxes, depth)
  var found = Links.new(2 * boxes.keys.size, samples)
  pruning.prune(edit found, samples, (probes, kept) => halves.land(probes, kept))
  Level { depth, survivor_count: found.kept_count(), parents: boxes.into_keys(), links: found }
}

pub fn Level.half_count(self) -> Size { @links.layout.count }

// Returns none if that half was removed.
pub inline fn Level.survivor(self, half: Int) -> Survivor? {
  tested claim (result is not none) == links.is_marked(@links.kept, u32(half))
  tested claim if result is some(found) {
    @parents.has(keys.parent(found.key)) and @keeps(found.next)
  }

  link = @links.get(u32(half))
  if link.target == nowhere { return none }
  Survivor {
    key: key_of(@parents, half),
    sample: Int(link.tried) - 1,
    next: key_of(@parents, link.target),
  }
}

pub fn Level.survivor_keys(self) -> List<BoxKey> {
  tested claim result.size == @survivor_count
  tested claim every key in result { @parents.has(keys.parent(key)) }

  var found = List<BoxKey>()
  found.reserve_exact(@survivor_count)
  for half in 0..@half_count() {
    if links.is_marked(@links.kept, u32(half)) { found.push(key_of(@parents, half)) }
  }

  found
}

spec fn Level.keeps(self, key: BoxKey) -> Bool {
  any half in 0..@half_count() {
    links.is_marked(@links.kept, u32(half)) and key == 2 * @parents[half / 2] + half % 2
  }
}
