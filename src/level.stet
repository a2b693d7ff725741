// Works out one depth: halves the last depth's survivors, and keeps the halves that linger.
import ./box_table { BoxTable }
import ./key_list { KeyList }
import ./keys { BoxKey, Depth }
import ./landing { Halves, Model }
import ./links { Links }
import ./pruning
import ./twins

// A box that was kept, with the first of its samples that lands in another.
pub data Survivor { key: BoxKey, sample: Int, next: BoxKey }

pub type Level { pub readonly parents: KeyList, pub readonly links: Links }
  where links.layout.count == 2 * parents.size and parents.depth < keys.max_depth
  claim @links.is_closed()

// `parents` are the survivors of the depth before this one.
pub fn Level.new(model: Model, take parents: KeyList, samples: u32) -> Level {
  claim result.parents == old parents

  found = link_halves(model, BoxTable.new(parents), samples)
  Level { parents, links: found }
}

pub fn link_halves(model: Model, parents: BoxTable, samples: u32) -> Links {
  halves = Halves.new(model, parents)
  var found = Links.new(2 * parents.keys.size, samples)
  twins.link_twins(halves, edit found, samples)
  pruning.prune(edit found, samples, (probes, kept) => halves.land(probes, kept))
  found
}

pub inline fn Level.depth(self) -> Depth { @parents.depth + 1 }

pub fn Level.half_count(self) -> Size { @links.layout.count }

// Returns none if that half was removed.
pub inline fn Level.survivor(self, half: Int) -> Survivor? {
  claim (result is not none) == links.is_marked(@links.kept, u32(half))
  claim if result is some(found) { keys.parent(found.key) == @parents.get(half / 2) }
  tested claim if result is some(found) and @links.is_closed() { @keeps(found.next) }

  if not links.is_marked(@links.kept, u32(half)) { return none }
  link = @links.get(u32(half))
  Survivor {
    key: @parents.half(half),
    sample: Int(link.tried) - 1,
    next: @parents.half(link.target),
  }
}

// The links are freed first, to make room.
pub fn Level.into_survivors(take self) -> KeyList {
  Level { parents, links: found } = take self
  parents.halves(found.into_kept())
}

spec fn Level.keeps(self, key: BoxKey) -> Bool {
  any half in 0..@half_count() {
    links.is_marked(@links.kept, u32(half)) and key == 2 * @parents.get(half / 2) + half % 2
  }
}
