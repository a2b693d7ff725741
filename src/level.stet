// Works out one depth: halves the last depth's survivors, and keeps the halves that linger.
import ./box_table { BoxTable }
import ./key_list { KeyList }
import ./keys { BoxKey, Depth }
import ./landing { Halves, Model }
import ./links { Links }
import ./memory { bytes_to_halve, fits_estimate, room_for_rows }
import ./pruning
import ./twins

// A box that was kept, with the first of its samples that lands in another.
pub data Survivor { key: BoxKey, sample: Int, next: BoxKey }

pub type Level { pub readonly parents: KeyList, pub readonly links: Links }
  where links.layout.count == 2 * parents.size and parents.depth < keys.max_depth
  claim @links.holds_itself_up()

// `parents` are the survivors of the depth before this one.
pub fn Level.new(model: Model, take parents: KeyList, samples: u32) -> Level {
  claim result.parents == old parents

  found = link_halves(model, BoxTable.new(parents), samples)
  Level { parents, links: found }
}

pub fn link_halves(model: Model, parents: BoxTable, samples: u32) -> Links {
  claim result.holds_itself_up()

  // The keys, the table, the links and pruning's copy of the marks are all held at once.
  claim fits_estimate(
    parents.keys.bytes() + parents.bytes() + result.bytes() + 4 * result.kept.size,
    parents.keys.size,
  )

  halves = Halves.new(model, parents)
  var found = Links.new(2 * parents.keys.size, samples)
  twins.link_twins(halves, edit found, samples)
  pruning.prune(edit found, samples, (probes, kept) => halves.land(probes, kept))
  found
}

pub inline fn Level.depth(self) -> Depth { @parents.depth + 1 }

pub fn Level.half_count(self) -> Size { @links.layout.count }

pub spec fn Level.kept_boxes(self) -> [BoxKey] { @parents.marked_halves(@links.kept) }

// Returns none if that half was removed.
pub inline fn Level.survivor(self, half: Int) -> Survivor? {
  claim (result is not none) == links.is_marked(@links.kept, u32(half))
  claim if result is some(found) { keys.parent(found.key) == @parents.get(half / 2) }

  // A path starts in a box that was kept, and ends in one.
  claim if result is some(found) {
    @kept_boxes().has(found.key) and @kept_boxes().has(found.next)
  }

  if not links.is_marked(@links.kept, u32(half)) { return none }
  link = @links.get(u32(half))
  Survivor {
    key: @parents.half(half),
    sample: Int(link.tried) - 1,
    next: @parents.half(link.target),
  }
}

// The links are freed first, to make room.
pub fn Level.into_survivors(take self) -> KeyList {
  claim result.depth == old @depth() and result.boxes == old @kept_boxes()

  Level { parents, links: found } = take self
  parents.halves(found.into_kept())
}

// Then the table and the links are gone. While the halves are packed, there are the parents, their
// marks, the new list, and 4 bytes more for each of its blocks.
pub proof fn packing_fits_estimate(parents: KeyList, kept: [links.Marks]) {
  require parents.depth < keys.max_depth, key_list.are_marks_for(parents.size, kept)
  claim if parents.halves(kept) returns halves {
    fits_estimate(
      parents.bytes() + 4 * kept.size + halves.bytes() + halves.size / 16 + 4,
      parents.size,
    )
  }
}

// While --best sorts its rows, the search has only a depth's keys and the marks that they came
// from.
pub proof fn rows_fit_limit(survivors: KeyList, parent_count: Size, limit: Size) {
  require survivors.size <= 2 * parent_count, bytes_to_halve(parent_count) <= limit
  claim 80 * room_for_rows(limit)
      + survivors.bytes()
      + 4 * (2 * parent_count / links.row_length + 1)
    <= limit + 528
}
