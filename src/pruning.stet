// Removes boxes until each of the rest has a sample that lands in one of the rest.
//
// The boxes are only numbers here. Flying a sample costs far more than anything else, so a box
// keeps just one link: its first sample that lands in a box that hasn't been removed. It tries its
// later samples only if that box goes. No sample is skipped unless its destination is gone for
// good, so the outcome is the largest set that holds itself up, in whatever order boxes are
// visited.
//
// The work is done in rounds. In each, a thread edits the links of one part of the boxes, and only
// reads which boxes were kept after the last round, so there are no locks.
part support, proofs/rounds

import parallel
import ./links { Layout, Link, Links, Marks, has_mark, nowhere, row_length }

// Flights are cheaper in bulk, so a part gathers about this many boxes before it tries them.
const pool_size = 6144

// When there would be fewer probes than this, each box tries several samples at once.
const fewest_probes = 192

// Asks where one sample of one box lands.
pub data Probe { box: u32, sample: u32 }

// `land` gives the destination of each probe, in order, or `nowhere` if that isn't a marked box.
pub fn prune(edit state: Links, samples: u32, land: pure fn([Probe], [Marks]) -> List<u32>) {
  claim state.layout == old state.layout
  claim state.words.size == old state.words.size and state.kept.size == old state.kept.size
  claim state.holds_itself_up()

  // No box goes that could have stayed, and each link is the box's first sample that holds. That
  // allows only one outcome, however the work is split. Its two conditions are only tested.
  claim every graph: Graph {
    if lands_by(graph, land) and is_fair_start(graph, old state, samples) {
      keeps_supported(graph, state.kept, state.layout.count, samples)
        and has_first_hits(graph, state, samples)
    }
  }

  spec start = state
  layout = state.layout
  var before = copy state.kept, broken: Size = layout.count
  loop {
    invariant state.layout == layout and before == state.kept
    invariant every graph: Graph {
      if lands_by(graph, land) and is_fair_start(graph, start, samples) {
        is_between_rounds(graph, state, samples)
      }
    }

    rows = rows_per_part(before.size, broken * Int(samples))
    round = Round { layout, samples, kept: before }
    var tallies = List.filled(before.size.ceil_div(rows), Tally {})
    edit words = state.words[..]
    edit kept = state.kept[..]
    parallel.each_index(tallies.size, part => {
      invariant every graph: Graph {
        if lands_by(graph, land) and is_fair_start(graph, start, samples) {
          round.is_part(graph, 0, words, kept)
        }
      }

      spec (old_words, old_kept) = (words, kept)
      edit own_words = words.chunk_up_to(part, rows * layout.row_words)
      edit own_marks = kept.chunk_up_to(part, rows)
      tallies[part] =
        round.mend(u32(part * rows * row_length), edit own_words, edit own_marks, land)
      spec (from, to) = (part * rows, min((part + 1) * rows, old_kept.size))
      prove every graph: Graph {
        if lands_by(graph, land) and round.is_part(graph, 0, old_words, old_kept) {
          round.is_part(graph, 0, words, kept)
        }
      } by {
        splits(graph, round, old_words, old_kept, from, to)
        splits(graph, round, words, kept, from, to)
      }
    })

    // Any set that holds itself up was kept whole until this round. A box that has just gone missed
    // all of those boxes, and so isn't in such a set.
    prove every graph: Graph {
      if lands_by(graph, land) and is_fair_start(graph, start, samples) {
        keeps_supported(graph, state.kept, layout.count, samples)
      }
    }

    if tallies.all(tally => tally.removed == 0) { break }
    broken = tallies.sum(tally => tally.broken)
    before.copy_from(state.kept)
  }

  if not state.is_closed() { panic("a box was kept without a path into another") }
}

// `land` may refuse some probes. A claim can only leave out such calls of a named function.
inline fn ask(
  land: pure fn([Probe], [Marks]) -> List<u32>,
  probes: [Probe],
  kept: [Marks],
) -> List<u32> {
  land(probes, kept)
}

// More parts share the work more evenly, but each of them ends with flights that are partly empty.
fn rows_per_part(row_count: Size, most_probes: Size) -> Size {
  row_count.ceil_div((most_probes / (16 * pool_size)).clamp(4, 32))
}

// How many of a part's boxes needed a new link, and how many found none.
data Tally { broken: Size = 0, removed: Size = 0 }

// `kept` marks the boxes that were left after the last round.
data Round { layout: Layout, samples: u32, kept: [Marks] }

// Finds a new link for each box of a part whose target is gone, or else removes the box. `first` is
// the number of the part's first box.
fn Round.mend(
  self,
  first: u32,
  edit words: [u32],
  edit marks: [Marks],
  land: pure fn([Probe], [Marks]) -> List<u32>,
) -> Tally {
  claim words.size == old words.size and marks.size == old marks.size
  claim every graph: Graph {
    if lands_by(graph, land) and @is_part(graph, first, old words, old marks) {
      @is_part(graph, first, words, marks)
    }
  }

  var tally = Tally {}, pool = List<Probe>(), next_row: Size = 0, wanted = fewest_probes
  loop {
    invariant words.size == old words.size and marks.size == old marks.size
    invariant every graph: Graph {
      if lands_by(graph, land) and @is_part(graph, first, old words, old marks) {
        @is_part(graph, first, words, marks) and @are_due(graph, pool)
      }
    }

    while pool.size <= pool_size - row_length and next_row < marks.size {
      invariant marks.size == old marks.size
      invariant every graph: Graph {
        if lands_by(graph, land) and @is_part(graph, first, old words, old marks) {
          @is_part(graph, first, words, marks) and @are_due(graph, pool)
        }
      }

      (row, broken) = @layout.find_broken(words, marks, next_row, @kept) else (marks.size, 0)
      next_row = row + 1
      tally.broken += broken.count_ones()
      tally.removed += @gather(first, row, broken, words, edit marks, edit pool)
    }

    if pool.is_empty() { return tally }

    // The longer a few boxes go on missing, the less likely a larger share is to be wasted.
    share = u32(wanted / pool.size)
    if share > 0 { wanted = min(wanted + wanted / 4, pool_size) }
    targets = if share < 2 { ask(land, pool, @kept) } else { @land_several(edit pool, share, land) }
    tally.removed += @record(first, edit pool, targets, edit words, edit marks)
  }
}

// Adds the next sample of each broken box of a row to the pool, or removes the box if it has no
// more. Returns how many were removed.
inline fn Round.gather(
  self,
  first: u32,
  row: Size,
  broken: Marks,
  words: [u32],
  edit marks: [Marks],
  edit pool: List<Probe>,
) -> Size {
  proved require @are_broken(words, marks.size, row, broken)
  claim marks.size == old marks.size
  claim every graph: Graph {
    if @is_part(graph, first, words, old marks) and @are_due(graph, old pool) {
      @is_part(graph, first, words, marks) and @are_due(graph, pool)
    }
  }

  var remaining = broken, removed: Size = 0
  while remaining != 0 {
    invariant marks.size == old marks.size and @are_broken(words, marks.size, row, remaining)

    at = u32(row * row_length + remaining.trailing_zeros())
    remaining &= remaining - 1
    tried = @layout.load(words, at).tried

    if tried < @samples {
      pool.push(Probe { box: first + at, sample: tried })
    } else {
      links.unmark(edit marks, at)
      removed += 1
    }
  }

  removed
}

// Leaves each box that missed in the pool, at its next sample, or removes it if it has no more.
// Returns how many were removed.
fn Round.record(
  self,
  first: u32,
  edit pool: List<Probe>,
  targets: [u32],
  edit words: [u32],
  edit marks: [Marks],
) -> Size {
  require pool.size == targets.size
  claim words.size == old words.size and marks.size == old marks.size
  claim every graph: Graph {
    if @is_part(graph, first, old words, old marks)
        and @are_due(graph, old pool)
        and are_answers(graph, @kept, old pool, targets) {
      @is_part(graph, first, words, marks) and @are_due(graph, pool)
    }
  }

  // Whether a sample hit can't be predicted, so the boxes are sorted out without a branch.
  var settled = List.filled(pool.size, (u32(0), Link { target: 0, tried: 0 })), left = 0
  for i, target in targets {
    invariant every j in i..pool.size { pool[j] == (old pool)[j] }
    invariant every graph: Graph {
      if @is_ready()
          and @are_due(graph, old pool)
          and are_answers(graph, @kept, old pool, targets) {
        (every j in 0..left { @is_due(graph, pool[j]) })
          and every j in 0..i - left { @is_settled(graph, settled[j].0, settled[j].1) }
      }
    }

    (box, tried) = (pool[i].box, pool[i].sample + 1)

    settled[i - left] = (box, Link { target, tried })
    pool[left] = Probe { box, sample: tried }
    left += Int((target == nowhere) & (tried < @samples))
  }

  var removed: Size = 0
  for (box, link) in settled[..targets.size - left] {
    removed += Int(@settle(first, box, link, edit words, edit marks))
  }

  pool.truncate(left)
  removed
}

// Stores a box's link, and removes the box if that leads nowhere. Returns whether it did.
inline fn Round.settle(
  self,
  first: u32,
  box: u32,
  link: Link,
  edit words: [u32],
  edit marks: [Marks],
) -> Bool {
  claim words.size == old words.size and marks.size == old marks.size
  claim every graph: Graph {
    if @is_part(graph, first, old words, old marks) and @is_settled(graph, box, link) {
      @is_part(graph, first, words, marks)
    }
  }

  @layout.store(edit words, box - first, link)
  if link.target == nowhere { links.unmark(edit marks, box - first) }
  link.target == nowhere
}

// Tries up to `share` samples of each box. Moves each probe on to the first of those that hits, or
// else to the last, and returns where that one lands.
fn Round.land_several(
  self,
  edit pool: [Probe],
  share: u32,
  land: pure fn([Probe], [Marks]) -> List<u32>,
) -> List<u32> {
  require share > 0
  claim every graph: Graph {
    if lands_by(graph, land) and @are_due(graph, old pool) and @is_ready() {
      @are_due(graph, pool) and are_answers(graph, @kept, pool, result)
    }
  }

  var probes = List<Probe>()
  for i, probe in pool {
    invariant probes == @spread(pool[..i], share)

    spec earlier = probes
    for sample in probe.sample..min(probe.sample + share, @samples) {
      invariant probes == earlier + run_of(probe, sample - probe.sample)

      probes.push(Probe { box: probe.box, sample: u32(sample) })
    }
  }

  all_targets = ask(land, probes, @kept)
  prove every graph: Graph {
    if lands_by(graph, land) { are_answers(graph, @kept, probes, all_targets) }
  }

  var targets = List<u32>(), at = 0
  for i in 0..pool.size {
    invariant targets.size == i and at == @spread((old pool)[..i], share).size
    invariant every j in i..pool.size { pool[j] == (old pool)[j] }
    invariant every graph: Graph {
      if are_answers(graph, @kept, probes, all_targets)
          and @are_due(graph, old pool)
          and @is_ready() {
        every j in 0..i {
          @is_due(graph, pool[j]) and is_answer(graph, @kept, pool[j], targets[j])
        }
      }
    }

    probe = pool[i]
    own = all_targets[at..at + Int(min(share, @samples - probe.sample))]
    chosen = own.find_where(target => target != nowhere) else own.size - 1
    proof spreads_in_order(self, old pool, share, i)
    prove every graph: Graph {
      if are_answers(graph, @kept, probes, all_targets) and @is_due(graph, probe) and @is_ready() {
        @is_due(graph, Probe { ..probe, sample: u32(probe.sample + chosen) })
          and is_answer(
            graph,
            @kept,
            Probe { ..probe, sample: u32(probe.sample + chosen) },
            own[chosen],
          )
      }
    } by {
      skips_misses(graph, self, probe, own, chosen)
    }

    pool[i].sample += u32(chosen)
    targets.push(own[chosen])
    at += own.size
  }

  targets
}
