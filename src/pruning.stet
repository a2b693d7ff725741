// Removes boxes until each of the rest has a sample that lands in one of the rest.
//
// The boxes are only numbers here. Flying a sample costs far more than anything else, so a box
// keeps just one link: its first sample that lands in a box that hasn't been removed. It tries its
// later samples only if that box goes. No sample is skipped unless its destination is gone for
// good, so the outcome is the largest set that holds itself up, in whatever order boxes are
// visited.
//
// The work is done in rounds. In each, a thread edits the links of one part of the boxes, and only
// reads which boxes were kept after the last round, so there are no locks.
import parallel
import ./links { Layout, Link, Links, Marks, nowhere, row_length }

// Flights are cheaper in bulk, so a part gathers about this many boxes before it tries them.
const pool_size = 6144

// When there would be fewer probes than this, each box tries several samples at once.
const fewest_probes = 192

// Asks where one sample of one box lands.
pub data Probe { box: u32, sample: u32 }

// `land` gives the destination of each probe, in order, or `nowhere` if that isn't a marked box.
pub fn prune(edit state: Links, samples: u32, land: pure fn([Probe], [Marks]) -> List<u32>) {
  claim state.layout == old state.layout
  claim state.words.size == old state.words.size and state.kept.size == old state.kept.size
  claim state.holds_itself_up()

  layout = state.layout
  var before = copy state.kept, broken: Size = layout.count
  loop {
    rows = rows_per_part(before.size, broken * Int(samples))
    round = Round { layout, samples, kept: before }
    var tallies = List.filled(before.size.ceil_div(rows), Tally {})
    edit words = state.words[..]
    edit kept = state.kept[..]
    parallel.each_index(tallies.size, part => {
      edit own_words = words.chunk_up_to(part, rows * layout.row_words)
      edit own_marks = kept.chunk_up_to(part, rows)
      tallies[part] =
        round.mend(u32(part * rows * row_length), edit own_words, edit own_marks, land)
    })

    if tallies.all(tally => tally.removed == 0) { break }
    broken = tallies.sum(tally => tally.broken)
    before.copy_from(state.kept)
  }

  if not state.is_closed() { panic("a box was kept without a path into another") }
}

// More parts share the work more evenly, but each of them ends with flights that are partly empty.
fn rows_per_part(row_count: Size, most_probes: Size) -> Size {
  row_count.ceil_div((most_probes / (16 * pool_size)).clamp(4, 32))
}

// How many of a part's boxes needed a new link, and how many found none.
data Tally { broken: Size = 0, removed: Size = 0 }

// `kept` marks the boxes that were left after the last round.
data Round { layout: Layout, samples: u32, kept: [Marks] }

// Finds a new link for each box of a part whose target is gone, or else removes the box. `first` is
// the number of the part's first box.
fn Round.mend(
  self,
  first: u32,
  edit words: [u32],
  edit marks: [Marks],
  land: pure fn([Probe], [Marks]) -> List<u32>,
) -> Tally {
  var tally = Tally {}, pool = List<Probe>(), next_row: Size = 0, wanted = fewest_probes
  loop {
    while pool.size <= pool_size - row_length and next_row < marks.size {
      (row, broken) = @layout.find_broken(words, marks, next_row, @kept) else (marks.size, 0)
      next_row = row + 1
      tally.broken += broken.count_ones()
      var remaining = broken
      while remaining != 0 {
        at = u32(row * row_length + remaining.trailing_zeros())
        remaining &= remaining - 1
        tried = @layout.load(words, at).tried
        if tried < @samples {
          pool.push(Probe { box: first + at, sample: tried })
        } else {
          links.unmark(edit marks, at)
          tally.removed += 1
        }
      }
    }

    if pool.is_empty() { return tally }

    // The longer a few boxes go on missing, the less likely a larger share is to be wasted.
    share = u32(wanted / pool.size)
    if share > 0 { wanted = min(wanted + wanted / 4, pool_size) }
    targets = if share < 2 { land(pool, @kept) } else { @land_several(edit pool, share, land) }
    tally.removed += @record(first, edit pool, targets, edit words, edit marks)
  }
}

// Leaves each box that missed in the pool, at its next sample, or removes it if it has no more.
// Returns how many were removed.
fn Round.record(
  self,
  first: u32,
  edit pool: List<Probe>,
  targets: [u32],
  edit words: [u32],
  edit marks: [Marks],
) -> Size {
  require pool.size == targets.size

  // Whether a sample hit can't be predicted, so the boxes are sorted out without a branch.
  var settled = List.filled(pool.size, (u32(0), Link { target: 0, tried: 0 })), left = 0
  for i, target in targets {
    (box, tried) = (pool[i].box, pool[i].sample + 1)
    settled[i - left] = (box, Link { target, tried })
    pool[left] = Probe { box, sample: tried }
    left += Int((target == nowhere) & (tried < @samples))
  }

  var removed: Size = 0
  for (box, link) in settled[..targets.size - left] {
    @layout.store(edit words, box - first, link)
    if link.target == nowhere {
      links.unmark(edit marks, box - first)
      removed += 1
    }
  }

  pool.truncate(left)
  removed
}

// Tries up to `share` samples of each box. Moves each probe on to the first of those that hits, or
// else to the last, and returns where that one lands.
fn Round.land_several(
  self,
  edit pool: [Probe],
  share: u32,
  land: pure fn([Probe], [Marks]) -> List<u32>,
) -> List<u32> {
  var probes = List<Probe>()
  for probe in pool {
    for sample in probe.sample..min(probe.sample + share, @samples) {
      probes.push(Probe { box: probe.box, sample: u32(sample) })
    }
  }

  all_targets = land(probes, @kept)
  var targets = List<u32>(), at = 0
  for edit probe in pool {
    own = all_targets[at..at + Int(min(share, @samples - probe.sample))]
    chosen = own.find_where(target => target != nowhere) else own.size - 1
    probe.sample += u32(chosen)
    targets.push(own[chosen])
    at += own.size
  }

  targets
}
