// Tries the first samples of a box and of its mirror image with one set of flights.
//
// Two twins' centers are opposite, and each one's sample 1 is opposite the other's sample 2. No
// later samples pair up. This only gives pruning a head start, and a box that has no twin is left
// untried.
import parallel
import ./ends
import ./keys
import ./landing { Halves }
import ./links { Layout, Link, Links, Marks, nowhere, row_length }
import ./pruning { Probe }

const rows_per_job = 128

// The links of the boxes' twins are elsewhere, so they wait in a list. A few jobs at a time keep it
// short.
const jobs_at_once = 16

// No sample may have been tried yet.
pub fn link_twins(halves: Halves, edit state: Links, samples: u32) {
  claim state.layout == old state.layout and state.kept == old state.kept
  claim state.words.size == old state.words.size

  (layout, row_count) = (state.layout, state.kept.size)
  for start in 0..row_count by jobs_at_once * rows_per_job {
    box = start * row_length
    if box == layout.count or not is_first_twin(halves.parents.keys.half(box), halves.depth) {
      return
    }

    end = min(start + jobs_at_once * rows_per_job, row_count)
    bounds = List.filled_by((end - start).ceil_div(rows_per_job) + 1, job => {
      min(start + job * rows_per_job, end) * layout.row_words
    })

    kept = state.kept[..]
    waiting = parallel.map_parts(edit state.words, bounds, (job, edit words) => {
      first = (start + job * rows_per_job) * row_length
      link_part(halves, layout, kept, samples, first, edit words)
    })

    for part in waiting {
      for (twin, link) in part { layout.store(edit state.words, twin, link) }
    }
  }
}

// The first twin is the one on the planet's side. All of those come before the others.
inline fn is_first_twin(key: u64, depth: keys.Depth) -> Bool { key >> (depth - 1) == 0b10 }

// Links the first twins among a part's boxes, and returns the other twins' links.
fn link_part(
  halves: Halves,
  layout: Layout,
  kept: [Marks],
  samples: u32,
  first: Size,
  edit words: [u32],
) -> List<(u32, Link)> {
  parents = halves.parents.keys
  end = min((first + words.size / layout.row_words * row_length) / 2, parents.size)
  var mirrors = List<u64>()
  for parent in parents.between(first / 2, end) {
    for side in 0..2 {
      key = keys.half(parent, side)
      if is_first_twin(key, halves.depth) { mirrors.push(keys.mirror(key, halves.depth)) }
    }
  }

  var twins = List.filled(mirrors.size, nowhere), centers = List<Probe>()
  ends.number_each(halves.parents, mirrors, kept, edit twins)
  for at, twin in twins {
    if twin != nowhere { centers.push(Probe { box: u32(first + at), sample: 0 }) }
  }

  var others = List<(u32, Link)>(), retries = List<Probe>()
  others.reserve(centers.size)
  targets = halves.land_both(centers, kept)
  for i, center in centers {
    at = center.box - u32(first)
    if targets[2 * i] & targets[2 * i + 1] == nowhere and samples >= 3 {
      retries.push(Probe { ..center, sample: 1 })
      retries.push(Probe { ..center, sample: 2 })
    } else {
      layout.store(edit words, at, Link { target: targets[2 * i], tried: 1 })
      others.push((twins[at], Link { target: targets[2 * i + 1], tried: 1 }))
    }
  }

  for i, four in halves.land_both(retries, kept).chunks(4) {
    at = retries[2 * i].box - u32(first)
    layout.store(edit words, at, second_or_third(four[0], four[2]))
    others.push((twins[at], second_or_third(four[3], four[1])))
  }

  others
}

inline fn second_or_third(second: u32, third: u32) -> Link {
  if second != nowhere {
    Link { target: second, tried: 2 }
  } else {
    Link { target: third, tried: 3 }
  }
}
