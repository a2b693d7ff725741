// Removes boxes until each of the rest has a sample that lands in one of the rest.
//
// The boxes are only numbers here. Flying a sample costs far more than anything else, so a box
// keeps just one link: its first sample that lands in a box that hasn't been removed. It tries its
// later samples only if that box goes. No sample is skipped unless its destination is gone for
// good, so the outcome is the largest set that holds itself up, in whatever order boxes are
// visited.
//
// The work is done in rounds. In each, a thread edits the links of one block of boxes, and only
// reads which boxes were alive after the last round, so there are no locks.
import parallel
import ./gravity { lanes }

const words_per_block = 64
const block_size = 64 * words_per_block

// The destination of a sample that lands in no box, and of a box that has been removed.
pub const nowhere = u32.max_value()

// `tried` counts the samples that a box has used. The last of them is the one that lands in
// `target`.
pub data Link { target: u32, tried: u32 }

// Asks where one sample of one box lands.
pub data Probe { box: u32, sample: u32 }

// One bit for each box of a block.
type Marks = [u64; words_per_block]

// Returns each box's link. `land` gives the destination of each probe, in order.
pub fn prune(count: Size, samples: u32, land: pure fn([Probe]) -> List<u32>) -> List<Link> {
  require count < nowhere, samples > 0
  claim result.size == count
  claim is_closed(result)

  block_count = count.ceil_div(block_size)
  bounds = List.filled_by(block_count + 1, block => min(block * block_size, count))
  var links = List.filled(count, Link { target: nowhere, tried: 0 })
  var alive =
    List.filled_by(block_count, block => marks_where(bounds[block + 1] - bounds[block], _ => true))
  loop {
    has_lost = parallel.map_parts(edit links, bounds, (block, edit part) => {
      mend_block(edit part, block, alive, samples, land)
    })

    if not has_lost.has(true) { break }

    // The marks are changed in place. A new list in each round would take the program over its
    // memory limit, since freed lists aren't given back at once.
    alive.parallel_each((block, edit marks) => {
      part = links[bounds[block]..bounds[block + 1]]
      if has_lost[block] {
        marks = marks_where(part.size, at => part[at].target != nowhere)
      }
    })
  }

  if not is_closed(links) { panic("a box was kept without a path into another") }
  links
}

// Whether each box that's kept links to a box that's kept.
pub fn is_closed(links: [Link]) -> Bool {
  links.all(
    link => link.target == nowhere
      or (link.target < links.size and links[link.target].target != nowhere)
  )
}

// Finds a new link for each box whose target is gone. Returns whether any box was removed.
fn mend_block(
  edit links: [Link],
  block: Int,
  alive: [Marks],
  samples: u32,
  land: pure fn([Probe]) -> List<u32>,
) -> Bool {
  var has_lost = false
  var broken = cut_links(edit links, alive[block], alive)
  var probes = List<Probe>(), wanted = lanes
  while not broken.is_empty() {
    // Flights are cheaper in bulk, so when few boxes are left, each tries several samples at once.
    // The longer they go on missing, the less likely that is to be wasted.
    share = u32(max(wanted / broken.size, 1))
    wanted = min(wanted + wanted / 4, block_size)
    probes.clear()
    for at in broken {
      tried = links[at].tried
      box = u32(block * block_size + at)
      for sample in tried..tried + min(share, samples - tried) {
        probes.push(Probe { box, sample: u32(sample) })
      }
    }

    for i, target in land(probes) {
      edit link = links[Int(probes[i].box) % block_size]
      if link.target != nowhere { continue }
      link.tried += 1
      if is_alive(alive, target) { link.target = target }
    }

    broken.retain(at => {
      is_broken = links[at].target == nowhere
      is_spent = is_broken and links[at].tried == samples
      if is_spent { has_lost = true }
      is_broken and not is_spent
    })
  }

  has_lost
}

// Cuts each marked box's link if its target is gone, and returns those boxes' places in the block.
fn cut_links(edit links: [Link], marks: Marks, alive: [Marks]) -> List<Int> {
  var broken = List<Int>()
  for word_number, word in marks {
    var remaining = word
    while remaining != 0 {
      at = 64 * word_number + remaining.trailing_zeros()
      remaining &= remaining - 1
      if not is_alive(alive, links[at].target) {
        links[at].target = nowhere
        broken.push(at)
      }
    }
  }

  broken
}

inline fn is_alive(alive: [Marks], box: u32) -> Bool {
  at = Int(box)
  box != nowhere and (alive[at / block_size][at % block_size / 64] >> (at % 64)) & 1 == 1
}

// Marks those of a block's first `count` boxes that pass the test.
inline fn marks_where(count: Int, is_marked: fn(Int) -> Bool) -> Marks {
  var marks = [u64(0); words_per_block]
  for first in 0..count by 64 {
    var word: u64 = 0
    for bit in 0..min(count - first, 64) { word |= u64(is_marked(first + bit)) << bit }
    marks[first / 64] = word
  }

  marks
}
