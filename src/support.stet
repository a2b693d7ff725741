// The words that `prune`'s claim uses.
part of pruning

// Where each sample of each box lands, as `graph[box][sample]`. Only proofs have one.
type Graph = List<List<u32>>

spec fn destination(graph: Graph, box: Int, sample: Int) -> u32 {
  targets = graph.get(box) else return nowhere
  targets.get(sample) else nowhere
}

spec fn hits(graph: Graph, marks: [Marks], box: Int, sample: Int) -> Bool {
  has_mark(marks, destination(graph, box, sample))
}

// None of the box's samples before number `end` lands in a marked box.
spec fn misses(graph: Graph, marks: [Marks], box: Int, end: Int) -> Bool {
  every sample in 0..end { not hits(graph, marks, box, sample) }
}

// Each marked box has a sample that lands in a marked box.
spec fn is_supported(graph: Graph, marks: [Marks], count: Int, samples: Int) -> Bool {
  every box in 0..row_length * marks.size {
    if has_mark(marks, box) { box < count and not misses(graph, marks, box, samples) }
  }
}

spec fn is_within(some_marks: [Marks], marks: [Marks]) -> Bool {
  every box in 0..row_length * some_marks.size {
    if has_mark(some_marks, box) { has_mark(marks, box) }
  }
}

spec fn are_answers(graph: Graph, kept: [Marks], probes: [Probe], targets: [u32]) -> Bool {
  targets.size == probes.size
    and every i, probe in probes { is_answer(graph, kept, probe, targets[i]) }
}

spec fn is_answer(graph: Graph, kept: [Marks], probe: Probe, target: u32) -> Bool {
  target
    == if hits(graph, kept, probe.box, probe.sample) {
      destination(graph, probe.box, probe.sample)
    } else {
      nowhere
    }
}

// A sample lands in the same box whenever it's flown, and whichever others are flown with it.
spec fn lands_by(graph: Graph, land: pure fn([Probe], [Marks]) -> List<u32>) -> Bool {
  opaque
  every probes: List<Probe> {
    every kept: List<Marks> {
      if ask(land, probes, kept) returns targets { are_answers(graph, kept, probes, targets) }
    }
  }
}

// Every set of boxes that holds itself up is kept whole.
spec fn keeps_supported(graph: Graph, kept: [Marks], count: Int, samples: Int) -> Bool {
  every held: List<Marks> {
    if is_supported(graph, held, count, samples) { is_within(held, kept) }
  }
}

// Each kept box links to where the first of its samples to hit a kept box lands.
spec fn has_first_hits(graph: Graph, state: Links, samples: u32) -> Bool {
  every box in 0..row_length * state.kept.size {
    if has_mark(state.kept, box) {
      link = state.layout.link_at(state.words, box)
      box < state.layout.count
        and 0 < link.tried <= samples
        and link.target == destination(graph, box, link.tried - 1)
        and has_mark(state.kept, link.target)
        and misses(graph, state.kept, box, link.tried - 1)
    }
  }
}

// Every box is kept, and any samples that have been tried were recorded truly.
spec fn is_fair_start(graph: Graph, state: Links, samples: u32) -> Bool {
  state.has_rows()
    and state.layout.has_room(samples)
    and state.layout.count < nowhere
    and every box in 0..row_length * state.kept.size {
      has_mark(state.kept, box) == (box < state.layout.count)
        and is_true_link(graph, state.kept, samples, box, state.layout.link_at(state.words, box))
    }
}

// Every sample that has been tried misses, apart from the last if the link's target is marked.
spec fn is_true_link(graph: Graph, kept: [Marks], samples: u32, box: Int, link: Link) -> Bool {
  link.tried <= samples
    and if has_mark(kept, link.target) {
      link.tried > 0
        and link.target == destination(graph, box, link.tried - 1)
        and misses(graph, kept, box, link.tried - 1)
    } else {
      misses(graph, kept, box, link.tried)
    }
}

pub proof fn new_links_are_a_fair_start(graph: Graph, count: Size, samples: u32) {
  require count < nowhere, count.bit_width() + samples.bit_width() <= 48
  claim if Links.new(count, samples) returns state { is_fair_start(graph, state, samples) }
}
