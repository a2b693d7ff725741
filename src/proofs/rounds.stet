// What's true of each box while pruning goes on.
part of pruning

spec fn Round.is_ready(self) -> Bool {
  @layout.has_room(@samples)
    and @layout.count < nowhere
    and every box in @layout.count..row_length * @kept.size { not has_mark(@kept, box) }
}

// A box's link is true, and it's only been removed if all of its samples miss.
spec fn Round.is_box(self, graph: Graph, box: Int, link: Link, is_kept: Bool) -> Bool {
  is_true_link(graph, @kept, @samples, box, link)
    and if is_kept {
      has_mark(@kept, box)
    } else {
      box >= @layout.count or misses(graph, @kept, box, @samples)
    }
}

spec fn Round.is_part(self, graph: Graph, first: Int, words: [u32], marks: [Marks]) -> Bool {
  @is_ready()
    and words.size == marks.size * @layout.row_words
    and every at in 0..row_length * marks.size {
      @is_box(graph, first + at, @layout.link_at(words, at), has_mark(marks, at))
    }
}

spec fn is_between_rounds(graph: Graph, state: Links, samples: u32) -> Bool {
  state.has_rows()
    and Round { layout: state.layout, samples, kept: state.kept }.is_part(
      graph,
      0,
      state.words,
      state.kept,
    )
    and keeps_supported(graph, state.kept, state.layout.count, samples)
}

spec fn Round.are_broken(self, words: [u32], row_count: Int, row: Int, broken: Marks) -> Bool {
  every k in 0..row_length {
    if has_bit32(broken, k) {
      row < row_count and not has_mark(@kept, @layout.target_of(words, row_length * row + k))
    }
  }
}

// The probe is for the first of its box's samples that may still hit.
spec fn Round.is_due(self, graph: Graph, probe: Probe) -> Bool {
  probe.sample < @samples and misses(graph, @kept, probe.box, probe.sample)
}

spec fn Round.are_due(self, graph: Graph, pool: [Probe]) -> Bool {
  every probe in pool { @is_due(graph, probe) }
}

// The link is to a kept box, or else the box has run out of samples.
spec fn Round.is_settled(self, graph: Graph, box: Int, link: Link) -> Bool {
  if link.target == nowhere {
    link.tried == @samples and misses(graph, @kept, box, @samples)
  } else {
    has_mark(@kept, link.target) and is_true_link(graph, @kept, @samples, box, link)
  }
}

// This many of a box's samples, from the probe's on.
spec fn run_of(probe: Probe, count: Int) -> [Probe] {
  decreases count
  claim result.size == max(count, 0)
  claim every k, each in result {
    each == Probe { ..probe, sample: u32.wrap(probe.sample + k) }
  }

  if count <= 0 {
    []
  } else {
    run_of(probe, count - 1) + [Probe { ..probe, sample: u32.wrap(probe.sample + count - 1) }]
  }
}

spec fn Round.spread(self, pool: [Probe], share: u32) -> [Probe] {
  pool.flat_map(probe => run_of(probe, min(Int(share), @samples - probe.sample)))
}

proof fn spreads_in_order(round: Round, pool: [Probe], share: u32, i: Int) {
  require 0 <= i < pool.size
  claim round.spread(pool[..i + 1], share)
    == round.spread(pool[..i], share)
      + run_of(pool[i], min(Int(share), round.samples - pool[i].sample))
  claim round.spread(pool[..i + 1], share).is_prefix_of(round.spread(pool, share))
}

proof fn skips_misses(graph: Graph, round: Round, probe: Probe, targets: [u32], chosen: Int) {
  require round.is_ready(),
    round.is_due(graph, probe),
    0 <= chosen < targets.size <= round.samples - probe.sample
  require are_answers(graph, round.kept, run_of(probe, targets.size), targets)
  require every k in 0..chosen { targets[k] == nowhere }

  spec later = Probe { ..probe, sample: u32(probe.sample + chosen) }
  claim round.is_due(graph, later) and is_answer(graph, round.kept, later, targets[chosen])

  prove every sample in probe.sample..probe.sample + chosen {
    not hits(graph, round.kept, probe.box, sample)
  } by {
    prove is_answer(
      graph,
      round.kept,
      run_of(probe, targets.size)[sample - probe.sample],
      targets[sample - probe.sample],
    )
  }
}

spec fn Round.are_rows(
  self,
  graph: Graph,
  words: [u32],
  marks: [Marks],
  from: Int,
  to: Int,
) -> Bool {
  require 0 <= from <= to <= marks.size, words.size == marks.size * @layout.row_words

  @is_part(
    graph,
    row_length * from,
    words[from * @layout.row_words..to * @layout.row_words],
    marks[from..to],
  )
}

proof fn reads_rows(graph: Graph, round: Round, words: [u32], marks: [Marks], from: Int, to: Int) {
  require 0 <= from <= to <= marks.size, words.size == marks.size * round.layout.row_words
  claim round.are_rows(graph, words, marks, from, to)
    == (round.is_ready() and every box in row_length * from..row_length * to {
      round.is_box(graph, box, round.layout.link_at(words, box), has_mark(marks, box))
    })

  links.rows_stand_alone(round.layout, words, from, to)
}

// The whole is right just if one part is, and what's before and after it.
proof fn splits(graph: Graph, round: Round, words: [u32], marks: [Marks], from: Int, to: Int) {
  require 0 <= from <= to <= marks.size, words.size == marks.size * round.layout.row_words
  claim round.is_part(graph, 0, words, marks)
    == (round.are_rows(graph, words, marks, 0, from)
      and round.are_rows(graph, words, marks, from, to)
      and round.are_rows(graph, words, marks, to, marks.size))

  reads_rows(graph, round, words, marks, 0, from)
  reads_rows(graph, round, words, marks, from, to)
  reads_rows(graph, round, words, marks, to, marks.size)
}
