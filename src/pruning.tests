import random

// graph[box][sample] is where that sample lands.
fn prune_graph(graph: [List<u32>], samples: u32) -> List<Link> {
  var state = Links.new(graph.size, samples)
  prune(edit state, samples, (probes, kept) => probes.map(probe => {
    target = graph[probe.box][probe.sample]
    if target != nowhere and links.is_marked(kept, target) { target } else { nowhere }
  }))

  List.filled_by(graph.size, box => state.get(u32(box)))
}

// The plain version knows every destination, and removes one box at a time.
fn plain_prune(graph: [List<u32>], samples: u32) -> List<Link> {
  var kept = Set.of(List.filled_by(graph.size, box => u32(box))), is_done = false
  while not is_done {
    is_done = true
    for box in kept.keys() {
      if not graph[box].any(target => kept.has(target)) {
        _ = kept.swap_remove(box)
        is_done = false
      }
    }
  }

  graph.map(targets => match targets.find_where(target => kept.has(target)) {
    some(sample) => Link { target: targets[sample], tried: u32(sample + 1) }
    none => Link { target: nowhere, tried: samples }
  })
}

// Each box has about 1.2 samples that land anywhere, so many boxes go, but seldom all.
fn random_graph(count: Size, samples: u32, seed: u64) -> List<List<u32>> {
  var rng = random.new(seed)
  List.filled_by(count, _ => List.filled_by(samples, _ => {
    if rng.below(10 * Int(samples)) < 12 { u32(rng.below(count)) } else { nowhere }
  }))
}

fn kept_boxes(links: [Link]) -> List<Int> {
  List.filled_by(links.size, box => box).filter(box => links[box].target != nowhere)
}

test "a cycle stays, with whatever leads to it, and a dead end goes" {
  graph: List<List<u32>> = [[1], [0], [1], [4], [5], [nowhere], [6]]
  expect kept_boxes(prune_graph(graph, 1)) == [0, 1, 2, 6]
}

test "a box moves on to a later sample when its destination goes" {
  graph: List<List<u32>> = [[1, nowhere, 0], [2, 2, 2], [nowhere, nowhere, nowhere]]
  expect prune_graph(graph, 3)[0] == Link { target: 0, tried: 3 }
}

test "no boxes" { expect prune_graph([], 1).is_empty() }

test "a long chain unravels to its start" {
  graph: List<List<u32>> =
    List.filled_by(300, box => [if box == 299 { nowhere } else { u32(box + 1) }])
  expect kept_boxes(prune_graph(graph, 1)).is_empty()
}

type Samples = u32 where 1 <= it <= 40

test "it agrees with the plain version" (count: u8, samples: Samples, seed: u64) {
  graph = random_graph(count, samples, seed)
  expect prune_graph(graph, samples) == plain_prune(graph, samples)
}

test "it agrees with the plain version when threads share the parts" {
  // The last is too many for each part's boxes to fit in its pool at once.
  count = each(4095, 4096, 4097, 4 * pool_size + 70)
  graph = random_graph(count, 3, 7)
  links = prune_graph(graph, 3)
  expect links == plain_prune(graph, 3)
  expect count / 10 < kept_boxes(links).size < count / 2
}

test "a box that uses many samples gets the first that holds, even if its link needs two words" {
  samples: u32 = each(5000, 1 << 26)
  var state = Links.new(70, samples)
  prune(edit state, samples, (probes, _) => probes.map(probe => {
    if probe.sample >= probe.box * probe.box { probe.sample % 70 } else { nowhere }
  }))

  for box in 0..70 {
    expect state.get(u32(box)) == Link { target: u32(box * box % 70), tried: u32(box * box + 1) }
  }
}
