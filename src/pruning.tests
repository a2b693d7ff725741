import random

// graph[box][sample] is where that sample lands.
fn prune_graph(graph: [List<u32>], samples: u32) -> List<Link> {
  prune(graph.size, samples, probes => probes.map(probe => graph[probe.box][probe.sample]))
}

// The plain version knows every destination, and removes one box at a time.
fn plain_prune(graph: [List<u32>], samples: u32) -> List<Link> {
  var kept = Set.of(List.filled_by(graph.size, box => u32(box))), is_done = false
  while not is_done {
    is_done = true
    for box in kept.keys() {
      if not graph[box].any(target => kept.has(target)) {
        _ = kept.swap_remove(box)
        is_done = false
      }
    }
  }

  graph.map(targets => match targets.find_where(target => kept.has(target)) {
    some(sample) => Link { target: targets[sample], tried: u32(sample + 1) }
    none => Link { target: nowhere, tried: samples }
  })
}

// Each box has about 1.2 samples that land anywhere, so many boxes go, but seldom all.
fn random_graph(count: Size, samples: u32, seed: u64) -> List<List<u32>> {
  var rng = random.new(seed)
  List.filled_by(count, _ => List.filled_by(samples, _ => {
    if rng.below(10 * Int(samples)) < 12 { u32(rng.below(count)) } else { nowhere }
  }))
}

fn kept_boxes(links: [Link]) -> List<Int> {
  List.filled_by(links.size, box => box).filter(box => links[box].target != nowhere)
}

test "a cycle stays, with whatever leads to it, and a dead end goes" {
  graph: List<List<u32>> = [[1], [0], [1], [4], [5], [nowhere], [6]]
  expect kept_boxes(prune_graph(graph, 1)) == [0, 1, 2, 6]
}

test "a box moves on to a later sample when its destination goes" {
  graph: List<List<u32>> = [[1, nowhere, 0], [2, 2, 2], [nowhere, nowhere, nowhere]]
  expect prune_graph(graph, 3)[0] == Link { target: 0, tried: 3 }
}

test "no boxes" { expect prune_graph([], 1).is_empty() }

test "a long chain unravels to its start" {
  graph: List<List<u32>> =
    List.filled_by(300, box => [if box == 299 { nowhere } else { u32(box + 1) }])
  expect kept_boxes(prune_graph(graph, 1)).is_empty()
}

type Samples = u32 where 1 <= it <= 40

test "it agrees with the plain version" (count: u8, samples: Samples, seed: u64) {
  graph = random_graph(count, samples, seed)
  expect prune_graph(graph, samples) == plain_prune(graph, samples)
}

test "it agrees with the plain version when threads share the blocks" {
  count = each(block_size - 1, block_size, block_size + 1, 3 * block_size + 70)
  graph = random_graph(count, 3, 7)
  links = prune_graph(graph, 3)
  expect links == plain_prune(graph, 3)
  expect count / 10 < kept_boxes(links).size < count / 2
}

test "a link to a box that was removed is noticed" {
  removed = Link { target: nowhere, tried: 1 }
  expect is_closed([Link { target: 0, tried: 1 }, removed])
  expect not is_closed([Link { target: 1, tried: 1 }, removed])
}
