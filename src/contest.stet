// Chooses a box's start: the safest of its samples that also stay with finer steps.
//
// Those steps cost four times as much, so the samples are tried safest first, until one stays.
import ./keys { BoxKey }
import ./sobol

// A sample that stays with its depth's own steps. Its distances are from the moon's center, in
// meters.
pub data Start { sample: sobol.Number, nearest: F64 where it >= 0.0, farthest: F64 }

// `verdicts` says, for each of the first few starts, whether it stays with finer steps.
pub type Contest {
  pub readonly key: BoxKey,
  pub readonly starts: List<Start>,
  verdicts: List<Bool> = [],
}
  claim every i, a in @starts {
    every b in @starts[i..] { a.nearest >= b.nearest }
  }

// The starts are in order of sample, which decides their ties.
pub fn Contest.new(key: BoxKey, take starts: List<Start>) -> Contest {
  claim result.key == key
    and is_permutation(result.starts, old starts)
    and result.verdicts.is_empty()

  starts.sort_with((a, b) => a.nearest > b.nearest)
  Contest { key, starts }
}

pub fn Contest.is_open(self) -> Bool { @verdicts.size < @starts.size and not @verdicts.has(true) }

// Returns up to `count` starts to try next.
pub fn Contest.next(self, count: Size) -> [Start] {
  @starts[@verdicts.size..].first_items(if @is_open() { count } else { 0 })
}

// Takes the verdicts on the starts that `next` gave.
pub fn Contest.record(edit self, verdicts: [Bool]) { @verdicts.extend(verdicts) }

pub fn Contest.winner(self) -> Start? {
  require not @is_open()

  // The winner has stayed with finer steps, and they've lost every start that's safer.
  claim if result is some(won) {
    any i, start in @starts { identical(start, won) and @verdicts.get(i) == true }
  }

  claim every i, start in @starts {
    @verdicts.get(i) == false or (result is some(won) and won.nearest >= start.nearest)
  }

  @starts[try @verdicts.find(true)]
}
