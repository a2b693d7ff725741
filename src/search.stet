// Goes down one depth at a time, until it's deep enough, nothing is left or memory runs out.
import parallel
import ./box_table { BoxTable }
import ./gravity { Flight, Moon }
import ./key_list { KeyList }
import ./keys { Depth }
import ./landing { Model }
import ./level { Level, link_halves }
import ./links { Links }
import ./memory { bytes_to_halve }
import ./region { Region }
import ./stay { Flights, Stay }
import ./steps { Steps }

pub const max_samples = 4096

pub type FinalDepth = Int where 1 <= it <= keys.max_depth
pub type Samples = Int where 1 <= it <= max_samples

// The least is room for depth 1. The most is as much as boxes with 32-bit numbers can fill.
pub type Memory = Int where 4096 <= it <= 64 << 30

pub data Plan {
  moon: Moon,
  region: Region,
  flight_seconds: F64,
  steps: Steps,
  final_depth: FinalDepth,
  samples: Samples,
  memory: Memory,
}

fn Plan.model_at(self, depth: Depth) -> Model {
  Model {
    region: @region,
    flight: Flight.new(@moon, @region.reach, @flight_seconds, @steps.at(depth)),
  }
}

// A stay has the search's own steps and samples. It's no part of the plan, and so can't change
// which boxes are kept.
pub fn Plan.stay_at(self, depth: Depth, flights: Flights) -> Stay {
  claim result.model.flight.steps == @steps.at(depth) and result.flights == flights

  Stay { model: @model_at(depth), samples: samples_at(depth, @samples), flights }
}

pub type Ending = deep_enough | nothing_left | memory_limit(bytes_needed: Int)

// `ending` is why this depth is the last, if it is.
pub data Summary { depth: Depth, kept: Size, halves: Size, ending: Ending? }

// Calls `report` with each depth once it's complete. Its paths take too much memory to keep while
// the next depth is worked out, so that waits for the report.
pub fn run_with_paths<E>(plan: Plan, report: fn(Level, Summary) fails E) {
  // Each depth halves just the boxes that the last report kept, starting from the whole region.
  claim before report_paths(level, summary, _) {
    summary.depth == level.depth()
      and if last report_paths(earlier, _, _) returned _ {
        level.parents.boxes == earlier.kept_boxes() and level.depth() == earlier.depth() + 1
      } else {
        level.parents.boxes == [keys.whole_region] and level.depth() == 1
      }
  }

  // Each depth is flown with its own steps.
  claim before Level.new(model, parents, _) {
    model.flight.steps == plan.steps.at(parents.depth + 1)
  }

  var parents = KeyList.of(0, [keys.whole_region])
  for depth in 1..=plan.final_depth {
    // No depth is begun unless all of it fits.
    invariant bytes_to_halve(parents.size) <= plan.memory
    invariant parents.depth == depth - 1
    invariant if last report_paths(earlier, _, _) returned _ {
      parents.boxes == earlier.kept_boxes() and parents.depth == earlier.depth()
    } else {
      parents.boxes == [keys.whole_region] and depth == 1
    }

    level = Level.new(plan.model_at(depth), parents, samples_at(depth, plan.samples))
    summary = summarize(plan, depth, level.links.kept_count(), level.half_count())
    report_paths(level, summary, report)
    if summary.ending is not none { return }
    parents = level.into_survivors()
  }
}

// Every report goes through here, so that a claim can name its calls.
inline fn report_paths<E>(level: Level, summary: Summary, report: fn(Level, Summary) fails E) {
  report(level, summary)
}

// The same, with only each depth's keys. The next depth needs those anyway, so it's worked out
// while they're reported, unless the report needs the memory that it would take.
pub fn run_with_keys<E>(
  plan: Plan,
  report: nonblocking fn(KeyList, Summary) fails E,
  waits_for_report: Bool = false,
) {
  // Each depth halves all of the last one's survivors, starting from the whole region.
  claim before KeyList.halves(parents, _) {
    if last KeyList.halves(_, _) returned earlier {
      parents.boxes == earlier.boxes
    } else {
      parents.boxes == [keys.whole_region]
    }
  }

  var survivors = KeyList.of(0, [keys.whole_region]), last: Summary? = none
  var reports = Reports { latest: proof_only(survivors) }
  for depth in 1..=plan.final_depth {
    // No depth is begun unless all of it fits.
    invariant bytes_to_halve(survivors.size) <= plan.memory
    invariant if last is some(summary) {
      follows(reports.latest, survivors) and summary.depth == survivors.depth
    } else {
      reports.latest == survivors
    }

    invariant survivors.depth == depth - 1

    if waits_for_report and last is some(summary) { reports.send(survivors, summary, report) }

    // A report that's waited for is over before the next depth takes any memory.
    prove if waits_for_report { reports.latest == survivors }

    (_, kept) = parallel.both_complete(
      () => if not waits_for_report and last is some(summary) {
        reports.send(survivors, summary, report)
      },
      () => link_next_depth(plan, survivors).into_kept(),
    )

    half_count = 2 * survivors.size
    survivors = survivors.halves(kept)
    summary = summarize(plan, depth, survivors.size, half_count)
    if summary.ending is not none { return reports.send(survivors, summary, report) }
    last = summary
  }
}

fn link_next_depth(plan: Plan, survivors: KeyList) -> Links {
  // Each depth is flown with its own steps.
  claim before link_halves(model, parents, _) {
    model.flight.steps == plan.steps.at(parents.keys.depth + 1)
  }

  depth = survivors.depth + 1
  link_halves(plan.model_at(depth), BoxTable.new(survivors), samples_at(depth, plan.samples))
}

// A claim can't look back at calls that are made beside other work. So this remembers the latest
// report's keys, which are at first the whole region.
type Reports { latest: ProofOnly<KeyList> }

inline fn Reports.send<E>(
  edit self,
  survivors: KeyList,
  summary: Summary,
  report: nonblocking fn(KeyList, Summary) fails E,
) {
  // No depth is skipped, and each box is a half of one in the last report.
  proved require follows(@latest, survivors) and summary.depth == survivors.depth
  claim @latest == survivors

  @latest = proof_only(survivors)
  report(survivors, summary)
}

spec fn follows(earlier: KeyList, later: KeyList) -> Bool {
  later.depth == earlier.depth + 1
    and every key in later.boxes { earlier.boxes.has(keys.parent(key)) }
}

inline fn summarize(plan: Plan, depth: Depth, kept: Size, halves: Size) -> Summary {
  Summary { depth, kept, halves, ending: ending_after(plan, depth, kept) }
}

// This only looks at counts, and never at the allocator, so every run stops at the same depth.
fn ending_after(plan: Plan, depth: Depth, survivor_count: Size) -> Ending? {
  claim (result is none)
    == (survivor_count > 0
      and depth < plan.final_depth
      and bytes_to_halve(survivor_count) <= plan.memory)

  if survivor_count == 0 { return :nothing_left }
  if depth >= plan.final_depth { return :deep_enough }
  needed = bytes_to_halve(survivor_count)
  if needed > plan.memory { :memory_limit(needed) } else { none }
}

// Lingering paths may start in only a thousandth of a large box, and losing it would lose them all.
// So the samples double for every two depths before this one.
const fine_depth = 28

fn samples_at(depth: Depth, samples: Samples) -> u32 {
  u32(samples << (max(fine_depth - depth, 0) / 2))
}
