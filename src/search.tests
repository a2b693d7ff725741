import math { tau }
import ./keys { BoxKey }

const deimos = Moon { gm: 96_200.0, radius: 6200.0, turn_rate: tau / 109_075.0 }

const rough = Plan {
  moon: deimos,
  region: Region { reach: 30_000.0, speed: 6.0 },
  flight_seconds: 2500.0,
  steps: :fixed(2),
  final_depth: 7,
  samples: 1,
  memory: 1 << 20,
}

data Report { depth: Int, survivors: List<BoxKey>, ending: Ending? }

// All three ways of running have to report the same.
fn reports_of(chosen: Plan) -> List<Report> {
  var reports = List<Report>(), others = List<Report>()
  run_with_keys(chosen, (survivors, summary) => {
    expect summary.kept == survivors.size
    expect summary.halves == 2 * (reports.last()?.survivors.size else 1)
    reports.push(Report {
      depth: summary.depth,
      survivors: survivors.list(),
      ending: summary.ending,
    })
  })

  run_with_paths(chosen, (level, summary) => {
    survivors = level.parents.halves(level.links.kept).list()
    others.push(Report { depth: summary.depth, survivors, ending: summary.ending })
  })

  var awaited = List<Report>()
  run_with_keys(chosen, (survivors, summary) => {
    awaited.push(Report {
      depth: summary.depth,
      survivors: survivors.list(),
      ending: summary.ending,
    })
  }, waits_for_report: true)

  expect others == reports and awaited == reports
  reports
}

test "each depth is reported in turn, and lies inside the one before" {
  reports = reports_of(rough)
  expect reports.map(report => report.depth) == [1, 2, 3, 4, 5, 6, 7]
  expect reports[..6].all(report => report.ending is none) and reports[6].ending == :deep_enough
  for i in 1..reports.size {
    expect reports[i].survivors.is_sorted()
    expect reports[i].survivors.all(key => reports[i - 1].survivors.has(key / 2))
  }
}

test "at the memory limit it ends with a complete depth, and one more byte goes a depth further" {
  full = reports_of(Plan { ..rough, final_depth: 9 })
  needed = bytes_to_halve(full[7].survivors.size)
  expect reports_of(Plan { ..rough, final_depth: 9, memory: needed }) == full
  expect reports_of(Plan { ..rough, final_depth: 9, memory: needed - 1 })
    == full[..7] + [Report { ..full[7], ending: :memory_limit(needed) }]
}

test "it stops when nothing is left" {
  inside_moon = Region { reach: 1000.0, speed: 6.0 }
  expect reports_of(Plan { ..rough, region: inside_moon, steps: :fixed(1) })
    == [Report { depth: 1, survivors: [], ending: :nothing_left }]
}

test "large boxes get more samples" {
  expect [1, 24, 25, 26, 27, 60].map(depth => samples_at(depth, 3)) == [3 << 13, 12, 6, 6, 3, 3]
}

test "the least memory holds depth 1, and the most can't run out of box numbers" {
  expect bytes_to_halve(1) <= 4096
  expect bytes_to_halve(Int(links.nowhere) / 2) > 64 << 30
}
