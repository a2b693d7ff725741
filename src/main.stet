// linger --gm GM --radius METERS --reach METERS [OPTIONS]
//
// Prints the boxes that survive at each depth on standard output, or with --stay the starts in them
// that last. Progress goes to standard error.
import cli
import io
import ./memory { room_for_rows }
import ./options { Options }
import ./output { Format, Totals }
import ./search { Plan, Summary }
import ./stay { Flights }

fn print_search(plan: Plan, format: Format, is_last_only: Bool) {
  print(format.header)
  region = plan.region
  if format is :paths {
    search.run_with_paths(plan, (level, summary) => {
      if not is_last_only or summary.ending is not none { output.write_paths(level, region, print) }
      print_progress(plan, summary)
    })
  } else {
    search.run_with_keys(plan, (survivors, summary) => {
      if not is_last_only or summary.ending is not none {
        if format is :boxes {
          output.write_boxes(survivors, region, print)
        } else {
          output.write_keys(survivors, print)
        }
      }

      print_progress(plan, summary)
    })
  }
}

fn print_stays(plan: Plan, flights: Flights, best: Int?, is_last_only: Bool) {
  io.print_error("stays of {flights} flights")
  print(output.stays_header)
  search.run_with_keys(plan, (survivors, summary) => {
    var totals: Totals? = none
    if not is_last_only or summary.ending is not none {
      stay = plan.stay_at(summary.depth, flights)
      totals = match best {
        some(count) =>
          output.write_best_stays(survivors, stay, count, room_for_rows(plan.memory), print)
        none => output.write_stays(survivors, stay, print)
      }
    }

    print_progress(plan, summary, totals)
  }, waits_for_report: best is not none)
}

fn print(bytes: [u8]) { io.with_stdout(add => add(bytes)) }

fn print_progress(plan: Plan, summary: Summary, stays: Totals? = none) {
  Summary { depth, kept, halves, ending } = summary
  steps = plan.steps.at(depth)
  if steps != plan.steps.at(depth - 1) {
    io.print_error("from depth {depth}, flights take {steps} steps")
  }

  io.print_error("depth {depth}: kept {kept} of {halves} boxes")
  if stays is some(Totals { tried, stayed, boxes, rows }) {
    io.print_error("depth {depth}: {stayed} of {tried} samples stay, in {boxes} boxes")
    if rows < boxes {
      io.print_error("depth {depth}: finer steps leave no start in {boxes - rows} of those boxes")
    }
  }

  match ending {
    some(:nothing_left) if plan.samples < search.max_samples =>
      io.print_error("stopped: no sampled path lingers, but more --samples may find one")
    some(:nothing_left) => io.print_error("stopped: no sampled path lingers")
    some(:memory_limit(needed)) => io.print_error(
      "stopped at the memory limit: depth {depth} is complete, and depth {depth + 1} needs --memory {needed}"
    )
    some(:deep_enough) | none => {}
  }
}

fn main() -> u8 {
  options = cli.read<Options>("linger") catch e { return cli.report(e) }
  (plan, description, stay_flights, best) = (
    options.plan(),
    options.describe(),
    options.stay_flights(),
    options.best_count(),
  ) catch mistake {
    return cli.report(cli.invalid("linger", mistake.message))
  }

  io.print_error(description)
  {
    match stay_flights {
      some(flights) => print_stays(plan, flights, best, options.last)
      none => print_search(plan, options.format else :boxes, options.last)
    }
  } catch e {
    return io.report(1, "linger: the output is incomplete: {e}")
  }

  0
}
