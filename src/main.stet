// linger --gm GM --radius METERS --reach METERS [OPTIONS]
//
// Prints the boxes that survive at each depth on standard output, and progress on standard error.
import cli
import io
import ./options { Options }
import ./output { Format }
import ./search { Plan, Summary }

fn print_search(plan: Plan, format: Format, is_last_only: Bool) {
  print(format.header)
  region = plan.region
  if format is :paths {
    search.run_with_paths(plan, (level, summary) => {
      if not is_last_only or summary.ending is not none { output.write_paths(level, region, print) }
      print_progress(plan, summary)
    })
  } else {
    search.run_with_keys(plan, (survivors, summary) => {
      if not is_last_only or summary.ending is not none {
        if format is :boxes {
          output.write_boxes(survivors, region, print)
        } else {
          output.write_keys(survivors, print)
        }
      }

      print_progress(plan, summary)
    })
  }
}

fn print(bytes: [u8]) { io.with_stdout(add => add(bytes)) }

fn print_progress(plan: Plan, summary: Summary) {
  Summary { depth, kept, halves, ending } = summary
  steps = plan.steps.at(depth)
  if steps != plan.steps.at(depth - 1) {
    io.print_error("from depth {depth}, flights take {steps} steps")
  }

  io.print_error("depth {depth}: kept {kept} of {halves} boxes")
  match ending {
    some(:nothing_left) if plan.samples < search.max_samples =>
      io.print_error("stopped: no sampled path lingers, but more --samples may find one")
    some(:nothing_left) => io.print_error("stopped: no sampled path lingers")
    some(:memory_limit(needed)) => io.print_error(
      "stopped at the memory limit: depth {depth} is complete, and depth {depth + 1} needs --memory {needed}"
    )
    some(:deep_enough) | none => {}
  }
}

fn main() -> u8 {
  options = cli.read<Options>("linger") catch e { return cli.report(e) }
  (plan, description) = (options.plan(), options.describe()) catch mistake {
    return cli.report(cli.invalid("linger", mistake.message))
  }

  io.print_error(description)
  print_search(plan, options.format, options.last) catch e {
    return io.report(1, "linger: the output is incomplete: {e}")
  }

  0
}
