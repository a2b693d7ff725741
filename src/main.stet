// linger --gm GM --radius METERS --reach METERS [OPTIONS]
//
// Prints the boxes that survive at each depth on standard output, and progress on standard error.
import cli
import io
import ./level { Level }
import ./options { Options }
import ./output { Format }
import ./search { Ending, Plan }

fn print_search(plan: Plan, format: Format, is_last_only: Bool) {
  io.with_stdout(add => add(format.header))
  search.run(plan, (level, ending) => {
    if not is_last_only or ending is not none {
      io.with_stdout(add => output.write(level, plan.model.region, format, add))
    }

    print_progress(level, ending)
  })
}

fn print_progress(level: Level, ending: Ending?) {
  io.print_error(
    "depth {level.depth()}: kept {level.links.kept_count()} of {level.half_count()} boxes"
  )
  match ending {
    some(:nothing_left) => io.print_error("stopped: no box lingers")
    some(:memory_limit(needed)) => io.print_error(
      "stopped at the memory limit: depth {level.depth()} is complete, and depth {level.depth() + 1} needs --memory {needed}"
    )
    some(:deep_enough) | none => {}
  }
}

fn main() -> u8 {
  options = cli.read<Options>("linger") catch e { return cli.report(e) }
  (plan, description) = (options.plan(), options.describe()) catch mistake {
    return cli.report(cli.invalid("linger", mistake.message))
  }

  io.print_error(description)
  print_search(plan, options.format, options.last) catch e {
    return io.report(1, "linger: the output is incomplete: {e}")
  }

  0
}
