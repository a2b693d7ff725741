// linger --gm GM --radius METERS --reach METERS [OPTIONS]
//
// Prints the boxes that survive at each depth on standard output, and progress on standard error.
import cli
import io
import ./level { Level }
import ./options { Options }
import ./search { Ending }

fn report(level: Level, ending: Ending?) {
  io.with_stdout(add => {
    for key in level.survivor_keys() { add("{level.depth},{key}\n") }
  })

  io.print_error("depth {level.depth}: kept {level.survivor_count} of {level.half_count()} boxes")
  match ending {
    some(:nothing_left) => io.print_error("stopped: no box lingers")
    some(:memory_limit(needed)) => io.print_error(
      "stopped at the memory limit: depth {level.depth} is complete, and depth {level.depth + 1} needs --memory {needed}"
    )
    some(:deep_enough) | none => {}
  }
}

fn main() -> u8 {
  options = cli.read<Options>("linger") catch e { return cli.report(e) }
  (plan, description) = (options.plan(), options.describe()) catch mistake {
    return cli.report(cli.invalid("linger", mistake.message))
  }

  io.print_error(description)
  search.run(plan, report) catch e { return io.report(1, "linger: the output is incomplete: {e}") }
  0
}
