// The command line, and the search that it asks for.
import cli
import math { tau }
import settings
import ./gravity { Moon }
import ./output { Format }
import ./region { Region }
import ./search { FinalDepth, Memory, Plan, Samples }
import ./stay { Flights }
import ./steps { Count, Steps, max_first_count }

// Within this range, and with a reach of at most a billion radii, no number in a flight overflows.
type Amount = F64 where 1e-12 <= it <= 1e24, "has to be from 1e-12 to 1e24"
type Span = Duration where it > 0s, "has to be more than 0"

// Maps where trajectories may linger near a small moon.
pub data Options {
  gm: Amount,      // the moon's gravitational parameter, in m^3/s^2
  radius: Amount,  // the moon's radius, in m
  period: Span?,   // the moon's orbital period, which adds its planet's tide
  // paths have to keep x and y within this many m of 0; use the smallest reach that the mission
  // allows, since a larger one hides the orbits near the moon
  reach: Amount,
  speed: Amount?,  // the largest vx and vy, in m/s (default: about escape speed)
  flight: Span?,   // how long a sample is flown (default: a quarter orbit at --reach)
  // steps in a flight, at every depth (default: enough to skim the surface, and doubled at depths
  // 21, 29, 37, 45 and 53)
  steps: Count?,
  samples: Samples = 16,   // sample points in a small box; large ones get more
  depth: FinalDepth = 20,  // how many times to halve the boxes
  memory: Text = "1G",     // the most memory for boxes, from 4K to 64G
  format: Format?,         // print each box's edges (the default), a path from it, or just its key
  // in place of the boxes, print each one's safest start that stays this long, such as 30d (at most
  // 1000000 flights, and not with --format)
  stay: Span?,
  // with --stay, print only each depth's N best rows, best first: by higher stayed, then greater
  // nearest, then smaller key (at least 1)
  best: Text?,
  last: Bool,  // print only the last complete depth
} where radius < reach <= 1e9 * radius, "--reach has to be above --radius, and at most 1e9 times it"

pub Options is cli.Cli {
  gm as "--gm GM",
  radius as "--radius METERS",
  reach as "--reach METERS",
  speed as "--speed SPEED",
  memory as "--memory SIZE",
  format as "--format",
  best as "--best N"
}

pub table Mistake   | message: LogLine {
  bad_memory        | "--memory has to be a size from 4K to 64G, such as 500M"
  too_many_steps    | "a flight would take over 100000000 steps: lower --reach or --flight, or give --steps"
  stay_and_format   | "--stay can't be used with --format"
  stay_too_long     | "--stay has to be at most 1000000 flights"
  best_without_stay | "--best can't be used without --stay"
  bad_best          | "--best has to be a whole number of at least 1"
}

pub fn Options.plan(self) -> Plan {
  // No search begins with over 100,000,000 steps in a flight, unless it was given that count.
  claim if succeeds {
    match @steps {
      some(count) => result.steps == :fixed(count)
      none => result.steps is :growing(first) and first <= 100_000_000
    }
  }

  claim if @steps is not none and fails { fails :bad_memory }

  bytes = settings.SizeBase.binary.parse_size(@memory) else fail Mistake.bad_memory
  Plan {
    moon: @moon(),
    region: Region { reach: @reach, speed: @top_speed() },
    flight_seconds: @flight_seconds(),
    steps: if @steps is some(count) { :fixed(count) } else { :growing(@step_count()) },
    final_depth: @depth,
    samples: @samples,
    memory: Memory.of(bytes) else fail Mistake.bad_memory,
  }
}

// Returns how many flights a start has to last, or none if there's no --stay.
pub fn Options.stay_flights(self) -> Flights? {
  claim if succeeds { (result is none) == (@stay is none) }
  claim if @stay is not none and @format is not none { fails }

  // The flights cover the whole time, and one fewer wouldn't.
  claim if succeeds and result is some(flights) and @stay is some(whole) {
    if @flight_micros() is some(each) { (flights - 1) * each < whole.micros() <= flights * each }
  }

  claim if @stay is some(whole) and @format is none and @flight_micros() is some(each) {
    fails == (whole.micros() > 1_000_000 * each)
  }

  time = try @stay
  if @format is not none { fail Mistake.stay_and_format }

  // These are whole numbers, so an exact multiple isn't rounded. A default flight can be longer
  // than any Duration, and then one is enough.
  count = if @flight is some(flight) {
    time.micros().ceil_div(flight.micros())
  } else if @flight_seconds().to_int(1) is some(seconds) {
    time.micros().ceil_div(1_000_000).ceil_div(seconds)
  } else {
    1
  }

  some(Flights.of(count) else fail Mistake.stay_too_long)
}

spec fn Options.flight_micros(self) -> Int? {
  if @flight is some(flight) { return flight.micros() }
  1_000_000 * try @flight_seconds().to_int(1)
}

// Returns how many rows each depth may print, or none if there's no --best.
pub fn Options.best_count(self) -> Int? {
  claim if succeeds { (result is none) == (@best is none) }
  claim if @best is some(text) {
    succeeds == (@stay is not none and parsed_int(text) is some(number) and number >= 1)
  } else {
    succeeds
  }

  claim if succeeds and result is some(count) and @best is some(text) {
    parsed_int(text) is some(number) and count == min(number, Int.max_value())
  }

  text = try @best
  if @stay is none { fail Mistake.best_without_stay }
  count = text.parse_int() catch problem {
    if problem is :malformed or text.starts_with("-") { fail Mistake.bad_best }

    // No depth has this many rows, so any greater number asks for the same ones.
    Int.max_value()
  }

  if count < 1 { fail Mistake.bad_best }
  count
}

// Gives the values that may have been chosen by default, as they are at the first depths.
pub fn Options.describe(self) -> Text {
  "speeds up to {@top_speed()} m/s, flights of {@flight_seconds()} s in {@step_count()} steps"
}

fn Options.moon(self) -> Moon {
  turn_rate = if @period is some(period) { tau / period.float_seconds() } else { 0.0 }
  Moon { gm: @gm, radius: @radius, turn_rate }
}

fn Options.escape_speed(self) -> F64 { (2.0 * @gm / @radius).sqrt() }

// The default has room for any orbit that's bound to the moon, and for the retrograde ones that
// circle it at the edge of the region while they follow the planet.
fn Options.top_speed(self) -> F64 {
  @speed else @escape_speed().hypot(2.0 * @moon().turn_rate * @reach)
}

// The default is a whole number of seconds.
fn Options.flight_seconds(self) -> F64 {
  if @flight is some(flight) { return flight.float_seconds() }
  orbit_rate = (@gm / @reach.powi(3)).sqrt().hypot(@moon().turn_rate)
  (tau / orbit_rate / 4.0).ceil()
}

// This is the count for the first depths. By default, a path at escape speed moves an eighth of the
// moon's radius in a step, and the frame turns by under 2 degrees.
fn Options.step_count(self) -> Int {
  if @steps is some(steps) { return steps }
  steps_per_second = max(8.0 * @escape_speed() / @radius, 32.0 * @moon().turn_rate)
  (steps_per_second * @flight_seconds()).ceil().to_int(1, max_first_count)
    else fail Mistake.too_many_steps
}
