import math { tau }
import random
import ./flights { drawn_flight, drawn_start, flight_of }
import ./gravity { Moon }

const deimos = Moon { gm: 96_200.0, radius: 6200.0, turn_rate: tau / 109_080.0 }

fn forecaster_for(flight: Flight, usual_speed: F64 = 3.6) -> Forecaster {
  Forecaster.new(flight, usual_speed) else panic("this flight should suit a forecast")
}

// Checks each lane against the real flight, and returns the forecasts.
fn checked(forecaster: Forecaster, starts: [Batch; batches]) -> Forecasts {
  flight = forecaster.flight
  var ends = Forecasts {}
  forecaster.fly(starts, edit ends)
  for number, start in starts {
    var real = start
    lost = flight.advance(edit real)
    for lane in 0..lanes {
      k = number * lanes + lane
      if (lost >> lane) & 1 == 1 {
        expect ends.fate[k] != surely_clear
        continue
      }

      expect ends.fate[k] != surely_lost
      if not ends.position_error[k].is_finite() { continue }
      [x, y, vx, vy] = real.get(lane)
      expect (x / flight.length_unit - F64(ends.x[k])).hypot(
        y / flight.length_unit - F64(ends.y[k])
      ) <= F64(ends.position_error[k])
      expect (vx / flight.speed_unit - F64(ends.vx[k])).hypot(
        vy / flight.speed_unit - F64(ends.vy[k])
      ) <= F64(ends.velocity_error[k])
    }
  }

  ends
}

fn starts_by(start: fn(Int) -> gravity.State) -> [Batch; batches] {
  var starts = [Batch {}; batches]
  for k in 0..width { starts[k / lanes].set(k % lanes, start(k)) }
  starts
}

// Short flights leave the bound least room, and the longest reach the early way out.
type StepCount = Int where 8 <= it <= 80

test "the real flight ends within the bound, and has the fate that was forecast" (
  seed: u64,
  steps: StepCount,
) {
  var rng = random.new(seed)
  moon = Moon {
    gm: [96_200.0, 96_200.0, 1.0][rng.below(3)],
    radius: 6200.0,
    turn_rate: [0.0, 5.76e-5, 2.2e-4][rng.below(3)],
  }

  reach = 6300.0 * 30.0.pow(rng.float())
  speed = 20.0 * rng.float().powi(2)
  flight = Flight.new(moon, reach, F64(steps) * (5.0 + 190.0 * rng.float()), steps)
  _ = checked(
    forecaster_for(flight),
    starts_by(_ => {
      var start = [reach, reach, speed, speed]
      for edit value in start { value *= 2.0 * rng.float() - 1.0 }

      // Paths near the surface have the most ways to go wrong.
      if rng.below(3) == 0 {
        scale = moon.radius * (0.98 + 0.1 * rng.float()) / start[0].hypot(start[1])
        (start[0], start[1]) = (start[0] * scale, start[1] * scale)
      }

      start
    }),
  )
}

test "the bound holds at the Hill radius, where errors really grow as fast as it allows" {
  hill = (deimos.gm / (3.0 * deimos.turn_rate.powi(2))).cbrt()
  forecaster = forecaster_for(Flight.new(deimos, 40_000.0, 30_000.0, 217))
  ends = checked(forecaster, starts_by(k => [hill + 0.1 * F64(k - 48), 0.0, 0.0, 0.0]))
  expect ends.fate.all(fate => fate == surely_clear)
}

test "orbits of Deimos are forecast to within ten meters, and crashes are seen" {
  forecaster = forecaster_for(Flight.new(deimos, 40_000.0, 22_623.0, 163))
  orbits = checked(forecaster, starts_by(k => [18_000.0 + 60.0 * F64(k), 0.0, 0.0, -3.7]))
  expect orbits.position_error.all(error => F64(error) * deimos.radius < 10.0)
  expect orbits.fate.all(fate => fate == surely_clear)

  falls = checked(forecaster, starts_by(k => [0.0, 100.0 * F64(k), 0.0, 0.0]))
  expect falls.fate.all(fate => fate == surely_lost)
}

test "a path that grazes the moon or the edge is never called clear if it's lost" {
  moon = Moon { ..deimos, gm: 1.0, turn_rate: 0.0 }
  fast = forecaster_for(Flight.new(moon, 40_000.0, 1600.0, each(8, 9, 13)))
  skims = checked(fast, starts_by(k => [-19_000.0, 6100.0 + 10.0 * F64(k), 24.0, 0.0]))
  expect skims.fate[width - 1] == surely_clear

  // These rise to about the edge, and fall back.
  slow = forecaster_for(
    Flight.new(Moon { ..deimos, turn_rate: 0.0 }, 12_000.0, 3000.0, each(16, 19, 23))
  )
  tosses = checked(slow, starts_by(k => [10_500.0 + 10.0 * F64(k), 0.0, 1.0, 0.0]))
  expect tosses.fate[0] == surely_clear
}

test "a path that starts or ends just above the moon isn't called lost" {
  forecaster =
    forecaster_for(Flight.new(Moon { ..deimos, gm: 1.0, turn_rate: 0.0 }, 40_000.0, 1000.0, 8))
  _ = checked(forecaster, starts_by(k => [6150.0 + 5.0 * F64(k), 0.0, 8.0, 0.0]))
  _ = checked(forecaster, starts_by(k => [14_150.0 + 5.0 * F64(k), 0.0, -8.0, 0.0]))
}

// The guess repeats itself when r doubles, so from 1 to 2 covers every distance.
test "the pull is as near as `pull_error` says" {
  forecaster = forecaster_for(Flight.new(deimos, 40_000.0, each(1.0, 700.0, 1500.0), 8))
  for bits in F32(1).bits()..=F32(4).bits() by 128 {
    r_squared = F32.from_bits(u32(bits + (bits >> 7) % 128))
    exact = forecaster.gm / (F64(r_squared) * F64(r_squared).sqrt())
    expect (F64(forecaster.pull(r_squared)) / exact - 1.0).abs() <= pull_error
  }
}

test "there's no forecast for flights that it doesn't suit" {
  flight = each(
    Flight.new(deimos, 40_000.0, 100.0, 7),
    Flight.new(deimos, 40_000.0, 22_623.0, 20),
    Flight.new(deimos, 40_000.0, 22_623.0, 20_000),
    Flight.new(deimos, 1e10, 22_623.0, 163),
    Flight.new(Moon { ..deimos, gm: 1e-12 }, 40_000.0, 22_623.0, 163),
    Flight.new(Moon { ..deimos, turn_rate: 0.001 }, 40_000.0, 22_623.0, 163),
  )
  expect Forecaster.new(flight, 3.6) is none
}

test "the bound holds for any flight that's forecast, however long, wide, weak or fast" (
  seed: u64,
) {
  var rng = random.new(seed)
  (flight, speed) = drawn_flight(edit rng)
  _ = checked(forecaster_for(flight, speed), starts_by(_ => drawn_start(edit rng, flight, speed)))
}

// A lane with no bound passes any check, so these have to give some. No flight that's both the
// longest and the widest has one, since its rounding alone could leave the tube.
table Extreme | steps: Int | gm: F64 | turn: F64 | reach: F64 | speed: F64 {
  longest     | 16_384     | 1e-9    | 0.0       | 4.0        | 1e-5
  turning     | 16_384     | 1e-8    | 5e-5      | 8.0        | 1e-4
  widest      | 500        | 1e-6    | 1e-4      | 1e5        | 0.01
  roughest    | 8          | 0.0156  | 0.0625    | 10.0       | 0.2
  fastest     | 8          | 1e-6    | 0.0       | 1e5        | 1e3
}

test "it holds at each of the limits, where some flights still have a bound" {
  at = each(Extreme.all)
  var rng = random.new(1)
  flight = flight_of(at.steps, at.gm, at.turn, at.reach)
  ends = checked(
    forecaster_for(flight, at.speed),
    starts_by(_ => drawn_start(edit rng, flight, at.speed)),
  )
  expect ends.position_error.any(error => error.is_finite())
}

// Random roundings mostly cancel, and use little of the bound. Here each step is just too short to
// change a single-precision position, so they all add up, and a bound that's too small would fail.
test "it holds when every step is rounded away, with little to spare" {
  (x, reach, steps) = each((2.0, 4.0, 4096), (16.0, 256.0, 4096), (256.0, 65_536.0, 256))
  speed = 0.99 * x * ulp
  flight = flight_of(steps, 1.001e-12, 0.0, reach)
  ends = checked(
    forecaster_for(flight, speed),
    starts_by(k => [x * (1.0 + 1e-5 * F64(k)), 0.0, speed, 0.0]),
  )
  expect ends.position_error.all(error => F64(error) < 1.2 * speed * F64(steps))
}

// The plain version of the bound: the two lines at the top of forecast.stet, taken a step at a time
// along a path in double precision. It has no strides, tangents or series.
fn plain_errors(flight: Flight, start: gravity.State) -> (F64, F64) {
  (rounding, angle) = (0.5.powi(24), flight.turn.atan())
  (gm, inward) = (2.0 * flight.half_gm * angle.cos(), 4.0 * (angle / 2.0).sin().powi(2))
  outward = 3.0 * flight.turn * flight.turn * angle.cos()
  (dx, dy) = (start[2] / flight.speed_unit, start[3] / flight.speed_unit)
  var x = start[0] / flight.length_unit + dx / 2.0, y = start[1] / flight.length_unit + dy / 2.0
  var vx = x - (x - dx) * angle.cos() - (y - dy) * angle.sin()
  var vy = y - (y - dy) * angle.cos() + (x - dx) * angle.sin()
  var e = rounding * x.hypot(y), d = rounding * vx.hypot(vy)
  for step in 0..flight.steps {
    (r, cos, sin) = (x.hypot(y), (F64(step) * angle).cos(), (F64(step) * angle).sin())
    (pull, along) = (gm / r.powi(3), outward * (x * cos + y * sin))
    (vx, vy) = (vx + along * cos - (pull + inward) * x, vy + along * sin - (pull + inward) * y)
    (x, y) = (x + vx, y + vy)
    d += (2.0 * pull + outward - inward) * e
      + rounding * (2.0 * vx.hypot(vy) + 18.0 * pull * r + 6.0 * (outward - inward) * r)
    e += d + rounding * x.hypot(y)
  }

  // A flight ends in the middle of its last drift.
  (e - d / 2.0, d)
}

// Returns how many lanes had a bound to compare.
fn compare_with_plain(flight: Flight, speed: F64, starts: [Batch; batches]) -> Size {
  var ends = Forecasts {}, compared: Size = 0
  forecaster_for(flight, speed).fly(starts, edit ends)
  for number, start in starts {
    var real = copy start
    lost = flight.advance(edit real)
    for lane in 0..lanes {
      // The bound is only for paths that aren't lost.
      k = number * lanes + lane
      if (lost >> lane) & 1 == 1 or not ends.position_error[k].is_finite() { continue }
      (e, d) = plain_errors(flight, start.get(lane))
      expect e <= F64(ends.position_error[k]) and d <= F64(ends.velocity_error[k])
      compared += 1
    }
  }

  compared
}

// Real roundings seldom come near the worst case, so real flights would hide most slips in a term.
test "the bound is never below the worst case that the plain version adds up" (seed: u64) {
  var rng = random.new(seed)
  (flight, speed) = drawn_flight(edit rng)
  _ = compare_with_plain(flight, speed, starts_by(_ => drawn_start(edit rng, flight, speed)))
}

// In each of these, a different term does the most. The paths start on the x axis, and go along y.
table Ruling    | steps: Int | gm: F64 | turn: F64 | reach: F64 | x: F64 | vy: F64 {
  gravity       | 360        | 4e-4    | 0.0       | 2.5        | 2.0    | 0.01414
  rough_steps   | 36         | 0.015   | 0.0       | 1.7        | 1.5    | 0.1
  pull_rounding | 60         | 4e-3    | 0.0       | 2.1        | 2.0    | 0.0447
  tide          | 600        | 1e-11   | 0.005     | 4.0        | 1.5    | -0.015
  rough_tide    | 48         | 1e-11   | 0.0625    | 4.0        | 1.5    | -0.1875
  speed         | 12         | 1e-11   | 0.0       | 30.0       | 2.0    | 2.0
}

test "nor is it where one term does the most" {
  at = each(Ruling.all)
  starts = starts_by(k => [at.x * (1.0 + 1e-4 * F64(k)), 0.0, 0.0, at.vy])
  flight = flight_of(at.steps, at.gm, at.turn, at.reach)
  expect compare_with_plain(flight, (at.vy + at.turn * at.x).abs(), starts) == width
}

// Takes the bound through one stride, from errors that it only just covers, and the plain version
// through the same steps. The path is on the x axis. Returns false if it's lost on the way.
fn compare_one_stride(
  flight: Flight,
  start: F64,
  speed: F64,
  usual_speed: F64,
  errors: (F64, F64),
) -> Bool {
  forecaster = forecaster_for(flight, usual_speed)
  (rounding, gm, tide) = (0.5.powi(24), forecaster.gm, F64(forecaster.tides[0].xx))
  var x = start, v = speed, e = errors.0, d = errors.1, strongest = 0.0, rounded_off = 0.0
  for _ in 0..stride {
    if x < 1.0 or x > flight.reach * 2.0.sqrt() { return false }
    pull = gm / x.powi(3)
    strongest = max(pull, strongest)
    v += (tide - pull) * x
    d += (2.0 * gm / (x - tube).powi(3) + tide) * e
      + rounding * (2.0 * v.abs() + 18.0 * pull * x + 6.0 * tide * x)
    x += v
    e += d + rounding * x.abs()
    rounded_off += rounding * x.abs()
  }

  // The bound always holds its first errors on top of the real ones.
  (more_e, more_d) =
    (F64(forecaster.bound.first_position_error), F64(forecaster.bound.first_velocity_error))
  var paths = Paths {
    x: [F32(start); width],
    y: [0.0; width],
    vx: [F32(speed); width],
    vy: [0.0; width],
  }

  var track = Track {}
  track.velocity_error[0] = F32(errors.1 + more_d)
  track.position_error[0] = F32(errors.0 + more_e + lead * (errors.1 + more_d))

  // All that the stride rounds off the position is counted at its start, or else by `more_d`.
  forecaster.add_rounding(paths, edit track, 0)
  expect track.covers(errors.0 + more_e + rounded_off - F64(stride) * more_d, errors.1 + more_d)

  forecaster.stretch(edit track, 0, F32(strongest))
  expect track.covers(e + more_e, d + more_d)
  true
}

// The bound's own sums are rounded too, which `slack` allows for.
fn Track.covers(self, e: F64, d: F64) -> Bool {
  unrounded = 1.0 + 0.5.powi(20)
  (ahead, velocity_error) = (F64(@position_error[0]), F64(@velocity_error[0]))
  e <= unrounded * ahead - lead * velocity_error and d <= unrounded * velocity_error
}

// Over a whole flight, the room that one term has to spare hides a slip in another.
test "each stride's bound covers the worst case of its steps" {
  (gm, turn) = (each(1.001e-12, 1e-4, 0.0156), each(0.0, 0.005, 0.0625))
  var compared = 0
  for reach in [1.5, 4.0, 1000.0] {
    flight = flight_of(8, gm, turn, reach)
    for x in [1.001, 1.25, 2.0, reach.sqrt(), reach, 1.3 * reach] {
      for speed in [0.0, 0.001, 0.05, -0.05, 2.0] {
        for usual_speed in [1.001e-9, 0.001, 0.05, 2.0] {
          for errors in [(0.0, 0.0), (1e-4, 0.0), (0.0, 1e-4)] {
            compared += Int(compare_one_stride(flight, x, speed, usual_speed, errors))
          }
        }
      }
    }
  }

  expect compared > 500
}

type Slip = position | velocity | called_lost | called_clear | not_a_number

test "the spot check passes true forecasts, and notices any kind of wrong one" {
  forecaster = forecaster_for(Flight.new(deimos, 40_000.0, 22_623.0, 163))

  // The first lane falls on the moon, and the rest orbit it.
  starts = starts_by(k => if k == 0 { [0.0, 9000.0, 0.0, 0.0] } else { [18_000.0, 0.0, 0.0, -3.7] })
  var ends = checked(forecaster, starts)
  expect forecaster.bears_out(starts[0], ends)

  last = lanes - 1
  match each(Slip.all) {
    :position => ends.y[last] += 2.0 * ends.position_error[last]
    :velocity => ends.vx[last] -= 2.0 * ends.velocity_error[last]
    :called_lost => ends.fate[last] = surely_lost
    :called_clear => ends.fate[0] = surely_clear
    :not_a_number => ends.x[last] = F32.nan()
  }

  expect not forecaster.bears_out(starts[0], ends)
}
