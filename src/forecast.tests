import math { tau }
import random
import ./gravity { Moon }

const deimos = Moon { gm: 96_200.0, radius: 6200.0, turn_rate: tau / 109_080.0 }

fn forecaster_for(flight: Flight) -> Forecaster {
  Forecaster.new(flight, 3.6) else panic("this flight should suit a forecast")
}

// Checks each lane against the real flight, and returns the forecasts.
fn checked(forecaster: Forecaster, starts: [Batch; batches]) -> Forecasts {
  flight = forecaster.flight
  var ends = Forecasts {}
  forecaster.fly(starts, edit ends)
  for number, start in starts {
    var real = start
    lost = flight.advance(edit real)
    for lane in 0..lanes {
      k = number * lanes + lane
      if (lost >> lane) & 1 == 1 {
        expect ends.fate[k] != surely_clear
        continue
      }

      expect ends.fate[k] != surely_lost
      if not ends.position_error[k].is_finite() { continue }
      [x, y, vx, vy] = real.get(lane)
      expect (x / flight.length_unit - F64(ends.x[k])).hypot(
        y / flight.length_unit - F64(ends.y[k])
      ) <= F64(ends.position_error[k])
      expect (vx / flight.speed_unit - F64(ends.vx[k])).hypot(
        vy / flight.speed_unit - F64(ends.vy[k])
      ) <= F64(ends.velocity_error[k])
    }
  }

  ends
}

fn starts_by(start: fn(Int) -> gravity.State) -> [Batch; batches] {
  var starts = [Batch {}; batches]
  for k in 0..width { starts[k / lanes].set(k % lanes, start(k)) }
  starts
}

// Short flights leave the bound least room, and the longest reach the early way out.
type StepCount = Int where 8 <= it <= 80

test "the real flight ends within the bound, and has the fate that was forecast" (
  seed: u64,
  steps: StepCount,
) {
  var rng = random.new(seed)
  moon = Moon {
    gm: [96_200.0, 96_200.0, 1.0][rng.below(3)],
    radius: 6200.0,
    turn_rate: [0.0, 5.76e-5, 2.2e-4][rng.below(3)],
  }

  reach = 6300.0 * 30.0.pow(rng.float())
  speed = 20.0 * rng.float().powi(2)
  flight = Flight.new(moon, reach, F64(steps) * (5.0 + 190.0 * rng.float()), steps)
  _ = checked(
    forecaster_for(flight),
    starts_by(_ => {
      var start = [reach, reach, speed, speed]
      for edit value in start { value *= 2.0 * rng.float() - 1.0 }

      // Paths near the surface have the most ways to go wrong.
      if rng.below(3) == 0 {
        scale = moon.radius * (0.98 + 0.1 * rng.float()) / start[0].hypot(start[1])
        (start[0], start[1]) = (start[0] * scale, start[1] * scale)
      }

      start
    }),
  )
}

test "the bound holds at the Hill radius, where errors really grow as fast as it allows" {
  hill = (deimos.gm / (3.0 * deimos.turn_rate.powi(2))).cbrt()
  forecaster = forecaster_for(Flight.new(deimos, 40_000.0, 30_000.0, 217))
  ends = checked(forecaster, starts_by(k => [hill + 0.1 * F64(k - 48), 0.0, 0.0, 0.0]))
  expect ends.fate.all(fate => fate == surely_clear)
}

test "orbits of Deimos are forecast to within ten meters, and crashes are seen" {
  forecaster = forecaster_for(Flight.new(deimos, 40_000.0, 22_623.0, 163))
  orbits = checked(forecaster, starts_by(k => [18_000.0 + 60.0 * F64(k), 0.0, 0.0, -3.7]))
  expect orbits.position_error.all(error => F64(error) * deimos.radius < 10.0)
  expect orbits.fate.all(fate => fate == surely_clear)

  falls = checked(forecaster, starts_by(k => [0.0, 100.0 * F64(k), 0.0, 0.0]))
  expect falls.fate.all(fate => fate == surely_lost)
}

test "a path that grazes the moon or the edge is never called clear if it's lost" {
  moon = Moon { ..deimos, gm: 1.0, turn_rate: 0.0 }
  fast = forecaster_for(Flight.new(moon, 40_000.0, 1600.0, each(8, 9, 13)))
  skims = checked(fast, starts_by(k => [-19_000.0, 6100.0 + 10.0 * F64(k), 24.0, 0.0]))
  expect skims.fate[width - 1] == surely_clear

  // These rise to about the edge, and fall back.
  slow = forecaster_for(
    Flight.new(Moon { ..deimos, turn_rate: 0.0 }, 12_000.0, 3000.0, each(16, 19, 23))
  )
  tosses = checked(slow, starts_by(k => [10_500.0 + 10.0 * F64(k), 0.0, 1.0, 0.0]))
  expect tosses.fate[0] == surely_clear
}

test "a path that starts or ends just above the moon isn't called lost" {
  forecaster =
    forecaster_for(Flight.new(Moon { ..deimos, gm: 1.0, turn_rate: 0.0 }, 40_000.0, 1000.0, 8))
  _ = checked(forecaster, starts_by(k => [6150.0 + 5.0 * F64(k), 0.0, 8.0, 0.0]))
  _ = checked(forecaster, starts_by(k => [14_150.0 + 5.0 * F64(k), 0.0, -8.0, 0.0]))
}

// The guess repeats itself when r doubles, so from 1 to 2 covers every distance.
test "the pull is as near as `pull_error` says" {
  forecaster = forecaster_for(Flight.new(deimos, 40_000.0, each(1.0, 700.0, 1500.0), 8))
  for bits in F32(1).bits()..=F32(4).bits() by 128 {
    r_squared = F32.from_bits(u32(bits + (bits >> 7) % 128))
    exact = forecaster.gm / (F64(r_squared) * F64(r_squared).sqrt())
    expect (F64(forecaster.pull(r_squared)) / exact - 1.0).abs() <= pull_error
  }
}

test "there's no forecast for flights that it doesn't suit" {
  flight = each(
    Flight.new(deimos, 40_000.0, 100.0, 7),
    Flight.new(deimos, 40_000.0, 22_623.0, 20),
    Flight.new(deimos, 40_000.0, 22_623.0, 20_000),
    Flight.new(deimos, 1e10, 22_623.0, 163),
    Flight.new(Moon { ..deimos, gm: 1e-12 }, 40_000.0, 22_623.0, 163),
    Flight.new(Moon { ..deimos, turn_rate: 0.001 }, 40_000.0, 22_623.0, 163),
  )
  expect Forecaster.new(flight, 3.6) is none
}
