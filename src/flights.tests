// Flights and starts for the tests of forecasts.
import math { tau }
import random
import ./gravity { Flight, Moon, State }

// A number from `low` to `high`, spread evenly over their powers of ten. It's often one of the two.
fn draw(edit rng: random.Rng, low: F64, high: F64) -> F64 {
  low * (high / low).pow((1.2 * rng.float() - 0.1).clamp(0.0, 1.0))
}

// The arguments are in radii and steps, as the limits in `Forecaster.new` are.
pub fn flight_of(steps: Int, gm: F64, turn: F64, reach: F64, radius: F64 = 1.0) -> Flight {
  Flight.new(
    Moon { gm: gm * radius.powi(3), radius, turn_rate: turn },
    reach * radius,
    F64(steps),
    steps,
  )
}

// Returns a flight and its usual speed, from anywhere within the limits in `Forecaster.new`.
pub fn drawn_flight(edit rng: random.Rng) -> (Flight, F64) {
  flight = flight_of(
    steps: draw(edit rng, 8.0, 16_384.5).to_int_clamped(8, 16_384),
    gm: draw(edit rng, 1.001e-12, 0.999 / 64.0),
    turn: if rng.below(4) == 0 { 0.0 } else { draw(edit rng, 1.001e-12, 0.999 / 16.0) },
    reach: draw(edit rng, 1.01, 99_999.0),
    radius: draw(edit rng, 1e-6, 1e9),
  )

  (flight, draw(edit rng, 1.001e-9, 999.0) * flight.speed_unit)
}

// Most starts anywhere in a wide region would be lost, or too far out for a bound. So these are at
// every scale, and many are orbits, slow drifts or shots that just miss the moon.
pub fn drawn_start(edit rng: random.Rng, flight: Flight, usual_speed: F64) -> State {
  top_speed = 2.0 * usual_speed / flight.speed_unit
  r = draw(edit rng, 0.99, flight.reach)
  (angle, gm) = (tau * rng.float(), 2.0 * flight.half_gm)
  across = r / F64(flight.steps)
  (speed, heading) = match rng.below(5) {
    0 => (draw(edit rng, top_speed / 1000.0, top_speed), tau * rng.float())
    1 => (draw(edit rng, across * 1e-6, 2.0 * across), tau * rng.float())
    2 => (draw(edit rng, across, 4.0 * across), tau / 2.0 + (0.9 + 0.3 * rng.float()) / r)
    3 => ((gm / r).sqrt() * (0.7 + 0.6 * rng.float()) - flight.turn * r, tau / 4.0)
    else => ((gm / r).sqrt().hypot(flight.turn * r) + flight.turn * r, -tau / 4.0)
  }

  (length, pace) = (r * flight.length_unit, speed * flight.speed_unit)
  [
    length * angle.cos(),
    length * angle.sin(),
    pace * (angle + heading).cos(),
    pace * (angle + heading).sin(),
  ]
}
