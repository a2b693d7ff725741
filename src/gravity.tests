import math { tau }
import random

const lone = Moon { gm: 96_200.0, radius: 6200.0, turn_rate: 0.0 }
const deimos = Moon { ..lone, turn_rate: tau / 109_075.0 }
const weightless = Moon { gm: 0.0, radius: 1.0, turn_rate: 0.0 }

// Flies one point by itself. Returns none if it's lost.
fn Flight.end_of(self, start: State) -> State? {
  var batch = Batch {}
  batch.set(0, start)
  if @advance(edit batch) & 1 == 1 { none } else { batch.get(0) }
}

fn is_near(a: State, b: State, meters: F64, speed: F64) -> Bool {
  (a[0] - b[0]).hypot(a[1] - b[1]) <= meters and (a[2] - b[2]).hypot(a[3] - b[3]) <= speed
}

// Hill's equations as a textbook writes them, solved by another method: fourth-order Runge-Kutta.
fn rates(moon: Moon, state: State) -> State {
  [x, y, vx, vy] = state
  n = moon.turn_rate
  r = x.hypot(y)
  [
    vx,
    vy,
    -moon.gm * x / r.powi(3) + 2.0 * n * vy + 3.0 * n * n * x,
    -moon.gm * y / r.powi(3) - 2.0 * n * vx,
  ]
}

fn moved(state: State, rate: State, time: F64) -> State {
  var next = state
  for i in 0..4 { next[i] += rate[i] * time }
  next
}

fn runge_kutta(moon: Moon, start: State, seconds: F64, steps: Int) -> State {
  h = seconds / F64(steps)
  var state = start
  for _ in 0..steps {
    a = rates(moon, state)
    b = rates(moon, moved(state, a, h / 2.0))
    c = rates(moon, moved(state, b, h / 2.0))
    d = rates(moon, moved(state, c, h))
    state = moved(moved(moved(moved(state, a, h / 6.0), b, h / 3.0), c, h / 3.0), d, h / 6.0)
  }

  state
}

test "a circular orbit is a quarter of the way round after a quarter of Kepler's period" {
  r = 20_000.0
  speed = (lone.gm / r).sqrt()
  end = Flight.new(lone, 40_000.0, tau * r / speed / 4.0, 200).end_of([r, 0.0, 0.0, speed])
  expect end is some(state) and is_near(state, [0.0, r, -speed, 0.0], 1.0, 0.0001)
}

test "a point at rest at the Hill radius stays there" {
  hill = (deimos.gm / (3.0 * deimos.turn_rate.powi(2))).cbrt()
  start = [each(hill, -hill), 0.0, 0.0, 0.0]
  end = Flight.new(deimos, 40_000.0, 20_000.0, 100).end_of(start)
  expect end is some(state) and is_near(state, start, 0.1, 0.00001)
}

test "it agrees with Runge-Kutta, and half the step gives a quarter of the error" {
  start: State =
    each([25_000.0, 0.0, 0.0, -3.6], [3000.0, 11_000.0, 3.0, -1.0], [-9000.0, 0.0, 0.3, -2.9])
  exact = runge_kutta(deimos, start, 20_000.0, 1000)
  errors = [400, 800].map(steps => {
    end = Flight.new(deimos, 50_000.0, 20_000.0, steps).end_of(start) else panic("it was lost")
    expect is_near(end, exact, 10.0, 0.003)
    (end[0] - exact[0]).hypot(end[1] - exact[1])
  })

  expect 3.8 < errors[0] / errors[1] < 4.2
}

test "a path that falls on the moon, or starts in it, is lost" {
  start: State = each([9000.0, 0.0, 0.0, 0.0], [0.0, 0.0, 0.0, 0.0], [6199.0, 0.0, 5.0, 0.0])
  expect Flight.new(lone, 1e6, 20_000.0, 100).end_of(start) is none
}

test "a path that leaves the region is lost, even if it comes back" {
  start: State = each([10_000.0, 0.0, 0.0, 3.6], [0.0, 10_000.0, 3.6, 0.0])
  expect Flight.new(lone, 25_000.0, 38_000.0, 200).end_of(start) is some(end)
    and end[0].hypot(end[1]) < 11_000.0
  expect Flight.new(lone, 18_000.0, 38_000.0, 200).end_of(start) is none
}

test "a long step can't jump over the moon" {
  flight = Flight.new(weightless, 100.0, 1.0, each(1, 2, 3))
  from = each(-3.0, -17.0, -37.0)
  expect flight.end_of([from, 0.99, 40.0, 0.0]) is none
  expect flight.end_of([from, 1.01, 40.0, 0.0]) is not none
}

test "a path through the moon's center is lost, even in the widest region" {
  flight = Flight.new(Moon { ..weightless, gm: 1e-12 }, 1e9, 1.0, 3)
  expect flight.end_of([-2.5e8, -2.5e8, 6.5e8, 6.5e8]) is none
}

type FewSteps = Int where 1 <= it <= 5

// Without gravity a path is a line, so how near it's aimed says whether it hits. These come from
// any direction, and from as far as the options allow.
test "a path is lost just if it's aimed within the moon's radius, from however far" (
  seed: u64,
  steps: FewSteps,
) {
  var rng = random.new(seed)
  var pair = [Batch {}; 2], hits: u32 = 0
  for k in 0..lanes {
    is_hit = rng.below(2) == 0
    offset = if is_hit { 0.9999 * rng.float() } else { 1.0001 + rng.float() }
    (before, after) = (0.9e9.pow(rng.float().sqrt()), 0.9e9.pow(rng.float().sqrt()))
    angle = tau * rng.float()
    (cos, sin, speed) = (angle.cos(), angle.sin(), before + after)
    pair[0].set(k, [
      -before * cos - offset * sin,
      -before * sin + offset * cos,
      speed * cos,
      speed * sin,
    ])
    hits |= u32(is_hit) << k
  }

  flight = Flight.new(weightless, 1e9, 1.0, steps)
  var batch = copy pair[0]
  expect flight.advance(edit batch) == hits
  fates = flight.advance_pair(edit pair[0], edit pair[1])
  expect u32.wrap(fates.lost) == hits & ~u32.wrap(fates.doubtful)
}

test "a path that stops short of the moon, or heads away from it, isn't lost" {
  flight = Flight.new(weightless, 100.0, 1.0, 1)
  expect flight.end_of([-41.5, 0.0, 40.0, 0.0]) == [-1.5, 0.0, 40.0, 0.0]
  expect flight.end_of([1.5, 0.0, 40.0, 0.0]) == [41.5, 0.0, 40.0, 0.0]
}

test "a lane's result doesn't depend on its place or its neighbors" {
  flight = Flight.new(deimos, 40_000.0, 10_000.0, 50)
  starts = List.filled_by(lanes, k => [1200.0 * F64(k), 0.0, 0.1 * F64(k), -3.5])
  var batch = Batch {}
  for k, start in starts { batch.set(k, start) }

  lost = flight.advance(edit batch)
  expect 0 < lost.count_ones() < lanes
  for k, start in starts {
    end: State? = if (lost >> k) & 1 == 1 { none } else { batch.get(k) }
    expect end == flight.end_of(start)
  }
}

// From 1 step that's as long as the region, to many short ones.
type StepCount = Int where 1 <= it <= 70

test "a pair of batches gets the same numbers, and any lane whose fate differs is doubtful" (
  seed: u64,
  steps: StepCount,
) {
  var rng = random.new(seed)
  moon = [lone, deimos, Moon { ..deimos, gm: 1.0 }, Moon { ..deimos, gm: 1e7 }][rng.below(4)]
  reach = 7000.0 + 40_000.0 * rng.float()
  flight = Flight.new(moon, reach, 20_000.0 * rng.float().powi(2) + 1.0, steps)
  var pair = [Batch {}; 2]
  for k in 0..2 * lanes {
    var start = [reach, reach, 6.0, 6.0]
    for edit value in start { value *= 2.0 * rng.float() - 1.0 }
    pair[k / lanes].set(k % lanes, start)
  }

  var plain = copy pair
  fates = flight.advance_pair(edit pair[0], edit pair[1])
  lost = u64(flight.advance(edit plain[0])) | (u64(flight.advance(edit plain[1])) << lanes)
  expect fates.lost == lost & ~fates.doubtful
  for k in 0..2 * lanes {
    if (lost >> k) & 1 == 0 {
      expect pair[k / lanes].get(k % lanes) == plain[k / lanes].get(k % lanes)
    }
  }
}

test "a path is only doubtful if it comes near the moon or the edge" {
  var first = Batch {}, second = Batch {}
  first.set(0, [-3.0, 0.99, 40.0, 0.0])
  first.set(1, [-3.0, 30.0, 40.0, 0.0])
  second.set(0, [90.0, 90.0, 0.0, 0.0])
  second.set(1, [90.0, 0.0, 40.0, 0.0])
  fates = Flight.new(weightless, 100.0, 1.0, 1).advance_pair(edit first, edit second)
  expect fates == Fates { doubtful: 0x1_0000_0001, lost: ~u64(0x1_0000_0003) }
}

// Returns the least and the greatest distance after the start, in meters.
fn Flight.extremes_of(self, start: State) -> (F64, F64) {
  var batch = Batch {}, found = Extremes {}
  batch.set(0, start)
  expect @advance_measuring(edit batch, edit found) & 1 == 0
  (found.nearest[0].sqrt() * @length_unit, found.farthest[0].sqrt() * @length_unit)
}

test "a line is measured between its steps, and at its end" {
  flight = Flight.new(weightless, 100.0, 1.0, each(1, 2, 4))
  expect flight.extremes_of([-4.0, 3.0, 8.0, 0.0]) == (3.0, 5.0)
  expect flight.extremes_of([-3.0, 5.0, 15.0, 0.0]) == (5.0, 13.0)
  expect flight.extremes_of([-12.0, 3.0, 8.0, 0.0]).0 == 5.0
  expect flight.extremes_of([3.0, 4.0, 0.0, 0.0]) == (5.0, 5.0)
}

test "an ellipse is measured from Kepler's periapsis to his apoapsis" {
  (axis, eccentricity) = (15_000.0, 0.4)
  (r, pace) = (axis * (1.0 - eccentricity.powi(2)), (lone.gm / axis).sqrt())
  speed = (lone.gm / r).sqrt()
  flight = Flight.new(lone, 40_000.0, tau * axis / pace, 1000)
  (nearest, farthest) = flight.extremes_of([r, 0.0, eccentricity * speed, speed])
  expect nearest.is_near(9000.0, 1.0) and farthest.is_near(21_000.0, 1.0)
}

test "measuring a flight changes nothing, and finds no path that's kept inside the moon" (
  seed: u64,
  steps: StepCount,
) {
  var rng = random.new(seed), batch = Batch {}, found = Extremes {}
  flight = Flight.new(deimos, 20_000.0, 10_000.0 * rng.float() + 1.0, steps)
  for k in 0..lanes {
    var start = [20_000.0, 20_000.0, 4.0, 4.0]
    for edit value in start { value *= 2.0 * rng.float() - 1.0 }
    batch.set(k, start)
  }

  var plain = copy batch
  lost = flight.advance_measuring(edit batch, edit found)
  expect lost == flight.advance(edit plain)
  for k in 0..lanes {
    if (lost >> k) & 1 == 0 {
      expect batch.get(k) == plain.get(k) and 1.0 < found.nearest[k] <= found.farthest[k]
    }
  }
}
