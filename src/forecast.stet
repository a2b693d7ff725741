// Forecasts where a flight ends, in under half its time, with a bound on how far off that can be.
//
// A forecast takes the same steps as `Flight.advance`, but in single precision, and with no roots
// or divisions. Most samples land well inside a box, so the bound shows that the real flight would
// give the same answer. The rest are flown for real. So a forecast never changes a result, as long
// as the bound holds, and each term of it is a worst case and not an estimate.
//
// Lengths are in radii and times in steps, as in a flight. Suppose that the real path isn't lost,
// and that the two are e apart in position and d in velocity. Turning a velocity keeps its length,
// so a step gives
//
//   d <= d + L e + (what a step rounds off the velocity)
//   e <= e + d   + (what a step rounds off the position)
//
// where L = 2 gm / r^3 + tide is the most that the pull can change over a unit of length. While e
// is within `tube`, r is nearly the forecast's own. Beyond that, the forecast says nothing.
import cpu/simd512
import ./gravity { Batch, Flight, lanes }

// Each step is one long chain of operations, and six vectors are enough to overlap them.
pub const batches = 3
pub const width = batches * lanes

// The bound is brought up to date once in this many steps.
const stride = 4
const strides_per_look = 16

const tube = 0.01

// The most that one rounding can change a number, as a fraction of it.
const ulp = 1.0 / F64(1 << 24)

// The relative error of `Forecaster.pull`.
const pull_error = 8.0 * ulp

// How far the two pulls may differ at the same point. Besides `pull_error`, that's 3 ulp from
// squaring the distance, 2 from adding the tide, and 5 in the real flight's own pull.
const pulls_differ = pull_error + 10.0 * ulp

// This covers the products of two errors, and the rounding of the bound itself.
const slack = 1.01

pub type Row = [F32; width]

// Where each lane's real flight ends, if it isn't lost: within `position_error` of (x, y), and
// within `velocity_error` of (vx, vy). The errors are infinite if there's no telling.
pub data Forecasts {
  x: Row = [0.0; width],
  y: Row = [0.0; width],
  vx: Row = [0.0; width],
  vy: Row = [0.0; width],
  position_error: Row = [0.0; width],
  velocity_error: Row = [0.0; width],
  fate: [u32; width] = [0; width],
}

// A fate.
pub const unsure: u32 = 0
pub const surely_lost: u32 = 1
pub const surely_clear: u32 = 2

pub type Forecaster { pub readonly flight: Flight, motion: Motion, bound: Bound }

data Motion { series: [F32; 5], turn: F32, coriolis: F32, damping: F32, damped_tide: F32 }

// A stride adds `by_speed` times the speed squared, and so on.
data Rounding { by_speed: F32, by_distance: F32, fixed: F32 }

data Bound {
  velocity: Rounding,
  position: Rounding,
  head_start: F32,
  stretch: [F32; 3],  // L times `stride`, as a polynomial in the pull
  crash_pull: F32,
  most_pull: F32,  // the greatest acceleration on a path that isn't lost
}

// Returns none if the steps are too rough or too many for the bound to be of use, or if the numbers
// could leave the range of single precision. The bound holds at any speed, but it's tightest for
// those near `usual_speed`, which is in m/s.
pub fn Forecaster.new(flight: Flight, usual_speed: F64) -> Forecaster? {
  (gm, tide, turn) = (2.0 * flight.half_gm, 2.0 * flight.half_tide, flight.turn)
  speed = usual_speed / flight.speed_unit
  is_suited = 2 * stride <= flight.steps <= 1 << 14
    and 1e-12 <= gm <= 1.0 / 32.0
    and (turn == 0.0 or 1e-12 <= turn <= 1.0 / 16.0)
    and 1e-9 <= speed <= 1e3
    and flight.reach <= 1e5
  if not is_suited { return none }

  // This is gm (e + 51/64)^-1.5, fitted at Chebyshev's points for e within 3/64 of 0.
  var series = [F32(0); 5]
  for i, term in [1.4057713785, -2.6461399310, 4.1508114932, -6.1096993315, 8.6237468087] {
    series[i] = F32(gm * term)
  }

  damping = 1.0 / (1.0 + turn * turn)
  motion = Motion {
    series,
    turn: F32(turn),
    coriolis: F32(turn * damping),
    damping: F32(damping),
    damped_tide: F32(tide * damping),
  }

  Forecaster { flight, motion, bound: Bound.new(gm, tide, turn, flight.reach, speed) }
}

fn Bound.new(gm: F64, tide: F64, turn: F64, reach: F64, speed: F64) -> Bound {
  steps = F64(stride)
  mean_steps = (steps + 1.0) / 2.0
  crash_pull = 1.0001 * gm / (1.0 - tube).powi(3)
  most_tide = tide * (reach + tube)
  most_pull = crash_pull + most_tide

  // A step rounds each part of the velocity twice, and the Coriolis terms add a little. `skew` is
  // how much the speeds within a step can exceed the one that's measured, because of those terms.
  skew = 1.0 + 5.0 * turn
  per_speed = (2.0 + 10.0 * turn) * skew * ulp

  // The moon's pull adds an error of its own, and speed during the stride. With g = gm / r^3, it's
  // at most 4g / 3 + gm / 12. The first part acts like an error in position that's there all along.
  per_pull = pulls_differ + mean_steps * per_speed
  head_start = per_pull * 2.0 / 3.0

  // A root is bounded by its tangent: v <= v^2 / 2s + s / 2, for any s.
  velocity_by_speed = steps * per_speed / (2.0 * speed)
  velocity_fixed = steps * (
    per_speed * speed / 2.0 + per_pull * gm / 12.0
      + (3.0 * ulp + mean_steps * per_speed) * most_tide
  )

  // A step rounds the position once. The distance grows during the stride, and y's speed is rounded
  // on its way in.
  distance = reach.sqrt()
  per_stride_speed = steps * (mean_steps + 2.5) * skew * ulp
  position_by_speed = per_stride_speed / (2.0 * speed)
  position_fixed =
    steps * ulp * distance / 2.0 + per_stride_speed * (speed / 2.0 + steps * most_pull)

  // Within a stride the errors feed each other, which makes L act like L / (1 - feedback L). That's
  // at most L + bend L^2, up to the greatest L outside the moon.
  by_pull = 2.0002 / (1.0 - tube / (1.0 - tube)).powi(3)
  feedback = (steps * steps - 1.0) / 6.0
  bend = feedback / (1.0 - feedback * (by_pull * crash_pull + tide))

  Bound {
    velocity: Rounding {
      by_speed: F32(velocity_by_speed),
      by_distance: 0.0,
      fixed: F32(velocity_fixed),
    },
    position: Rounding {
      by_speed: F32(position_by_speed + F64(lead) * velocity_by_speed),
      by_distance: F32(steps * ulp / (2.0 * distance)),
      fixed: F32(position_fixed + F64(lead) * velocity_fixed),
    },
    head_start: F32(head_start),
    stretch: [
      F32(steps * (tide + bend * tide * tide)),
      F32(steps * by_pull * (1.0 + 2.0 * bend * tide)),
      F32(steps * bend * by_pull * by_pull),
    ],
    crash_pull: F32(crash_pull),
    most_pull: F32(most_pull),
  }
}

// The position's error is carried this many steps ahead, where it's the mean over the next stride.
const lead = F32(stride - 1) / 2.0

// `w` is vy less turn times vx, which saves operations.
data Paths {
  x: Row = [0.0; width],
  y: Row = [0.0; width],
  vx: Row = [0.0; width],
  w: Row = [0.0; width],
}

// What's known about each path so far. Speeds and distances are squared.
data Track {
  position_error: Row = [0.0; width],
  velocity_error: Row = [0.0; width],
  fastest: Row = [0.0; width],
  farthest: Row = [0.0; width],
  strongest: Row = [0.0; width],          // the greatest pull
  strongest_in_tube: Row = [0.0; width],  // the same, while the bound was within `tube`
}

pub simd fn Forecaster.fly(self, starts: [Batch; batches], edit ends: Forecasts) {
  simd512.enable()

  @launch(starts, edit ends)
  var paths = Paths { x: ends.x, y: ends.y, vx: ends.vx, w: ends.vy }, track = Track {}
  track.position_error = [@bound.head_start; width]

  // Starting rounds off no more than two steps do.
  for k in 0..width { @add_rounding(paths, edit track, k, 2.0 / F32(stride)) }
  for k in 0..width { track.strongest[k] = @pull(square(paths.x[k], paths.y[k])) }
  for k in 0..width {
    paths.x[k] = paths.vx[k].mul_add(0.5, paths.x[k])
    paths.y[k] = paths.w[k].mul_add(0.5, paths.y[k])
    paths.w[k] = (-@motion.turn).mul_add(paths.vx[k], paths.w[k])
  }

  for done in 0..@flight.steps by stride {
    for k in 0..width { @add_rounding(paths, edit track, k, 1.0) }

    var strongest = [F32(0); width]
    for _ in 0..min(stride, @flight.steps - done) { @step(edit paths, edit strongest) }
    for k in 0..width { @stretch(edit track, k, strongest[k]) }
    if (done / stride + 1) % strides_per_look == 0 and @is_all_over(track) {
      track.position_error = [F32.infinity(); width]
      break
    }
  }

  @finish(paths, track, edit ends)
}

inline fn Forecaster.launch(self, starts: [Batch; batches], edit ends: Forecasts) {
  (per_length, per_speed) = (1.0 / @flight.length_unit, 1.0 / @flight.speed_unit)
  for number in 0..batches {
    for k in 0..lanes {
      ends.x[number * lanes + k] = F32(starts[number].x[k] * per_length)
      ends.y[number * lanes + k] = F32(starts[number].y[k] * per_length)
      ends.vx[number * lanes + k] = F32(starts[number].vx[k] * per_speed)
      ends.vy[number * lanes + k] = F32(starts[number].vy[k] * per_speed)
    }
  }
}

// This is Boris's kick and a whole drift, with the equations solved for the new velocity. Each loop
// is short, so that the vectors' operations come in turn and none waits for its own last one.
inline fn Forecaster.step(self, edit paths: Paths, edit strongest: Row) {
  var pull = [F32(0); width]
  var miss = [F32(0); width]
  var cube = [F32(0); width]
  var pulled = [F32(0); width]
  for k in 0..width { pull[k] = square(paths.x[k], paths.y[k]) }
  for k in 0..width { (miss[k], cube[k]) = guess_root(pull[k]) }
  for k in 0..width { pull[k] = @series(miss[k]) * cube[k] }
  for k in 0..width {
    strongest[k] = greater(pull[k], strongest[k])
    pulled[k] = (-pull[k]).mul_add(paths.y[k], paths.w[k])
    pull[k] = (-@motion.damping).mul_add(pull[k], @motion.damped_tide)
  }

  for k in 0..width {
    turned = @motion.coriolis.mul_add(pulled[k] + paths.w[k], paths.vx[k])
    paths.vx[k] = pull[k].mul_add(paths.x[k], turned)
  }

  for k in 0..width {
    paths.w[k] = (-2.0 * @motion.turn).mul_add(paths.vx[k], pulled[k])
    paths.y[k] += (-@motion.turn).mul_add(paths.vx[k], pulled[k])
    paths.x[k] += paths.vx[k]
  }
}

// Returns gm / r^3.
inline fn Forecaster.pull(self, r_squared: F32) -> F32 {
  (miss, cube) = guess_root(r_squared)
  @series(miss) * cube
}

// Halving a float's bits gives a guess g at 1 / r, with (g r)^2 from 48/64 to 54/64. Returns how
// far that is from 51/64, and g^3. Deep inside the moon, any strong pull will do.
inline fn guess_root(r_squared: F32) -> (F32, F32) {
  outside = greater(r_squared, 0.5)
  guess = F32.from_bits(u32(0x5f20_0000) -% (outside.bits() >> 1))
  (outside.mul_add(guess * guess, -51.0 / 64.0), guess * guess * guess)
}

inline fn Forecaster.series(self, miss: F32) -> F32 {
  [a, b, c, d, e] = @motion.series
  e.mul_add(miss, d).mul_add(miss, c).mul_add(miss, b).mul_add(miss, a)
}

// Counts a stride's roundings as if they all came at its start, which can only make them grow more.
inline fn Forecaster.add_rounding(self, paths: Paths, edit track: Track, k: Int, strides: F32) {
  (speed, distance) = (square(paths.vx[k], paths.w[k]), square(paths.x[k], paths.y[k]))
  track.fastest[k] = greater(speed, track.fastest[k])
  track.farthest[k] = greater(distance, track.farthest[k])
  (velocity, position) = (@bound.velocity, @bound.position)
  track.velocity_error[k] += strides * velocity.by_speed.mul_add(speed, velocity.fixed)
  track.position_error[k] += strides
    * position.by_speed.mul_add(speed, position.by_distance.mul_add(distance, position.fixed))
}

// Lets the errors grow for a stride, in which the pull was at most `pull`.
inline fn Forecaster.stretch(self, edit track: Track, k: Int, pull: F32) {
  growth = @bound.stretch[2].mul_add(pull, @bound.stretch[1]).mul_add(pull, @bound.stretch[0])
  track.velocity_error[k] = growth.mul_add(track.position_error[k], track.velocity_error[k])
  track.position_error[k] = track.velocity_error[k].mul_add(F32(stride), track.position_error[k])
  track.strongest[k] = greater(pull, track.strongest[k])
  track.strongest_in_tube[k] = if is_in_tube(track.position_error[k]) {
    track.strongest[k]
  } else {
    track.strongest_in_tube[k]
  }
}

// Whether going on could tell no more about any path.
inline fn Forecaster.is_all_over(self, track: Track) -> Bool {
  corner = F32(2.0 * @flight.reach * @flight.reach)
  var going: u32 = 0
  for k in 0..width {
    is_going = is_in_tube(track.position_error[k])
      & (track.strongest[k] <= @bound.crash_pull)
      & (track.farthest[k] <= corner)
    going |= if is_going { 1 } else { 0 }
  }

  going == 0
}

inline fn Forecaster.finish(self, paths: Paths, track: Track, edit ends: Forecasts) {
  (turn, steps) = (@motion.turn, F32(stride))
  (gm, reach) = (F32(2.0 * @flight.half_gm), F32(@flight.reach))
  for k in 0..width {
    // The last drift was a whole one, and the flight's is a half.
    (vx, vy) = (paths.vx[k], turn.mul_add(paths.vx[k], paths.w[k]))
    (x, y) = (vx.mul_add(-0.5, paths.x[k]), vy.mul_add(-0.5, paths.y[k]))
    (ends.x[k], ends.y[k], ends.vx[k], ends.vy[k]) = (x, y, vx, vy)

    // These allow for that, and for a few more roundings by the caller.
    fastest = (1.0 + turn) * track.fastest[k].sqrt() + steps * @bound.most_pull
    farthest = greater(square(paths.x[k], paths.y[k]), track.farthest[k]).sqrt()
    d = F32(slack) * track.velocity_error[k] + F32(8.0 * ulp) * fastest
    e = F32(slack) * (track.position_error[k] - lead * track.velocity_error[k])
      + F32(8.0 * ulp) * (farthest + fastest)
    is_bounded = is_in_tube(track.position_error[k]) & (e + d < 1.0)
    ends.position_error[k] = if is_bounded { e } else { F32.infinity() }
    ends.velocity_error[k] = if is_bounded { d } else { F32.infinity() }

    // A line of length v can't touch the moon if its ends are over 1 + v^2 / 8 from the center. And
    // between two strides, a path bulges no further from their line than its acceleration allows.
    clearance = 1.0001 + e + (fastest + d) * (fastest + d) / 8.0
    bulge = steps * steps / 8.0 * (@bound.most_pull + 2.0 * turn * fastest)
    strongest = greater(@pull(square(x, y)), track.strongest[k])
    is_clear = is_bounded
      & (strongest * clearance * clearance * clearance < gm)
      & ((farthest + bulge + 2.0 * e) * 1.0001 < reach)
    is_lost = track.strongest_in_tube[k] > @bound.crash_pull
    ends.fate[k] = if is_lost { surely_lost } else if is_clear { surely_clear } else { unsure }
  }
}

inline fn is_in_tube(error: F32) -> Bool { error <= F32(tube / slack) }
inline fn square(x: F32, y: F32) -> F32 { x.mul_add(x, y * y) }

inline fn greater(a: F32, b: F32) -> F32 {
  if a > b { a } else { b }
}
