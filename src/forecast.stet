// Forecasts where a flight ends, in under half its time, with a bound on how far off that can be.
//
// A forecast takes the same steps as `Flight.advance`, but in single precision, and with no roots
// or divisions. Most samples land well inside a box, so the bound shows that the real flight would
// give the same answer. The rest are flown for real. So a forecast never changes a result, as long
// as the bound holds, and each term of it is a worst case and not an estimate.
//
// Lengths are in radii and times in steps, as in a flight. But the frame doesn't turn, which saves
// operations. With z = x + iy, and t for `Flight.turn`, Boris's step under an acceleration a is
//
//   (1 + it) z[k + 1] - 2 z[k] + (1 - it) z[k - 1] = a
//
// Turning each z[k] by k times atan t makes that exactly a plain leapfrog, with a tide that turns.
//
// Suppose that the real path isn't lost, and that the two are e apart in position and d in
// velocity. Then a step gives
//
//   d <= d + L e + (what a step rounds off the velocity)
//   e <= e + d   + (what a step rounds off the position)
//
// where L = 2 gm / r^3 + tide is the most that the acceleration can change over a unit of length.
// While e is within `tube`, r is nearly the forecast's own. Beyond that, the forecast says nothing.
import cpu/simd512
import ./gravity { Batch, Flight, lanes }

// Each step is one long chain of operations, and six vectors are enough to overlap them.
pub const batches = 3
pub const width = batches * lanes

// The bound is brought up to date once in this many steps.
const stride = 6
const strides_per_look = 16

// The position's error is carried this many steps ahead, where it's the mean over the next stride.
const lead = F64(stride - 1) / 2.0

const tube = 0.01

// The most that one rounding can change a number, as a fraction of it.
const ulp = 1.0 / F64(1 << 24)

// The relative error of `Forecaster.pull`.
const pull_error = 8.0 * ulp

// How far the two pulls may differ at the same point. Besides `pull_error`, that's 3 ulp from
// squaring the distance, 2 from adding the tide, and 5 in the real flight's own pull.
const pulls_differ = pull_error + 10.0 * ulp

// This covers the products of two errors, and the rounding of the bound itself.
const slack = 1.01

pub type Row = [F32; width]

// Where each lane's real flight ends, if it isn't lost: within `position_error` of (x, y), and
// within `velocity_error` of (vx, vy). The errors are infinite if there's no telling.
pub data Forecasts {
  x: Row = [0.0; width],
  y: Row = [0.0; width],
  vx: Row = [0.0; width],
  vy: Row = [0.0; width],
  position_error: Row = [0.0; width],
  velocity_error: Row = [0.0; width],
  fate: [u32; width] = [0; width],
}

// A fate.
pub const unsure: u32 = 0
pub const surely_lost: u32 = 1
pub const surely_clear: u32 = 2

// Here `gm` is a little less than the moon's, by the cosine of a step's turn.
pub type Forecaster {
  flight: Flight,
  gm: F64,
  series: [F32; 5],
  turns: Turns,
  tides: List<Tide>,
  bound: Bound,
}

// These are of the angle that the frame turns by in a step, and in the whole flight.
data Turns { sin: F64, versine: F64, whole_cos: F64, whole_sin: F64 }

// At one step, the tide accelerates x by xx x + xy y, and y by xy x + (xx + more_yy) y.
data Tide { xx: F32, xy: F32, more_yy: F32 }

// Returns none if the steps are too rough or too many for the bound to be of use, or if the numbers
// could leave the range of single precision. The bound holds at any speed, but it's tightest for
// those near `usual_speed`, which is in m/s.
pub fn Forecaster.new(flight: Flight, usual_speed: F64) -> Forecaster? {
  speed = usual_speed / flight.speed_unit
  is_suited = 8 <= flight.steps <= 1 << 14
    and 1e-12 <= 2.0 * flight.half_gm <= 1.0 / 64.0
    and (flight.turn == 0.0 or 1e-12 <= flight.turn <= 1.0 / 16.0)
    and 1e-9 <= speed <= 1e3
    and flight.reach <= 1e5
  if not is_suited { return none }

  angle = flight.turn.atan()
  whole = F64(flight.steps) * angle

  // The versine is 1 - cos, and this way it loses no digits.
  versine = 2.0 * (angle / 2.0).sin().powi(2)
  turns = Turns { sin: angle.sin(), versine, whole_cos: whole.cos(), whole_sin: whole.sin() }
  (gm, outward, inward) =
    (2.0 * flight.half_gm * angle.cos(), 2.0 * flight.half_tide * angle.cos(), 2.0 * versine)
  tides = List.filled_by(flight.steps, step => {
    (cos, sin) = ((F64(step) * angle).cos(), (F64(step) * angle).sin())
    Tide {
      xx: F32(outward * cos * cos - inward),
      xy: F32(outward * cos * sin),
      more_yy: F32(outward * (sin * sin - cos * cos)),
    }
  })

  // This is -gm (e + 51/64)^-1.5, fitted at Chebyshev's points for e within 3/64 of 0.
  var series = [F32(0); 5]
  for i, term in [1.4057713785, -2.6461399310, 4.1508114932, -6.1096993315, 8.6237468087] {
    series[i] = F32(-gm * term)
  }

  // `outward` is about three times `inward`, so the tide is strongest along the line to the planet.
  Forecaster {
    flight,
    gm,
    series,
    turns,
    tides,
    bound: Bound.new(gm, outward - inward, angle, flight.reach, speed),
  }
}

// Speeds and distances are squared, and a pull is gm / r^3.
data Bound {
  // What a stride rounds off the velocity, from the speed at its start.
  by_speed: F32,
  fixed: F32,
  // What it rounds off the position, from that and the distance.
  by_velocity: F32,
  by_distance: F32,
  // A constant error in the pull, or in the drift, acts like one that's there from the start.
  first_position_error: F32,
  first_velocity_error: F32,
  stretch: [F32; 3],       // L times `stride`, as a polynomial in the pull
  tide_rounding: F32,      // the most that's lost by taking the tide off an acceleration
  crash_pull: F32,         // a stride whose pull seems to be greater went into the moon
  most_acceleration: F32,  // on a path that isn't lost
}

fn Bound.new(gm: F64, tide: F64, angle: F64, reach: F64, speed: F64) -> Bound {
  steps = F64(stride)
  mean_steps = (steps + 1.0) / 2.0
  most_tide = tide * (reach + tube) * 2.0.sqrt()
  tide_rounding = 4.0 * ulp * tide
  crash_pull = 1.0001 * gm / (1.0 - tube).powi(3) + 2.0 * steps * angle * tide + 2.0 * tide_rounding
  most_acceleration = crash_pull + most_tide

  // A step rounds each part of the velocity twice. The moon adds an error of its own, and speed
  // during the stride. With g for its pull, its acceleration g r is at most 4g / 3 + gm / 12.
  per_speed = 2.0 * ulp
  per_gravity = pulls_differ + mean_steps * per_speed
  per_tide = 6.0 * ulp + mean_steps * per_speed

  // A root is below its tangent: v <= v^2 / 2s + s / 2, for any s.
  by_speed = steps * per_speed / (2.0 * speed)
  fixed = steps * (per_speed * speed / 2.0 + per_gravity * gm / 12.0 + per_tide * most_tide)

  // A step rounds the position once, and the distance grows during the stride.
  distance = reach.sqrt()
  drift = ulp * (distance / 2.0 + mean_steps * steps * most_acceleration)

  // Within a stride the errors feed each other, which makes L act like L / (1 - feedback L). That's
  // at most L + bend L^2, up to the greatest L outside the moon.
  by_pull = 2.0002 / (1.0 - tube / (1.0 - tube)).powi(3)
  feedback = (steps * steps - 1.0) / 6.0
  bend = feedback / (1.0 - feedback * (by_pull * crash_pull + tide))

  Bound {
    by_speed: F32(by_speed),
    fixed: F32(fixed),
    by_velocity: F32(lead + mean_steps * ulp / per_speed),
    by_distance: F32(steps * ulp / (2.0 * distance)),
    first_position_error: F32(per_gravity * 2.0 / 3.0),
    first_velocity_error: F32(drift),
    stretch: [
      F32(steps * (tide + bend * tide * tide)),
      F32(steps * by_pull * (1.0 + 2.0 * bend * tide)),
      F32(steps * bend * by_pull * by_pull),
    ],
    tide_rounding: F32(tide_rounding),
    crash_pull: F32(crash_pull),
    most_acceleration: F32(most_acceleration),
  }
}

// A velocity is the drift that has just been made.
data Paths { x: Row, y: Row, vx: Row, vy: Row }

// What's known about each path so far. Speeds and distances are squared.
data Track {
  position_error: Row = [0.0; width],
  velocity_error: Row = [0.0; width],
  fastest: Row = [0.0; width],
  farthest: Row = [0.0; width],
  before: Row = [0.0; width],  // the distance before the first drift, where the real path never was
  strongest: Row = [0.0; width],  // no less than the greatest pull
  strongest_in_tube: Row = [0.0; width],  // the same, while the bound was within `tube`
}

pub simd fn Forecaster.fly(self, starts: [Batch; batches], edit ends: Forecasts) {
  simd512.enable()

  var track = Track {}
  @launch(starts, edit ends, edit track)
  var paths = Paths { x: ends.x, y: ends.y, vx: ends.vx, vy: ends.vy }
  for done in 0..@tides.size by stride {
    for k in 0..width { @add_rounding(paths, edit track, k) }

    // A step works out the tide less the pull in one go, so the pull has to be taken back out.
    var least = [F32.infinity(); width], most_xx = -F32.infinity()
    for tide in @tides[done..].first_items(stride) {
      @step(tide, edit paths, edit least)
      most_xx = greater(tide.xx, most_xx)
    }

    most_xx += @bound.tide_rounding
    for k in 0..width { @stretch(edit track, k, most_xx - least[k]) }
    if (done / stride + 1) % strides_per_look == 0 and @is_all_over(track) {
      track.position_error = [F32.infinity(); width]
      break
    }
  }

  @finish(paths, track, edit ends)
}

// Flies the first batch in full, and returns whether its forecasts were true.
pub fn Forecaster.bears_out(self, first: Batch, ends: Forecasts) -> Bool {
  var real = copy first
  lost = @flight.advance(edit real)
  for k in 0..lanes {
    is_lost = (lost >> k) & 1 == 1
    if ends.fate[k] == (if is_lost { surely_clear } else { surely_lost }) { return false }
    if is_lost or not ends.position_error[k].is_finite() { continue }

    [x, y, vx, vy] = real.get(k)
    (length, speed) = (@flight.length_unit, @flight.speed_unit)
    e = (x / length - F64(ends.x[k])).hypot(y / length - F64(ends.y[k]))
    d = (vx / speed - F64(ends.vx[k])).hypot(vy / speed - F64(ends.vy[k]))
    if not (e <= F64(ends.position_error[k]) and d <= F64(ends.velocity_error[k])) { return false }
  }

  true
}

// A flight begins and ends in the middle of a drift. A forecast covers the whole of both drifts.
// This leaves the paths in `ends`, where the first drift ends, and rounds each number only once.
simd fn Forecaster.launch(self, starts: [Batch; batches], edit ends: Forecasts, edit track: Track) {
  simd512.enable()

  (length, half_speed) = (1.0 / @flight.length_unit, 0.5 / @flight.speed_unit)
  (sin, versine) = (@turns.sin, @turns.versine)
  for number in 0..batches {
    for k in 0..lanes {
      (x, y) = (starts[number].x[k] * length, starts[number].y[k] * length)
      (dx, dy) = (starts[number].vx[k] * half_speed, starts[number].vy[k] * half_speed)
      ends.x[number * lanes + k] = F32(x + dx)
      ends.y[number * lanes + k] = F32(y + dy)
      ends.vx[number * lanes + k] = F32(versine.mul_add(x - dx, (-sin).mul_add(y - dy, dx + dx)))
      ends.vy[number * lanes + k] = F32(versine.mul_add(y - dy, sin.mul_add(x - dx, dy + dy)))
    }
  }

  for k in 0..width {
    track.before[k] = square(ends.x[k] - ends.vx[k], ends.y[k] - ends.vy[k])
    d = (ends.vx[k].abs() + ends.vy[k].abs()).mul_add(F32(ulp), @bound.first_velocity_error)
    e = (ends.x[k].abs() + ends.y[k].abs()).mul_add(F32(ulp), @bound.first_position_error)
    (track.velocity_error[k], track.position_error[k]) = (d, d.mul_add(F32(lead), e))
  }
}

// Each loop is short, so that the vectors' operations come in turn and none waits for its own last.
inline fn Forecaster.step(self, tide: Tide, edit paths: Paths, edit least: Row) {
  var rate = [F32(0); width], miss = [F32(0); width], cube = [F32(0); width]
  for k in 0..width { rate[k] = square(paths.x[k], paths.y[k]) }
  for k in 0..width { (miss[k], cube[k]) = guess_root(rate[k]) }
  for k in 0..width { rate[k] = @series_at(miss[k]).mul_add(cube[k], tide.xx) }
  for k in 0..width { least[k] = lesser(rate[k], least[k]) }
  for k in 0..width {
    paths.vx[k] = rate[k].mul_add(paths.x[k], tide.xy.mul_add(paths.y[k], paths.vx[k]))
  }

  for k in 0..width {
    paths.vy[k] =
      (rate[k] + tide.more_yy).mul_add(paths.y[k], tide.xy.mul_add(paths.x[k], paths.vy[k]))
  }

  for k in 0..width { paths.x[k] += paths.vx[k] }
  for k in 0..width { paths.y[k] += paths.vy[k] }
}

// Returns gm / r^3.
inline fn Forecaster.pull(self, r_squared: F32) -> F32 {
  (miss, cube) = guess_root(r_squared)
  -@series_at(miss) * cube
}

// Halving a float's bits gives a guess g at 1 / r, with (g r)^2 from 48/64 to 54/64. Returns how
// far that is from 51/64, and g^3. Deep inside the moon, any strong pull will do.
inline fn guess_root(r_squared: F32) -> (F32, F32) {
  outside = greater(r_squared, 0.5)
  guess = F32.from_bits(u32(0x5f20_0000) -% (outside.bits() >> 1))
  (outside.mul_add(guess * guess, -51.0 / 64.0), guess * guess * guess)
}

inline fn Forecaster.series_at(self, miss: F32) -> F32 {
  [a, b, c, d, e] = @series
  e.mul_add(miss, d).mul_add(miss, c).mul_add(miss, b).mul_add(miss, a)
}

// Counts a stride's roundings as if they all came at its start, which can only make them grow more.
inline fn Forecaster.add_rounding(self, paths: Paths, edit track: Track, k: Int) {
  (speed, distance) = (square(paths.vx[k], paths.vy[k]), square(paths.x[k], paths.y[k]))
  track.fastest[k] = greater(speed, track.fastest[k])
  track.farthest[k] = greater(distance, track.farthest[k])
  rounded = @bound.by_speed.mul_add(speed, @bound.fixed)
  track.velocity_error[k] += rounded
  track.position_error[k] = @bound.by_velocity.mul_add(
    rounded,
    @bound.by_distance.mul_add(distance, track.position_error[k]),
  )
}

// Lets the errors grow for a stride, in which the pull was at most `pull`.
inline fn Forecaster.stretch(self, edit track: Track, k: Int, pull: F32) {
  growth = @bound.stretch[2].mul_add(pull, @bound.stretch[1]).mul_add(pull, @bound.stretch[0])
  track.velocity_error[k] = growth.mul_add(track.position_error[k], track.velocity_error[k])
  track.position_error[k] = track.velocity_error[k].mul_add(F32(stride), track.position_error[k])
  track.strongest[k] = greater(pull, track.strongest[k])
  track.strongest_in_tube[k] = if is_in_tube(track.position_error[k]) {
    track.strongest[k]
  } else {
    track.strongest_in_tube[k]
  }
}

// Whether going on could tell little more about any path.
inline fn Forecaster.is_all_over(self, track: Track) -> Bool {
  corner = F32(2.0 * @flight.reach * @flight.reach)
  var going: u32 = 0
  for k in 0..width {
    is_going = is_in_tube(track.position_error[k])
      & (track.strongest[k] <= @bound.crash_pull)
      & (track.farthest[k] <= corner)
    going |= if is_going { 1 } else { 0 }
  }

  going == 0
}

inline fn Forecaster.finish(self, paths: Paths, track: Track, edit ends: Forecasts) {
  (turn, steps, gm, reach) = (F32(@flight.turn), F32(stride), F32(@gm), F32(@flight.reach))
  (sin, versine) = (F32(@turns.sin), F32(@turns.versine))
  (whole_cos, whole_sin) = (F32(@turns.whole_cos), F32(@turns.whole_sin))
  for k in 0..width {
    // This undoes what `launch` did, and then the whole flight's turn.
    (x_before, y_before) = (paths.x[k] - paths.vx[k], paths.y[k] - paths.vy[k])
    vx = versine.mul_add(x_before, sin.mul_add(y_before, paths.vx[k]))
    vy = versine.mul_add(y_before, (-sin).mul_add(x_before, paths.vy[k]))
    (x, y) = (vx.mul_add(-0.5, paths.x[k]), vy.mul_add(-0.5, paths.y[k]))
    (ends.x[k], ends.y[k]) =
      (whole_cos.mul_add(x, whole_sin * y), whole_cos.mul_add(y, -whole_sin * x))
    (ends.vx[k], ends.vy[k]) =
      (whole_cos.mul_add(vx, whole_sin * vy), whole_cos.mul_add(vy, -whole_sin * vx))

    // Within a stride, a path bulges no further than its acceleration allows. The speed is in the
    // turning frame. The errors allow for the roundings just above, and a few more by the caller.
    last = square(paths.x[k], paths.y[k])
    farthest = greater(greater(last, track.before[k]), track.farthest[k]).sqrt()
      + steps * steps / 8.0 * @bound.most_acceleration
    fastest = track.fastest[k].sqrt() + steps * @bound.most_acceleration + turn * farthest
    e = F32(slack) * (track.position_error[k] - F32(lead) * track.velocity_error[k])
      + F32(16.0 * ulp) * (farthest + fastest)
    d = F32(slack) * track.velocity_error[k] + turn * e + F32(16.0 * ulp) * fastest
    is_bounded = is_in_tube(track.position_error[k]) & (e + d < 1.0)
    ends.position_error[k] = if is_bounded { e } else { F32.infinity() }
    ends.velocity_error[k] = if is_bounded { d } else { F32.infinity() }

    // A line of length v can't touch the moon if its ends are over 1 + v^2 / 8 from the center.
    clearance = 1.0001 + e + (fastest + d) * (fastest + d) / 8.0
    is_clear = is_bounded
      & (greater(@pull(lesser(last, track.before[k])), track.strongest[k]) * clearance * clearance
          * clearance
        < gm)
      & ((farthest + 2.0 * e) * 1.0001 < reach)
    is_lost = track.strongest_in_tube[k] > @bound.crash_pull
    ends.fate[k] = if is_lost { surely_lost } else if is_clear { surely_clear } else { unsure }
  }
}

inline fn is_in_tube(error: F32) -> Bool { error <= F32(tube / slack) }
inline fn square(x: F32, y: F32) -> F32 { x.mul_add(x, y * y) }

inline fn greater(a: F32, b: F32) -> F32 {
  if a > b { a } else { b }
}

inline fn lesser(a: F32, b: F32) -> F32 {
  if a < b { a } else { b }
}
