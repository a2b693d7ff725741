// Advances points under a moon's gravity, a batch at a time.
//
// The frame turns with the moon's orbit, at the rate n. With x pointing away from the planet, and y
// along the orbit, these are Hill's equations:
//
//   x'' = -gm x / r^3 + 2n y' + 3n^2 x
//   y'' = -gm y / r^3 - 2n x'
//
// They're solved by Boris's leapfrog, which is reversible and keeps volumes, so an orbit doesn't
// spiral in or out because of the method.
import masks
import cpu/simd512

// A step is one long chain of operations, so it takes several vectors to keep the processor busy.
pub const lanes = 32

// How often a batch checks whether all of its lanes are lost.
const steps_per_look = 8

// A pair does so less often, since it has to work that out first.
const steps_per_pair_look = 32

// Lengths are in meters, and times in seconds. A moon with no planet has a turn rate of 0.
pub data Moon { gm: F64, radius: F64, turn_rate: F64 }

// x, y, vx and vy.
pub type State = [F64; 4]

pub type Row = [F64; lanes]

// A point in each lane.
pub data Batch {
  x: Row = [0.0; lanes],
  y: Row = [0.0; lanes],
  vx: Row = [0.0; lanes],
  vy: Row = [0.0; lanes],
}

pub inline fn Batch.get(self, lane: Int) -> State { [@x[lane], @y[lane], @vx[lane], @vy[lane]] }

pub inline fn Batch.set(edit self, lane: Int, point: State) {
  (@x[lane], @y[lane], @vx[lane], @vy[lane]) = (point[0], point[1], point[2], point[3])
}

pub inline fn Batch.negate(edit self) { @scale(-1.0, -1.0) }

inline fn Batch.scale(edit self, length: F64, speed: F64) {
  for k in 0..lanes {
    (@x[k], @y[k]) = (@x[k] * length, @y[k] * length)
    (@vx[k], @vy[k]) = (@vx[k] * speed, @vy[k] * speed)
  }
}

// In a flight, the unit of length is the moon's radius, and the unit of time is a step.
pub type Flight {
  pub readonly steps: Int,
  pub readonly length_unit: F64,
  pub readonly speed_unit: F64,
  pub readonly reach: F64,
  pub readonly half_gm: F64,
  pub readonly half_tide: F64,
  pub readonly turn: F64,
  turn_cos: F64,
  turn_sin: F64,

  // These are as `new` was given them.
  moon: Moon,
  reach_meters: F64,
  seconds: F64,
}

// A path is lost if it touches the moon, or if x or y gets farther than `reach` from 0.
pub fn Flight.new(moon: Moon, reach: F64, seconds: F64, steps: Int) -> Flight {
  require steps > 0

  step = seconds / F64(steps)
  turn = moon.turn_rate * step
  speed_unit = moon.radius / step
  Flight {
    steps,
    length_unit: moon.radius,
    speed_unit,
    reach: reach / moon.radius,
    half_gm: 0.5 * moon.gm / (moon.radius * speed_unit * speed_unit),
    half_tide: 1.5 * turn * turn,
    turn,
    turn_cos: (1.0 - turn * turn) / (1.0 + turn * turn),
    turn_sin: 2.0 * turn / (1.0 + turn * turn),
    moon,
    reach_meters: reach,
    seconds,
  }
}

// The same flight, in four times the steps.
pub fn Flight.finer(self) -> Flight {
  claim result.steps == 4 * @steps

  Flight.new(@moon, @reach_meters, @seconds, 4 * @steps)
}

// Moves each lane to the end of its flight. Returns a mask with a bit for each lane that was lost
// on the way, and whose numbers then mean nothing. No lane's result depends on the others.
pub simd fn Flight.advance(self, edit batch: Batch) -> u32 {
  simd512.enable()

  @fly(edit batch, (_, _) => {})
}

// The least and the greatest of each lane's squared distances from the moon's center, in radii.
pub data Extremes { nearest: Row = [F64.infinity(); lanes], farthest: Row = [0.0; lanes] }

// Does what `advance` does, and widens `extremes` to cover all of each path after its start.
pub simd fn Flight.advance_measuring(self, edit batch: Batch, edit extremes: Extremes) -> u32 {
  simd512.enable()

  var found = extremes
  lost = @fly(edit batch, (rows, time) => found.cover(rows, time))
  extremes = found
  lost
}

// Calls `before_drift` with the start of each straight line, and its time.
inline fn Flight.fly(self, edit batch: Batch, before_drift: fn(Batch, F64)) -> u32 {
  var rows = batch, lost = [u64(0); lanes]
  rows.scale(1.0 / @length_unit, 1.0 / @speed_unit)
  @drift(edit rows, edit lost, 0.0)  // This only tests the starting points.
  before_drift(rows, 0.5)
  @drift(edit rows, edit lost, 0.5)
  for step in 1..@steps {
    if step % steps_per_look == 0 and mask_of(lost) == u32.max_value() { break }
    @kick(edit rows)
    before_drift(rows, 1.0)
    @drift(edit rows, edit lost, 1.0)
  }

  @kick(edit rows)
  before_drift(rows, 0.5)
  @drift(edit rows, edit lost, 0.5)
  rows.scale(@length_unit, @speed_unit)
  batch = rows
  mask_of(lost)
}

// A bit for each lane of two batches. A doubtful lane came too near the moon or the region's edge
// for `advance_pair` to tell whether it was lost. If it wasn't, its numbers are right.
pub data Fates { lost: u64, doubtful: u64 }

// Gives the same numbers as `advance`, in under half the time. In place of testing each step's
// line, it keeps the least and the greatest distance from the moon. And one batch takes its roots
// while the other moves, so that the divider and the multipliers are both kept busy.
pub simd fn Flight.advance_pair(self, edit first: Batch, edit second: Batch) -> Fates {
  simd512.enable()

  var a = first, b = second, a_track = Track {}, b_track = Track {}
  @launch(edit a, edit a_track)
  @launch(edit b, edit b_track)
  for k in 0..lanes { a_track.take_root(k) }

  for step in 1..@steps {
    if step % steps_per_look == 0 {
      a_track.note_speed(a)
      b_track.note_speed(b)
    }

    if step % steps_per_pair_look == 0 {
      @look(a, edit a_track)
      @look(b, edit b_track)
      if a_track.lost & b_track.lost == u32.max_value() {
        return Fates { lost: u64.max_value(), doubtful: 0 }
      }
    }

    for k in 0..lanes {
      b_track.take_root(k)
      @move(edit a, edit a_track, k, 1.0)
    }

    for k in 0..lanes {
      a_track.take_root(k)
      @move(edit b, edit b_track, k, 1.0)
    }
  }

  for k in 0..lanes { b_track.take_root(k) }

  doubtful = u64(@finish(edit a, edit a_track)) | (u64(@finish(edit b, edit b_track)) << lanes)
  (first, second) = (a, b)
  Fates { lost: u64(a_track.lost) | (u64(b_track.lost) << lanes), doubtful }
}

// What's known about a batch's paths so far. Distances and speeds are squared.
data Track {
  // This is the latest distance, until `take_root` turns it into 1 / r^3.
  latest: [F32; lanes] = [0.0; lanes],
  nearest: [F32; lanes] = [F32.infinity(); lanes],
  farthest: [F32; lanes] = [0.0; lanes],
  fastest: Row = [0.0; lanes],
  lost: u32 = 0,
}

inline fn Track.note_distance(edit self, k: Int) {
  @nearest[k] = if @latest[k] < @nearest[k] { @latest[k] } else { @nearest[k] }
  @farthest[k] = if @latest[k] > @farthest[k] { @latest[k] } else { @farthest[k] }
}

inline fn Track.take_root(edit self, k: Int) {
  @note_distance(k)
  @latest[k] = inverse_cube(@latest[k])
}

inline fn Flight.launch(self, edit rows: Batch, edit track: Track) {
  rows.scale(1.0 / @length_unit, 1.0 / @speed_unit)
  for k in 0..lanes {
    track.latest[k] = distance_squared(rows.x[k], rows.y[k])
    track.note_distance(k)
  }

  for k in 0..lanes { glide(edit rows, edit track, k, 0.5) }

  track.note_speed(rows)
}

inline fn Flight.move(self, edit rows: Batch, edit track: Track, k: Int, time: F64) {
  @kick_lane(edit rows, k, track.latest[k])
  glide(edit rows, edit track, k, time)
}

inline fn glide(edit rows: Batch, edit track: Track, k: Int, time: F64) {
  (rows.x[k], rows.y[k]) = (rows.x[k] + rows.vx[k] * time, rows.y[k] + rows.vy[k] * time)
  track.latest[k] = distance_squared(rows.x[k], rows.y[k])
}

inline fn Track.note_speed(edit self, rows: Batch) {
  for k in 0..lanes {
    speed = rows.vx[k].mul_add(rows.vx[k], rows.vy[k] * rows.vy[k])
    @fastest[k] = if speed > @fastest[k] { speed } else { @fastest[k] }
  }
}

// Notes the lanes that are plainly lost.
inline fn Flight.look(self, rows: Batch, edit track: Track) {
  track.lost |= masks.bitmask_x32(k => track.nearest[k] < 1.0)
  track.lost |= masks.bitmask_x32(k => (rows.x[k].abs() > @reach) | (rows.y[k].abs() > @reach))
}

// Takes the last step, and returns the doubtful lanes. A line of length d can't touch the moon if
// r^2 is above 1 + d^2 / 4 at both of its ends.
inline fn Flight.finish(self, edit rows: Batch, edit track: Track) -> u32 {
  for k in 0..lanes {
    @move(edit rows, edit track, k, 0.5)
    track.note_distance(k)
  }

  track.note_speed(rows)
  @look(rows, edit track)
  rows.scale(@length_unit, @speed_unit)

  // This is more than all that single precision can round away.
  slack = 1.00001
  most_gained = F64(steps_per_look) * 2.0 * (@half_gm + @half_tide * @reach)
  clear = masks.bitmask_x32(k => {
    longest = track.fastest[k].sqrt() + most_gained
    (F64(track.nearest[k]) > slack * (1.0 + 0.25 * longest * longest))
      & (F64(track.farthest[k]) * slack < @reach * @reach)
  })

  ~(clear | track.lost)
}

inline fn mask_of(lost: [u64; lanes]) -> u32 {
  var mask: u32 = 0
  for k in 0..lanes {
    mask |= if lost[k] != 0 { u32(1) << k } else { 0 }
  }

  mask
}

inline fn Flight.kick(self, edit rows: Batch) {
  for k in 0..lanes {
    @kick_lane(edit rows, k, inverse_cube(distance_squared(rows.x[k], rows.y[k])))
  }
}

// In double precision, the root and the division take as long as all the rest of a step. The error
// here is about one part in ten million of the pull, which is far below the method's own.
inline fn distance_squared(x: F64, y: F64) -> F32 { F32(x.mul_add(x, y * y)) }
inline fn inverse_cube(r_squared: F32) -> F32 { 1.0 / (r_squared * r_squared.sqrt()) }

// Applies half of a step's pull, turns the velocity by the Coriolis force, and applies the rest.
inline fn Flight.kick_lane(self, edit rows: Batch, k: Int, over_r_cubed: F32) {
  pull = @half_gm * F64(over_r_cubed)
  (ax, minus_ay) = ((@half_tide - pull) * rows.x[k], pull * rows.y[k])
  (vx, vy) = (rows.vx[k] + ax, rows.vy[k] - minus_ay)
  rows.vx[k] = @turn_cos.mul_add(vx, @turn_sin.mul_add(vy, ax))
  rows.vy[k] = @turn_cos.mul_add(vy, (-@turn_sin).mul_add(vx, -minus_ay))
}

// A straight part of a path, which ends at x and y.
data Line { x: F64, y: F64, dx: F64, dy: F64 }

inline fn Batch.line(self, k: Int, time: F64) -> Line {
  (dx, dy) = (@vx[k] * time, @vy[k] * time)
  Line { x: @x[k] + dx, y: @y[k] + dy, dx, dy }
}

inline fn Line.end_squared(self) -> F64 { @x.mul_add(@x, @y * @y) }
inline fn Line.length_squared(self) -> F64 { @dx.mul_add(@dx, @dy * @dy) }

// Whether it's nearest to the center somewhere between its ends.
inline fn Line.passes_closest(self) -> Bool {
  outward = @x.mul_add(@dx, @y * @dy)
  (outward > 0.0) & (outward < @length_squared())
}

// This is the line's distance from the center, times its length, and squared. Taking that from the
// other squares would round the whole moon away, once a path is 1e8 radii out.
inline fn Line.sideways_squared(self) -> F64 {
  sideways = @x.mul_add(@dy, -@y * @dx)
  sideways * sideways
}

// Moves in a straight line. The whole line is tested, so a fast path can't jump over the moon.
inline fn Flight.drift(self, edit rows: Batch, edit lost: [u64; lanes], time: F64) {
  for k in 0..lanes {
    line = rows.line(k, time)
    clearance = line.end_squared() - 1.0
    crossed_moon = line.passes_closest() & (line.sideways_squared() <= line.length_squared())
    is_outside = (line.x.abs() > @reach) | (line.y.abs() > @reach)
    lost[k] = if (clearance <= 0.0) | crossed_moon | is_outside { 1 } else { lost[k] }
    rows.x[k] = line.x
    rows.y[k] = line.y
  }
}

// A line's start is the end of the one before, and its farthest point is always an end.
inline fn Extremes.cover(edit self, rows: Batch, time: F64) {
  for k in 0..lanes {
    line = rows.line(k, time)
    (end, closest) = (line.end_squared(), line.sideways_squared() / line.length_squared())
    nearest = if line.passes_closest() { closest } else { end }
    @nearest[k] = if nearest < @nearest[k] { nearest } else { @nearest[k] }
    @farthest[k] = if end > @farthest[k] { end } else { @farthest[k] }
  }
}
