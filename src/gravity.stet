// Advances points under a moon's gravity, a batch at a time.
//
// The frame turns with the moon's orbit, at the rate n. With x pointing away from the planet, and y
// along the orbit, these are Hill's equations:
//
//   x'' = -gm x / r^3 + 2n y' + 3n^2 x
//   y'' = -gm y / r^3 - 2n x'
//
// They're solved by Boris's leapfrog, which is reversible and keeps volumes, so an orbit doesn't
// spiral in or out because of the method.
import cpu/simd512

// A step is one long chain of operations, so it takes several vectors to keep the processor busy.
pub const lanes = 32

// How often a batch checks whether all of its lanes are lost.
const steps_per_look = 8

// Lengths are in meters, and times in seconds. A moon with no planet has a turn rate of 0.
pub data Moon { gm: F64, radius: F64, turn_rate: F64 }

// x, y, vx and vy.
pub type State = [F64; 4]

pub type Row = [F64; lanes]

// A point in each lane.
pub data Batch {
  x: Row = [0.0; lanes],
  y: Row = [0.0; lanes],
  vx: Row = [0.0; lanes],
  vy: Row = [0.0; lanes],
}

pub inline fn Batch.get(self, lane: Int) -> State { [@x[lane], @y[lane], @vx[lane], @vy[lane]] }

pub inline fn Batch.set(edit self, lane: Int, point: State) {
  (@x[lane], @y[lane], @vx[lane], @vy[lane]) = (point[0], point[1], point[2], point[3])
}

inline fn Batch.scale(edit self, length: F64, speed: F64) {
  for k in 0..lanes {
    (@x[k], @y[k]) = (@x[k] * length, @y[k] * length)
    (@vx[k], @vy[k]) = (@vx[k] * speed, @vy[k] * speed)
  }
}

// In a flight, the unit of length is the moon's radius, and the unit of time is a step.
pub type Flight {
  steps: Int,
  length_unit: F64,
  speed_unit: F64,
  reach: F64,
  half_gm: F64,
  half_tide: F64,
  turn_cos: F64,
  turn_sin: F64,
}

// A path is lost if it touches the moon, or if x or y gets farther than `reach` from 0.
pub fn Flight.new(moon: Moon, reach: F64, seconds: F64, steps: Int) -> Flight {
  require steps > 0

  step = seconds / F64(steps)
  turn = moon.turn_rate * step
  speed_unit = moon.radius / step
  Flight {
    steps,
    length_unit: moon.radius,
    speed_unit,
    reach: reach / moon.radius,
    half_gm: 0.5 * moon.gm / (moon.radius * speed_unit * speed_unit),
    half_tide: 1.5 * turn * turn,
    turn_cos: (1.0 - turn * turn) / (1.0 + turn * turn),
    turn_sin: 2.0 * turn / (1.0 + turn * turn),
  }
}

// Moves each lane to the end of its flight. Returns a mask with a bit for each lane that was lost
// on the way, and whose numbers then mean nothing. No lane's result depends on the others.
pub simd fn Flight.advance(self, edit batch: Batch) -> u32 {
  simd512.enable()

  var rows = batch, lost = [u64(0); lanes]
  rows.scale(1.0 / @length_unit, 1.0 / @speed_unit)
  @drift(edit rows, edit lost, 0.0)  // This only tests the starting points.
  @drift(edit rows, edit lost, 0.5)
  for step in 1..@steps {
    if step % steps_per_look == 0 and mask_of(lost) == u32.max_value() { break }
    @kick(edit rows)
    @drift(edit rows, edit lost, 1.0)
  }

  @kick(edit rows)
  @drift(edit rows, edit lost, 0.5)
  rows.scale(@length_unit, @speed_unit)
  batch = rows
  mask_of(lost)
}

inline fn mask_of(lost: [u64; lanes]) -> u32 {
  var mask: u32 = 0
  for k in 0..lanes {
    mask |= if lost[k] != 0 { u32(1) << k } else { 0 }
  }

  mask
}

// Applies half of a step's pull, turns the velocity by the Coriolis force, and applies the rest.
inline fn Flight.kick(self, edit rows: Batch) {
  for k in 0..lanes {
    (x, y) = (rows.x[k], rows.y[k])

    // In double precision, the root and the division take as long as all the rest of a step. The
    // error here is about one part in ten million of the pull, which is far below the method's own.
    r_squared = F32(x.mul_add(x, y * y))
    pull = @half_gm * F64(1.0 / (r_squared * r_squared.sqrt()))

    (ax, ay) = ((@half_tide - pull) * x, -pull * y)
    (vx, vy) = (rows.vx[k] + ax, rows.vy[k] + ay)
    rows.vx[k] = @turn_cos.mul_add(vx, @turn_sin.mul_add(vy, ax))
    rows.vy[k] = @turn_cos.mul_add(vy, (-@turn_sin).mul_add(vx, ay))
  }
}

// Moves in a straight line. The whole line is tested, so a fast path can't jump over the moon.
inline fn Flight.drift(self, edit rows: Batch, edit lost: [u64; lanes], time: F64) {
  for k in 0..lanes {
    (dx, dy) = (rows.vx[k] * time, rows.vy[k] * time)
    (x, y) = (rows.x[k] + dx, rows.y[k] + dy)
    clearance = x.mul_add(x, y * y) - 1.0
    outward = x.mul_add(dx, y * dy)
    length_squared = dx.mul_add(dx, dy * dy)
    passed_closest = (outward > 0.0) & (outward < length_squared)
    crossed_moon = passed_closest & (clearance * length_squared <= outward * outward)
    is_outside = (x.abs() > @reach) | (y.abs() > @reach)
    lost[k] = if (clearance <= 0.0) | crossed_moon | is_outside { 1 } else { lost[k] }
    rows.x[k] = x
    rows.y[k] = y
  }
}
