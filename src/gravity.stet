// Advances points under a moon's gravity, a batch at a time.
//
// The frame turns with the moon's orbit, at the rate n. With x pointing away from the planet, and y
// along the orbit, these are Hill's equations:
//
//   x'' = -gm x / r^3 + 2n y' + 3n^2 x
//   y'' = -gm y / r^3 - 2n x'
//
// They're solved by Boris's leapfrog, which is reversible and keeps volumes, so an orbit doesn't
// spiral in or out because of the method.
import arrays
import cpu/simd512

// A step is one long chain of operations, so it takes several vectors to keep the processor busy.
pub const lanes = 32

// Lengths are in meters, and times in seconds. A moon with no planet has a turn rate of 0.
pub data Moon { gm: F64, radius: F64, turn_rate: F64 }

// x, y, vx and vy.
pub type State = [F64; 4]

// The same four numbers for each lane.
pub type Batch = [[F64; lanes]; 4]

// In a flight, the unit of length is the moon's radius, and the unit of time is a step.
pub type Flight {
  steps: Int,
  units: State,
  reach: F64,
  half_gm: F64,
  half_tide: F64,
  turn_cos: F64,
  turn_sin: F64,
}

// A path is lost if it touches the moon, or if x or y gets farther than `reach` from 0.
pub fn Flight.new(moon: Moon, reach: F64, seconds: F64, steps: Int) -> Flight {
  require steps > 0

  step = seconds / F64(steps)
  turn = moon.turn_rate * step
  speed_unit = moon.radius / step
  Flight {
    steps,
    units: [moon.radius, moon.radius, speed_unit, speed_unit],
    reach: reach / moon.radius,
    half_gm: 0.5 * moon.gm / (moon.radius * speed_unit * speed_unit),
    half_tide: 1.5 * turn * turn,
    turn_cos: (1.0 - turn * turn) / (1.0 + turn * turn),
    turn_sin: 2.0 * turn / (1.0 + turn * turn),
  }
}

// Moves each lane to the end of its flight. Returns a mask with a bit for each lane that was lost
// on the way, and whose numbers then mean nothing. No lane's result depends on the others.
pub simd fn Flight.advance(self, edit batch: Batch) -> u32 {
  simd512.enable()

  var rows = copy batch, lost = [u64(0); lanes]
  for axis in 0..4 {
    for k in 0..lanes { rows[axis][k] /= @units[axis] }
  }

  @drift(edit rows, edit lost, 0.0)  // This only tests the starting points.
  @drift(edit rows, edit lost, 0.5)
  for _ in 1..@steps {
    @kick(edit rows)
    @drift(edit rows, edit lost, 1.0)
  }

  @kick(edit rows)
  @drift(edit rows, edit lost, 0.5)

  for axis in 0..4 {
    for k in 0..lanes { batch[axis][k] = rows[axis][k] * @units[axis] }
  }

  var mask: u32 = 0
  for k in 0..lanes {
    mask |= if lost[k] != 0 { u32(1) << k } else { 0 }
  }

  mask
}

// Applies half of a step's pull, turns the velocity by the Coriolis force, and applies the rest.
inline fn Flight.kick(self, edit rows: Batch) {
  for k in 0..lanes {
    (x, y) = (rows[0][k], rows[1][k])

    // In double precision, the root and the division take as long as all the rest of a step. The
    // error here is about one part in ten million of the pull, which is far below the method's own.
    r_squared = F32(x.mul_add(x, y * y))
    pull = @half_gm * F64(1.0 / (r_squared * r_squared.sqrt()))

    (ax, ay) = ((@half_tide - pull) * x, -pull * y)
    (vx, vy) = (rows[2][k] + ax, rows[3][k] + ay)
    rows[2][k] = @turn_cos.mul_add(vx, @turn_sin.mul_add(vy, ax))
    rows[3][k] = @turn_cos.mul_add(vy, (-@turn_sin).mul_add(vx, ay))
  }
}

// Moves in a straight line. The whole line is tested, so a fast path can't jump over the moon.
inline fn Flight.drift(self, edit rows: Batch, edit lost: [u64; lanes], time: F64) {
  for k in 0..lanes {
    (dx, dy) = (rows[2][k] * time, rows[3][k] * time)
    (x, y) = (rows[0][k] + dx, rows[1][k] + dy)
    clearance = x.mul_add(x, y * y) - 1.0
    outward = x.mul_add(dx, y * dy)
    length_squared = dx.mul_add(dx, dy * dy)
    passed_closest = (outward > 0.0) & (outward < length_squared)
    crossed_moon = passed_closest & (clearance * length_squared <= outward * outward)
    is_outside = (x.abs() > @reach) | (y.abs() > @reach)
    lost[k] = if (clearance <= 0.0) | crossed_moon | is_outside { 1 } else { lost[k] }
    rows[0][k] = x
    rows[1][k] = y
  }
}

// Flies one point by itself. Returns none if it's lost.
pub fn Flight.end_of(self, start: State) -> State? {
  var batch = arrays.map(start, value => [value; lanes])
  if @advance(edit batch) & 1 != 0 { return none }
  arrays.map(batch, row => row[0])
}
