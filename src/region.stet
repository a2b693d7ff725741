// Converts between boxes and the positions and velocities that they stand for.
import cpu/simd512
import ./forecast { Forecasts }
import ./gravity { Batch, Flight, State, lanes }
import ./keys { Axis, BoxKey, Coordinate, Depth, grid_side }
import ./sobol

// x and y run from -reach up to reach, and vx and vy from -speed up to speed. Like each of its
// boxes, the region includes its lower edges and not its upper ones.
pub data Region { reach: F64, speed: F64 }

const middle = F64(grid_side / 2)

// Returns the value at a distance from the region's lower edge, which is measured in cells.
pub inline fn Region.value_at(self, axis: Axis, cells: F64) -> F64 {
  (cells / middle - 1.0) * @extent(axis)
}

// Returns one of a box's sample points. Number 0 is its center. This and `locate` are the plain
// versions, which the tests compare the search with.
pub inline fn Region.sample(self, key: BoxKey, depth: Depth, number: sobol.Number) -> State {
  corner = keys.corner(key, depth)
  fractions = sobol.point(number)
  var point = [0.0; 4]
  for axis in 0..4 {
    point[axis] =
      @value_at(axis, F64(corner[axis]) + fractions[axis] * F64(keys.width(depth, axis)))
  }

  point
}

// Returns the box that a point is in, or none if it's outside the region.
pub inline fn Region.locate(self, point: State, depth: Depth) -> BoxKey? {
  var cell: keys.Cell = [0; 4]
  for axis in 0..4 {
    cells = (point[axis] / @extent(axis) + 1.0) * middle
    cell[axis] = try cells.floor().to_int(0, grid_side - 1)
  }

  keys.containing(cell, depth)
}

// Does what `sample` does, for a box in each lane.
pub simd fn Region.sample_each(
  self,
  boxes: [BoxKey; lanes],
  depth: Depth,
  numbers: [u32; lanes],
  edit batch: Batch,
) {
  simd512.enable()

  [x_part, y_part, vx_part, vy_part] = sobol.points(numbers)
  for k in 0..lanes {
    [x, y, vx, vy] = keys.corner(boxes[k], depth)
    batch.x[k] = @value_in(0, depth, x, x_part[k])
    batch.y[k] = @value_in(1, depth, y, y_part[k])
    batch.vx[k] = @value_in(2, depth, vx, vx_part[k])
    batch.vy[k] = @value_in(3, depth, vy, vy_part[k])
  }
}

// A place along an axis has 15 bits for the cell and 30 for the fraction. They're put straight into
// a float from 1 to 2, which vectors can do quickly. Only the last multiplication rounds, here as
// in `sample`, so the two give the same number.
inline fn Region.value_in(self, axis: Axis, depth: Depth, low: Coordinate, fraction: u32) -> F64 {
  place = (u64(low) << sobol.bits) +% (u64(fraction) <<% keys.width_bits(depth, axis))
  F64.from_bits(F64(1.0).bits() | (place <<% 7)).mul_add(2.0, -3.0) * @extent(axis)
}

// Does what `locate` does, for a point in each lane. One that's outside gets `keys.no_box`.
pub simd fn Region.locate_each(self, batch: Batch, depth: Depth) -> [BoxKey; lanes] {
  simd512.enable()

  var found = [keys.no_box; lanes]
  for k in 0..lanes {
    (x, y) = (@cells_at(0, batch.x[k]), @cells_at(1, batch.y[k]))
    (vx, vy) = (@cells_at(2, batch.vx[k]), @cells_at(3, batch.vy[k]))
    key = keys.containing([cell_of(x), cell_of(y), cell_of(vx), cell_of(vy)], depth)
    is_inside = is_on_grid(x) & is_on_grid(y) & is_on_grid(vx) & is_on_grid(vy)
    found[k] = if is_inside { key } else { keys.no_box }
  }

  found
}

inline fn Region.cells_at(self, axis: Axis, value: F64) -> F64 {
  (value / @extent(axis) + 1.0) * middle
}

inline fn is_on_grid(cells: F64) -> Bool { (cells >= 0.0) & (cells < F64(grid_side)) }

// Vectors work this out even for a point that's off the grid, whose cell is then ignored.
inline fn cell_of(cells: F64) -> Coordinate { cells.to_int_clamped(0, grid_side - 1) }

// For each lane of a forecast, the boxes that its flight may end in. Along each axis, that's the
// lowest's place or the highest's, and they're the same or next to each other.
pub data Candidates {
  lowest: [BoxKey; forecast.width] = [keys.no_box; forecast.width],
  highest: [BoxKey; forecast.width] = [keys.no_box; forecast.width],
  verdict: [u32; forecast.width] = [0; forecast.width],
}

// A verdict.
pub const certain: u32 = 0   // It ends in `lowest`, or in none if that's `keys.no_box`.
pub const possible: u32 = 1  // It ends in one of the candidates, or in no box.
pub const anywhere: u32 = 2  // There are no candidates, since there would be too many.

pub simd fn Region.enclose(
  self,
  flight: Flight,
  ends: Forecasts,
  depth: Depth,
  edit found: Candidates,
) {
  simd512.enable()

  length = F32(flight.length_unit / @reach * middle)
  speed = F32(flight.speed_unit / @speed * middle)
  var is_boxed = [u32(0); forecast.width]
  var low_places = [u32(0); forecast.width]
  var low_motions = [u32(0); forecast.width]
  var high_places = [u32(0); forecast.width]
  var high_motions = [u32(0); forecast.width]
  for k in 0..forecast.width {
    (x_low, x_high) = span(ends.x[k], ends.position_error[k], length)
    (y_low, y_high) = span(ends.y[k], ends.position_error[k], length)
    (vx_low, vx_high) = span(ends.vx[k], ends.velocity_error[k], speed)
    (vy_low, vy_high) = span(ends.vy[k], ends.velocity_error[k], speed)
    is_narrow = (x_high - x_low < most_span(depth, 0))
      & (y_high - y_low < most_span(depth, 1))
      & (vx_high - vx_low < most_span(depth, 2))
      & (vy_high - vy_low < most_span(depth, 3))
    is_inside = (least(x_low, y_low, vx_low, vy_low) >= 0.0)
      & (most(x_high, y_high, vx_high, vy_high) < F32(grid_side))
    is_outside = (least(x_high, y_high, vx_high, vy_high) < 0.0)
      | (most(x_low, y_low, vx_low, vy_low) >= F32(grid_side))
    is_gone = (ends.fate[k] == forecast.surely_lost) | (is_outside & (ends.position_error[k] < 1.0))

    (low_place, high_place) = (two_cells(x_low, y_low), two_cells(x_high, y_high))
    (low_motion, high_motion) = (two_cells(vx_low, vy_low), two_cells(vx_high, vy_high))
    (low_places[k], low_motions[k], high_places[k], high_motions[k]) =
      (low_place, low_motion, high_place, high_motion)
    is_one = ((low_place ^ high_place) & box_bits(depth, 0))
        | ((low_motion ^ high_motion) & box_bits(depth, 2))
      == 0
    is_sure = is_narrow & is_inside & is_one & (ends.fate[k] == forecast.surely_clear)
    is_boxed[k] = if is_narrow & (not is_gone) { 1 } else { 0 }
    found.verdict[k] = if is_gone | is_sure {
      certain
    } else if is_narrow {
      possible
    } else {
      anywhere
    }
  }

  for k in 0..forecast.width {
    lowest = keys.of_fields((u64(low_places[k]) << 32) | u64(low_motions[k]), depth)
    highest = keys.of_fields((u64(high_places[k]) << 32) | u64(high_motions[k]), depth)
    found.lowest[k] = if is_boxed[k] != 0 { lowest } else { keys.no_box }
    found.highest[k] = if is_boxed[k] != 0 { highest } else { keys.no_box }
  }
}

inline fn two_cells(first: F32, second: F32) -> u32 {
  (u32(cell_near(first)) << 16) | u32(cell_near(second))
}

// The bits of `two_cells` that tell one box from another, along this axis and the next.
inline fn box_bits(depth: Depth, axis: Axis) -> u32 {
  u32(((grid_side - keys.width(depth, axis)) << 16) | (grid_side - keys.width(depth, axis + 1)))
}

// Returns the least and the most cells from the region's lower edge. Rounding in here changes them
// by under a hundredth of a cell.
inline fn span(value: F32, error: F32, scale: F32) -> (F32, F32) {
  (cells, margin) = (value.mul_add(scale, F32(middle)), error.mul_add(scale, 0.01))
  (cells - margin, cells + margin)
}

// A span that's shorter than a box reaches into two at most.
inline fn most_span(depth: Depth, axis: Axis) -> F32 { F32(keys.width(depth, axis)) }

inline fn cell_near(cells: F32) -> Coordinate { cells.to_int_clamped(0, grid_side - 1) }

inline fn least(a: F32, b: F32, c: F32, d: F32) -> F32 {
  (first, second) = (if a < b { a } else { b }, if c < d { c } else { d })
  if first < second { first } else { second }
}

inline fn most(a: F32, b: F32, c: F32, d: F32) -> F32 {
  (first, second) = (if a > b { a } else { b }, if c > d { c } else { d })
  if first > second { first } else { second }
}

inline fn Region.extent(self, axis: Axis) -> F64 {
  if axis < 2 { @reach } else { @speed }
}
