// Converts between boxes and the positions and velocities that they stand for.
import ./gravity { State }
import ./keys { Axis, BoxKey, Depth, grid_side }
import ./sobol

// x and y run from -reach up to reach, and vx and vy from -speed up to speed. Like each of its
// boxes, the region includes its lower edges and not its upper ones.
pub data Region { reach: F64, speed: F64 }

const middle = F64(grid_side / 2)

// Returns the value at a distance from the region's lower edge, which is measured in cells.
pub inline fn Region.value_at(self, axis: Axis, cells: F64) -> F64 {
  (cells / middle - 1.0) * @extent(axis)
}

// Returns one of a box's sample points. Number 0 is its center.
pub inline fn Region.sample(self, key: BoxKey, depth: Depth, number: sobol.Number) -> State {
  corner = keys.corner(key, depth)
  fractions = sobol.point(number)
  var point = [0.0; 4]
  for axis in 0..4 {
    point[axis] =
      @value_at(axis, F64(corner[axis]) + fractions[axis] * F64(keys.width(depth, axis)))
  }

  point
}

// Returns the box that a point is in, or none if it's outside the region.
pub inline fn Region.locate(self, point: State, depth: Depth) -> BoxKey? {
  var cell: keys.Cell = [0; 4]
  for axis in 0..4 {
    cells = (point[axis] / @extent(axis) + 1.0) * middle
    cell[axis] = try cells.floor().to_int(0, grid_side - 1)
  }

  keys.containing(cell, depth)
}

inline fn Region.extent(self, axis: Axis) -> F64 {
  if axis < 2 { @reach } else { @speed }
}
