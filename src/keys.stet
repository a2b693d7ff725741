// Packs a box of position and velocity into one number.
//
// The whole region is key 1, and the lower and upper halves of box k are 2k and 2k + 1. So the
// leading bit of a key marks its depth, and each later bit says which half was chosen. The axes are
// halved in turn: x, y, vx, vy, and then x again.

const bits_per_axis = 15
pub const max_depth = 4 * bits_per_axis

// The number of cells along each axis of the finest grid.
pub const grid_side = 1 << bits_per_axis

pub type Depth = Int where 0 <= it <= max_depth
pub type Axis = Int where 0 <= it < 4
pub type Coordinate = Int where 0 <= it < grid_side
pub type BoxKey = u64

// A place in the finest grid. At any depth, a box is a block of whole cells.
pub type Cell = [Coordinate; 4]

pub const whole_region: BoxKey = 1

pub inline fn parent(key: BoxKey) -> BoxKey { key >> 1 }

// Returns 0 for a lower half, and 1 for an upper one.
pub inline fn side(key: BoxKey) -> Int { Int(key & 1) }

pub inline fn half(key: BoxKey, side: Int) -> BoxKey {
  require key < 1 << max_depth, 0 <= side <= 1
  claim parent(result) == key

  2 * key + u64(side)
}

// Returns the box that holds the cell.
pub inline fn containing(cell: Cell, depth: Depth) -> BoxKey {
  choices =
    (spread(cell[0]) << 3) | (spread(cell[1]) << 2) | (spread(cell[2]) << 1) | spread(cell[3])
  (choices | (u64(1) << max_depth)) >> (max_depth - depth)
}

// Returns the box's lowest cell.
pub inline fn corner(key: BoxKey, depth: Depth) -> Cell {
  choices = key <<% (max_depth - depth)
  [gather(choices >> 3), gather(choices >> 2), gather(choices >> 1), gather(choices)]
}

// Returns how many cells a box spans along the axis.
pub inline fn width(depth: Depth, axis: Axis) -> Int { grid_side >> ((depth + 3 - axis) / 4) }

// Moves bit i to bit 4i.
inline fn spread(coordinate: Coordinate) -> u64 {
  var bits = u64(coordinate)
  bits = (bits | (bits << 24)) & 0x0000_00ff_0000_00ff
  bits = (bits | (bits << 12)) & 0x000f_000f_000f_000f
  bits = (bits | (bits << 6)) & 0x0303_0303_0303_0303
  (bits | (bits << 3)) & 0x0111_1111_1111_1111
}

// Moves bit 4i to bit i. The first mask also drops the bit that marks a key's depth.
inline fn gather(choices: u64) -> Coordinate {
  var bits = choices & 0x0111_1111_1111_1111
  bits = (bits | (bits >> 3)) & 0x0303_0303_0303_0303
  bits = (bits | (bits >> 6)) & 0x000f_000f_000f_000f
  bits = (bits | (bits >> 12)) & 0x0000_00ff_0000_00ff
  Int((bits | (bits >> 24)) & 0x7fff)
}

spec fn is_at_depth(key: BoxKey, depth: Depth) -> Bool { key >> depth == 1 }

spec fn low_edge(key: BoxKey, depth: Depth, axis: Axis) -> Int { corner(key, depth)[axis] }

spec fn high_edge(key: BoxKey, depth: Depth, axis: Axis) -> Int {
  corner(key, depth)[axis] + width(depth, axis)
}

// `containing` finds a box of the right depth, and the cell is in it.
pub proof fn a_cell_is_in_its_box(cell: Cell, depth: Depth, axis: Axis) {
  spec key = containing(cell, depth)
  claim is_at_depth(key, depth) by bits
  claim low_edge(key, depth, axis) <= cell[axis] < high_edge(key, depth, axis)
}

// No two keys stand for the same box.
pub proof fn a_key_unpacks_and_packs_again(key: BoxKey, depth: Depth) {
  claim if is_at_depth(key, depth) { containing(corner(key, depth), depth) == key } by bits
}

pub proof fn a_box_is_inside_its_parent(key: BoxKey, depth: Depth, axis: Axis) {
  require depth > 0
  claim low_edge(parent(key), depth - 1, axis) <= low_edge(key, depth, axis) by bits
  claim high_edge(key, depth, axis) <= high_edge(parent(key), depth - 1, axis) by bits
}
