// Packs a box of position and velocity into one number.
//
// The whole region is key 1, and the lower and upper halves of box k are 2k and 2k + 1. So the
// leading bit of a key marks its depth, and each later bit says which half was chosen. The axes are
// halved in turn: x, y, vx, vy, and then x again.

const bits_per_axis = 15
pub const max_depth = 4 * bits_per_axis

// The number of cells along each axis of the finest grid.
pub const grid_side = 1 << bits_per_axis

pub type Depth = Int where 0 <= it <= max_depth
pub type Axis = Int where 0 <= it < 4
pub type Coordinate = Int where 0 <= it < grid_side
pub type BoxKey = u64

// A place in the finest grid. At any depth, a box is a block of whole cells.
pub type Cell = [Coordinate; 4]

pub const whole_region: BoxKey = 1

// Stands for none in a row of keys.
pub const no_box: BoxKey = 0

pub inline fn parent(key: BoxKey) -> BoxKey { key >> 1 }

// `side` is 0 for the lower half, and 1 for the upper one.
pub inline fn half(key: BoxKey, side: Int) -> BoxKey {
  require key < 1 << max_depth, 0 <= side <= 1
  claim parent(result) == key

  2 * key + u64(side)
}

// Returns the box that has the opposite of each of this one's positions and velocities.
pub inline fn mirror(key: BoxKey, depth: Depth) -> BoxKey {
  if key == no_box { no_box } else { key ^ ((u64(1) << depth) - 1) }
}

// Returns the box that holds the cell.
pub inline fn containing(cell: Cell, depth: Depth) -> BoxKey {
  of_fields(
    (u64(cell[0]) << 48) | (u64(cell[1]) << 32) | (u64(cell[2]) << 16) | u64(cell[3]),
    depth,
  )
}

// The same, for a cell whose coordinates take 16 bits each, with x at the top.
pub inline fn of_fields(fields: u64, depth: Depth) -> BoxKey {
  (zip(fields) | (u64(1) << max_depth)) >> (max_depth - depth)
}

// Returns the box's lowest cell.
pub inline fn corner(key: BoxKey, depth: Depth) -> Cell {
  fields = unzip(key <<% (max_depth - depth))
  [field(fields, 48), field(fields, 32), field(fields, 16), field(fields, 0)]
}

// Returns how many cells a box spans along the axis.
pub inline fn width(depth: Depth, axis: Axis) -> Int { grid_side >> ((depth + 3 - axis) / 4) }

// The width is 2 to this power.
pub inline fn width_bits(depth: Depth, axis: Axis) -> Int { bits_per_axis - (depth + 3 - axis) / 4 }

// Every fourth bit of a key belongs to one axis. This returns a bit for each axis that has one of
// these bits, and `bits_of` returns all the bits of such axes.
pub inline fn axes_in(bits: u64) -> u64 {
  var folded = bits | (bits >> 32)
  folded |= folded >> 16
  folded |= folded >> 8
  (folded | (folded >> 4)) & 15
}

pub inline fn bits_of(axes: u64) -> u64 { axes * 0x1111_1111_1111_1111 }

// Interleaves four 16-bit fields: bit 16a + i goes to bit 4i + a.
inline fn zip(fields: u64) -> u64 {
  var bits = swap_bits(fields, 0x0000_0000_ff00_ff00, 24)
  bits = swap_bits(bits, 0x0000_f0f0_0000_f0f0, 12)
  bits = swap_bits(bits, 0x00cc_00cc_00cc_00cc, 6)
  swap_bits(bits, 0x0a0a_0a0a_0a0a_0a0a, 3)
}

inline fn unzip(choices: u64) -> u64 {
  var bits = swap_bits(choices, 0x0a0a_0a0a_0a0a_0a0a, 3)
  bits = swap_bits(bits, 0x00cc_00cc_00cc_00cc, 6)
  bits = swap_bits(bits, 0x0000_f0f0_0000_f0f0, 12)
  swap_bits(bits, 0x0000_0000_ff00_ff00, 24)
}

// Exchanges each bit under the mask with the one that's `distance` places above it.
inline fn swap_bits(bits: u64, mask: u64, distance: Int) -> u64 {
  differing = (bits ^ (bits >> distance)) & mask
  bits ^ differing ^ (differing <<% distance)
}

// This also drops the bit that marks a key's depth.
inline fn field(fields: u64, shift: Int) -> Coordinate { Int((fields >> shift) & 0x7fff) }

spec fn is_at_depth(key: BoxKey, depth: Depth) -> Bool { key >> depth == 1 }

spec fn low_edge(key: BoxKey, depth: Depth, axis: Axis) -> Int { corner(key, depth)[axis] }

spec fn high_edge(key: BoxKey, depth: Depth, axis: Axis) -> Int {
  corner(key, depth)[axis] + width(depth, axis)
}

// `containing` finds a box of the right depth, and the cell is in it.
pub proof fn a_cell_is_in_its_box(cell: Cell, depth: Depth, axis: Axis) {
  spec key = containing(cell, depth)
  claim is_at_depth(key, depth) by bits
  claim low_edge(key, depth, axis) <= cell[axis] < high_edge(key, depth, axis)
}

// No two keys stand for the same box.
pub proof fn a_key_unpacks_and_packs_again(key: BoxKey, depth: Depth) {
  claim if is_at_depth(key, depth) { containing(corner(key, depth), depth) == key } by bits
}

pub proof fn a_box_is_inside_its_parent(key: BoxKey, depth: Depth, axis: Axis) {
  require depth > 0
  claim low_edge(parent(key), depth - 1, axis) <= low_edge(key, depth, axis) by bits
  claim high_edge(key, depth, axis) <= high_edge(parent(key), depth - 1, axis) by bits
}
