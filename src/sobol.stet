// Sobol's sequence in four dimensions, which spreads any number of points evenly over a box.

pub const bits = 30

pub type Number = Int where 0 <= it < (1 << bits) - 1

// Each axis but the first has a primitive polynomial and some starting numbers. These are Joe and
// Kuo's.
const directions = [
  [1; bits],
  direction_numbers(0b11, [1]),
  direction_numbers(0b111, [1, 3]),
  direction_numbers(0b1011, [1, 3, 1]),
]

// Returns a fraction of each axis. The sequence's usual first point is a corner, where rounding
// could put it in the next box. That one is skipped, so point 0 is the center.
pub inline fn point(number: Number) -> [F64; 4] {
  var sums = [0; 4], remaining = number + 1
  while remaining != 0 {
    bit = remaining.trailing_zeros()
    for axis in 0..4 { sums[axis] ^= directions[axis][bit] << (bits - 1 - bit) }
    remaining &= remaining - 1
  }

  var fractions = [0.0; 4]
  for axis in 0..4 { fractions[axis] = F64(sums[axis]) / F64(1 << bits) }
  fractions
}

// The same for a row of points. Each fraction is given by its first 30 binary places.
pub inline fn points<n>(numbers: [u32; n]) -> [[u32; n]; 4] {
  var sums = [[u32(0); n]; 4], used: u32 = 0
  for k in 0..n { used |= numbers[k] +% 1 }
  for bit in 0..used.bit_width() {
    for axis in 0..4 {
      direction = u32(directions[axis][bit] << (bits - 1 - bit))
      for k in 0..n {
        sums[axis][k] ^= if (numbers[k] +% 1) & (u32(1) << bit) != 0 { direction } else { 0 }
      }
    }
  }

  sums
}

fn direction_numbers(polynomial: Int, first: [Int]) -> [Int; bits] {
  degree = first.size
  var numbers = [0; bits]
  numbers[..degree].copy_from(first)
  for k in degree..bits {
    numbers[k] = numbers[k - degree]
    for back in 1..=degree {
      if (polynomial >> (degree - back)) & 1 == 1 { numbers[k] ^= numbers[k - back] << back }
    }
  }

  numbers
}
