// How many steps a flight takes at each depth.
import ./keys { Depth }

pub type Count = Int where it >= 1

// A `growing` count is the one for depths 1 to 20.
pub type Steps = fixed(Count) | growing(Count)

// To get deep enough for this to overflow, a search would have to finish flights of 2^58 steps.
pub fn Steps.at(self, depth: Depth) -> Count {
  match self {
    :fixed(count) => count
    :growing(count) => count * growth(depth)
  }
}

// Eight depths make a box a quarter as wide, and twice the steps give a quarter of the error.
table growth(depth: Depth) -> Int {
  0..=20  => 1
  21..=28 => 2
  29..=36 => 4
  37..=44 => 8
  45..=52 => 16
  else    => 32
}
