// How many steps a flight takes at each depth.
import ./keys { Depth }

pub type Count = Int where it >= 1

// A default that's greater than this is taken for a mistake, since its search might never end.
pub const max_first_count = 100_000_000

type FirstCount = Int where 1 <= it <= max_first_count

// A `growing` count is the one for depths 1 to 20.
pub type Steps = fixed(Count) | growing(FirstCount)

pub fn Steps.at(self, depth: Depth) -> Count {
  match self {
    :fixed(count) => count
    :growing(count) => count * growth(depth)
  }
}

// Eight depths make a box a quarter as wide, and twice the steps give a quarter of the error.
table growth(depth: Depth) -> Int {
  0..=20  => 1
  21..=28 => 2
  29..=36 => 4
  37..=44 => 8
  45..=52 => 16
  else    => 32
}
