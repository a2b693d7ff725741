// The rows that --stay prints.
import ./keys { BoxKey }
import ./sobol

// In meters, and already rounded as it's printed.
pub type Distance = F64 where it >= 0.0

// How many of a box's samples stay, and the safest of them.
pub data Row {
  key: BoxKey,
  stayed: Size,
  sample: sobol.Number,
  nearest: Distance,
  farthest: Distance,
}
