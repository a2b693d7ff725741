// The rows that --stay prints, and how --best chooses among them.
import sorted
import ./keys { BoxKey }
import ./sobol

// In meters, and already rounded as it's printed.
pub type Distance = F64 where it >= 0.0

// How many of a box's samples stay, and the safest of them.
pub data Row {
  key: BoxKey,
  stayed: Size,
  sample: sobol.Number,
  nearest: Distance,
  farthest: Distance,
}

// No two rows of a depth have the same key, so one of them always comes first.
fn comes_before(a: Row, b: Row) -> Bool {
  if a.stayed != b.stayed { return a.stayed > b.stayed }
  if a.nearest != b.nearest { return a.nearest > b.nearest }
  a.key < b.key
}

fn comes_after(a: Row, b: Row) -> Bool { comes_before(b, a) }

// The best `limit` of the rows that it's offered. It ignores `after` and the rows before that, so
// one shortlist can go on from where another ended. The heap gives its worst row first.
pub type Shortlist { limit: Size, after: Row?, rows: Heap<Row> }

pub fn Shortlist.new(limit: Size, after: Row?) -> Shortlist {
  // A list that grew by doubling could take more memory than its limit allows for.
  var rows = List<Row>()
  rows.reserve_exact(limit)
  Shortlist { limit, after, rows: Heap.of(rows, comes_after) }
}

pub fn Shortlist.offer(edit self, row: Row) {
  if @after is some(last) and not comes_before(last, row) { return }
  if @rows.size < @limit {
    @rows.push(row, comes_after)
  } else if @rows.peek() is some(worst) and comes_before(row, worst) {
    @rows.replace_first(row, comes_after)
  }
}

// Returns the rows, best first. This sort needs no second list.
pub fn Shortlist.into_rows(take self) -> List<Row> {
  var rows = (take @rows).into_list()
  sorted.sort_unstable(edit rows, comes_before)
  rows
}
