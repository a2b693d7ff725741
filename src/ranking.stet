// The rows that --stay prints, and how --best chooses among them.
import ./keys { BoxKey }
import ./sobol

// In meters, and already rounded as it's printed.
pub type Distance = F64 where it >= 0.0

// How many of a box's samples stay, and the box's start.
pub data Row {
  key: BoxKey,
  stayed: Size,
  sample: sobol.Number,
  nearest: Distance,
  farthest: Distance,
}

// A higher count comes first, then a greater `nearest`, and then a smaller key.
spec fn is_ahead(a: Row, b: Row) -> Bool {
  a.stayed > b.stayed
    or (a.stayed == b.stayed and a.nearest > b.nearest)
    or (a.stayed == b.stayed and a.nearest == b.nearest and a.key < b.key)
}

fn comes_before(a: Row, b: Row) -> Bool {
  claim result == is_ahead(a, b)

  // Two boxes never tie, so the order that they're found in can't decide between them.
  claim if a.key != b.key { result != is_ahead(b, a) }

  if a.stayed != b.stayed { return a.stayed > b.stayed }
  if a.nearest != b.nearest { return a.nearest > b.nearest }
  a.key < b.key
}

fn comes_after(a: Row, b: Row) -> Bool { comes_before(b, a) }

proof fn can_be_ordered(rows: [Row]) { claim is_strict_weak_order(rows, comes_after) }

// Whether `chosen` is the best `limit` of `rows`, in any order.
spec fn are_best(chosen: [Row], rows: [Row], limit: Int) -> Bool {
  chosen.size == min(limit, rows.size) and every row: Row { is_fair_to(row, chosen, rows, limit) }
}

// The row isn't made up or repeated. It's only left out of a full list, and never for a worse row.
spec fn is_fair_to(row: Row, chosen: [Row], rows: [Row], limit: Int) -> Bool {
  chosen.count_of(row) == rows.count_of(row)
    or (chosen.count_of(row) < rows.count_of(row)
      and chosen.size == limit
      and every kept in chosen { not is_ahead(row, kept) })
}

proof fn order_is_ignored(chosen: [Row], shuffled: [Row], rows: [Row], limit: Int) {
  require are_best(chosen, rows, limit), is_permutation(shuffled, chosen)
  claim are_best(shuffled, rows, limit)
}

// What a shortlist does with one more row. Its worst row is first.
spec fn with_offer(chosen: [Row], offered: Row, limit: Int) -> [Row] {
  if chosen.size < limit {
    chosen + [offered]
  } else if chosen.size > 0 and is_ahead(offered, chosen[0]) {
    chosen.with_item_at(0, offered)
  } else {
    chosen
  }
}

proof fn offer_keeps_best(chosen: [Row], rows: [Row], offered: Row, limit: Int) {
  require are_best(chosen, rows, limit), every kept in chosen { not is_ahead(chosen[0], kept) }
  claim are_best(with_offer(chosen, offered, limit), rows + [offered], limit)
}

// The best `limit` of the rows that it's offered. It ignores `after` and the rows before that, so
// one shortlist can go on from where another ended. The heap gives its worst row first.
pub type Shortlist {
  limit: Size,
  after: Row?,
  rows: Heap<Row>,
  candidates: ProofOnly<List<Row>>,  // every row that was offered, and wasn't ignored
}
  claim is_heap(@rows.items(), comes_after)
  claim are_best(@rows.items(), @candidates, @limit)

pub fn Shortlist.new(limit: Size, after: Row?) -> Shortlist {
  claim result.limit == limit and identical(result.after, after) and result.candidates.is_empty()

  // A list that grew by doubling could take more memory than its limit allows for.
  var rows = List<Row>()
  rows.reserve_exact(limit)
  Shortlist { limit, after, rows: Heap.of(rows, comes_after), candidates: proof_only([]) }
}

pub fn Shortlist.offer(edit self, row: Row) {
  claim @limit == old @limit and identical(@after, old @after)
  claim identical(
    @candidates,
    if @after is some(last) and not is_ahead(last, row) {
      old @candidates
    } else {
      old @candidates + [row]
    },
  )

  if @after is some(last) and not comes_before(last, row) { return }
  proof can_be_ordered(@rows.items())
  proof can_be_ordered(@rows.items() + [row])
  proof if @rows.size > 0 { can_be_ordered(@rows.items().with_item_at(0, row)) }
  proof heap_root_is_minimum(@rows.items(), comes_after)
  proof offer_keeps_best(@rows.items(), @candidates, row, @limit)
  spec expected = with_offer(@rows.items(), row, @limit)
  @candidates = proof_only(@candidates + [row])
  if @rows.size < @limit {
    @rows.push(row, comes_after)
  } else if @rows.peek() is some(worst) and comes_before(row, worst) {
    @rows.replace_first(row, comes_after)
  }

  proof order_is_ignored(expected, @rows.items(), @candidates, @limit)
}

// Returns the rows, best first.
pub fn Shortlist.into_rows(take self) -> List<Row> {
  claim are_best(result, old @candidates, old @limit)
  claim result.sorted(is_ahead)

  var rows = (take @rows).into_list()
  rows.sort_with(comes_before)
  rows
}
