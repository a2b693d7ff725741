// There are few distances, so that they often tie.
type Nearest = Int where 0 <= it <= 3
data Entry { nearest: Nearest, stays: Bool }
type Share = Int where 1 <= it <= 4

test "the winner is the safest start that stays, or the earlier in a tie" (
  entries: List<Entry>,
  share: Share,
) {
  starts = List.filled_by(entries.size, sample => {
    Start { sample, nearest: F64(entries[sample].nearest), farthest: 9.0 }
  })

  var contest = Contest.new(1, starts)
  while contest.is_open() {
    contest.record(contest.next(share).map(start => entries[start.sample].stays))
  }

  staying = starts.filter(start => entries[start.sample].stays)
  expect contest.winner() == staying.min_by(start => (-start.nearest, start.sample))
  expect contest.next(share).is_empty()
}
