test "links come back as they were stored, in one word or in one and a half" (
  changes: List<(u8, u8, u32)>,
  is_wide: Bool,
) {
  samples: u32 = if is_wide { u32.max_value() } else { 4096 }
  var state = Links.new(256, samples), model = List.filled(256, Link { target: 256, tried: 0 })
  expect state.layout.row_words == (if is_wide { 48 } else { 32 })
  for (box, target, tried) in changes {
    model[box] = Link { target, tried: tried % samples }
    state.layout.store(edit state.words, box, model[box])
  }

  expect List.filled_by(256, box => state.get(u32(box))) == model
}

test "a link to a box that was removed is noticed" {
  var state = Links.new(70, each(1, 1 << 30))
  expect not state.is_closed()
  for box in 0..70 {
    state.layout.store(edit state.words, u32(box), Link { target: 3, tried: 1 })
  }

  state.layout.store(edit state.words, 40, Link { target: 69, tried: 1 })
  expect state.is_closed()
    and state.layout.find_broken(state.words, state.kept, 0, state.kept) is none

  unmark(edit state.kept, 69)
  expect not state.is_closed() and state.kept_count() == 69
  expect state.layout.find_broken(state.words, state.kept, 0, state.kept) == (1, 1 << 8)
  expect state.layout.find_broken(state.words, state.kept, 2, state.kept) is none

  unmark(edit state.kept, 40)
  expect state.is_closed() and state.get(40).target == nowhere
}
