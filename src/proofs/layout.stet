// Why storing a link changes that one and no other.
part of links

// The number that a box's link is stored as.
spec fn Layout.packed_at(self, words: [u32], box: Int) -> u64 {
  row = box / row_length * @row_words
  low = u64(words.get(row + box % row_length) else 0)
  if @row_words == row_length { return low }
  pair = words.get(row + row_length + box % 16) else 0
  low | (u64(half_of(pair, box % row_length >= 16)) << 32)
}

spec fn half_of(pair: u32, is_upper: Bool) -> u16 {
  u16.wrap(if is_upper { pair >> 16 } else { pair })
}

spec fn Layout.unpacked(self, packed: u64) -> Link {
  Link { target: u32.wrap(packed) & @target_mask(), tried: u32.wrap(packed >> @target_bits) }
}

pub spec fn Layout.link_at(self, words: [u32], box: Int) -> Link {
  opaque

  claim result.target == @target_of(words, box)

  @unpacked(@packed_at(words, box))
}

proof fn unpacks_link(layout: Layout, target: u32, tried: u32) {
  spec packed = u64(target) | (u64(tried) <<% layout.target_bits)
  claim if layout.has_room(tried) and target <= layout.count {
    packed < 1 << layout.row_words and layout.unpacked(packed) == Link { target, tried }
  }
}

spec fn with_half(pair: u32, is_upper: Bool, half: u16) -> u32 {
  if is_upper { (pair & 0xffff) | (u32(half) << 16) } else { (pair & 0xffff_0000) | u32(half) }
}

proof fn stores_one_link(layout: Layout, before: [u32], after: [u32], at: Int, packed: u64) {
  spec row = at / row_length * layout.row_words
  spec (own, shared) = (row + at % row_length, row + row_length + at % 16)

  require 0 <= at, own < before.size, layout.row_words == row_length or shared < before.size

  spec narrow = before.with_item_at(own, u32.wrap(packed))

  require after
    == if layout.row_words == row_length {
      narrow
    } else {
      narrow.with_item_at(
        shared,
        with_half(before[shared], at % row_length >= 16, u16.wrap(packed >> 32)),
      )
    }

  claim if packed < 1 << layout.row_words { layout.packed_at(after, at) == packed }
  claim every other in 0..row_length * after.size {
    other == at or layout.packed_at(after, other) == layout.packed_at(before, other)
  }
}

// Some whole rows have the same links by themselves.
pub proof fn rows_stand_alone(layout: Layout, words: [u32], start: Int, end: Int) {
  require 0 <= start <= end, end * layout.row_words <= words.size
  claim every at in 0..row_length * (end - start) {
    layout.link_at(words[start * layout.row_words..end * layout.row_words], at)
      == layout.link_at(words, row_length * start + at)
  }
}

spec fn first_word(layout: Layout, at: Int) -> u32 {
  if layout.row_words == row_length or at % 48 < row_length { layout.count } else { 0 }
}

proof fn starts_untried(layout: Layout, words: [u32]) {
  require layout.has_room(0), every at, word in words { word == first_word(layout, at) }
  claim every box in 0..row_length * (words.size / layout.row_words) {
    layout.link_at(words, box) == Link { target: layout.count, tried: 0 }
  } by {
    unpacks_link(layout, layout.count, 0)
  }
}
