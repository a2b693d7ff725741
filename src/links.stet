// Each box's link to another, and whether it's still kept. The boxes are only numbers here, and
// they're stored in rows of 32.
part proofs/marks, proofs/layout

import masks
import parallel
import cpu/simd
import cpu/simd512

// The destination of a sample that lands in no box, and of a box that has been removed.
pub const nowhere = u32.max_value()

pub const row_length = 32
const rows_per_job = 1 << 14

// `tried` counts the samples that a box has used. The last of them is the one that lands in
// `target`.
pub data Link { target: u32, tried: u32 }

// A bit for each box of a row.
pub type Marks = u32

// A link is stored as one number, whose low `target_bits` bits are its target. That usually fits in
// a word. If not, each row is followed by half a word more for each of its links.
pub data Layout { count: u32, target_bits: TargetBits, row_words: RowWords }

pub type TargetBits = Int where 0 <= it <= 32
pub type RowWords = Int where 32 <= it <= 48 and it % 16 == 0

inline fn Layout.target_mask(self) -> u32 { u32((1 << @target_bits) - 1) }

// A box's own word, which has all of its target.
pub spec fn Layout.target_of(self, words: [u32], box: Int) -> u32 {
  (words.get(box / row_length * @row_words + box % row_length) else 0) & @target_mask()
}

// Whether there's room for any box's number, and for any count of samples up to this one.
pub spec fn Layout.has_room(self, samples: Int) -> Bool {
  @count < 1 << @target_bits and samples < 1 << (@row_words - @target_bits)
}

// A link to nowhere comes back as one to the box after the last, which is never kept.
pub inline fn Layout.load(self, words: [u32], at: u32) -> Link {
  claim result == @link_at(words, at) and result.target == @target_of(words, at)

  row = Int(at / row_length) * @row_words
  var packed = u64(words[row + at % row_length])
  if @row_words > row_length {
    packed |= u64(u16.wrap(words[row + row_length + at % 16] >> Int(at & 16))) << 32
  }

  Link { target: u32.wrap(packed) & @target_mask(), tried: u32(packed >> @target_bits) }
}

pub inline fn Layout.store(self, edit words: [u32], at: u32, link: Link) {
  claim words.size == old words.size
  claim if @has_room(link.tried) {
    @link_at(words, at) == Link { ..link, target: min(link.target, @count) }
  }

  claim every other in 0..row_length * (words.size / @row_words) {
    other == at or @link_at(words, other) == @link_at(old words, other)
  }

  row = Int(at / row_length) * @row_words
  packed = u64(min(link.target, @count)) | (u64(link.tried) << @target_bits)
  words[row + at % row_length] = u32.wrap(packed)
  if @row_words > row_length {
    shift = Int(at & 16)
    edit pair = words[row + row_length + at % 16]
    pair = (pair & ~(u32(0xffff) << shift)) | (u32(u16(packed >> 32)) << shift)
  }

  proof stores_one_link(self, old words, words, at, packed)
  proof unpacks_link(self, min(link.target, @count), link.tried)
}

// Finds the first row, from `start` on, where a box that's marked in `own` links to one that isn't
// marked in `kept`. Returns the row and those boxes. `own` has the same rows as `words`.
pub simd fn Layout.find_broken(
  self,
  words: [u32],
  own: [Marks],
  start: Size,
  kept: [Marks],
) -> (Size, Marks)? {
  require kept.size > 0
  claim if result is some((row, broken)) {
    row < own.size and every k in 0..row_length {
      if has_bit32(broken, k) { not has_mark(kept, @target_of(words, row_length * row + k)) }
    }
  }

  simd512.enable()
  simd.enable_gathers()

  mask = @target_mask()
  last_row = u32(kept.size - 1)
  for row in start..own.size {
    if own[row] == 0 { continue }
    packed = words[row * @row_words..][..row_length]

    // No target is past the last row. The `min` only shows that, so that the loads can be gathered.
    var found = [u32(0); row_length]
    for k in 0..row_length {
      found[k] = kept[min((packed[k] & mask) / row_length, last_row)] >> Int(packed[k] & mask & 31)
    }

    broken = own[row] & masks.bitmask_x32(k => found[k] & 1 == 0)

    if broken != 0 { return (row, broken) }
  }

  none
}

pub data Links { layout: Layout, words: List<u32>, kept: List<Marks> }

pub spec fn Links.bytes(self) -> Int { 4 * (@words.size + @kept.size) }

// There's a row for every box, and for the one after the last.
pub spec fn Links.has_rows(self) -> Bool {
  @kept.size == @layout.count / row_length + 1 and @words.size == @kept.size * @layout.row_words
}

// Every box starts out kept, with no sample tried.
pub fn Links.new(count: Size, samples: u32) -> Links {
  require count < nowhere, count.bit_width() + samples.bit_width() <= 48
  claim result.layout.count == count and result.has_rows()
  claim result.layout.has_room(samples)
  claim every box in 0..row_length * result.kept.size {
    has_mark(result.kept, box) == (box < count)
      and result.layout.link_at(result.words, box) == Link { target: u32(count), tried: 0 }
  }

  row_words = if count.bit_width() + samples.bit_width() > 32 { 48 } else { 32 }
  layout = Layout { count: u32(count), target_bits: count.bit_width(), row_words }
  var kept = List.filled(count / row_length + 1, u32.max_value())
  kept[count / row_length] = (u32(1) << (count % row_length)) - 1
  var words = List.filled(kept.size * row_words, u32(0))
  words.parallel_chunks(rows_per_job * row_words, (first, edit rows) => {
    invariant every at, word in words {
      word == if at < first { first_word(layout, at) } else { 0 }
    }

    for row in 0..rows.size / row_words {
      invariant every at, word in rows {
        word == if at < row * row_words { first_word(layout, at) } else { 0 }
      }

      rows[row * row_words..][..row_length].fill(u32(count))
    }
  })

  proof starts_untried(layout, words)
  Links { layout, words, kept }
}

// Each box that's kept links to a box that's kept.
pub spec fn Links.holds_itself_up(self) -> Bool {
  every box in 0..row_length * @kept.size { @is_held(box) }
}

spec fn Links.is_held(self, box: Int) -> Bool {
  not has_mark(@kept, box) or has_mark(@kept, @layout.target_of(@words, box))
}

pub inline fn Links.get(self, box: u32) -> Link {
  link = @layout.load(@words, box)
  if is_marked(@kept, box) { link } else { Link { ..link, target: nowhere } }
}

// Frees the links.
pub fn Links.into_kept(take self) -> List<Marks> {
  claim result == old @kept

  take @kept
}

pub fn Links.kept_count(self) -> Size { @kept.sum(marks => marks.count_ones()) }

// This doesn't use `find_broken`, so that it can catch a mistake there.
pub fn Links.is_closed(self) -> Bool {
  claim if result { @holds_itself_up() }

  verdicts = parallel.filled_by(@kept.size.ceil_div(rows_per_job), job => {
    @are_rows_closed(job * rows_per_job, min((job + 1) * rows_per_job, @kept.size))
  })

  prove every box in 0..row_length * @kept.size {
    if verdicts[box / row_length / rows_per_job] { @is_held(box) }
  }

  not verdicts.has(false)
}

fn Links.are_rows_closed(self, start: Size, end: Size) -> Bool {
  require end <= @kept.size
  claim if result {
    every box in row_length * start..row_length * end { @is_held(box) }
  }

  var is_closed = true
  for row in start..end {
    invariant if is_closed {
      every box in row_length * start..row_length * row { @is_held(box) }
    }

    var held: Marks = 0
    for k, packed in @words[row * @layout.row_words..][..row_length] {
      invariant every i in 0..row_length {
        if has_bit32(held, i) {
          has_mark(@kept, @layout.target_of(@words, row_length * row + i))
        }
      }

      held |= u32(is_marked(@kept, packed & @layout.target_mask())) << k
    }

    is_closed &= @kept[row] & ~held == 0
  }

  is_closed
}

pub spec fn has_mark(marks: [Marks], box: Int) -> Bool {
  0 <= box < row_length * marks.size and (marks[box / row_length] >> (box % row_length)) & 1 == 1
}

// The boxes below `end` that are marked, in order.
pub spec fn marked_below(marks: [Marks], end: Int) -> [Int] {
  decreases end
  claim every at, box in result { at <= box < end and has_mark(marks, box) }
  claim result.size <= max(end, 0)
  claim every box in 0..end {
    if has_mark(marks, box) { result.has(box) }
  }

  claim every j in 0..result.size {
    every i in 0..j { result[i] < result[j] }
  }

  if end <= 0 { return [] }
  earlier = marked_below(marks, end - 1)
  if has_mark(marks, end - 1) { earlier + [end - 1] } else { earlier }
}

pub spec fn marked(marks: [Marks]) -> [Int] { marked_below(marks, row_length * marks.size) }

pub inline fn is_marked(marks: [Marks], box: u32) -> Bool {
  claim result == has_mark(marks, box)

  (marks[box / row_length] >> Int(box % row_length)) & 1 == 1
}

pub inline fn unmark(edit marks: [Marks], box: u32) {
  require box / row_length < marks.size
  claim marks.size == old marks.size
  claim every other in 0..row_length * marks.size {
    has_mark(marks, other) == (has_mark(old marks, other) and other != box)
  }

  marks[box / row_length] &= ~(u32(1) << Int(box % row_length))
}
