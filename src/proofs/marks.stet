// How counting the bits of rows leads to a place in the list of marked boxes.
part of links

// A walk over the marks is in this row, has the bits `remaining` of it left, and has passed `count`
// marks.
pub spec fn is_walk(marks: [Marks], row: Int, remaining: Marks, count: Int) -> Bool {
  0 <= row < marks.size
    and is_tail(marks[row], remaining)
    and count == count_in_rows(marks, row + 1) - remaining.count_ones()
}

pub spec fn count_in_rows(marks: [Marks], rows: Int) -> Int {
  marked_below(marks, row_length * rows).size
}

// Only some of the row's lowest bits have been cleared.
pub spec fn is_tail(row: Marks, remaining: Marks) -> Bool {
  remaining == 0 or remaining == from_bit(row, remaining.trailing_zeros() % 32)
}

pub spec fn from_bit(row: Marks, bit: Int) -> Marks {
  if 0 <= bit < 32 { row & (u32.max_value() <<% bit) } else { 0 }
}

proof fn one_bit_more(row: Marks, bit: Int) {
  require 0 <= bit < 32
  claim from_bit(row, bit).count_ones() == from_bit(row, bit + 1).count_ones() + ((row >> bit) & 1)
}

proof fn counts_within_row(marks: [Marks], row: Int, bit: Int) {
  require 0 <= row < marks.size, 0 <= bit <= 32
  decreases 32 - bit
  claim marked_below(marks, row_length * row + bit).size + from_bit(marks[row], bit).count_ones()
    == count_in_rows(marks, row + 1)

  if bit < 32 {
    counts_within_row(marks, row, bit + 1)
    one_bit_more(marks[row], bit)
  }
}

pub proof fn counts_row(marks: [Marks], row: Int) {
  require 0 <= row < marks.size
  claim count_in_rows(marks, row + 1) == count_in_rows(marks, row) + marks[row].count_ones()
  claim is_walk(marks, row, marks[row], count_in_rows(marks, row))

  counts_within_row(marks, row, 0)
}

proof fn has_place(marks: [Marks], box: Int, end: Int) {
  require has_mark(marks, box), box < end
  decreases end
  claim marked_below(marks, end).get(marked_below(marks, box).size) == box

  if box < end - 1 { has_place(marks, box, end - 1) }
}

proof fn clears_lowest(row: Marks, remaining: Marks) {
  require is_tail(row, remaining), remaining != 0

  spec bit = remaining.trailing_zeros()
  claim 0 <= bit < 32 and (row >> bit) & 1 == 1 by bits
  claim remaining & (remaining -% 1) == from_bit(row, bit + 1) by bits
  claim is_tail(row, remaining & (remaining -% 1)) by bits
}

// The lowest bit that's left is the next marked box.
pub proof fn takes_next(marks: [Marks], row: Int, remaining: Marks, count: Int) {
  require is_walk(marks, row, remaining, count), remaining != 0
  claim marked(marks).get(count) == row_length * row + remaining.trailing_zeros()
  claim is_walk(marks, row, remaining & (remaining -% 1), count + 1)

  bit = remaining.trailing_zeros()
  clears_lowest(marks[row], remaining)
  counts_within_row(marks, row, bit)
  has_place(marks, row_length * row + bit, row_length * marks.size)
}

// A walk can start at any marked box.
pub proof fn starts_at(marks: [Marks], count: Int) {
  require 0 <= count < marked(marks).size

  spec box = marked(marks)[count]
  claim is_walk(marks, box / row_length, from_bit(marks[box / row_length], box % row_length), count)

  start = marked(marks)[count]
  (row, bit) = (start / row_length, start % row_length)
  has_place(marks, start, row_length * marks.size)
  counts_within_row(marks, row, bit)
  prove is_tail(marks[row], from_bit(marks[row], bit)) by bits
}

pub proof fn clears_first_bit(bits: u32) {
  require bits != 0
  claim has_bit32(bits, bits.trailing_zeros()) by bits
  claim every k in 0..32 {
    has_bit32(bits & (bits -% 1), k) == (has_bit32(bits, k) and k != bits.trailing_zeros())
  } by bits
}
