// One depth's keys, in order. Neighbors in the list are close in value, so each key is packed as
// its distance from the first in its block. That's usually a byte or two.
part proofs/packing

import parallel
import cpu/simd
import cpu/simd512
import ./gravity { lanes }
import ./keys { BoxKey, Depth }
import ./links { Marks, row_length }

const block_size = 64
const blocks_per_job = 512

// A block's distances take 2^scale bits each, which is from 8 to 64, and so fill 2^scale words. Its
// place is the number of its first word, times 8, plus its scale.
pub type KeyList {
  pub readonly depth: Depth,
  pub readonly size: Size,
  firsts: List<BoxKey>,
  places: List<u64>,
  words: List<u64>,
  pub readonly boxes: ProofOnly<List<BoxKey>>,  // the keys that are packed here
} where firsts.size == places.size and firsts.size * block_size >= size
  claim @boxes.size == @size and are_in_order(@boxes) and are_at_depth(@boxes, @depth)
  claim is_packed(@boxes, @firsts, @places, @words)

pub spec fn are_in_order(boxes: [BoxKey]) -> Bool {
  every j in 0..boxes.size {
    every i in 0..j { boxes[i] < boxes[j] }
  }
}

pub spec fn are_at_depth(boxes: [BoxKey], depth: Depth) -> Bool {
  every key in boxes { 1 << depth <= key < 2 << depth }
}

pub spec fn KeyList.bytes(self) -> Int {
  claim result <= (16 + 8 * block_size) * @size.ceil_div(block_size)

  8 * (@firsts.size + @places.size + @words.size)
}

inline fn start_of(place: u64) -> u64 { place >> 3 }
inline fn scale_of(place: u64) -> Int { Int(place & 7) }

// Returns where a key's distance begins, in bits from the start of `words`.
inline fn bit_number(place: u64, position: u64) -> u64 {
  (start_of(place) <<% 6) +% ((position % block_size) <<% scale_of(place))
}

inline fn distance_in(word: u64, place: u64, bit: u64) -> u64 {
  (word >> Int(bit % 64)) & (u64.max_value() >> Int((0 -% (u64(1) << scale_of(place))) % 64))
}

pub fn KeyList.of(depth: Depth, boxes: [BoxKey]) -> KeyList {
  require every i in 1..boxes.size { boxes[i - 1] < boxes[i] }
  require every key in boxes { 1 << depth <= key < 2 << depth }
  claim result.depth == depth and result.boxes == boxes

  firsts = List.filled_by(boxes.size.ceil_div(block_size), number => boxes[number * block_size])
  (places, word_count) = lay_out(firsts, boxes.last() else keys.no_box, proof_only(boxes))
  var words = List.filled(word_count, u64(0))
  for number, place in places {
    invariant every n in 0..number { holds_block(words, 0, places[n], block_of(boxes, n)) }

    pack(boxes.chunk_up_to(number, block_size), place, 0, edit words)
  }

  KeyList { depth, size: boxes.size, firsts, places, words, boxes: proof_only(boxes) }
}

// Returns the halves whose numbers are marked.
pub fn KeyList.halves(self, kept: [Marks]) -> KeyList {
  require @depth < keys.max_depth, are_marks_for(@size, kept)
  claim result.size == kept.sum(marks => marks.count_ones()) and result.size <= 2 * @size
  claim result.depth == @depth + 1 and result.boxes == @marked_halves(kept)

  // Each box that a depth keeps is a half of a survivor from the depth before.
  claim every key in result.boxes { @boxes.has(keys.parent(key)) }

  spec boxes = @marked_halves(kept)
  proof halves_are_in_order(self, kept)
  (starts, size) = block_starts(kept)
  firsts = starts.map(start => @half(start))
  last = if size == 0 { keys.no_box } else { @half(2 * @size - 1) }
  (places, word_count) = lay_out(firsts, last, proof_only(boxes))
  job_count = places.size.ceil_div(blocks_per_job)
  bounds = List.filled_by(job_count + 1, job => {
    if job < job_count { Int(start_of(places[job * blocks_per_job])) } else { word_count }
  })

  var words = List.filled(word_count, u64(0))
  parallel.parts(edit words, bounds, (job, edit part) => {
    invariant words.size == word_count
    invariant every n in 0..min(job * blocks_per_job, places.size) {
      holds_block(words, 0, places[n], block_of(boxes, n))
    }

    var block = [keys.no_box; block_size]
    for number in job * blocks_per_job..min((job + 1) * blocks_per_job, places.size) {
      invariant every n in job * blocks_per_job..number {
        holds_block(part, bounds[job], places[n], block_of(boxes, n))
      }

      count = min(size - number * block_size, block_size)
      @fill_halves(kept, starts, number, edit block[..count])
      pack(block[..count], places[number], bounds[job], edit part)
    }
  })

  KeyList { depth: @depth + 1, size, firsts, places, words, boxes: proof_only(boxes) }
}

// Whether there's a mark, set or not, for each half of this many boxes, and none is set beyond
// them.
pub fn are_marks_for(box_count: Size, kept: [Marks]) -> Bool {
  kept.size == 2 * box_count / row_length + 1
    and kept[kept.size - 1] >> (2 * box_count % row_length) == 0
}

// The box at position p has the halves numbered 2p and 2p + 1.
pub spec fn KeyList.half_key(self, number: Int) -> BoxKey {
  if 0 <= number < 2 * @size { u64(2 * @boxes[number / 2] + number % 2) } else { keys.no_box }
}

pub spec fn KeyList.marked_halves(self, kept: [Marks]) -> [BoxKey] {
  links.marked(kept).map(number => @half_key(number))
}

// Returns the marked number that begins each block, and how many are marked in all.
fn block_starts(kept: [Marks]) -> (List<u32>, Size) {
  claim result.1 == links.marked(kept).size and result.1 == kept.sum(marks => marks.count_ones())
  claim result.0.size == result.1.ceil_div(block_size)
  claim every n, start in result.0 { start == links.marked(kept)[n * block_size] }

  var starts = List<u32>(), size: Size = 0
  for row, marks in kept {
    invariant size == links.count_in_rows(kept, row) and starts.size == size.ceil_div(block_size)

    proof links.counts_row(kept, row)
    before_next = starts.size * block_size - size
    if marks.count_ones() > before_next {
      var remaining = marks
      for passed in 0..before_next {
        invariant links.is_walk(kept, row, remaining, size + passed)

        proof links.takes_next(kept, row, remaining, size + passed)
        remaining &= remaining - 1
      }

      proof links.takes_next(kept, row, remaining, size + before_next)
      starts.push(u32(row * row_length + remaining.trailing_zeros()))
    }

    size += marks.count_ones()
  }

  (starts, size)
}

// Gives the keys of one block of the marked halves.
inline fn KeyList.fill_halves(
  self,
  kept: [Marks],
  starts: [u32],
  number: Int,
  edit block: [BoxKey],
) {
  spec passed = number * block_size
  proved require 0 <= number < starts.size and links.marked(kept).get(passed) == Int(starts[number])
  claim every k, key in block { @marked_halves(kept).get(passed + k) == key }

  proof links.starts_at(kept, passed)
  start = starts[number]
  var row = Int(start / row_length)
  var remaining = kept[row] & (u32.max_value() <<% Int(start % row_length))
  for k in 0..block.size {
    invariant links.is_walk(kept, row, remaining, passed + k)
    invariant every i in 0..k { @marked_halves(kept).get(passed + i) == block[i] }

    while remaining == 0 {
      invariant links.is_walk(kept, row, remaining, passed + k)

      row += 1
      remaining = kept[row]
      proof links.counts_row(kept, row)
    }

    proof links.takes_next(kept, row, remaining, passed + k)
    block[k] = @half(row * row_length + remaining.trailing_zeros())
    remaining &= remaining - 1
  }
}

// Returns each block's place, and how many words they take. No key is above `last`.
fn lay_out(firsts: [BoxKey], last: BoxKey, boxes: ProofOnly<List<BoxKey>>) -> (List<u64>, Size) {
  proved require are_in_order(boxes) and are_firsts(boxes, firsts)
  proved require every key in boxes { key <= last }
  claim result.0.size == firsts.size and is_laid_out(boxes, result.0, result.1)

  var places = List<u64>(), word_count: Size = 0
  places.reserve_exact(firsts.size)
  for number, first in firsts {
    widest = (firsts.get(number + 1) else last) - first
    scale = scale_for(widest)
    places.push(u64(8 * word_count + scale))
    word_count += 1 << scale
  }

  (places, word_count)
}

inline fn scale_for(widest: u64) -> Int {
  claim 3 <= result <= 6 and widest <= largest_distance(result) by bits

  (max(widest.bit_width(), 8) - 1).bit_width()
}

// Writes a block's distances at its place. `words` begins with word number `offset`.
inline fn pack(block: [BoxKey], place: u64, offset: Int, edit words: [u64]) {
  proved require 0 < block.size <= block_size and fits(block, scale_of(place))
  claim holds_block(words, offset, place, block)
  claim every at in 0..words.size {
    if at + offset < start_of(place) { words[at] == (old words)[at] }
  }

  (start, scale) = (Int(start_of(place)) - offset, scale_of(place))
  edit own = words[start..start + (1 << scale)]
  own.fill(0)
  for k, key in block {
    invariant every i in 0..block_size {
      distance_at(own, scale, i) == if i < k { block[i] - block[0] } else { 0 }
    }

    bit = k << scale
    spec before = own
    own[bit / 64] |= (key - block[0]) << (bit % 64)
    prove every i in 0..block_size {
      distance_at(own, scale, i)
        == if i == k { key - block[0] } else { distance_at(before, scale, i) }
    } by {
      sets_one_distance(before, own, scale, k, u64(key - block[0]), i)
    }
  }
}

pub inline fn KeyList.get(self, position: Int) -> BoxKey {
  require 0 <= position < @size
  claim result == @boxes[position]

  place = @places[position / block_size]
  bit = bit_number(place, u64(position))
  proof reads_key(self, position)
  @firsts[position / block_size] + distance_in(@words[bit / 64], place, bit)
}

pub inline fn KeyList.half(self, number: Int) -> BoxKey {
  require 0 <= number < 2 * @size
  claim result == @half_key(number)

  keys.half(@get(number / 2), number % 2)
}

// The same, for a number in each lane.
pub simd fn KeyList.half_each(self, numbers: [u32; lanes]) -> [BoxKey; lanes] {
  require @firsts.size > 0, 0 < @words.size <= u32.max_value()
  claim every k in 0..lanes { result[k] == @half_key(numbers[k]) }

  simd512.enable()
  simd.enable_gathers()

  var highest: u32 = 0
  for k in 0..lanes { highest = max(highest, numbers[k]) }
  if highest >= 2 * @size { panic("there's no such half") }
  prove every k in 0..lanes { numbers[k] < 2 * @size }

  // So no index is past the end. Each `min` only shows that, so that the loads can be gathered.
  (last_block, last_word) = (u32(@firsts.size - 1), u32(@words.size - 1))
  var found = [u64(0); lanes]
  var places = [u64(0); lanes]
  var bits = [u64(0); lanes]
  var words = [u64(0); lanes]
  for k in 0..lanes {
    found[k] = @firsts[min(numbers[k] / (2 * block_size), last_block)]
  }

  for k in 0..lanes {
    places[k] = @places[min(numbers[k] / (2 * block_size), last_block)]
  }

  for k in 0..lanes { bits[k] = bit_number(places[k], u64(numbers[k] / 2)) }
  for k in 0..lanes { words[k] = @words[min(u32.wrap(bits[k] / 64), last_word)] }
  for k in 0..lanes {
    invariant every i in 0..k { found[i] == @half_key(numbers[i]) }
    invariant every i in k..lanes { found[i] == @firsts[numbers[i] / (2 * block_size)] }

    proof reads_key(self, numbers[k] / 2)
    key = found[k] +% distance_in(words[k], places[k], bits[k])
    prove key == @boxes[numbers[k] / 2]
    found[k] = (key <<% 1) | u64(numbers[k] % 2)
  }

  found
}

// Returns the keys from `start` up to `end`. That's much quicker than getting each.
pub fn KeyList.between(self, start: Size, end: Size) -> List<BoxKey> {
  require start <= end <= @size
  claim result == @boxes[start..end]

  (first_block, end_block) = (start / block_size, end.ceil_div(block_size))
  var found = List.filled((end_block - first_block) * block_size, keys.no_box)
  for number in first_block..end_block {
    invariant every p in first_block * block_size..min(number * block_size, @size) {
      found[p - first_block * block_size] == @boxes[p]
    }

    edit block = found.chunk(number - first_block, block_size)
    (first, place) = (@firsts[number], @places[number])
    words = @words[Int(start_of(place))..][..1 << scale_of(place)]
    match scale_of(place) {
      3 => unpack(words, 3, first, edit block)
      4 => unpack(words, 4, first, edit block)
      5 => unpack(words, 5, first, edit block)
      else => unpack(words, 6, first, edit block)
    }
  }

  found.truncate(end - first_block * block_size)
  found.remove_range(0, start % block_size)
  found
}

inline fn unpack(words: [u64], scale: Int, first: BoxKey, edit block: [BoxKey]) {
  require 3 <= scale <= 6, words.size == 1 << scale, block.size == block_size
  claim every k, key in block { key == first + distance_at(words, scale, k) }

  (bits, per_word) = (1 << scale, 64 >> scale)
  for at, word in words {
    invariant every i in 0..at * per_word { block[i] == first + distance_at(words, scale, i) }

    for k in 0..per_word {
      invariant every i in 0..at * per_word + k { block[i] == first + distance_at(words, scale, i) }

      distance = (word >> (k * bits)) & (u64.max_value() >> (64 - bits))
      prove distance == distance_at(words, scale, at * per_word + k)
      block[at * per_word + k] = first + distance
    }
  }
}

pub fn KeyList.list(self) -> List<BoxKey> { @between(0, @size) }
