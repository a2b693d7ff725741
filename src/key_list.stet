// One depth's keys, in order. Neighbors in the list are close in value, so each key is packed as
// its distance from the first in its block. That's usually a byte or two.
import parallel
import cpu/simd
import cpu/simd512
import ./gravity { lanes }
import ./keys { BoxKey, Depth }
import ./links { Marks, row_length }

const block_size = 64
const blocks_per_job = 512

// A block's distances take 2^scale bits each, which is from 8 to 64, and so fill 2^scale words. Its
// place is the number of its first word, times 8, plus its scale.
pub type KeyList {
  pub readonly depth: Depth,
  pub readonly size: Size,
  firsts: List<BoxKey>,
  places: List<u64>,
  words: List<u64>,
} where firsts.size == places.size and firsts.size * block_size >= size

inline fn start_of(place: u64) -> u64 { place >> 3 }
inline fn scale_of(place: u64) -> Int { Int(place & 7) }

// Returns where a key's distance begins, in bits from the start of `words`.
inline fn bit_number(place: u64, position: u64) -> u64 {
  (start_of(place) <<% 6) +% ((position % block_size) <<% scale_of(place))
}

inline fn distance_in(word: u64, place: u64, bit: u64) -> u64 {
  (word >> Int(bit % 64)) & (u64.max_value() >> Int((0 -% (u64(1) << scale_of(place))) % 64))
}

pub fn KeyList.of(depth: Depth, boxes: [BoxKey]) -> KeyList {
  require boxes.is_sorted(), boxes.all(key => key >> depth == 1)

  firsts = boxes.chunks(block_size).map(block => block[0])
  pack(depth, boxes.size, firsts, boxes.last() else keys.no_box, (number, edit block) => {
    block.copy_from(boxes.chunk_up_to(number, block_size))
  })
}

// Returns the halves whose numbers are marked.
pub fn KeyList.halves(self, kept: [Marks]) -> KeyList {
  require @depth < keys.max_depth
  claim result.size == kept.sum(marks => marks.count_ones())
  tested claim if @is_in_order() {
    every i in 0..result.size {
      any p in 0..@size { keys.parent(result.get(i)) == @get(p) }
    }
  }

  var starts = List<u32>(), size = 0
  for row, marks in kept {
    before_next = starts.size * block_size - size
    size += marks.count_ones()
    if size > starts.size * block_size {
      var remaining = marks
      for _ in 0..before_next { remaining &= remaining - 1 }
      starts.push(u32(row * row_length + remaining.trailing_zeros()))
    }
  }

  last = if size == 0 { keys.no_box } else { @half(2 * @size - 1) }
  pack(@depth + 1, size, starts.map(start => @half(start)), last, (number, edit block) => {
    var row = Int(starts[number] / row_length)
    var remaining = kept[row] & (u32.max_value() <<% Int(starts[number] % row_length))
    for edit key in block {
      while remaining == 0 {
        row += 1
        remaining = kept[row]
      }

      key = @half(row * row_length + remaining.trailing_zeros())
      remaining &= remaining - 1
    }
  })
}

// `fill` gives the keys of a block. No key is above `last`.
inline fn pack(
  depth: Depth,
  size: Size,
  take firsts: List<BoxKey>,
  last: BoxKey,
  fill: pure fn(Int, edit [BoxKey]),
) -> KeyList {
  var places = List<u64>(), bounds = List<Int>(), word_count = 0
  places.reserve_exact(firsts.size)
  for number, first in firsts {
    if number % blocks_per_job == 0 { bounds.push(word_count) }
    widest = (firsts.get(number + 1) else last) - first
    scale = (max(widest.bit_width(), 8) - 1).bit_width()
    places.push(u64(8 * word_count + scale))
    word_count += 1 << scale
  }

  bounds.push(word_count)
  var words = List.filled(word_count, u64(0))
  parallel.parts(edit words, bounds, (job, edit part) => {
    var block = [keys.no_box; block_size]
    for number in job * blocks_per_job..min((job + 1) * blocks_per_job, firsts.size) {
      count = min(size - number * block_size, block_size)
      fill(number, edit block[..count])
      for k, key in block[..count] {
        bit = Int(bit_number(places[number], u64(k)))
        part[bit / 64 - bounds[job]] |= (key - firsts[number]) << (bit % 64)
      }
    }
  })

  KeyList { depth, size, firsts, places, words }
}

pub inline fn KeyList.get(self, position: Int) -> BoxKey {
  require 0 <= position < @size

  place = @places[position / block_size]
  bit = bit_number(place, u64(position))
  @firsts[position / block_size] + distance_in(@words[bit / 64], place, bit)
}

// The box at position p has the halves numbered 2p and 2p + 1.
pub inline fn KeyList.half(self, number: Int) -> BoxKey {
  require 0 <= number < 2 * @size

  keys.half(@get(number / 2), number % 2)
}

// The same, for a number in each lane.
pub simd fn KeyList.half_each(self, numbers: [u32; lanes]) -> [BoxKey; lanes] {
  require @firsts.size > 0, @words.size > 0

  simd512.enable()
  simd.enable_gathers()

  var highest: u32 = 0
  for k in 0..lanes { highest = max(highest, numbers[k]) }
  if highest >= 2 * @size { panic("there's no such half") }

  // So no index is past the end. Each `min` only shows that, so that the loads can be gathered.
  (last_block, last_word) = (u32(@firsts.size - 1), u32(@words.size - 1))
  var found = [u64(0); lanes]
  var places = [u64(0); lanes]
  var bits = [u64(0); lanes]
  var words = [u64(0); lanes]
  for k in 0..lanes {
    found[k] = @firsts[min(numbers[k] / (2 * block_size), last_block)]
  }

  for k in 0..lanes {
    places[k] = @places[min(numbers[k] / (2 * block_size), last_block)]
  }

  for k in 0..lanes { bits[k] = bit_number(places[k], u64(numbers[k] / 2)) }
  for k in 0..lanes { words[k] = @words[min(u32.wrap(bits[k] / 64), last_word)] }
  for k in 0..lanes {
    found[k] = ((found[k] +% distance_in(words[k], places[k], bits[k])) <<% 1) | u64(numbers[k] % 2)
  }

  found
}

// Returns the keys from `start` up to `end`. That's much quicker than getting each.
pub fn KeyList.between(self, start: Size, end: Size) -> List<BoxKey> {
  require start <= end <= @size

  (first_block, end_block) = (start / block_size, end.ceil_div(block_size))
  var found = List.filled((end_block - first_block) * block_size, keys.no_box)
  for number in first_block..end_block {
    edit block = found.chunk(number - first_block, block_size)
    (first, place) = (@firsts[number], @places[number])
    words = @words[Int(start_of(place))..]
    match scale_of(place) {
      3 => unpack(words, 8, first, edit block)
      4 => unpack(words, 16, first, edit block)
      5 => unpack(words, 32, first, edit block)
      else => unpack(words, 64, first, edit block)
    }
  }

  found.truncate(end - first_block * block_size)
  found.remove_range(0, start % block_size)
  found
}

inline fn unpack(words: [u64], bits: Int, first: BoxKey, edit block: [BoxKey]) {
  require block.size == block_size

  for at, word in words[..bits] {
    for k in 0..64 / bits {
      block[at * (64 / bits) + k] =
        first + ((word >> (k * bits)) & (u64.max_value() >> (64 - bits)))
    }
  }
}

pub fn KeyList.list(self) -> List<BoxKey> { @between(0, @size) }

// Every list that's made here is like this. It isn't a claim on the type, which tests would check
// at each call of `get`.
spec fn KeyList.is_in_order(self) -> Bool {
  every p in 1..@size { @get(p - 1) < @get(p) }
}
