// What it means for a KeyList's words to hold its keys.
part of key_list

spec fn block_of(boxes: [BoxKey], number: Int) -> [BoxKey] {
  if not (0 <= number * block_size < boxes.size) { return [] }
  boxes[number * block_size..min((number + 1) * block_size, boxes.size)]
}

spec fn are_firsts(boxes: [BoxKey], firsts: [BoxKey]) -> Bool {
  firsts.size == boxes.size.ceil_div(block_size)
    and every number, first in firsts { first == boxes[number * block_size] }
}

spec fn largest_distance(scale: Int) -> u64 {
  match scale {
    3 => 0xff
    4 => 0xffff
    5 => 0xffff_ffff
    else => u64.max_value()
  }
}

spec fn fits(block: [BoxKey], scale: Int) -> Bool {
  3 <= scale <= 6 and every key in block { 0 <= key - block[0] <= largest_distance(scale) }
}

spec fn end_of(place: u64) -> Int { start_of(place) + (1 << scale_of(place)) }

// The blocks so far have room for their distances, and each begins after those before it end.
spec fn is_laid_out(boxes: [BoxKey], places: [u64], word_count: Int) -> Bool {
  word_count <= block_size * places.size
    and (every n, place in places {
      fits(block_of(boxes, n), scale_of(place)) and end_of(place) <= word_count
    })
    and every j in 0..places.size {
      every i in 0..j { end_of(places[i]) <= start_of(places[j]) }
    }
}

// Distance number k of a block that has these words.
spec fn distance_at(words: [u64], scale: Int, k: Int) -> u64 {
  opaque
  if not (3 <= scale <= 6 and 0 <= k < block_size) { return 0 }
  ((words.get((k << scale) / 64) else 0) >> ((k << scale) % 64)) & largest_distance(scale)
}

// `words` begins with word number `offset`.
spec fn holds_block(words: [u64], offset: Int, place: u64, block: [BoxKey]) -> Bool {
  (start, end) = (start_of(place) - offset, end_of(place) - offset)
  0 <= start <= end <= words.size
    and 3 <= scale_of(place) <= 6
    and holds_keys(words[start..end], scale_of(place), block)
}

spec fn holds_keys(words: [u64], scale: Int, block: [BoxKey]) -> Bool {
  every k, key in block { block[0] + distance_at(words, scale, k) == key }
}

spec fn is_packed(boxes: [BoxKey], firsts: [BoxKey], places: [u64], words: [u64]) -> Bool {
  are_firsts(boxes, firsts)
    and places.size == firsts.size
    and words.size <= block_size * places.size
    and every n, place in places { holds_block(words, 0, place, block_of(boxes, n)) }
}

proof fn shifts_each(a: u64, b: u64, mask: u64, shift: Int) {
  require 0 <= shift < 64
  claim ((a | b) >> shift) & mask == ((a >> shift) & mask) | ((b >> shift) & mask) by bits
}

proof fn stays_in_its_field(distance: u64, scale: Int, at: Int, other: Int) {
  require 3 <= scale <= 6, 0 <= at < 64, 0 <= other < 64, distance <= largest_distance(scale)
  require (at >> scale) << scale == at, (other >> scale) << scale == other
  claim ((distance <<% at) >> other) & largest_distance(scale)
    == if other == at { distance } else { 0 } by bits
}

proof fn sets_one_distance(before: [u64], after: [u64], scale: Int, k: Int, distance: u64, i: Int) {
  require 3 <= scale <= 6, 0 <= k < block_size, 0 <= i < block_size, before.size == 1 << scale
  require distance <= largest_distance(scale), distance_at(before, scale, k) == 0

  spec bit = k << scale

  require after == before.with_item_at(bit / 64, before[bit / 64] | (distance <<% (bit % 64)))

  claim distance_at(after, scale, i)
    == if i == k { distance } else { distance_at(before, scale, i) }

  (at, other) = ((k << scale) % 64, (i << scale) % 64)
  shifts_each(before[(k << scale) / 64], distance <<% at, largest_distance(scale), other)
  stays_in_its_field(distance, scale, at, other)
}

proof fn reads_key(list: KeyList, position: Int) {
  require 0 <= position < list.size

  spec place = list.places[position / block_size]
  spec bit = bit_number(place, u64(position))
  claim bit / 64 < list.words.size
  claim list.firsts[position / block_size] + distance_in(list.words[bit / 64], place, bit)
    == list.boxes[position]

  number = position / block_size
  prove holds_block(list.words, 0, list.places[number], block_of(list.boxes, number))
  prove block_of(list.boxes, number)[position % block_size] == list.boxes[position]
  cases scale_of(list.places[number])
}

// No half is marked beyond the last.
spec fn marks_only_halves(list: KeyList, kept: [Marks]) -> Bool {
  every number in links.marked(kept) { number < 2 * list.size }
}

proof fn halves_are_in_order(list: KeyList, kept: [Marks]) {
  require list.depth < keys.max_depth, are_marks_for(list.size, kept)
  claim marks_only_halves(list, kept)
  claim are_in_order(list.marked_halves(kept))
  claim are_at_depth(list.marked_halves(kept), list.depth + 1)
  claim every key in list.marked_halves(kept) {
    list.boxes.has(keys.parent(key)) and key <= list.half_key(2 * list.size - 1)
  }
}
