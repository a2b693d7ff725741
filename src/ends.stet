// Turns the boxes where flights end, or may end, into the numbers of kept halves.
//
// Only the last depth's survivors are in the hash table. Their halves are numbered, so that the
// survivor at position p has halves 2p and 2p + 1, and a box is looked up by its parent.
import masks
import cpu/simd
import cpu/simd512
import ./box_table { BoxTable }
import ./forecast
import ./gravity { lanes }
import ./key_list { KeyList }
import ./keys { BoxKey }
import ./links { Marks, nowhere }
import ./region { Candidates, anywhere, possible }

// The target of a flight that has to be flown in a surer way.
pub const undecided = nowhere - 1

// Where some flights end. Each has a verdict and a box. One that might end in several boxes has the
// rest in `others`, and `owners` says whose they are.
pub type Ends {
  pub readonly verdicts: List<u32> = [],
  boxes: List<BoxKey> = [],
  others: List<BoxKey> = [],
  owners: List<u32> = [],
}

pub fn Ends.with_room(count: Size) -> Ends {
  var ends = Ends {}
  ends.verdicts.reserve(count)
  ends.boxes.reserve(count)
  ends
}

// Adds some flights, with one box each.
pub fn Ends.add(edit self, boxes: [BoxKey], verdicts: [u32]) {
  require boxes.size == verdicts.size

  @boxes.extend(boxes)
  @verdicts.extend(verdicts)
}

// For the last `count` flights, adds each box that has some axes from the highest candidate, and
// the rest from the lowest.
pub simd fn Ends.add_others(edit self, found: Candidates, count: Size) {
  simd512.enable()

  first = @verdicts.size - count
  for row in 0..forecast.batches {
    var spread =
      masks.bitmask_x32(k => found.lowest[row * lanes + k] != found.highest[row * lanes + k])
    while spread != 0 {
      k = row * lanes + spread.trailing_zeros()
      spread &= spread - 1
      if k >= count { return }
      differing = found.lowest[k] ^ found.highest[k]
      all = keys.axes_in(differing)
      var chosen = all
      while chosen != 0 {
        @others.push(found.lowest[k] ^ (differing & keys.bits_of(chosen)))
        @owners.push(u32(first + k))
        chosen = (chosen - 1) & all
      }
    }
  }
}

// Adds flights that could end anywhere, until there are `count`.
pub fn Ends.skip_to(edit self, count: Size) {
  @verdicts.grow_to(count, anywhere)
  @boxes.grow_to(count, keys.no_box)
}

// Returns the ends of the opposite flights. That's only right for forecasts, whose candidates have
// room to spare. A point that's just on an edge is in the box above it, and so is its opposite.
pub simd fn Ends.mirrored(self, depth: keys.Depth) -> Ends {
  Ends {
    ..self,
    boxes: @boxes.map(box => keys.mirror(box, depth)),
    others: @others.map(box => keys.mirror(box, depth)),
  }
}

// A flight that only might end in a kept box is undecided. If none of its boxes is kept, it doesn't
// matter which it ends in.
pub simd fn Ends.settle(self, parents: BoxTable, kept: [Marks], edit targets: [u32]) {
  require @verdicts.size == targets.size

  number_each(parents, @boxes, kept, edit targets)
  for i, verdict in @verdicts {
    is_open = (verdict == anywhere) | ((verdict == possible) & (targets[i] != nowhere))
    targets[i] = if is_open { undecided } else { targets[i] }
  }

  var numbers = List.filled(@others.size, u32(0))
  number_each(parents, @others, kept, edit numbers)
  for i, owner in @owners {
    targets[owner] = min(targets[owner], max(numbers[i], undecided))
  }
}

// `number` is the number of the kept half that is this box, or `nowhere` if there's none.
pub spec fn is_number_of(parents: KeyList, kept: [Marks], box: BoxKey, number: u32) -> Bool {
  if number == nowhere {
    every half in 0..2 * parents.size {
      not links.has_mark(kept, half) or parents.half_key(half) != box
    }
  } else {
    number < 2 * parents.size and parents.half_key(number) == box and links.has_mark(kept, number)
  }
}

// Gives each box's number, or `nowhere` if it isn't kept.
pub simd fn number_each(parents: BoxTable, boxes: [BoxKey], kept: [Marks], edit numbers: [u32]) {
  require boxes.size == numbers.size
  require 2 * parents.keys.size <= undecided, 2 * parents.keys.size <= kept.size * links.row_length
  claim every i, box in boxes { is_number_of(parents.keys, kept, box, numbers[i]) }

  var row = [keys.no_box; lanes], first: Size = 0
  while first + lanes <= boxes.size {
    for k in 0..lanes { row[k] = boxes[first + k] }
    found = number_row(parents, row, kept)
    for k in 0..lanes { numbers[first + k] = found[k] }
    first += lanes
  }

  if first < boxes.size {
    row[..boxes.size - first].copy_from(boxes[first..])
    numbers[first..].copy_from(number_row(parents, row, kept)[..boxes.size - first])
  }
}

// No survivor is the parent of `keys.no_box`.
inline fn number_row(parents: BoxTable, boxes: [BoxKey; lanes], kept: [Marks]) -> [u32; lanes] {
  require kept.size > 0
  proved require 2 * parents.keys.size <= min(undecided, kept.size * links.row_length)
  claim every k, box in boxes { is_number_of(parents.keys, kept, box, result[k]) }

  simd512.enable()
  simd.enable_gathers()

  var wanted = [keys.no_box; lanes], numbers = [nowhere; lanes], marks = [u32(0); lanes]
  for k in 0..lanes { wanted[k] = keys.parent(boxes[k]) }
  positions = parents.find_each(wanted)
  for k in 0..lanes { numbers[k] = (positions[k] <<% 1) | (u32.wrap(boxes[k]) & 1) }

  // A missing box reads the last marks, which are then ignored.
  last_row = u32(kept.size - 1)
  for k in 0..lanes {
    marks[k] = kept[min(numbers[k] / links.row_length, last_row)] >> Int(numbers[k] & 31)
  }

  for k in 0..lanes {
    numbers[k] = if (positions[k] != box_table.missing) & (marks[k] & 1 == 1) {
      numbers[k]
    } else {
      nowhere
    }
  }

  prove every k, box in boxes { is_number_of(parents.keys, kept, box, numbers[k]) } by {
    numbers_half(parents.keys, kept, box, positions[k])
  }

  numbers
}

proof fn numbers_half(parents: KeyList, kept: [Marks], box: BoxKey, position: u32) {
  require 2 * parents.size <= undecided
  require if position == box_table.missing {
    not parents.boxes.has(box >> 1)
  } else {
    parents.boxes.get(position) == box >> 1
  }

  spec number = (position <<% 1) | (u32.wrap(box) & 1)
  claim if position != box_table.missing {
    number == 2 * position + box % 2 and number < 2 * parents.size
  }

  claim is_number_of(
    parents,
    kept,
    box,
    if position != box_table.missing and links.has_mark(kept, number) { number } else { nowhere },
  )
}
