// Writes one depth's survivors as CSV.
import parallel
import ./key_list { KeyList }
import ./keys { Axis, BoxKey, Depth }
import ./level { Level, Survivor }
import ./links { row_length }
import ./ranking { Row, Shortlist }
import ./region { Region }
import ./sobol
import ./stay { Stay, Tally }

// A few small pieces are formatted at a time, so the text takes little memory however long it is.
const boxes_per_piece = 16 * row_length
const pieces_at_once = 8

// A float takes at most 25 bytes, so this has room for two and their commas.
const field_room = 64

// A row has a depth, a key of up to 19 digits, and then at most eight floats.
const longest_row = 3 + 19 + 8 * 26 + 1

pub table Format | header: Str {
  boxes          | "depth,key,x_min,x_max,y_min,y_max,vx_min,vx_max,vy_min,vy_max\n"
  paths          | "depth,key,x,y,vx,vy,next_key\n"
  keys           | "depth,key\n"
}

pub const stays_header = "depth,key,x,y,vx,vy,stayed,tried,nearest,farthest\n"

// Each of these passes its rows to `add` in order of key. They have no header.
pub fn write_keys<E>(survivors: KeyList, add: nonblocking fn([u8]) fails E) {
  write_pieces(
    survivors.size,
    add,
    (first, edit text) => format_boxes(survivors, first, none, edit text),
  )
}

pub fn write_boxes<E>(survivors: KeyList, region: Region, add: nonblocking fn([u8]) fails E) {
  edges = Fields.new(region, survivors.depth, :edges, survivors.size)
  write_pieces(
    survivors.size,
    add,
    (first, edit text) => format_boxes(survivors, first, edges, edit text),
  )
}

pub fn write_paths<E>(level: Level, region: Region, add: nonblocking fn([u8]) fails E) {
  starts = Fields.new(region, level.depth(), :starts, level.links.kept_count())
  write_pieces(
    level.half_count(),
    add,
    (first, edit text) => format_paths(level, first, starts, edit text),
  )
}

// One depth's samples, those of them that stay, the boxes that those are in, and how many of the
// boxes have a row.
pub data Totals { tried: Size, stayed: Size = 0, boxes: Size = 0, rows: Size = 0 }

pub fn write_stays<E>(survivors: KeyList, stay: Stay, add: nonblocking fn([u8]) fails E) -> Totals {
  find_rows(survivors, stay, rows => write_rows(rows, survivors.depth, stay, add))
}

// Writes just the `count` best of those rows, best first, and returns the same totals. It holds at
// most `room` rows, and flies the stay again whenever it needs more.
pub fn write_best_stays<E>(
  survivors: KeyList,
  stay: Stay,
  count: Int,
  room: Size,
  add: nonblocking fn([u8]) fails E,
) -> Totals {
  require count > 0, room > 0

  var written: Size = 0, last: Row? = none
  loop {
    var shortlist = Shortlist.new(min(min(count, survivors.size) - written, room), last)
    totals = find_rows(survivors, stay, rows => for row in rows { shortlist.offer(row) })
    best = shortlist.into_rows()
    write_rows(best, survivors.depth, stay, add)
    written += best.size
    if written == min(count, totals.rows) { return totals }
    last = some(best.last() else panic("a stay gave other rows when it was flown again"))
  }
}

// Flies the stay, and passes on its rows a few at a time, in order of key.
fn find_rows<E>(survivors: KeyList, stay: Stay, report: nonblocking fn([Row]) fails E) -> Totals {
  var totals = Totals { tried: survivors.size * stay.samples }
  stay.tally(survivors, tallies => {
    rows = tallies.filter_map(row_of)
    totals.stayed += tallies.sum(tally => tally.stayed)
    totals.boxes += tallies.size
    totals.rows += rows.size
    report(rows)
  })

  totals
}

fn row_of(tally: Tally) -> Row? {
  safest = try tally.safest
  Row {
    key: tally.key,
    stayed: tally.stayed,
    sample: safest.sample,
    nearest: to_four_digits(safest.nearest),
    farthest: to_four_digits(safest.farthest),
  }
}

// Flying takes far longer than formatting, so these rows are formatted plainly.
fn write_rows<E>(rows: [Row], depth: Depth, stay: Stay, add: nonblocking fn([u8]) fails E) {
  for piece in rows.chunks(boxes_per_piece) {
    var text = ""
    for row in piece {
      [x, y, vx, vy] = stay.model.region.sample(row.key, depth, row.sample)
      text.add("{depth},{row.key},{x},{y},{vx},{vy},{row.stayed},{stay.samples},")
      text.add("{row.nearest},{row.farthest}\n")
    }

    add(text)
  }
}

// This rounds the decimal digits, since scaling by a power of ten would itself be rounded.
fn to_four_digits(distance: F64) -> F64 {
  (digits, exponent) = distance.decimal_digits() else panic("a distance isn't finite")
  var unit = 1, dropped = 0
  while digits / unit >= 10_000 { (unit, dropped) = (10 * unit, dropped + 1) }
  F64.from_decimal((digits + unit / 2) / unit, exponent + dropped)
}

// `format` fills a piece, starting from the box that it's given, and returns how many bytes it
// wrote. One set of pieces is written while the next is formatted.
fn write_pieces<E>(
  count: Size,
  add: nonblocking fn([u8]) fails E,
  format: pure fn(Size, edit [u8]) -> Size,
) {
  piece_count = count.ceil_div(boxes_per_piece)
  room = min(count, boxes_per_piece) * longest_row + field_room
  var ready = List<Piece>(), next = List<Piece>()
  for start in 0..piece_count by pieces_at_once {
    wanted = min(pieces_at_once, piece_count - start)
    next.truncate(wanted)
    while next.size < wanted { next.push(Piece { bytes: List.filled(room, 0), size: 0 }) }
    parallel.both_complete(
      () => for piece in ready { add(piece.bytes[..piece.size]) },
      () => next.parallel_each((number, edit piece) => {
        piece.size = format((start + number) * boxes_per_piece, edit piece.bytes)
      }),
    )

    swap(edit ready, edit next)
  }

  for piece in ready { add(piece.bytes[..piece.size]) }
}

data Piece { bytes: List<u8>, size: Size }

simd fn format_boxes(
  survivors: KeyList,
  first: Size,
  edges: read Fields?,
  edit text: [u8],
) -> Size {
  var at: Size = 0
  for key in survivors.between(first, min(first + boxes_per_piece, survivors.size)) {
    at = put_key(edit text, at, survivors.depth, key)
    if edges is some(fields) { at = fields.put(edit text, at, key, 0) }
    text[at] = '\n'
    at += 1
  }

  at
}

simd fn format_paths(level: Level, first: Size, starts: Fields, edit text: [u8]) -> Size {
  // The next keys are read at random, so they're all fetched before any is formatted.
  var survivors = List<Survivor>()
  survivors.reserve(boxes_per_piece)
  for half in first..min(first + boxes_per_piece, level.half_count()) {
    if level.survivor(half) is some(survivor) { survivors.push(survivor) }
  }

  var at: Size = 0
  for survivor in survivors {
    at = put_key(edit text, at, level.depth(), survivor.key)
    at = starts.put(edit text, at, survivor.key, survivor.sample)
    text[at] = ','
    at = put_number(edit text, at + 1, survivor.next)
    text[at] = '\n'
    at += 1
  }

  at
}

// Each `put` writes at `at`, and returns where its text ends. It may scribble a little past that.
inline fn put_key(edit text: [u8], at: Size, depth: Depth, key: BoxKey) -> Size {
  (tens, ones) = (u32(depth / 10 + '0'), u32(depth % 10 + '0'))
  text.store_le32(at, if depth < 10 { ones | (',' << 8) } else { tens | (ones << 8) | (',' << 16) })
  put_number(edit text, at + 2 + Int(depth >= 10), key)
}

const hundred_million: u64 = 100_000_000

inline fn put_number(edit text: [u8], at: Size, number: u64) -> Size {
  require number > 0

  if number < hundred_million { return put_first_digits(edit text, at, number) }
  upper = number / hundred_million
  var end = at
  if upper < hundred_million {
    end = put_first_digits(edit text, at, upper)
  } else {
    end = put_first_digits(edit text, at, upper / hundred_million)
    end = put_eight_digits(edit text, end, upper % hundred_million)
  }

  put_eight_digits(edit text, end, number % hundred_million)
}

const eight_zeros: u64 = 0x3030_3030_3030_3030

inline fn put_first_digits(edit text: [u8], at: Size, number: u64) -> Size {
  digits = digits_of(number)
  zero_count = digits.trailing_zeros() / 8
  text.store_le64(at, (digits | eight_zeros) >> (8 * zero_count))
  at + 8 - zero_count
}

inline fn put_eight_digits(edit text: [u8], at: Size, number: u64) -> Size {
  text.store_le64(at, digits_of(number) | eight_zeros)
  at + 8
}

// Returns a digit in each byte, with the first one lowest.
inline fn digits_of(number: u64) -> u64 {
  u64(four_digits[number / 10_000]) | (u64(four_digits[number % 10_000]) << 32)
}

const four_digits: List<u32> = List.filled_by(10_000, n => {
  u32((n / 1000) | ((n / 100 % 10) << 8) | ((n / 10 % 10) << 16) | ((n % 10) << 24))
})

type Content = edges | starts

// Many boxes share each pair of edges, and each sample's place along an axis. So those are turned
// into text just once, for the first `samples` samples. Others are formatted as they come.
type Fields {
  region: Region,
  depth: Depth,
  content: Content,
  samples: Size,
  texts: [List<Field>; 4],
}

// The last byte is the text's size.
type Field = [u8; field_room]

// --memory doesn't count the fields, so all four axes' are held to a megabyte.
const most_fields_per_axis = (1 << 20) / (4 * field_room)

fn Fields.new(region: Region, depth: Depth, content: Content, row_count: Size) -> Fields {
  // No axis has more places than x.
  most_samples = min(row_count / 4, most_fields_per_axis) / place_count(depth, 0)
  samples = min(most_samples, if content is :edges { 1 } else { 16 })
  var fields = Fields { region, depth, content, samples, texts: [[], [], [], []] }
  for axis in 0..4 {
    places = place_count(depth, axis)
    texts = parallel.filled_by(
      samples * places,
      i => fields.field(axis, i % places * keys.width(depth, axis), i / places),
    )
    fields.texts[axis] = texts
  }

  fields
}

inline fn place_count(depth: Depth, axis: Axis) -> Int {
  keys.grid_side >> keys.width_bits(depth, axis)
}

// `low` is the box's lowest cell along the axis.
fn Fields.field(self, axis: Axis, low: Int, sample: Int) -> Field {
  width = F64(keys.width(@depth, axis))
  text = match @content {
    :edges => ",{@region.value_at(axis, F64(low))},{@region.value_at(axis, F64(low) + width)}"
    :starts => ",{@region.value_at(axis, F64(low) + sobol.point(sample)[axis] * width)}"
  }

  var field = [u8(0); field_room]
  field[..field_room - 1][..text.size].copy_from(text)
  field[field_room - 1] = u8(text.size)
  field
}

inline fn Fields.put(self, edit text: [u8], start: Size, key: BoxKey, sample: Int) -> Size {
  corner = keys.corner(key, @depth)
  var at = start
  for axis in 0..4 {
    if sample < @samples {
      at = put_field(
        edit text,
        at,
        @texts[axis][((sample * keys.grid_side) | corner[axis]) >> keys.width_bits(@depth, axis)],
      )
    } else {
      at = put_field(edit text, at, @field(axis, corner[axis], sample))
    }
  }

  at
}

inline fn put_field(edit text: [u8], at: Size, field: Field) -> Size {
  text[at..at + field_room].copy_from(field)
  at + field[field_room - 1]
}
