// What --memory is compared with. src/level.stet proves that a depth's lists add up to no more.

// Changing this changes where a search stops. It has room for the widest keys and links and the
// most scattered boxes, and most searches use far less.
pub fn bytes_to_halve(survivor_count: Size) -> Int {
  32 * survivor_count + 521 * survivor_count.ceil_div(2048) + 12
}

// Even one box takes a block of keys, a row of links and a small table. That doesn't grow with the
// number of boxes, so it counts as part of the program, and isn't in the estimate.
pub spec fn fits_estimate(bytes: Int, survivor_count: Size) -> Bool {
  bytes <= bytes_to_halve(survivor_count) + 4400
}

// How many rows --best may hold, while the search waits and has only its keys. Those take up to a
// little over half of the limit. A row takes 40 bytes, and as much again while it's sorted.
pub fn room_for_rows(limit: Size) -> Size { limit / 200 }
