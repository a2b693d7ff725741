// One depth's keys, in order. Each takes only as many bytes as its depth needs.
import parallel
import ./keys { BoxKey, Depth }
import ./links { Marks, row_length }

const rows_per_job = 1 << 11

// A key is read as eight bytes, so the list ends with some spare ones.
const padding = 8

// The bit that marks a key's depth is the same in all of them, so it isn't stored.
pub type KeyList { pub readonly depth: Depth, pub readonly size: Size, bytes: List<u8> }
  where bytes.size == size * bytes_per_key(depth) + padding

inline fn bytes_per_key(depth: Depth) -> Int { (depth + 7) / 8 }

pub fn KeyList.of(depth: Depth, boxes: [BoxKey]) -> KeyList {
  require boxes.all(key => key >> depth == 1)

  var bytes = List<u8>()
  for key in boxes { bytes.extend(key.le_bytes()[..bytes_per_key(depth)]) }
  bytes.grow_by(padding, 0)
  KeyList { depth, size: boxes.size, bytes }
}

pub inline fn KeyList.get(self, position: Int) -> BoxKey {
  require 0 <= position < @size

  marker = u64(1) << @depth
  (@bytes.load_le64(position * bytes_per_key(@depth)) & (marker - 1)) | marker
}

// The box at position p has the halves numbered 2p and 2p + 1.
pub inline fn KeyList.half(self, number: Int) -> BoxKey {
  require 0 <= number < 2 * @size

  keys.half(@get(number / 2), number % 2)
}

// Returns the halves whose numbers are marked.
pub fn KeyList.halves(self, kept: [Marks]) -> KeyList {
  require @depth < keys.max_depth
  tested claim result.size == kept.sum(marks => marks.count_ones())
  tested claim every i in 0..result.size {
    any p in 0..@size { keys.parent(result.get(i)) == @get(p) }
  }

  (depth, width) = (@depth + 1, bytes_per_key(@depth + 1))
  var bounds: List<Int> = [0], size = 0
  for rows in kept.chunks(rows_per_job) {
    size += rows.sum(marks => marks.count_ones())
    bounds.push(size * width)
  }

  var bytes = List.filled(size * width + padding, u8(0))
  parallel.parts(edit bytes, bounds, (job, edit part) => {
    var at = 0
    links.each_marked(kept.chunk_up_to(job, rows_per_job), number => {
      key = @half(job * rows_per_job * row_length + number)
      if at + 8 <= part.size {
        part.store_le64(at, key)
      } else {
        part[at..at + width].copy_from(key.le_bytes()[..width])
      }

      at += width
    })
  })

  KeyList { depth, size, bytes }
}

pub fn KeyList.list(self) -> List<BoxKey> { List.filled_by(@size, position => @get(position)) }
