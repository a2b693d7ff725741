// Writes one depth's survivors as CSV.
import ./keys { BoxKey, Depth }
import ./level { Level }
import ./region { Region }

// A few small pieces are formatted at a time, so the text takes little memory however long it is.
const halves_per_piece = 1024
const pieces_at_once = 16

pub table Format | header: Str {
  boxes          | "depth,key,x_min,x_max,y_min,y_max,vx_min,vx_max,vy_min,vy_max\n"
  paths          | "depth,key,x,y,vx,vy,next_key\n"
  keys           | "depth,key\n"
}

// Passes the rows to `add` in the level's order. They have no header.
pub fn write<E>(level: Level, region: Region, format: Format, add: fn([u8]) fails E) {
  rows = Rows { level, region, format, edges: edge_texts(region, level.depth()) }
  var pieces: List<Text> = List.filled(pieces_at_once, "")
  for start in 0..level.half_count() by pieces_at_once * halves_per_piece {
    pieces.parallel_each((number, edit piece) => {
      piece.clear()
      first = start + number * halves_per_piece
      for half in first..min(first + halves_per_piece, level.half_count()) {
        rows.add(edit piece, half)
      }
    })

    for piece in pieces { add(piece) }
  }
}

type Rows { level: read Level, region: Region, format: Format, edges: List<List<Text>> }

fn Rows.add(self, edit text: Text, half: Int) {
  survivor = @level.survivor(half) else return
  depth = @level.depth()
  text.add("{depth},{survivor.key}")
  match @format {
    :boxes => for axis, cell in keys.corner(survivor.key, depth) {
      text.add(@edges[axis][cell / keys.width(depth, axis)])
    }
    :paths => {
      [x, y, vx, vy] = @region.sample(survivor.key, depth, survivor.sample)
      text.add(",{x},{y},{vx},{vy},{survivor.next}")
    }
    :keys => {}
  }

  text.push('\n')
}

// Many boxes share each pair of edges, so those are turned into text just once.
fn edge_texts(region: Region, depth: Depth) -> List<List<Text>> {
  List.filled_by(4, axis => {
    width = keys.width(depth, axis)
    List.filled_by(keys.grid_side / width, i => {
      ",{region.value_at(axis, F64(i * width))},{region.value_at(axis, F64((i + 1) * width))}"
    })
  })
}
