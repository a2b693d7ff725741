import ./gravity { Flight, Moon }
import ./key_list { KeyList }
import ./landing { Model }

// There's no gravity, and the flight is so short that each box's center stays in it.
const still = Model {
  region: Region { reach: 1024.0, speed: 2.0 },
  flight: Flight.new(Moon { gm: 0.0, radius: 1.0, turn_rate: 0.0 }, 1024.0, 0.001, 1),
}

fn text_of(level: Level, format: Format) -> Text {
  var bytes = List<u8>()
  write(level, still.region, format, piece => bytes.extend(piece))
  bytes.utf8_lossy()
}

test "each format" {
  level = Level.new(still, KeyList.of(4, [0b1_1001]), 1)
  expect text_of(level, :keys) == "5,50\n5,51\n"
  expect text_of(level, :boxes) == "5,50,0,512,-1024,0,-2,0,0,2\n5,51,512,1024,-1024,0,-2,0,0,2\n"
  expect text_of(level, :paths) == "5,50,256,-512,-1,1,50\n5,51,768,-512,-1,1,51\n"
}

test "a level of many pieces has each row once, in order" {
  count = pieces_at_once * halves_per_piece + 100
  parents = List.filled_by(count / 2, i => u64((1 << 14) + i))
  expect text_of(Level.new(still, KeyList.of(14, parents), 1), :keys)
    == List.filled_by(count, i => "15,{(1 << 15) + i}\n").join("")
}
