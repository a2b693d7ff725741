// These measure the real heap, so they also see spare room, copies and scratch lists, which the
// claims don't count.
import tasks
import ./box_table { BoxTable }
import ./gravity { Flight, Moon }
import ./key_list { KeyList }
import ./landing { Model }
import ./level { Level }
import ./output
import ./region { Region }
import ./search { Plan }
import ./stay { Stay }

// There's no gravity, and the flight is so short that each box's center stays in it.
const weightless = Moon { gm: 0.0, radius: 1.0, turn_rate: 0.0 }

const still = Model {
  region: Region { reach: 1e6, speed: 2.0 },
  flight: Flight.new(weightless, 1e6, 0.001, 1),
}

const survivor_count = 1 << 17

// The pool of samples to fly, which doesn't grow with the number of boxes.
const scratch_bytes = 1 << 19

const plan = Plan {
  moon: weightless,
  region: still.region,
  flight_seconds: 0.001,
  steps: :fixed(1),
  final_depth: 60,
  samples: 1,
  memory: bytes_to_halve(survivor_count),
}

test "a search whose boxes all survive keeps its heap within the limit" {
  wants_paths = each(false, true)
  most_kept = tasks.isolated(limits: tasks.Limits { memory: plan.memory }, () => {
    var kept: Size = 0
    if wants_paths {
      search.run_with_paths(plan, (_, summary) => { kept = summary.kept })
    } else {
      search.run_with_keys(plan, (_, summary) => { kept = summary.kept })
    }

    kept
  })

  expect most_kept == 2 * survivor_count
}

test "a search that waits for a report holds nothing but its keys" {
  most_kept = tasks.isolated(limits: tasks.Limits { memory: plan.memory }, () => {
    var kept: Size = 0
    search.run_with_keys(plan, (survivors, _) => {
      // These keys take under two bytes each.
      held = List.filled(plan.memory - 2 * survivors.size - scratch_bytes, u8(0))
      expect not held.has(1)
      kept = survivors.size
    }, waits_for_report: true)

    kept
  })

  expect most_kept == 2 * survivor_count
}

// Each block of keys spans over 32 bits, the table fills its share, and the links take six bytes.
test "the worst case keeps its heap within the estimate" {
  limit = bytes_to_halve(survivor_count) + scratch_bytes
  kept = tasks.isolated(limits: tasks.Limits { memory: limit }, () => {
    parents = KeyList.of(59, List.filled_by(survivor_count, i => {
      u64((1 << 59) + ((i / 8) << 40) + i % 8)
    }))

    found = level.link_halves(still, BoxTable.new(parents), 1 << 20)
    expect found.layout.row_words == 48
    parents.halves(found.into_kept()).size
  })

  expect kept == 2 * survivor_count
}

// What printing may take, for the rows that it's formatting.
const printing_bytes = 3 << 20

test "printing a deep search's paths keeps its heap within the estimate" {
  limit = bytes_to_halve(survivor_count) + printing_bytes
  rows = tasks.isolated(limits: tasks.Limits { memory: limit }, () => {
    parents = KeyList.of(49, List.filled_by(survivor_count, i => u64((1 << 49) + i)))
    var printed: Size = 0
    output.write_paths(Level.new(still, parents, 1), still.region, piece => {
      printed += rows_in(piece)
    })

    printed
  })

  expect rows == 2 * survivor_count
}

// The estimate leaves printing out, so it mustn't grow with the boxes or with how fine they are.
test "printing takes no more than that, in any format and at any depth" {
  depth = each(20, 28, 36, 44, 48, 52, 56, 60)
  format = each(output.Format.all)
  count = survivor_count / 2
  parents = KeyList.of(depth - 1, List.filled_by(count, i => u64((1 << (depth - 1)) + i)))
  found = Level.new(still, parents, 1)
  survivors = found.parents.halves(found.links.kept)
  rows = tasks.isolated(limits: tasks.Limits { memory: printing_bytes }, () => {
    var printed: Size = 0
    match format {
      :boxes => output.write_boxes(survivors, still.region, piece => { printed += rows_in(piece) })
      :paths => output.write_paths(found, still.region, piece => { printed += rows_in(piece) })
      :keys => output.write_keys(survivors, piece => { printed += rows_in(piece) })
    }

    printed
  })

  expect rows == 2 * count
}

// Each job that has a core holds 64 bytes for each of its paths, and up to 48 more while it chooses
// its starts. This has room for 32 such jobs.
test "stays take a fixed amount of heap, however many boxes and samples there are" {
  (count, samples) = each((survivor_count, 1), (survivor_count / 8, 16), (1, 1 << 18))

  // These boxes are far from both the moon and the region's edge, so all of their samples stay.
  survivors = KeyList.of(60, List.filled_by(count, i => u64((0b1_0000_1111 << 52) + i)))
  flying_bytes = 32 * 128 * min(128 * samples, 2048)
  rows = tasks.isolated(limits: tasks.Limits { memory: printing_bytes + flying_bytes }, () => {
    var printed: Size = 0
    totals = output.write_stays(survivors, Stay { model: still, samples, flights: 1 }, piece => {
      printed += rows_in(piece)
    })

    expect totals.stayed == count * samples
    printed
  })

  expect rows == count
}

// The keys are as wide and as many as the limit allows, and every one has a row.
test "the best rows keep the heap within the limit, however many are asked for" {
  count = 2 * survivor_count
  rows = tasks.isolated(limits: tasks.Limits { memory: plan.memory + printing_bytes }, () => {
    survivors = KeyList.of(60, List.filled_by(count, i => u64((0b1_0000_1111 << 52) + (i << 30))))
    stay = Stay { model: still, samples: 1, flights: 1 }
    var printed: Size = 0
    _ = output.write_best_stays(
      survivors,
      stay,
      Int.max_value(),
      room_for_rows(plan.memory),
      piece => { printed += rows_in(piece) },
    )

    printed
  })

  expect rows == count
}

fn rows_in(text: [u8]) -> Size { text.count(byte => byte == '\n') }
