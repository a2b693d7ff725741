// Flies every sample of the kept boxes for a whole mission, and finds each box's safest start.
//
// A depth's samples are numbered in order of box, and shared out in jobs. So a job may have many
// small boxes, or a part of a large one.
import parallel
import ./contest { Contest, Start }
import ./gravity { Batch, Extremes, Flight, State, lanes }
import ./key_list { KeyList }
import ./keys { BoxKey, Depth }
import ./landing { Model }
import ./sobol

pub const max_flights = 1_000_000

pub type Flights = Int where 1 <= it <= max_flights

// --memory doesn't count the paths that are being flown, or the tallies that wait to be reported.
// These hold them to a fixed size.
const samples_per_job = 2048
const boxes_per_job = 128
const jobs_at_once = 64

// What one depth's boxes are put through.
pub data Stay { model: Model, samples: Size, flights: Flights } where samples > 0

// How many of a box's samples stay, and the safest of those that also stay with finer steps.
pub data Tally { key: BoxKey, stayed: Size, safest: Start? }

spec fn Stay.is_sample(self, survivors: KeyList, key: BoxKey, sample: Int) -> Bool {
  survivors.boxes.has(key) and sample < @samples
}

spec fn Stay.are_of(self, survivors: KeyList, tallies: [Tally]) -> Bool {
  every tally in tallies {
    survivors.boxes.has(tally.key)
      and tally.stayed > 0
      and if tally.safest is some(start) { start.sample < @samples }
  }
}

// Passes on a tally for each box that has a sample that stays, a few at a time and in order of key.
pub fn Stay.tally<E>(self, survivors: KeyList, report: nonblocking fn([Tally]) fails E) {
  // Every start is a sample of a kept box.
  claim before send(sent, _) { @are_of(survivors, sent) }

  count = survivors.size * @samples
  job_size = min(samples_per_job, boxes_per_job * @samples)
  var tallies = List<Tally>()
  for start in 0..count by jobs_at_once * job_size {
    invariant @are_of(survivors, tallies)

    end = min(start + jobs_at_once * job_size, count)
    parts = parallel.filled_by((end - start).ceil_div(job_size), job => {
      first = start + job * job_size
      @tally_part(survivors, first, min(first + job_size, end))
    })

    for part in parts {
      for tally in part { add(edit tallies, tally) }
    }

    // The last of these boxes may have more samples to come.
    complete = if end < count and not tallies.is_empty() { tallies.size - 1 } else { tallies.size }
    send(tallies[..complete], report)
    tallies.remove_range(0, complete)
  }
}

// Every report goes through here, so that a claim can name its calls.
inline fn send<E>(tallies: [Tally], report: nonblocking fn([Tally]) fails E) { report(tallies) }

spec fn stayed_in(tallies: [Tally], key: BoxKey) -> Int {
  tallies.sum(tally => if tally.key == key { tally.stayed } else { 0 })
}

// `later` is from later samples than all of the others.
fn add(edit tallies: List<Tally>, later: Tally) {
  // No sample is dropped, counted twice or given to another box.
  claim every key: BoxKey {
    stayed_in(tallies, key) == stayed_in(old tallies, key) + stayed_in([later], key)
  }

  // A box takes the first start that it's given, and that only gives way to one that keeps farther
  // from the moon.
  claim if (old tallies).last() is some(earlier) and earlier.key == later.key {
    tallies.size == old tallies.size
      and identical(tallies[tallies.size - 1].safest, match (earlier.safest, later.safest) {
        (some(held), some(offered)) if offered.nearest > held.nearest => later.safest
        (some(_), _) => earlier.safest
        (none, _) => later.safest
      })
  }

  if edit tallies.last() is some(earlier) and earlier.key == later.key {
    earlier.stayed += later.stayed
    offered = later.safest else return
    if earlier.safest is some(held) and not offered.nearest > held.nearest { return }
    earlier.safest = offered
  } else {
    tallies.push(later)
  }
}

// A sample that hasn't been lost yet. Its distances are as `Extremes` has them.
data Path {
  key: BoxKey,
  sample: sobol.Number,
  state: State,
  nearest: F64 = F64.infinity(),
  farthest: F64 = 0.0,
}

fn Stay.tally_part(self, survivors: KeyList, first: Size, end: Size) -> List<Tally> {
  claim @are_of(survivors, result)

  // Nothing is counted before the last flight.
  claim result.is_empty() or fly_on.calls.size == @flights

  var paths = List.filled_by(end - first, at => {
    (key, sample) = (survivors.get((first + at) / @samples), (first + at) % @samples)
    Path { key, sample, state: @model.region.sample(key, survivors.depth, sample) }
  })

  for _ in 0..@flights {
    invariant every path in paths { @is_sample(survivors, path.key, path.sample) }

    if paths.is_empty() { break }
    fly_on(@model.flight, edit paths)
  }

  var contests = @contests_of(paths, survivors.depth)
  @decide(edit contests, survivors.depth)
  contests.map(box => Tally { key: box.key, stayed: box.starts.size, safest: box.winner() })
}

fn Stay.contests_of(self, paths: [Path], depth: Depth) -> List<Contest> {
  // No sample is dropped, counted twice or given to another box.
  claim every key: BoxKey {
    entered_in(result, key) == paths.count(path => path.key == key)
  }

  boxes = paths.chunks_by(path => path.key)
  contests = boxes.map(own => Contest.new(own[0].key, own.map(path => @measure(path, depth))))
  prove every key: BoxKey {
    entered_in(contests, key) == paths.count(path => path.key == key)
  } by {
    sum_by_pieces(paths, boxes, path => if path.key == key { 1 } else { 0 })
  }

  contests
}

spec fn entered_in(contests: [Contest], key: BoxKey) -> Int {
  contests.sum(box => if box.key == key { box.starts.size } else { 0 })
}

// Flies each box's safest starts with finer steps, until one stays or none is left. A batch takes
// as long however full it is, so a few boxes each try several at once.
fn Stay.decide(self, edit contests: [Contest], depth: Depth) {
  loop {
    open = contests.count(box => box.is_open())
    if open == 0 { return }
    share = max(lanes / open, 1)
    var points = List<State>()
    for box in contests {
      for start in box.next(share) {
        points.push(@model.region.sample(box.key, depth, start.sample))
      }
    }

    verdicts = @fly_finer(points)
    var first: Size = 0
    for edit box in contests {
      end = first + box.next(share).size
      box.record(verdicts[first..end])
      first = end
    }
  }
}

// Returns whether each point stays. A path has just stayed with the depth's own steps, so there
// can't be so many that four times their count overflows.
fn Stay.fly_finer(self, points: [State]) -> List<Bool> {
  claim before Flight.advance(used, _) { used.steps == 4 * @model.flight.steps }

  flight = @model.flight.finer()
  var verdicts = List<Bool>()
  for group in points.chunks(lanes) {
    var batch = Batch {}, lost: u32 = 0
    for k, point in group { batch.set(k, point) }
    for _ in 0..@flights {
      if lost == u32.max_value() { break }
      lost |= flight.advance(edit batch)
    }

    for k in 0..group.size { verdicts.push((lost >> k) & 1 == 0) }
  }

  verdicts
}

// Takes each path through one more flight, and drops those that are lost. So the next flight's
// batches are full again.
fn fly_on(flight: Flight, edit paths: List<Path>) {
  claim every path in paths {
    any earlier in old paths { earlier.key == path.key and earlier.sample == path.sample }
  }

  var kept: Size = 0
  for first in 0..paths.size by lanes {
    count = min(lanes, paths.size - first)

    // Spare lanes start at the moon's center, and so are lost at once.
    var batch = Batch {}, extremes = Extremes {}
    for k, path in paths[first..first + count] {
      batch.set(k, path.state)
      (extremes.nearest[k], extremes.farthest[k]) = (path.nearest, path.farthest)
    }

    lost = flight.advance_measuring(edit batch, edit extremes)
    for k in 0..count {
      if (lost >> k) & 1 == 1 { continue }
      (nearest, farthest) = (extremes.nearest[k], extremes.farthest[k])
      paths[kept] = Path { ..paths[first + k], state: batch.get(k), nearest, farthest }
      kept += 1
    }
  }

  paths.truncate(kept)
}

// Many paths are nearest where they start. That's measured in meters, since turning it into radii
// would round it, and could break a tie between two starts that are equally far out.
fn Stay.measure(self, path: Path, depth: Depth) -> Start {
  [x, y, _, _] = @model.region.sample(path.key, depth, path.sample)
  (at_start, radius) = (x.hypot(y), @model.flight.length_unit)
  Start {
    sample: path.sample,
    nearest: min(at_start, path.nearest.sqrt() * radius),
    farthest: max(at_start, path.farthest.sqrt() * radius),
  }
}
