import random
import ./samples { plain_search, track_of }

type Run = List<(Int, Int)>

fn count(runs: [Run]) -> Int { plain_search(track_of(runs)).size }

test "a crossing counts once, between positions or at one on either pass" {
  first: Run = each([(0, 0), (4, 4)], [(0, 0), (2, 2), (4, 4)], [(0, 0), (2, 2), (2, 2), (4, 4)])
  second: Run = each([(0, 4), (4, 0)], [(0, 4), (2, 2), (4, 0)], [(2, 2), (4, 0)], [(0, 4), (2, 2)])
  expect count([first, second]) == 1 and count([second, first]) == 1
}

test "consecutive segments don't cross, at a stop or in turning back" {
  expect count([[(0, 0), (2, 0), (2, 0), (2, 2), (2, 4)]]) == 0
  expect count([[(0, 0), (2, 0), (4, 0), (3, 0), (-1, 0)]]) == 0
}

test "a closed loop crosses at its start" { expect count([[(0, 0), (2, 0), (2, 2), (0, 0)]]) == 1 }

test "three passes through a point make three crossings" {
  expect count([[(0, 0), (2, 2)], [(0, 2), (2, 0)], [(1, 0), (1, 1), (1, 2)]]) == 3
}

test "a shared stretch counts once, in either direction" {
  first: Run = [(0, 0), (2, 0), (4, 0), (6, 0)]
  second: Run = [(1, 3), (each(0, 1, 2), 0), (3, 0), (each(4, 5, 6), 0), (5, -3)]
  expect count([first, second]) == 1 and count([first, second.reversed()]) == 1
}

test "a miss by a hair is a miss, across the whole grid" {
  (low, high) = (-2147483648, 2147483647)
  long: Run = [(low, low), (high, high - 1)]
  expect count([long, [(high - 1, high - 2), (high - 1, low)]]) == 0
  expect count([long, [(high - 1, high - 1), (high - 1, low)]]) == 1
}

// The model looks at points, and not at pairs of segments. It scales a grid of 4 by 4 until every
// point where two tracks can meet is whole, walks the tracks through all such points, and compares
// each visit to a point with the earlier ones.
const scale = 360_360  // Every number from 1 to 13 divides this, and the grid needs no others.

type Spot = (Int, Int)

// The directions to where the ship came from and to where it went, if there are any.
data Visit { back: Spot?, ahead: Spot? }

fn model(runs: [Run]) -> List<Spot> {
  scaled = runs.map(run => run.map(spot => (spot.0 * scale, spot.1 * scale)))
  spots = meeting_spots(scaled)
  var visits = Map<Spot, List<Visit>>(), found = List<Spot>()
  for run in scaled {
    path = walk(run, spots)
    if path.size < 2 { continue }
    for i, spot in path {
      back = path.get(i - 1).map(to => direction(spot, to))
      ahead = path.get(i + 1).map(to => direction(spot, to))
      edit earlier = visits.get_or_insert(spot, [])
      for visit in earlier {
        came_along = back is not none and (back == visit.back or back == visit.ahead)
        if not came_along { found.push(spot) }
      }

      earlier.push(Visit { back, ahead })
    }
  }

  found.sorted()
}

// Lists the recorded positions, and the points where the lines through any two steps meet.
fn meeting_spots(runs: [Run]) -> List<Spot> {
  var spots = Set.of(runs.flatten()), lines = List<(Int, Int, Int)>()
  for run in runs {
    for i in 1..run.size {
      if run[i - 1] == run[i] { continue }
      (dx, dy) = direction(run[i - 1], run[i])
      lines.push((dy, -dx, dy * run[i].0 - dx * run[i].1))  // This is ax + by = c.
    }
  }

  for (a, b, c) in lines {
    for (d, e, f) in lines {
      determinant = a * e - b * d
      if determinant != 0 {
        spots.add(((c * e - b * f) / determinant, (a * f - c * d) / determinant))
      }
    }
  }

  spots.keys()
}

// Lists the spots that a run passes through, in order.
fn walk(run: Run, spots: [Spot]) -> List<Spot> {
  var path = copy run.first_items(1)
  for i in 1..run.size {
    (from, to) = (run[i - 1], run[i])
    passed = spots.filter(spot => {
      0 < distance(from, spot) <= distance(from, to)
        and direction(from, spot) == direction(from, to)
    })

    path.append(passed.sorted_by(spot => distance(from, spot)))
  }

  path
}

fn distance(from: Spot, to: Spot) -> Int { (to.0 - from.0).abs() + (to.1 - from.1).abs() }

fn direction(from: Spot, to: Spot) -> Spot {
  divisor = (to.0 - from.0).gcd(to.1 - from.1)
  ((to.0 - from.0) / divisor, (to.1 - from.1) / divisor)
}

fn random_runs(seed: u64) -> List<Run> {
  var rng = random.new(seed)
  (width, height) = (1 + rng.below(4), 2 + rng.below(3))
  List.filled_by(1 + rng.below(4), _ => {
    List.filled_by(rng.below(8), _ => (rng.below(width), rng.below(height)))
  })
}

test "the crossings are the model's" (seed: u64) {
  runs = random_runs(seed)
  track = track_of(runs)
  found = plain_search(track).map(((earlier, later)) => {
    at = (track.crossing(earlier, later) else panic("they cross")).on_later
    Segment { from, to, .. } = track.segment(later)
    (
      from.x * scale + Int(at.part * scale * (to.x - from.x) / at.whole),
      from.y * scale + Int(at.part * scale * (to.y - from.y) / at.whole),
    )
  })

  expect found.sorted() == model(runs)
}

test "stretching a track over the whole grid changes no crossing" (seed: u64) {
  runs = random_runs(seed)
  stretched = runs.map(run => {
    run.map(spot => (spot.0 * 1_431_655_765 - (1 << 31), spot.1 * 1_431_655_765 - (1 << 31)))
  })

  expect plain_search(track_of(stretched)) == plain_search(track_of(runs))
}
