import random
import ./samples { plain_search, random_track, random_voyage, segment_ids, track_of }

fn plain_pairs(track: Track) -> List<Pair> {
  plain_search(track).map(((earlier, later)) => Pair { earlier, later })
}

fn find_crossings(track: Track) -> List<Pair> { Search.new(track).crossings(track) }

fn Search.crossings(self, track: Track) -> List<Pair> {
  var pairs = List<Pair>()
  for task in @tasks {
    _ = @run(task, (later, earliers) => {
      for earlier in earliers { pairs.push(Pair { earlier: SegmentId(earlier), later }) }
    })
  }

  pairs.filter(pair => track.crossing(pair.earlier, pair.later) is not none)
}

const crowd_size = 1024

// Searches with cells of this level, that are divided into cells of up to `crowd` segments. It
// tries each way of testing legs: all in pairs, all by their segments, and as the program chooses.
fn search(track: Track, level: Level, crowd: Int) -> List<Pair> {
  limits = Limits { segments: crowd }
  by_legs = Search.with_limits(track, level, Limits { ..limits, partners: 1000 }, task_cost)
  by_segments = Search.with_limits(track, level, Limits { ..limits, legs: 0 }, 500)
  found = Search.with_limits(track, level, limits, task_cost).crossings(track)
  expect by_legs.crossings(track) == found and by_segments.crossings(track) == found
  found
}

test "a crossing on a cell's border or corner is found once" {
  (x, y) = (each(-4, 0, 3, 4), each(-4, 0, 3, 4))
  track = track_of([[(x - 9, y - 9), (x + 9, y + 9)], [(x - 9, y + 9), (x, y), (x + 9, y)]])
  expect search(track, each(0, 1, 2, 3, 31), each(0, crowd_size))
    == [Pair { earlier: 0, later: 64 }]
}

test "an empty track has no crossings" { expect find_crossings(track_of([])).is_empty() }

type SmallLevel = Level where it <= 5

test "cells of any size find what the plain search does" (seed: u64, level: SmallLevel) {
  track = random_track(seed, 60, 2, 10)
  expect search(track, level, crowd_size) == plain_pairs(track)
}

test "the search agrees with the plain one at any scale" (seed: u64, step: Level, reach: Level) {
  track = random_track(seed, 80, 1 << step, 1 << reach)
  expect find_crossings(track) == plain_pairs(track)
}

test "a voyage of many legs has the plain search's crossings" (
  seed: u64,
  level: SmallLevel,
  pick: u8,
) {
  // The larger scales are on either side of the longest step that the sieve takes.
  scale = [1, 1, 5461, 8191, 8192][pick % 5]
  track = track_of(random_voyage(seed, 260, scale))
  expect search(track, scale.bit_width() + 2 * level, 32) == plain_pairs(track)
}

test "a survey that takes several tasks loses nothing between them" {
  // Two lines of 20,000 segments each wind around one another.
  track = track_of([0, 1].map(line => List.filled_by(20_001, x => (x, (x + line) % 2))))
  ids = segment_ids(track)
  expect find_crossings(track)
    == List.filled_by(20_000, x => Pair { earlier: ids[x], later: ids[20_000 + x] })
}

test "dividing cells changes no crossing" (seed: u64, crowd: SmallLevel, reach: Level) {
  track = random_track(seed, 60, 2, 1 << reach)
  expect search(track, 31, crowd) == plain_pairs(track)
}

test "long segments that are divided with a crowd keep their crossings" (seed: u64, step: Level) {
  track = random_track(seed, 60, 1 << step, 1 << 31)
  expect search(track, 31, 2) == plain_pairs(track)
}

test "a crowded port in one huge cell is divided, and loses nothing" {
  track = track_of([0, 1].map(line => List.filled_by(50_001, x => (x, (x + line) % 2))))
  ids = segment_ids(track)
  expect search(track, 31, crowd_size)
    == List.filled_by(50_000, x => Pair { earlier: ids[x], later: ids[50_000 + x] })
}

test "twins cross what they would have crossed one by one" (seed: u64, level: SmallLevel) {
  track = random_track(seed, 80, 1, 1 + Int(seed % 2))
  expect search(track, level, 0) == plain_pairs(track)
}

test "twins' crossings are the same whether they're remembered or found again" (
  seed: u64,
  level: SmallLevel,
) {
  // A ship repeats a round of a few points, with slips. So it has large groups, which remember what
  // they cross, and small ones, which mostly can't.
  var rng = random.new(seed), runs: List<List<(Int, Int)>> = [[]]
  round = List.filled_by(2 + rng.below(8), _ => (rng.below(5), rng.below(5)))
  for n in 0..240 {
    if rng.below(100) == 0 { runs.push([]) }
    point = if rng.below(25) == 0 { (rng.below(5), rng.below(5)) } else { round[n % round.size] }
    runs[runs.size - 1].push(point)
  }

  track = track_of(runs)
  expect search(track, level, 0) == plain_pairs(track)
}

test "a position that flickers for a day takes no time, and crosses only a passing track" {
  track = track_of([List.filled_by(86_401, n => (2 * (n % 2), 0)), [(1, -1), (1, 1)]])
  ids = segment_ids(track)
  expect find_crossings(track)
    == List.filled_by(86_400, n => Pair { earlier: ids[n], later: ids[86_400] })
}
