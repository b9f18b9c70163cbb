// Tracks for other tests to use, and the plain search that tries every pair of segments.
import random
import ./geometry { Point }
import ./rows { Reading }
import ./track { Fix, SegmentId, Track }

// Each run is a list of positions, and there's a gap between one run and the next.
pub fn track_of(runs: [List<(Int, Int)>]) -> Track {
  var track = Track.new(1s)
  for run in runs {
    track.add_gap()
    for (x, y) in run {
      point = Point { x: i32(x), y: i32(y) }
      track.add(Fix { line: 0, point, reading: Reading { time: 0, depth: none } })
    }
  }

  track
}

// A ship that mostly takes steps of up to `step`, sometimes stops, and sometimes jumps anywhere
// within `reach` of the origin. Small steps often land on a cell's border or on the ship's own
// track.
pub fn random_track(seed: u64, size: Int, step: Int, reach: Int) -> Track {
  var rng = random.new(seed), runs: List<List<(Int, Int)>> = [[]], x = 0, y = 0
  for _ in 0..size {
    if rng.below(12) == 0 { runs.push([]) }
    if rng.below(10) == 0 {
      (x, y) = (rng.below(2 * reach) - reach, rng.below(2 * reach) - reach)
    } else {
      x = (x + rng.below(2 * step + 1) - step).clamp(-reach, reach - 1)
      y = (y + rng.below(2 * step + 1) - step).clamp(-reach, reach - 1)
    }

    runs[runs.size - 1].push((x, y))
  }

  track_of(runs)
}

pub fn segment_ids(track: Track) -> List<SegmentId> {
  List.filled_by(track.fixes.size, id => SegmentId(id)).filter(id => track.starts_segment(id))
}

// Returns the earlier and the later segment of each crossing, in order of the later one.
pub fn plain_search(track: Track) -> List<(SegmentId, SegmentId)> {
  ids = segment_ids(track)
  var pairs = List<(SegmentId, SegmentId)>()
  for place, later in ids {
    for earlier in ids[..place] {
      if track.crossing(earlier, later) is not none { pairs.push((earlier, later)) }
    }
  }

  pairs
}
