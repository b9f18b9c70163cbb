// Tracks for other tests to use, and the plain search that tries every pair of segments.
import random
import ./geometry { Point }
import ./plain_track { PlainTrack }
import ./recorder { Recorder }
import ./rows { Reading }
import ./track { Fix, LegId, SegmentId, Track, segment_id }

// Each run is a list of positions, and there's a gap between one run and the next.
pub fn track_of(runs: [List<(Int, Int)>]) -> Track {
  var ship = Recorder.new(1s)
  for run in runs {
    ship.add_gap()
    for (x, y) in run {
      point = Point { x: i32(x), y: i32(y) }
      ship.add(Fix { line: 0, point, reading: Reading { time: 0, depth: none } })
    }
  }

  ship.finish()
}

// A ship that mostly takes steps of up to `step`, sometimes stops, and sometimes jumps anywhere
// within `reach` of the origin. Small steps often land on a cell's border or on the ship's own
// track.
pub fn random_track(seed: u64, size: Int, step: Int, reach: Int) -> Track {
  var rng = random.new(seed), runs: List<List<(Int, Int)>> = [[]], x = 0, y = 0
  for _ in 0..size {
    if rng.below(12) == 0 { runs.push([]) }
    if rng.below(10) == 0 {
      (x, y) = (rng.below(2 * reach) - reach, rng.below(2 * reach) - reach)
    } else {
      x = (x + rng.below(2 * step + 1) - step).clamp(-reach, reach - 1)
      y = (y + rng.below(2 * step + 1) - step).clamp(-reach, reach - 1)
    }

    runs[runs.size - 1].push((x, y))
  }

  track_of(runs)
}

// Runs of several legs each, in which a ship holds a course, weaves, stops, turns straight back or
// wanders at a mooring. Each step is a few times `scale`.
pub fn random_voyage(seed: u64, size: Int, scale: Int) -> List<List<(Int, Int)>> {
  var rng = random.new(seed), runs: List<List<(Int, Int)>> = [[]]
  var x = 0, y = 0, east = 2, north = 0, weave = 0
  for _ in 0..size {
    match rng.below(300) {
      0 => runs.push([])
      1 | 2 => (east, north) = (-east, -north)
      3 | 4 => (east, north, weave) = (rng.below(5) - 2, rng.below(5) - 2, rng.below(2))
      5 => (east, north, weave) = (0, 0, rng.below(3))
      6 => (x, y) = (0, 0)
      else => {}
    }

    x += east + rng.below(2 * weave + 1) - weave
    y += north + rng.below(2 * weave + 1) - weave
    runs[runs.size - 1].push((x * scale, y * scale))
  }

  runs
}

pub fn segment_ids(track: Track) -> List<SegmentId> {
  var ids = List<SegmentId>()
  for number, own in track.legs {
    for place in 0..Int(own.size) - 1 {
      id = segment_id(LegId(number), place)
      if track.point(id) != track.point(id + 1) { ids.push(id) }
    }
  }

  ids
}

// Returns the earlier and the later segment of each crossing, in order of the later one.
pub fn plain_search(track: Track) -> List<(SegmentId, SegmentId)> {
  ids = segment_ids(track)
  (segments, onwards) = (ids.map(id => track.segment(id)), ids.map(id => track.onward(id)))
  var pairs = List<(SegmentId, SegmentId)>()
  for later in 0..ids.size {
    for earlier in 0..later {
      if geometry.crossing(segments[earlier], onwards[earlier], segments[later]) is not none {
        pairs.push((ids[earlier], ids[later]))
      }
    }
  }

  pairs
}

// A segment's ends, whether it opens a pass, and where the ship went next.
pub data Step { from: Fix, to: Fix, opens: Bool, onward: Point? }

pub fn steps(track: Track) -> List<Step> {
  segment_ids(track).map(id => {
    (from, to) = (track.fix(id), track.fix(id + 1))
    Step { from, to, opens: track.segment(id).opens, onward: track.onward(id) }
  })
}

// Says whether a track has the plain one's segments and counts.
pub fn is_same_track(track: Track, plain: PlainTrack) -> Bool {
  ids = List.filled_by(plain.fixes.size, id => id).filter(id => plain.starts_segment(id))
  plain_steps = ids.map(id => {
    (from, to) = (plain.fixes[id], plain.fixes[id + 1])
    Step { from, to, opens: plain.segment(id).opens, onward: plain.onward(id) }
  })

  steps(track) == plain_steps
    and (track.position_count, track.segment_count, track.gap_count)
      == (plain.position_count, plain.segment_count, plain.gap_count)
}
