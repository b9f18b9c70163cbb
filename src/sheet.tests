import random
import ./recorder { Recorder }
import ./rows { Reading }
import ./samples { segment_ids }
import ./track { Fix, LineId }

const line_names: List<Text> = ["A", "Rån 2", "N".repeat(31), "N".repeat(32)]

type Reach = Int where 1 <= it <= 31
type Bits = Int where 0 <= it <= 49

// A small reach makes touches and ties, and a large one makes numbers too large for the sheet.
fn random_survey(seed: u64, reach: Reach, size: Bits) -> Track {
  var rng = random.new(seed), ship = Recorder.new(Duration.from_ms(1 << 60))
  var line = 0, time = rng.below(1 << size) - (1 << size), unit = 1 << rng.below(reach)
  for _ in 0..30 {
    if rng.below(8) == 0 { line = rng.below(3 + Int(seed % 2)) }
    if rng.below(20) == 0 { ship.add_gap() }
    time += rng.below(1 << rng.below(min(size, 44) + 1))
    (x, y) = (rng.below(2 << reach) - (1 << reach), rng.below(2 << reach) - (1 << reach))
    depth: Int? = if rng.below(9) == 0 { none } else { rng.below(2 << size) - (1 << size) }
    point = Point { x: i32(x / unit * unit), y: i32(y / unit * unit) }
    ship.add(Fix { line: LineId(line), point, reading: Reading { time, depth } })
  }

  ship.finish()
}

fn differences_in(tally: Tally) -> List<(LineId, LineId, Int)> {
  var found = List<(LineId, LineId, Int)>()
  for run in tally.runs {
    for n in 0..Int(run.count) {
      found.push((run.first, run.second, tally.difference(run, n)))
    }
  }

  found.sorted()
}

fn expect_plain_rows(track: Track) {
  (ids, names) = (segment_ids(track), Names.new(line_names))
  var sheet = Sheet.new(), text = List<u8>(), count = 0, gatherer = Gatherer.new()
  for n, later in ids {
    sheet.add(track, names, later, ids[..n])
    for earlier in ids[..n] {
      crossing = Crossing.of(track, Pair { earlier, later }) else continue
      crossing.write(line_names, edit text)
      count += 1
      if crossing.difference() is some(number) {
        gatherer.add(crossing.first.line, crossing.second.line, number)
      }
    }
  }

  section = sheet.finish(track, names)
  expect section.texts.flatten().utf8_lossy() == text.utf8_lossy() and section.row_count == count
  expect differences_in(section.tally) == differences_in(gatherer.finish())
}

test "a sheet gives what the plain version does" (seed: u64, reach: Reach, size: Bits) {
  expect_plain_rows(random_survey(seed, reach, size))
}

// All of these segments have their middles at the origin, so every other reading there is a tie.
// Random crossings almost never are, and only a tie shows a small error in the arithmetic.
fn star(seed: u64, reach: Reach, size: Bits) -> Track {
  var rng = random.new(seed), ship = Recorder.new(Duration.from_ms(1 << 60))
  for line in 0..12 {
    (x, y) = (rng.below(1 << reach), rng.below(1 << reach) * (1 - 2 * rng.below(2)))
    ship.add_gap()
    for sign in [-1, 1] {
      reading = Reading { time: sign * rng.below(1 << size), depth: rng.below(1 << size) }
      point = Point { x: i32(sign * x), y: i32(sign * y) }
      ship.add(Fix { line: LineId(line % 3), point, reading })
    }
  }

  ship.finish()
}

test "ties are rounded as the plain version rounds them, at every size" {
  reach = each(1..=31)
  for size in 1..=49 by 4 { expect_plain_rows(star(u64(reach + size), reach, size)) }
}

// Leaving a row to the plain version is always right, so only this shows that the sheet does work.
test "ordinary rows are worked out on the sheet, even at a tie" (seed: u64) {
  track = star(seed, 12, 24)
  (ids, names) = (segment_ids(track), Names.new(line_names))
  var sheet = Sheet.new()
  sheet.add(track, names, ids[ids.size - 1], ids[..ids.size - 1])
  marks = sheet.work_out(track)
  expect marks.crossing != 0 and marks.crossing & marks.large == 0
}
