// What each of the two passes measured at a crossing.
import ./geometry { Fraction }
import ./milli { Milli, write_field }
import ./rows { Reading }
import ./search { Pair }
import ./track { Fix, LineId, Track }

pub data Pass { line: LineId, reading: Reading }

// The position is in thousandths of the grid's unit. The first pass is the first in the log.
pub data Crossing { x: Milli, y: Milli, first: Pass, second: Pass }

// Returns none if the pair's segments don't cross.
pub fn Crossing.of(track: Track, pair: Pair) -> Crossing? {
  at = try track.crossing(pair.earlier, pair.later)
  (from, to) = (track.fix(pair.later), track.fix(pair.later + 1))
  Crossing {
    x: interpolate(Int(from.point.x) * 1000, Int(to.point.x) * 1000, at.on_later),
    y: interpolate(Int(from.point.y) * 1000, Int(to.point.y) * 1000, at.on_later),
    first: pass_at(track.fix(pair.earlier), track.fix(pair.earlier + 1), at.on_earlier),
    second: pass_at(from, to, at.on_later),
  }
}

// Returns how much deeper the second pass read than the first, if both have a depth.
pub fn Crossing.difference(self) -> Int? {
  (try @second.reading.depth) - (try @first.reading.depth)
}

// Appends its row of the table.
pub fn Crossing.write(self, names: [Text], edit out: List<u8>) {
  write_field(edit out, @x, ',')
  write_field(edit out, @y, ',')
  write_pass(edit out, names, @first)
  write_pass(edit out, names, @second)
  write_field(edit out, @difference(), '\n')
}

fn write_pass(edit out: List<u8>, names: [Text], pass: Pass) {
  out.extend(names[pass.line])
  out.push(',')
  write_field(edit out, pass.reading.time, ',')
  write_field(edit out, pass.reading.depth, ',')
}

fn pass_at(from: Fix, to: Fix, at: Fraction) -> Pass {
  time = interpolate(from.reading.time, to.reading.time, at)
  depth = depth_between(from.reading.depth, to.reading.depth, at)
  Pass { line: from.line, reading: Reading { time, depth } }
}

fn depth_between(from: Milli?, to: Milli?, at: Fraction) -> Milli? {
  require 0 <= at.part <= at.whole, at.whole > 0

  // At a recorded position, the depth is the recorded one.
  claim if at.part == 0 { result == from }
  claim if at.part == at.whole { result == to }

  // Between two positions there's a depth just if both have one, and it's between theirs.
  claim if 0 < at.part < at.whole { (result is none) == (from is none or to is none) }
  claim if (from, to, result) is (some(a), some(b), some(depth)) { min(a, b) <= depth <= max(a, b) }

  if at.part == 0 { return from }
  if at.part == at.whole { return to }
  interpolate(try from, try to, at)
}

// A tie rounds to the even thousandth, so the answer is the same whichever way the ship sailed.
fn interpolate(from: Milli, to: Milli, at: Fraction) -> Milli {
  require 0 <= at.part <= at.whole, at.whole > 0
  claim min(from, to) <= result <= max(from, to)

  // It's within half a thousandth of the exact mean of the two, weighted by distance.
  claim -at.whole
    <= 2 * (result * at.whole - from * (at.whole - at.part) - to * at.part)
    <= at.whole

  Milli(at.scaled_between(from, to).div_round(at.whole, :half_even) else never)
}
