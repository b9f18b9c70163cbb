// What each of the two passes measured at a crossing.
import ./geometry { Fraction, Meeting }
import ./milli { Milli, write_field }
import ./rows { Reading }
import ./track { Fix, LineId, Pair, Track }

pub data Pass { line: LineId, reading: Reading }

// The position is in thousandths of the grid's unit. The first pass is the first in the log.
pub data Crossing { x: Milli, y: Milli, first: Pass, second: Pass }

// The numbers in a row of the table, as claims see them.
pub spec data Numbers { x: Int, y: Int, time_1: Int, depth_1: Int?, time_2: Int, depth_2: Int? }

// The pair crosses here, and each number is in proportion to the distance along its segment.
pub spec fn Numbers.are_right(self, track: Track, pair: Pair, at: Meeting) -> Bool {
  if not track.crosses_at(pair, at) { return false }
  (a, b) = (track.sample(pair.earlier), track.sample(pair.earlier + 1))
  (c, d) = (track.sample(pair.later), track.sample(pair.later + 1))
  is_nearest(@x, 1000 * c.x, 1000 * d.x, at.on_later)
    and is_nearest(@y, 1000 * c.y, 1000 * d.y, at.on_later)
    and is_nearest(@time_1, a.time, b.time, at.on_earlier)
    and is_depth(@depth_1, a.depth, b.depth, at.on_earlier)
    and is_nearest(@time_2, c.time, d.time, at.on_later)
    and is_depth(@depth_2, c.depth, d.depth, at.on_later)
}

// It's the nearest whole number to the exact mean weighted by distance, or the even one of two.
pub spec fn is_nearest(value: Int, from: Int, to: Int, at: Fraction) -> Bool {
  error = 2 * (value * at.whole - from * (at.whole - at.part) - to * at.part)
  -at.whole < error < at.whole or (-at.whole <= error <= at.whole and value % 2 == 0)
}

// At a recorded position, the depth is the recorded one. Between two, both have to have one.
pub spec fn is_depth(depth: Int?, from: Int?, to: Int?, at: Fraction) -> Bool {
  if at.part == 0 { return depth == from }
  if at.part == at.whole { return depth == to }
  (some(a), some(b)) = (from, to) else return depth is none
  depth is some(value) and is_nearest(value, a, b, at)
}

// So a value is never outside the two readings, and at a recorded position it's the reading.
pub proof fn nearest_is_between(value: Int, from: Int, to: Int, at: Fraction) {
  require 0 <= at.part <= at.whole, at.whole > 0, is_nearest(value, from, to, at)
  claim min(from, to) <= value <= max(from, to)
  claim (at.part > 0 or value == from) and (at.part < at.whole or value == to)
}

spec fn Crossing.numbers(self) -> Numbers {
  (first, second) = (@first.reading, @second.reading)
  Numbers {
    x: @x,
    y: @y,
    time_1: first.time,
    depth_1: first.depth,
    time_2: second.time,
    depth_2: second.depth,
  }
}

// Returns none if the pair's segments don't cross.
pub fn Crossing.of(track: Track, pair: Pair) -> Crossing? {
  claim if track.has_steps(pair) {
    if result is some(found) {
      track.crossing(pair.earlier, pair.later) is some(at)
        and found.numbers().are_right(track, pair, at)
    } else {
      not track.crosses(pair)
    }
  }

  at = try track.crossing(pair.earlier, pair.later)
  (from, to) = (track.fix(pair.later), track.fix(pair.later + 1))
  Crossing {
    x: interpolate(Int(from.point.x) * 1000, Int(to.point.x) * 1000, at.on_later),
    y: interpolate(Int(from.point.y) * 1000, Int(to.point.y) * 1000, at.on_later),
    first: pass_at(track.fix(pair.earlier), track.fix(pair.earlier + 1), at.on_earlier),
    second: pass_at(from, to, at.on_later),
  }
}

// Returns how much deeper the second pass read than the first, if both have a depth.
pub fn Crossing.difference(self) -> Int? {
  (try @second.reading.depth) - (try @first.reading.depth)
}

// Appends its row of the table.
pub fn Crossing.write(self, names: [Text], edit out: List<u8>) {
  write_field(edit out, @x, ',')
  write_field(edit out, @y, ',')
  write_pass(edit out, names, @first)
  write_pass(edit out, names, @second)
  write_field(edit out, @difference(), '\n')
}

fn write_pass(edit out: List<u8>, names: [Text], pass: Pass) {
  out.extend(names[pass.line])
  out.push(',')
  write_field(edit out, pass.reading.time, ',')
  write_field(edit out, pass.reading.depth, ',')
}

fn pass_at(from: Fix, to: Fix, at: Fraction) -> Pass {
  time = interpolate(from.reading.time, to.reading.time, at)
  depth = depth_between(from.reading.depth, to.reading.depth, at)
  Pass { line: from.line, reading: Reading { time, depth } }
}

fn depth_between(from: Milli?, to: Milli?, at: Fraction) -> Milli? {
  require 0 <= at.part <= at.whole, at.whole > 0
  claim is_depth(result, from, to, at)
  claim if (from, to, result) is (some(a), some(b), some(depth)) { min(a, b) <= depth <= max(a, b) }

  if at.part == 0 { return from }
  if at.part == at.whole { return to }
  interpolate(try from, try to, at)
}

// A tie rounds to the even thousandth, so the answer is the same whichever way the ship sailed.
fn interpolate(from: Milli, to: Milli, at: Fraction) -> Milli {
  require 0 <= at.part <= at.whole, at.whole > 0
  claim min(from, to) <= result <= max(from, to)
  claim is_nearest(result, from, to, at)

  Milli(at.scaled_between(from, to).div_round(at.whole, :half_even) else never)
}
