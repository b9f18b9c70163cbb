// Exact geometry on the integer grid.
part proofs/geometry

pub data Point { x: i32, y: i32 }

// A straight piece of track. It owns its end but not its start, which belongs to the segment
// before, so that each point of a pass has one owner. One that opens a track owns its start too.
pub data Segment { from: Point, to: Point, opens: Bool }

// The larger of a segment's width and height.
pub fn Segment.extent(self) -> Int { max(@heading().x.abs(), @heading().y.abs()) }

// The smallest upright rectangle around a segment, with its borders.
pub data Bounds { left: i32, right: i32, bottom: i32, top: i32 }

pub fn Segment.bounds(self) -> Bounds {
  Bounds {
    left: min(@from.x, @to.x),
    right: max(@from.x, @to.x),
    bottom: min(@from.y, @to.y),
    top: max(@from.y, @to.y),
  }
}

pub fn Bounds.extent(self) -> Int { max(Int(@right) - @left, Int(@top) - @bottom) }

// This has no branches, since each of its four tests alone is hard to predict.
pub inline fn Bounds.overlaps(self, other: Bounds) -> Bool {
  (@left <= other.right) & (other.left <= @right) & (@bottom <= other.top) & (other.bottom <= @top)
}

// How far along a segment a point is: 0 at its start, and 1 at its end.
pub data Fraction { part: i128, whole: i128 }

// Returns the number that's this far from `from` to `to`, times `whole`, so that nothing is
// rounded.
pub inline fn Fraction.scaled_between(self, from: Int, to: Int) -> i128 {
  @whole * from + @part * (to - from)
}

// Where a crossing lies on each of its two segments.
pub data Meeting { on_earlier: Fraction, on_later: Fraction }

// The difference of two points. It takes 33 bits, so a product of two doesn't fit in an Int.
data Vector { x: Span, y: Span }
type Span = Int where -(1 << 32) < it < 1 << 32

inline fn vector(from: Point, to: Point) -> Vector {
  Vector { x: Int(to.x) - from.x, y: Int(to.y) - from.y }
}

inline fn cross(a: Vector, b: Vector) -> i128 { i128(a.x) * b.y - i128(a.y) * b.x }
inline fn dot(a: Vector, b: Vector) -> i128 { i128(a.x) * b.x + i128(a.y) * b.y }
inline fn Segment.heading(self) -> Vector { vector(@from, @to) }

inline fn Segment.owns(self, at: Fraction) -> Bool {
  0 < at.part <= at.whole or (at.part == 0 and @opens)
}

// Returns where the later segment crosses, touches or joins the earlier one. `onward` is where the
// ship went after the earlier one. A stretch that two passes share counts once, where it begins.
pub fn crossing(earlier: Segment, onward: Point?, later: Segment) -> Meeting? {
  // Consecutive segments never cross, even if the ship turns straight back.
  claim if earlier.to == later.from and not later.opens { result is none }

  // A crossing is one and the same point on both segments, and beyond the ends of neither.
  claim if result is some(at) {
    is_within(at.on_earlier) and is_within(at.on_later) and is_same_point(earlier, later, at)
  }

  at = try first_contact(earlier, later)
  if not (earlier.owns(at.on_earlier) and later.owns(at.on_later)) { return none }

  // The later pass may have come here along the earlier one's next segment, and joined it before.
  if at.on_earlier.part == at.on_earlier.whole and at.on_later.part > 0 and onward is some(next) {
    leaving = vector(earlier.to, next)
    if cross(leaving, later.heading()) == 0 and dot(leaving, later.heading()) < 0 { return none }
  }

  at
}

// Two passes cross wherever they share a point, unless the later one came there along the earlier.
pub spec fn is_crossing(earlier: Segment, onward: Point?, later: Segment, at: Meeting) -> Bool {
  earlier.from != earlier.to
    and later.from != later.to
    and is_owned(earlier, at.on_earlier)
    and is_owned(later, at.on_later)
    and is_same_point(earlier, later, at)
    and not came_along(earlier, onward, later, at)
}

spec fn is_owned(segment: Segment, at: Fraction) -> Bool {
  at.whole > 0 and is_within(at) and (at.part > 0 or segment.opens)
}

// The later pass came to the point from where the earlier one had just been, or where it went next.
spec fn came_along(earlier: Segment, onward: Point?, later: Segment, at: Meeting) -> Bool {
  from_behind =
    at.on_earlier.part > 0 and is_same_way(earlier.from, earlier.to, later.from, later.to)
  from_ahead = if at.on_earlier.part < at.on_earlier.whole {
    is_same_way(earlier.from, earlier.to, later.to, later.from)
  } else {
    onward is some(next) and is_same_way(earlier.to, next, later.to, later.from)
  }

  at.on_later.part > 0 and (from_behind or from_ahead)
}

// The way from a to b is the way from c to d.
spec fn is_same_way(a: Point, b: Point, c: Point, d: Point) -> Bool {
  (b.x - a.x) * (d.y - c.y) == (b.y - a.y) * (d.x - c.x)
    and (b.x - a.x) * (d.x - c.x) + (b.y - a.y) * (d.y - c.y) > 0
}

spec fn is_same_fraction(a: Fraction, b: Fraction) -> Bool { a.part * b.whole == b.part * a.whole }

// Wherever two segments cross, that's found. So they can't cross at two points.
pub proof fn every_crossing_is_found(
  earlier: Segment,
  onward: Point?,
  later: Segment,
  at: Meeting,
) {
  require is_crossing(earlier, onward, later, at)
  claim crossing(earlier, onward, later) is some(found)
    and is_same_fraction(found.on_earlier, at.on_earlier)
    and is_same_fraction(found.on_later, at.on_later)

  first_contact_is_the_crossing(earlier, onward, later, at)
}

// Nothing else is found. A segment on which the ship stood still never opens a pass.
pub proof fn only_crossings_are_found(earlier: Segment, onward: Point?, later: Segment) {
  require earlier.from != earlier.to or not earlier.opens, later.from != later.to or not later.opens
  claim if crossing(earlier, onward, later) is some(at) { is_crossing(earlier, onward, later, at) }

  first_contact_is_an_arrival(earlier, later)
}

spec fn is_within(at: Fraction) -> Bool { 0 <= at.part <= at.whole }

spec fn is_same_point(a: Segment, b: Segment, at: Meeting) -> Bool {
  scaled(a.from.x, a.to.x, at.on_earlier) * at.on_later.whole
      == scaled(b.from.x, b.to.x, at.on_later) * at.on_earlier.whole
    and scaled(a.from.y, a.to.y, at.on_earlier) * at.on_later.whole
      == scaled(b.from.y, b.to.y, at.on_later) * at.on_earlier.whole
}

// The coordinate of the point at a fraction, times the fraction's denominator.
spec fn scaled(from: Int, to: Int, at: Fraction) -> Int { from * at.whole + (to - from) * at.part }

// Returns the only point at which the later segment could first meet the earlier one. It's on the
// lines through both, but may be beyond their ends.
inline fn first_contact(earlier: Segment, later: Segment) -> Meeting? {
  claim if result is some(at) { is_same_point(earlier, later, at) }

  between = vector(earlier.from, later.from)
  turn = cross(earlier.heading(), later.heading())
  (first, second) = (cross(between, later.heading()), cross(between, earlier.heading()))
  if turn > 0 { return meeting(first, second, turn) }
  if turn < 0 { return meeting(-first, -second, -turn) }
  if second != 0 { return none }

  // Both are on one line. The later one starts on the earlier, or else comes to its nearer end.
  start = earlier.project(later.from)
  point = if start.part < 0 {
    earlier.from
  } else if start.part > start.whole {
    earlier.to
  } else {
    later.from
  }

  prove is_on_line(later, point)
  Meeting { on_earlier: earlier.project(point), on_later: later.project(point) }
}

spec fn is_on_line(segment: Segment, point: Point) -> Bool {
  cross(vector(segment.from, point), segment.heading()) == 0
}

inline fn meeting(on_earlier: i128, on_later: i128, whole: i128) -> Meeting {
  Meeting {
    on_earlier: Fraction { part: on_earlier, whole },
    on_later: Fraction { part: on_later, whole },
  }
}

inline fn Segment.project(self, point: Point) -> Fraction {
  claim if is_on_line(self, point) {
    scaled(@from.x, @to.x, result) == point.x * result.whole
      and scaled(@from.y, @to.y, result) == point.y * result.whole
  }

  Fraction { part: dot(vector(@from, point), @heading()), whole: dot(@heading(), @heading()) }
}
