// Why `crossing` finds just the crossings.
part of geometry

spec fn is_same_meeting(found: Meeting, at: Meeting) -> Bool {
  found.on_earlier.whole > 0
    and found.on_later.whole > 0
    and is_same_fraction(found.on_earlier, at.on_earlier)
    and is_same_fraction(found.on_later, at.on_later)
}

proof fn first_contact_is_the_crossing(
  earlier: Segment,
  onward: Point?,
  later: Segment,
  at: Meeting,
) {
  require is_crossing(earlier, onward, later, at)
  claim first_contact(earlier, later) is some(found) and is_same_meeting(found, at)

  (a, b, between) = (earlier.heading(), later.heading(), vector(earlier.from, later.from))
  prove cross(between, b) * at.on_earlier.whole == cross(a, b) * at.on_earlier.part
  prove cross(between, a) * at.on_later.whole == cross(a, b) * at.on_later.part

  // That settles it, unless they're parallel. Then they meet at an end of one or the other.
  if cross(a, b) == 0 {
    prove cross(between, a) == 0
    parallel_is_not_square(a, b)
    if at.on_later.part == 0 {
      meets_at(earlier, later, at, later.from)
      prove earlier.project(later.from).whole > 0
      prove is_within(earlier.project(later.from))
    } else if dot(a, b) > 0 {
      meets_at(earlier, later, at, earlier.from)
      same_sign(dot(between, a), at.on_later.whole, -dot(a, b), at.on_later.part)
    } else {
      prove at.on_earlier.part == at.on_earlier.whole
      meets_at(earlier, later, at, earlier.to)
      same_sign(dot(between, a) - dot(a, a), at.on_later.whole, -dot(a, b), at.on_later.part)
    }
  }
}

spec fn is_contact(earlier: Segment, later: Segment, point: Point) -> Bool {
  first_contact(earlier, later) is some(at)
    and at.on_earlier == earlier.project(point)
    and at.on_later == later.project(point)
}

proof fn parallel_is_not_square(a: Vector, b: Vector) {
  require cross(a, b) == 0, a.x != 0 or a.y != 0, b.x != 0 or b.y != 0
  claim dot(a, b) != 0, dot(a, a) > 0, dot(b, b) > 0
}

spec fn is_at(segment: Segment, at: Fraction, point: Point) -> Bool {
  scaled(segment.from.x, segment.to.x, at) == point.x * at.whole
    and scaled(segment.from.y, segment.to.y, at) == point.y * at.whole
}

proof fn meets_at(earlier: Segment, later: Segment, at: Meeting, point: Point) {
  require at.on_earlier.whole > 0, at.on_later.whole > 0, is_same_point(earlier, later, at)
  require is_at(earlier, at.on_earlier, point) or is_at(later, at.on_later, point)
  claim is_at(earlier, at.on_earlier, point), is_at(later, at.on_later, point)
  claim is_same_fraction(earlier.project(point), at.on_earlier)
  claim is_same_fraction(later.project(point), at.on_later)
}

// The later segment hasn't run along the earlier one on its way to their first contact.
proof fn first_contact_is_an_arrival(earlier: Segment, later: Segment) {
  claim if first_contact(earlier, later) is some(at) {
    (if earlier.from == earlier.to { at.on_earlier.whole == 0 } else { at.on_earlier.whole > 0 })
      and (later.from == later.to or at.on_later.whole > 0)
      and (earlier.from == earlier.to or later.from != later.to or at.on_later.whole == 0)
  }

  claim if first_contact(earlier, later) is some(at) and is_within(at.on_earlier) {
    not came_along(earlier, none, later, at)
  }

  (a, b, between) = (earlier.heading(), later.heading(), vector(earlier.from, later.from))
  prove earlier.from == earlier.to or dot(a, a) > 0
  prove later.from == later.to or dot(b, b) > 0
  if cross(a, b) == 0 and cross(between, a) == 0 {
    if dot(between, a) < 0 {
      prove is_contact(earlier, later, earlier.from)
      same_sign(dot(between, b), dot(a, a), -dot(a, b), -dot(between, a))
    } else if dot(between, a) > dot(a, a) {
      prove is_contact(earlier, later, earlier.to)
      same_sign(dot(a, b) - dot(between, b), dot(a, a), -dot(a, b), dot(between, a) - dot(a, a))
    }
  }
}

proof fn same_sign(a: Int, times_a: Int, b: Int, times_b: Int) {
  require times_a > 0, times_b > 0, a * times_a == b * times_b
  claim (a > 0) == (b > 0), (a < 0) == (b < 0)
}

pub proof fn onward_only_matters_at_the_end(earlier: Segment, onward: Point?, later: Segment) {
  spec anyway = crossing(earlier, none, later)
  claim if crossing(earlier, onward, later) is some(at) { anyway == at }
  claim if anyway is some(at) and at.on_earlier.part < at.on_earlier.whole {
    crossing(earlier, onward, later) == at
  }
}

pub proof fn crossing_is_in_both_bounds(
  earlier: Segment,
  onward: Point?,
  later: Segment,
  at: Meeting,
) {
  require is_crossing(earlier, onward, later, at)
  claim earlier.bounds().overlaps(later.bounds())

  ranges_overlap(earlier.from.x, earlier.to.x, at.on_earlier, later.from.x, later.to.x, at.on_later)
  ranges_overlap(earlier.from.y, earlier.to.y, at.on_earlier, later.from.y, later.to.y, at.on_later)
}

proof fn ranges_overlap(a: Int, b: Int, on_first: Fraction, c: Int, d: Int, on_second: Fraction) {
  require is_within(on_first), is_within(on_second), on_first.whole > 0, on_second.whole > 0
  require scaled(a, b, on_first) * on_second.whole == scaled(c, d, on_second) * on_first.whole
  claim min(a, b) <= max(c, d), min(c, d) <= max(a, b)

  prove min(a, b) * on_first.whole <= scaled(a, b, on_first) <= max(a, b) * on_first.whole
}
