// The sieve's test for one lane, and why wrapping can't make it lose a crossing.
part of sieve

pub spec fn passes_sieve(earlier: Summary, probe: Probe) -> Bool {
  may_touch(earlier, probe) and (turn_to(earlier, probe) != 0 or may_join(earlier, probe))
}

spec fn may_touch(earlier: Summary, probe: Probe) -> Bool {
  (x, y) = (earlier.middle_x -% probe.middle[0], earlier.middle_y -% probe.middle[1])
  (first, second) =
    (dot(x, y, probe.normal[0], probe.normal[1]), dot(x, y, earlier.normal_x, earlier.normal_y))
  max(magnitude(first), magnitude(second)) <= magnitude(turn_to(earlier, probe))
}

spec fn turn_to(earlier: Summary, probe: Probe) -> i32 {
  dot(earlier.normal_x, earlier.normal_y, probe.heading[0], probe.heading[1])
}

spec fn may_join(earlier: Summary, probe: Probe) -> Bool {
  (x, y) = (earlier.middle_x -% probe.middle[0], earlier.middle_y -% probe.middle[1])
  own = dot(probe.heading[0], probe.heading[1], probe.heading[0], probe.heading[1])
  reach = magnitude(dot(earlier.normal_x, earlier.normal_y, probe.normal[0], probe.normal[1]))
  near_end = dot(x, y, probe.heading[0], probe.heading[1]) -% reach
  near_end <= own and (probe.opens or near_end > 0 -% own)
}

spec fn dot(ax: i16, ay: i16, bx: i16, by: i16) -> i32 {
  opaque
  i32(i32(ax) * i32(bx)) +% i32(i32(ay) * i32(by))
}

spec fn magnitude(number: i32) -> i32 { max(number, 0 -% number) }

spec fn size(number: Int) -> Int { max(number, -number) }

// The same tests in whole numbers. Twice the vector between the middles is (x, y).
spec fn passes_unwrapped(earlier: Segment, later: Segment) -> Bool {
  (ax, ay) = (earlier.to.x - earlier.from.x, earlier.to.y - earlier.from.y)
  (bx, by) = (later.to.x - later.from.x, later.to.y - later.from.y)
  x = earlier.from.x + earlier.to.x - later.from.x - later.to.x
  y = earlier.from.y + earlier.to.y - later.from.y - later.to.y
  (turn, own, near_end) =
    (ay * bx - ax * by, bx * bx + by * by, x * bx + y * by - size(ax * bx + ay * by))
  size(x) <= size(ax) + size(bx)
    and size(y) <= size(ay) + size(by)
    and size(x * by - y * bx) <= size(turn)
    and size(x * ay - y * ax) <= size(turn)
    and (turn != 0 or (near_end <= own and (later.opens or near_end > -own)))
}

proof fn tests_are_unwrapped(earlier: Segment, later: Segment, probe: Probe) {
  require earlier.extent() < short_extent, later.extent() < short_extent
  require passes_unwrapped(earlier, later), probe.is_for(summary(later.from, later.to), later.opens)
  claim passes_sieve(summary(earlier.from, earlier.to), probe)

  own = summary(earlier.from, earlier.to)
  (x, y) = (own.middle_x -% probe.middle[0], own.middle_y -% probe.middle[1])
  prove x == earlier.from.x + earlier.to.x - later.from.x - later.to.x
  prove y == earlier.from.y + earlier.to.y - later.from.y - later.to.y
  prove own.normal_x == earlier.to.y - earlier.from.y
    and own.normal_y == earlier.from.x - earlier.to.x
  prove probe.normal[0] == later.to.y - later.from.y
    and probe.normal[1] == later.from.x - later.to.x
  prove probe.heading[0] == later.to.x - later.from.x
    and probe.heading[1] == later.to.y - later.from.y
  dot_is_exact(x, y, probe.normal[0], probe.normal[1])
  dot_is_exact(x, y, own.normal_x, own.normal_y)
  dot_is_exact(x, y, probe.heading[0], probe.heading[1])
  dot_is_exact(own.normal_x, own.normal_y, probe.heading[0], probe.heading[1])
  dot_is_exact(own.normal_x, own.normal_y, probe.normal[0], probe.normal[1])
  dot_is_exact(probe.heading[0], probe.heading[1], probe.heading[0], probe.heading[1])
}

proof fn dot_is_exact(ax: i16, ay: i16, bx: i16, by: i16) {
  require size(bx) < short_extent, size(by) < short_extent
  claim dot(ax, ay, bx, by) == ax * bx + ay * by, size(dot(ax, ay, bx, by)) < 1 << 30
}

proof fn unwrapped_tests_pass(earlier: Segment, later: Segment, at: Meeting) {
  require is_crossing(earlier, none, later, at)
  claim passes_unwrapped(earlier, later)

  (ax, ay) = (earlier.to.x - earlier.from.x, earlier.to.y - earlier.from.y)
  (bx, by) = (later.to.x - later.from.x, later.to.y - later.from.y)
  x = earlier.from.x + earlier.to.x - later.from.x - later.to.x
  y = earlier.from.y + earlier.to.y - later.from.y - later.to.y

  // From the crossing, the middles are s / whole and t / whole of half of each segment away.
  whole = at.on_earlier.whole * at.on_later.whole
  s = (at.on_earlier.whole - 2 * at.on_earlier.part) * at.on_later.whole
  t = (at.on_later.whole - 2 * at.on_later.part) * at.on_earlier.whole
  is_within_reach(x, ax, bx, s, t, whole)
  is_within_reach(y, ay, by, s, t, whole)
  is_within_reach(x * by - y * bx, ax * by - ay * bx, 0, s, 0, whole)
  is_within_reach(x * ay - y * ax, 0, ay * bx - ax * by, 0, t, whole)
  if ay * bx == ax * by {
    (along, shared, own) = (x * bx + y * by, ax * bx + ay * by, bx * bx + by * by)
    prove own > 0
    is_within_reach(along, shared, own, s, t, whole)
    if not later.opens {
      prove t < whole
      prove if shared > 0 { s == whole }
      prove if shared < 0 { s == -whole }
      prove (along - size(shared) + own) * whole == (whole - t) * own
    }
  }
}

proof fn is_within_reach(x: Int, a: Int, b: Int, s: Int, t: Int, whole: Int) {
  require whole > 0, size(s) <= whole, size(t) <= whole, x * whole == s * a - t * b
  claim size(x) <= size(a) + size(b)

  prove size(s * a) <= whole * size(a)
}
