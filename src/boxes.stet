// The bounds of sixteen things, side by side, so that they can be tested at once.
import masks
import ./bits
import ./geometry { Bounds }

pub const box_count = 16
type Lane = Int where 0 <= it < box_count

pub type Boxes {
  lefts: [i32; box_count] = [0; box_count],
  rights: [i32; box_count] = [0; box_count],
  bottoms: [i32; box_count] = [0; box_count],
  tops: [i32; box_count] = [0; box_count],
}

pub inline fn boxes_of<T>(items: [T], bounds_of: fn(T) -> Bounds) -> List<Boxes> {
  claim items.size <= box_count * result.size
    and every n, item in items { box(result, n) == bounds_of(item) }

  var all = List.filled(items.size.ceil_div(box_count), Boxes {})
  for n, item in items {
    invariant all.size == items.size.ceil_div(box_count)
      and every done in 0..n { box(all, done) == bounds_of(items[done]) }

    all[n / box_count].set(n % box_count, bounds_of(item))
  }

  all
}

// The nth thing's bounds.
pub spec fn box(all: [Boxes], n: Int) -> Bounds? {
  if 0 <= n < box_count * all.size { all[n / box_count].get(n % box_count) } else { none }
}

inline fn Boxes.set(edit self, lane: Lane, bounds: Bounds) {
  (@lefts[lane], @rights[lane]) = (bounds.left, bounds.right)
  (@bottoms[lane], @tops[lane]) = (bounds.bottom, bounds.top)
}

inline fn Boxes.get(self, lane: Lane) -> Bounds {
  Bounds { left: @lefts[lane], right: @rights[lane], bottom: @bottoms[lane], top: @tops[lane] }
}

// The places of those of the first `count` things whose bounds overlap these, in order. Those below
// `done` have been given, and `lanes` has the others that are before `end`.
pub type Overlapping {
  all: [Boxes],
  count: Size,
  bounds: Bounds,
  end: Size = 0,
  lanes: u64 = 0,
  pub readonly done: ProofOnly<Int> = proof_only(0),
}
  claim @end % box_count == 0 and 0 <= @done <= @end and (@end > 0 or @lanes == 0)
  claim every n in @done..@end - box_count { not is_hit(@all, @count, @bounds, n) }
  claim every k in 0..64 {
    has_bit(@lanes, k)
      == (k < box_count
        and @end - box_count + k >= @done
        and is_hit(@all, @count, @bounds, @end - box_count + k))
  }

pub spec fn is_hit(all: [Boxes], count: Int, bounds: Bounds, n: Int) -> Bool {
  n < count and box(all, n) is some(own) and bounds.overlaps(own)
}

pub spec fn Overlapping.is_of(self, all: [Boxes], count: Int, bounds: Bounds) -> Bool {
  @all == all and @count == count and @bounds == bounds
}

pub inline fn overlapping(all: [Boxes], count: Size, bounds: Bounds) -> Overlapping {
  Overlapping { all, count, bounds }
}

pub Overlapping is Iterator {
  inline fn next(edit self) -> Int? {
    claim @is_of(old @all, old @count, old @bounds)
    claim every n in old @done..(result else @count) { not is_hit(@all, @count, @bounds, n) }
    claim if result is some(n) {
      n >= old @done and is_hit(@all, @count, @bounds, n) and @done == n + 1
    }

    while @lanes == 0 {
      if @end >= @count { return none }
      @lanes = hits(@all, @count, @bounds, @end)
      @end += box_count
    }

    place = @end - box_count + masks.first_set_bit(@lanes)

    (@lanes, @done) = (masks.clear_first_set_bit(@lanes), proof_only(place + 1))
    place
  }
}

// Returns a mask of the sixteen things from `first` on.
inline fn hits(all: [Boxes], count: Size, bounds: Bounds, first: Size) -> u64 {
  proved require first % box_count == 0, first < count
  claim every k in 0..64 {
    has_bit(result, k) == (k < box_count and is_hit(all, count, bounds, first + k))
  }

  boxes = all[first / box_count]
  lanes = masks.bitmask_x16(lane => bounds.overlaps(boxes.get(lane)))
  if lanes == 0 { 0 } else { lanes & bits.first_bits(count - first) }
}
