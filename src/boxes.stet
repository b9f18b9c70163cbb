// The bounds of sixteen things, side by side, so that they can be tested at once.
import masks
import ./bits { set_bits }
import ./geometry { Bounds }

pub const box_count = 16
type Lane = Int where 0 <= it < box_count

pub type Boxes {
  lefts: [i32; box_count] = [0; box_count],
  rights: [i32; box_count] = [0; box_count],
  bottoms: [i32; box_count] = [0; box_count],
  tops: [i32; box_count] = [0; box_count],
}

pub inline fn boxes_of<T>(items: [T], bounds_of: fn(T) -> Bounds) -> List<Boxes> {
  var all = List.filled(items.size.ceil_div(box_count), Boxes {})
  for n, item in items { all[n / box_count].set(n % box_count, bounds_of(item)) }
  all
}

inline fn Boxes.set(edit self, lane: Lane, bounds: Bounds) {
  (@lefts[lane], @rights[lane]) = (bounds.left, bounds.right)
  (@bottoms[lane], @tops[lane]) = (bounds.bottom, bounds.top)
}

inline fn Boxes.get(self, lane: Lane) -> Bounds {
  Bounds { left: @lefts[lane], right: @rights[lane], bottom: @bottoms[lane], top: @tops[lane] }
}

// Visits each of the first `count` things whose bounds overlap these.
pub inline fn each_overlapping(all: [Boxes], count: Size, bounds: Bounds, visit: fn(Int)) {
  for number, boxes in all[..count.ceil_div(box_count)] {
    first = number * box_count
    lanes = masks.bitmask_x16(lane => bounds.overlaps(boxes.get(lane)))
    if lanes != 0 {
      for lane in set_bits(lanes & bits.first_bits(count - first)) { visit(first + lane) }
    }
  }
}
