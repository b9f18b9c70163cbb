// Exact geometry on the integer grid.

pub data Point { x: i32, y: i32 }

// A straight piece of track. It owns its end but not its start, which belongs to the segment
// before, so that each point of a pass has one owner. One that opens a track owns its start too.
pub data Segment { from: Point, to: Point, opens: Bool }
