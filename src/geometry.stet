// Exact geometry on the integer grid.

pub data Point { x: i32, y: i32 }
