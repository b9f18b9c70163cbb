test "cells are numbered as a Map would number them" (cells: List<(i32, i32)>) {
  var directory = Directory.new(), model = Map<(i32, i32), Int>()
  for (column, row) in cells + cells.map(cell => (cell.1, cell.0)) + cells {
    expect directory.number(Address { column, row })
      == model.get_or_insert((column, row), model.size)
  }

  expect directory.size == model.size
}

test "numbers last while the table grows" {
  var directory = Directory.new()
  for _ in 0..2 {
    for n in 0..10_000 {
      expect directory.number(Address { column: i32(n / 100 - 50), row: i32(n % 100 - 50) }) == n
    }
  }
}
