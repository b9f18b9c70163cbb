import ./milli

fn expect_plain_fields(numbers: [Int]) {
  var column = [0; row_count], numerals = Numerals.new()
  for n, number in numbers { column[n] = number }
  numerals.set(column, ',')
  for n, number in numbers {
    var out = [u8(0); 16], expected = List<u8>()
    milli.write(edit expected, number)
    start = numerals.write_before(n, edit out, 16)
    expect out[start..] == expected + [',']
  }
}

type Small = Int where -10_000_000_000_000 < it < 10_000_000_000_000

test "a field is what the plain version writes" (number: Small) {
  expect_plain_fields(List.filled_by(14, n => number / 10.pow(n)))
}

test "so it is on either side of each power of ten" {
  (power, sign) = (10.pow(each(0..13)), each(-1, 1))
  expect_plain_fields([power - 1, power, power + 1, 10 * power - 1].map(number => sign * number))
}

test "each group of four digits is right" {
  for start in 0..10_000 by 50 {
    expect_plain_fields(
      List.filled_by(50, n => (start + n) * 1_000_000 + (start + n) % 1000 * 1001)
    )
  }
}
