test "numbers read back as they were written" (numbers: List<(u64, Width)>) {
  var bytes = List.filled(1 + 7 * numbers.size + slack, u8(0xff)), writer = Writer.new(1)
  for (word, width) in numbers { writer.put(edit bytes, u64(lowest(word, width)), width) }

  var position = 8
  for (word, width) in numbers {
    expect get(bytes, position, width) == Int(word % u64(2).pow(width))
    position += width
  }
}

test "set bits are given from the lowest up" (mask: u64) {
  expect set_bits(mask).map(k => Int(k))
    == List.filled_by(64, k => k).filter(k => (mask >> k) & 1 == 1)
}
