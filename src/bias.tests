test "the median ignores a wild reading" {
  expect median([]) is none
  expect median([7]) == 7
  expect median([400, 500, 9_000_000]) == 500
  expect median([-9_000_000, 400, 500, 600]) == 450
}

test "two lines' biases against each other are opposite" (differences: List<i32>) {
  own = differences.map(difference => Int(difference)).sorted()
  expect median(own.map(difference => -difference).sorted()) == median(own).map(bias => -bias)
}
