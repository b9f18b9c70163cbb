test "decimals are read as thousandths" {
  expect parse("0") == 0
  expect parse("12") == 12_000
  expect parse("12.5") == 12_500
  expect parse("-0.025") == -25
  expect parse("999999999999.999") == 999_999_999_999_999
}

test "further decimals are rounded" {
  expect parse("1.00049999") == 1000
  expect parse("1.0005") == 1001
  expect parse("-1.9995") == -2000
}

test "anything else is refused" {
  expect parse(each("", "-", ".", "1.", ".5", "1.2.3", "--1", "+1", " 1", "1e3", "1.00000x"))
    is none
  expect parse(each("1000000000000", "-1000000000000", "999999999999.9995")) is none
}

fn text_of(thousandths: Int) -> List<u8> {
  var out = List<u8>()
  write(edit out, thousandths)
  out
}

test "numbers are written with three places" {
  expect [0, -7, 12_340].map(n => text_of(n).utf8_lossy()) == ["0.000", "-0.007", "12.340"]
}

test "what's written reads back" (number: Milli) { expect parse(text_of(number)) == number }
