// Times and depths, as whole thousandths, so that every answer is the same on every machine.

// A number with up to 12 digits before the point. That leaves an i128 room to interpolate exactly.
pub type Milli = Int where -1_000_000_000_000_000 < it < 1_000_000_000_000_000

// Reads a number such as -12.5. Digits past the third decimal are rounded, a half away from zero.
pub fn parse(text: [u8]) -> Milli? {
  is_negative = text.starts_with("-")
  (digits, decimals) = text[Int(is_negative)..].cut('.')
  var size = (try digits.parse_digits_max(10, 999_999_999_999)) * 1000
  if decimals is some(fraction) { size += try parse_fraction(fraction) }
  Milli.of(if is_negative { -size } else { size })
}

fn parse_fraction(digits: [u8]) -> Int? {
  if digits.is_empty() or not digits.all(byte => byte.is_digit()) { return none }
  var ten_thousandths = 0
  for place in 0..4 {
    ten_thousandths = ten_thousandths * 10 + Int((digits.get(place) else '0') - '0')
  }

  (ten_thousandths + 5) / 10
}

// Appends a number of thousandths as a decimal with three places.
pub fn write(edit out: List<u8>, thousandths: Int) {
  if thousandths < 0 { out.push('-') }
  size = thousandths.abs()
  out.extend_number(size / 1000, 10)
  out.extend(['.', digit(size / 100), digit(size / 10), digit(size)])
}

inline fn digit(number: Int) -> u8 { '0' + u8(number % 10) }

// A missing number leaves its field empty.
pub inline fn write_field(edit out: List<u8>, thousandths: Int?, end: u8) {
  if thousandths is some(number) { write(edit out, number) }
  out.push(end)
}
