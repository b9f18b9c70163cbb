import system { FakeStdin }
import ./level { Fitted }

// A's correction is given, B's is 0 and C has none.
fn corrected(text: Str, correction: Correction) -> Text {
  levels = [some(correction), some(0), none].map(own => {
    fitted = own.map(value => Fitted { network: 1, correction: value, residual: 0 })
    Level { kept_count: 1, rejected_count: 0, fitted }
  })

  original = with Stdin = FakeStdin.new(text) { Original.open(none) }
  var out = List<u8>()
  write(original, ["A", "B", "C"], levels, bytes => out.extend(bytes))
  out.utf8_lossy()
}

// Each row is beside what it becomes if A's correction is -0.25.
const samples: List<(Text, Text)> = [
  ("A,1,2,3,40", "A,1,2,3,39.750"),
  ("A,01.50005,+2,-03,0040.0005", "A,01.50005,+2,-03,39.751"),
  ("A,1,2,3,-0.0005", "A,1,2,3,-0.251"),
  ("A,1,2,3,0.25", "A,1,2,3,0.000"),
  ("B,1,2,3,7.12345", "B,1,2,3,7.123"),
  ("B,1,2,3,-0", "B,1,2,3,0.000"),
  ("C,1,2,3,7.12345", "C,1,2,3,7.12345"),
  ("A,1,2,3,", "A,1,2,3,"),
  ("A,1,2,3,nAn", "A,1,2,3,nAn"),
  ("A,1,,,40", "A,1,,,40"),
  ("A,noon,NaN,,deep", "A,noon,NaN,,deep"),
  ("line,time,x,y,depth", "line,time,x,y,depth"),
  ("", ""),
]

data Saved { sample: u8, mark_count: u8, has_cr: Bool }

test "only the depths of positions on corrected lines change" (
  saved: List<Saved>,
  ends_in_mark: Bool,
) {
  var input = "", expected = ""
  for row in saved {
    (before, after) = samples[Int(row.sample) % samples.size]
    (marks, ending) =
      ("\u{feff}".repeat(row.mark_count % 3), if row.has_cr { "\r\n" } else { "\n" })
    input.add("{marks}{before}{ending}")
    expected.add("{marks}{after}{ending}")
  }

  end = if ends_in_mark { "\u{feff}" } else { "" }
  expect corrected(input + end, -250) == expected + end
}

test "a corrected depth may have 12 digits before the point, and no more" {
  (sign, minus, opposite) = each((1, "", "-"), (-1, "-", ""))
  input = "A,1,2,3,{minus}999999999999.998\n"
  expect corrected(input, sign) == "A,1,2,3,{minus}999999999999.999\n"
  expect corrected(input, 2 * sign) fails TooDeep { line: "A" }
  expect corrected(input, -sign * 1_999_999_999_999_996) == "A,1,2,3,{opposite}999999999999.998\n"
}

test "a log of many parts keeps its order" {
  numbers = List.filled_by(150_000, n => n)
  expect corrected(numbers.map(n => "A,{n},{n},0,{n}\n").join(""), 1)
    == numbers.map(n => "A,{n},{n},0,{n}.001\n").join("")
}
