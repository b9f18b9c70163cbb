test "a name matches exactly, unless it ends in a star" {
  skip = Skip.new(["Port", "Turn*", "A*1", "B**"])
  expect skip.has(each("Port", "Turn", "Turn12", "Turn*", "A*1", "B*", "B*2"))
  expect not skip.has(each("port", "Por", "Portside", "turn3", "Tur", "UTurn", "AB1", "A*12", "B2"))
}

expect Skip.new(["*"]).has("E1") and not Skip.new([]).has("E1") and not Skip.new([""]).has("E1")

test "a line may be matched twice, and the first name that matches none is reported" {
  lines: List<Text> = ["E1", "Turn12"]
  expect Skip.new(["Turn*", "Turn12", "Turn12*", "*", "Turn12"]).first_unmatched(lines) is none
  expect Skip.new(["E1", "Tern*", "Port"]).first_unmatched(lines) == "Tern*"
  expect Skip.new(["*"]).first_unmatched([]) == "*"
}

// So few symbols make many matches. One takes two bytes, so a prefix's size may fall inside it.
table Symbol | text: Str {
  letter     | "a"
  wide       | "Å"
  star       | "*"
}

type Word = List<Symbol> where it.size <= 3

fn spell(word: Word) -> Text { word.map(symbol => symbol.text).join("") }

// The plain version, which tries one pattern on one line.
fn plain_matches(pattern: Str, line: Str) -> Bool {
  if pattern.ends_with("*") {
    line.starts_with(pattern[..pattern.size - 1])
  } else {
    line == pattern
  }
}

test "looking names up is the same as trying each pattern on each line" (
  pattern_words: List<Word>,
  line_words: List<Word>,
) {
  (patterns, lines) = (pattern_words.map(word => spell(word)), line_words.map(word => spell(word)))
  skip = Skip.new(patterns)
  for line in lines {
    expect skip.has(line) == patterns.any(pattern => plain_matches(pattern, line))
  }

  expect skip.first_unmatched(lines)
    == patterns.first_where(pattern => not lines.any(line => plain_matches(pattern, line)))
}
