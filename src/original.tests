import system { FakeDisk, FakeStdin }

with Fs, Disk, FileInfo, FileControl = FakeDisk.new()

fn Original.text(self) -> List<u8> {
  var text = List<u8>()
  for part in @parts { @each_piece(part, piece => text.extend(piece)) }
  text
}

fn saved(text: [u8], span_size: Int) -> Original {
  io.save("log", text)
  of_file(io.open("log"), pieces.spans(text.size, span_size))
}

type Token = mark | cr | lf | letter
type Small = Int where 1 <= it <= 9

fn text_of(tokens: [Token]) -> Text {
  tokens.map(token => ["\u{feff}", "\r", "\n", "a"][Int(token)]).join("")
}

test "every byte comes back each time, from a file or a pipe" (tokens: List<Token>, size: Small) {
  text = text_of(tokens)
  piped = with Stdin = FakeStdin.new(text) { of_stream(Stream.new(io.stdin(), size)) }
  file = saved(text, size)
  for _ in 0..2 {
    expect piped.text() == text.bytes and file.text() == text.bytes
  }
}

test "a file that has grown gives the rows that it had" {
  original = saved("a\nb\n", each(1, 3, 9))
  io.append_lines("log", "c\n")
  expect original.text() == "a\nb\n".bytes
}

test "a file whose rows have changed is refused" {
  original = saved("a\nb\nc\n", each(1, 3, 9))
  io.open_to_write("log").write_at(each(0..6), "x")
  expect original.text() fails io.Error { reason: :changed, .. }
}

test "a named file is outdated just when it no longer starts with its bytes" (
  tokens: List<Token>,
  kept_count: u8,
  added: List<Token>,
  size: Small,
) {
  text = text_of(tokens)
  edited = text_of(tokens.first_items(kept_count % (tokens.size + 1))) + text_of(added)
  in_spans = Original { ..saved(text, size), path: "log" }
  in_memory = Original.open("log")
  io.save("log", edited)
  expect in_spans.is_outdated() == not edited.starts_with(text)
  expect in_memory.is_outdated() == not edited.starts_with(text)

  io.remove("log")
  expect not in_spans.is_outdated() and not in_memory.is_outdated()
}
