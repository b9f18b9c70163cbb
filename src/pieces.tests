import system { FakeDisk }

with Fs, Disk, FileInfo, FileControl = FakeDisk.new()

fn pieces_of(text: [u8], file_size: Int, span_size: Int, piece_size: Int) -> List<List<u8>> {
  Fs.files["log"] = text
  file = io.open("log")
  var pieces = List<List<u8>>()
  for span in spans(file_size, span_size) {
    span.each_piece(file, piece_size, piece => pieces.push(piece))
  }

  pieces
}

type Small = Int where 1 <= it <= 9

test "a file's pieces hold each row once, and whole" (
  line_ends: List<Bool>,
  span_size: Small,
  piece_size: Small,
) {
  text = List.filled_by(line_ends.size, n => if line_ends[n] { u8('\n') } else { 'a' + u8(n % 26) })
  pieces = pieces_of(text, text.size, span_size, piece_size)
  expect pieces.flatten() == text
  expect pieces[..max(pieces.size - 1, 0)].all(piece => piece.ends_with("\n"))
}

test "a row may be longer than many spans" {
  text = "a\n{"b".repeat(3000)}\n\u{feff}c\n"
  expect pieces_of(text, text.size, each(700, 3003), 16).flatten() == text.bytes
}

test "a file that grows is read up to its old size, and one that shrinks is refused" {
  expect pieces_of("a\nb\nc\n", 3, 2, 8).flatten() == "a\nb".bytes
  expect pieces_of("a\nb\n", 6, each(2, 8), 8) fails io.Error { reason: :busy, .. }
}
