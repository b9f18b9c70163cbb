import system { FakeStdin }

fn read_text(text: [u8], size: Size) -> Survey {
  with Stdin = FakeStdin.new(text) { read_stream(io.stdin(), 1s, size) }
}

// One builder takes the rows in pieces of `size`, as if they'd come from different cores.
fn build(text_rows: [Text], size: Int) -> Builder {
  var builder = Builder { track: Track.new(1s) }
  for piece in text_rows.chunks(size) { builder.add(Batch.parse(piece.join("\n") + "\n")) }
  builder
}

type Name = a | b | c
type Sample = heading | blank | fix(Name, Bool, Bool)
type PieceSize = Int where 1 <= it <= 4

test "where the pieces end makes no difference" (samples: List<Sample>, size: PieceSize) {
  var time = 0
  text_rows = samples.map(sample => match sample {
    :heading => "line,time,x,y,depth"
    :blank => ""
    :fix(name, is_late, is_east) => {
      time += 1 + Int(is_late)
      "{name.name},{time},{Int(is_east)},0,{time}"
    }
  })

  (pieces, whole) = (build(text_rows, size), build(text_rows, samples.size + 1))
  expect pieces.track == whole.track and pieces.ids.keys() == whole.ids.keys()
}

test "the first bad row is the one that's named, whichever piece it's in" {
  size = each(1, 2, 3, 9)
  expect build(["A,1,0,0,", "", "A,2,0,0,", "A,1,0,0,", "?"], size) fails BadRow {
    row_number: 4,
    problem: :time_runs_backward,
  }

  expect build(["A,1,0,0,", "", ",2,0,0,", "?"], size) fails BadRow {
    row_number: 3,
    problem: :bad_name,
  }
}

test "a byte order mark, CR LF and a missing last newline are accepted" {
  survey =
    read_text("\u{feff}line,time,x,y,depth\r\nA,0,0,0,1\r\nA,1,1,0,\r\nA,2,2,0,3", each(1, 99))
  expect survey.names == ["A"] and survey.track.segment_count == 2
}

test "a long log that's parsed on several cores keeps its order" {
  text = List.filled_by(20_000, n => "L{n / 5000},{n},{n},0,1\n").join("")
  survey = read_text(text, 100)
  expect survey.names == ["L0", "L1", "L2", "L3"]
  expect survey.track.fixes.map(fix => Int(fix.point.x)) == List.filled_by(20_000, n => n)
  expect read_text(text + "?", 100) fails BadRow { row_number: 20_001, .. }
}

test "a damaged log is read or refused, and never panics" (position: u16, new_byte: u8?) {
  var input = copy "line,time,x,y,depth\r\nA,0.5,-1,0,1.25\n\nA,1,,,\nB,2,3,4,NaN\n".bytes
  index = Int(position) % input.size
  if new_byte is some(byte) { input[index] = byte } else { input.truncate(index) }
  _ = read_text(input, 8) catch BadRow(bad) {
    expect 1 <= bad.row_number <= 6
    return
  }
}
