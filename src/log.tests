import random
import system { FakeStdin }
import ./plain_track { PlainTrack }
import ./recorder { TooManyPositions }
import ./samples { is_same_track, steps }

fn read_text(text: [u8], size: Size) -> Survey {
  with Stdin = FakeStdin.new(text) { read_stream(Stream.new(io.stdin(), size), 1s, Skip.new([])) }
}

// One builder takes the rows in pieces of `size`, as if they'd come from different cores.
fn build(text_rows: [Text], size: Int, max_gap: Duration = 1s, skipped: [Text] = []) -> Survey {
  var builder = Builder { recorder: Recorder.new(max_gap) }
  for piece in text_rows.chunks(size) {
    builder.add(parser.parse(piece.join("\n") + "\n", max_gap, Skip.new(skipped)))
  }

  builder.finish()
}

// The plain version, which takes one row at a time.
fn plain_read(
  text_rows: [Text],
  max_gap: Duration,
  skipped: [Text] = [],
) -> (PlainTrack, List<Text>) {
  var plain = PlainTrack.new(max_gap), names = List<Text>()
  for n, row in text_rows {
    {
      match rows.parse(row.trim_suffix("\r")) {
        :heading => {}
        :gap => plain.add_gap()
        :fix(parsed) => {
          name: Text = rows.parse_name(parsed.line)
          names.push_unique(name)
          line = LineId(names.find(name) else panic("it was added"))
          is_skipped = skipped.has(name)
          fix = Fix { line, point: parsed.point, reading: parsed.reading, is_skipped }
          if not plain.can_add(fix) { fail Problem.time_runs_backward }
          plain.add(fix)
        }
      }
    } catch problem {
      fail BadRow { row_number: n + 1, problem }
    }
  }

  (plain, names)
}

fn expect_plain_result(text_rows: [Text], size: Int, max_gap: Duration = 1s, skipped: [Text] = []) {
  expect_same_result(
    () => build(text_rows, size, max_gap, skipped),
    () => plain_read(text_rows, max_gap, skipped),
  )
}

fn expect_same_result(
  fast: fn() -> Survey fails BadRow | TooManyPositions | io.Error,
  slow: fn() -> (PlainTrack, List<Text>) fails BadRow,
) {
  (plain, names) = slow() catch expected {
    _ = fast() catch BadRow(bad) {
      expect bad == expected
      return
    }

    panic("a damaged log was accepted")
  }

  survey = fast()
  expect is_same_track(survey.track, plain) and survey.names == names
}

type Name = a | b | c
type Sample = heading | blank | fix(Name, Bool, Bool)
type PieceSize = Int where 1 <= it <= 4

test "where the pieces end makes no difference" (
  samples: List<Sample>,
  size: PieceSize,
  skipped: List<Name>,
) {
  var time = 0
  text_rows = samples.map(sample => match sample {
    :heading => "line,time,x,y,depth"
    :blank => ""
    :fix(name, is_late, is_east) => {
      time += 1 + Int(is_late)
      "{name.name},{time},{Int(is_east)},0,{time}"
    }
  })

  expect_plain_result(text_rows, size)
  expect_plain_result(text_rows, size, skipped: skipped.map(name => "{name.name}"))
}

// Long runs of steady rows. About once in `calm` rows, each thing that can happen in a log does.
fn random_rows(seed: u64, calm: Int) -> List<Text> {
  var rng = random.new(seed), name = 0, is_moored = false
  var time = rng.below(1 << rng.below(40)) - 100, x = rng.below(1 << rng.below(31)) - 100, y = 0
  List.filled_by(rng.below(400), _ => {
    if rng.below(calm) == 0 { name = rng.below(3) }
    if rng.below(calm) == 0 { is_moored = not is_moored }
    if not is_moored and rng.below(calm) > 0 { (x, y) = (x + rng.below(5) - 1, rng.below(3)) }
    time += if rng.below(calm) == 0 { rng.below(3) } else { 1 }
    depth = if rng.below(calm) == 0 { ["", "-1.5", "7.125"][rng.below(3)] } else { "40" }
    if rng.below(calm) == 0 { "" } else { "L{name},{time},{x},{y},{depth}" }
  })
}

test "long runs of rows make the plain version's track" (seed: u64, calm: u8, size: u8) {
  expect_plain_result(random_rows(seed, Int(calm) + 2), Int(size) + 1)
}

test "long runs of skipped rows are left out as the plain version leaves them out" (
  seed: u64,
  calm: u8,
  size: u8,
) {
  text_rows = random_rows(seed, Int(calm) + 2)
  expect_plain_result(text_rows, Int(size) + 1, skipped: ["L0"])
  expect_plain_result(text_rows, Int(size) + 1, skipped: ["L1", "L2"])
}

// Rows that keep one layout, with numbers that are often near a limit or gain a digit.
fn steady_rows(seed: u64) -> List<Text> {
  var rng = random.new(seed)
  starts = List.filled_by(4, column => {
    edges = if column < 2 {
      [0, 100_000_000, 2_099_999_999, 2_147_483_647]
    } else {
      [0, 100_000, 1_700_000_000_000, 999_999_999_999_999]
    }

    edges[rng.below(4)] * (1 - 2 * rng.below(2)) + rng.below(160) - 110
  })

  (time_places, depth_places) = (rng.below(5), rng.below(6))
  (name, ending) = ("N".repeat(1 + rng.below(4).pow(3)), ["", "\r"][rng.below(2)])
  List.filled_by(rng.below(150), n => {
    (x, y) = (starts[0] + n, (starts[1] + rng.below(3)).clamp(-2147483648, 2147483647))
    time = with_point(starts[2] + n, time_places)
    depth = if depth_places == 5 { "NaN" } else { with_point(starts[3] + n, depth_places) }
    "{name},{time},{x},{y},{depth}{ending}"
  })
}

fn with_point(number: Int, places: Int) -> Text {
  if places == 0 { return "{number}" }
  (sign, size, whole) = (if number < 0 { "-" } else { "" }, number.abs(), 10.pow(places))
  "{sign}{size / whole}.{(size % whole).zero_pad(places)}"
}

test "rows of one shape are read as the plain version reads them" (seed: u64) {
  expect_plain_result(steady_rows(seed), 100)
}

test "among rows of one shape, the limit holds even if it falls between two of the log's times" {
  // The times have this many decimals, and one step is two ticks of the last.
  places = each(0..4)
  text_rows = List.filled_by(40, n => {
    "A,{with_point(5000 + n + Int(n >= 20), places)},{100 + n},0,7"
  })

  tick = 10.pow(6 - places)
  micros = each(tick, tick + 1, 3 * tick / 2, 2 * tick - 1, 2 * tick)
  max_gap = 1us * micros
  expect build(text_rows, 40, max_gap).track.gap_count == Int(micros < 2 * tick)
  expect_plain_result(text_rows, each(20, 21, 40), max_gap)
}

test "long runs of rows make the plain version's track at any limit" (seed: u64, limit: u16) {
  expect_plain_result(random_rows(seed, 40), 200, Duration.from_ms(limit % 2500))
}

test "a changed byte among rows of one shape is never overlooked" (seed: u64, at: u16, pick: u8) {
  text = steady_rows(seed).join("\n")
  if text.is_empty() { return }
  (index, byte) = (Int(at) % text.size, "0189/:,.-+ \n\rN"[pick % 14])
  changed = "{text[..index]}{Char(byte)}{text[index + 1..]}"
  expect_plain_result(changed.split('\n').map(row => "{row}"), 100)
}

test "the first bad row is the one that's named, whichever piece it's in" {
  size = each(1, 2, 3, 9)
  expect build(["A,1,0,0,", "", "A,2,0,0,", "A,1,0,0,", "?"], size) fails BadRow {
    row_number: 4,
    problem: :time_runs_backward,
  }

  expect build(["A,1,0,0,", "", ",2,0,0,", "?"], size) fails BadRow {
    row_number: 3,
    problem: :bad_name,
  }
}

test "a skipped line's rows are checked like any others" {
  row = each("S,1,0,0,", "S,3,0,0,deep", "S,3,x,0,", "S,3", "S\",3,0,0,")
  expect build(["S,2,0,0,", row], each(1, 2), skipped: ["S*"]) fails BadRow { row_number: 2, .. }
}

test "a byte order mark and CR LF are accepted" {
  survey =
    read_text("\u{feff}line,time,x,y,depth\r\nA,0,0,0,1\r\nA,1,1,0,\r\nA,2,2,0,3\n", each(1, 99))
  expect survey.names == ["A"] and survey.track.segment_count == 2
}

// How one of several joined logs was saved. It may have no rows.
data Saved { row_count: u8, has_mark: Bool, has_header: Bool, has_cr: Bool }

// Returns the rows as `cat` gives them, after they've been shared among logs.
fn joined(text_rows: [Text], logs: [Saved]) -> Text {
  var text = "", rest = text_rows
  for saved in logs {
    (own, ending) = (rest.first_items(saved.row_count), if saved.has_cr { "\r\n" } else { "\n" })
    if saved.has_mark { text.add("\u{feff}") }
    if saved.has_header { text.add("line,time,x,y,depth{ending}") }
    for row in own { text.add("{row}{ending}") }
    rest = rest[own.size..]
  }

  for row in rest { text.add("{row}\n") }
  text
}

test "joined logs make the track of their rows, however each was saved" (
  seed: u64,
  logs: List<Saved>,
  size: u8,
) {
  text_rows = random_rows(seed, 40)
  (plain, names) = plain_read(text_rows, 1s)
  survey = read_text(joined(text_rows, logs), Int(size) + 1)
  expect is_same_track(survey.track, plain) and survey.names == names
}

// The plain version for bytes. After the last newline, there may only be byte order marks.
fn plain_read_bytes(text: [u8]) -> (PlainTrack, List<Text>) {
  var text_rows = text.split('\n').map(row => row.utf8_lossy())
  rest = text_rows.pop() else panic("a split has a last part")
  result = plain_read(text_rows, 1s)
  if rest.replace("\u{feff}", "") != "" {
    fail BadRow { row_number: text_rows.size + 1, problem: :no_newline }
  }

  result
}

test "a log that's cut at any byte is its whole rows, or is refused at its first bad one" (
  seed: u64,
  logs: List<Saved>,
  damaged_row: u8?,
  size: u8,
) {
  var text_rows = random_rows(seed, 40)
  text_rows.truncate(70)
  if damaged_row is some(n) and n < text_rows.size { text_rows[n] = "?" }
  text = joined(text_rows, logs)
  for end in max(text.size - 40, 0)..=text.size {
    cut = text.bytes[..end]
    expect_same_result(() => read_text(cut, Int(size) + 1), () => plain_read_bytes(cut))
  }
}

test "a log that's going to be copied is read or refused as any other is" (
  seed: u64,
  logs: List<Saved>,
  lost_bytes: u8?,
) {
  whole = joined(random_rows(seed, 40), logs)
  text = whole.bytes[..max(whole.size - (lost_bytes else 0), 0)]
  original = with Stdin = FakeStdin.new(text) { Original.open(none) }
  expect_same_result(() => read_original(original, 1s, Skip.new([])), () => plain_read_bytes(text))
}

test "a long log that's parsed on several cores keeps its order" {
  text = List.filled_by(20_000, n => "L{n / 5000},{n},{n},0,1\n").join("")
  survey = read_text(text, 100)
  expect survey.names == ["L0", "L1", "L2", "L3"]
  expect steps(survey.track).map(step => Int(step.from.point.x))
    == List.filled_by(20_000, n => n).filter(n => n % 5000 != 4999)
  expect read_text(text + "?", 100) fails BadRow { row_number: 20_001, .. }
}

test "a damaged log is read or refused, and never panics" (position: u16, new_byte: u8?) {
  var input = copy "line,time,x,y,depth\r\nA,0.5,-1,0,1.25\n\nA,1,,,\nB,2,3,4,NaN\n".bytes
  index = Int(position) % input.size
  if new_byte is some(byte) { input[index] = byte } else { input.truncate(index) }
  _ = read_text(input, 8) catch BadRow(bad) {
    expect 1 <= bad.row_number <= 6
    return
  }
}
