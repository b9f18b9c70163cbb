// Opens a log, and cuts it into pieces that hold whole rows.
import io
import streams
import system

// A piece is small enough to stay in a core's cache while it's parsed.
pub const piece_bytes = 1 << 17
const span_bytes = 1 << 21
const probe_bytes = 512

// A large file is read in spans, side by side. Anything else is read in order, as a stream.
pub type Input = large_file(io.File, List<Span>) | stream(Stream)

// Opens standard input if there's no path. Also says whether it's a regular file, of any size.
pub fn open(path: Path?) -> (Input, Bool) {
  opened: io.File? = if path is some(name) { io.open(name) } else { io.open_stdin() }
  file = take opened else return (:stream(Stream.new(io.stdin(), piece_bytes)), false)
  stat = file.stat()
  if stat.kind == :file and stat.size > span_bytes {
    (:large_file(file, spans(stat.size, span_bytes)), true)
  } else {
    (:stream(Stream.new(file.into_reader(), piece_bytes)), stat.kind == :file)
  }
}

// Input that can only be read in order, such as a pipe.
pub type Stream { input: io.Reader, lines: streams.LineReader }

pub fn Stream.new(take input: io.Reader, size: Size) -> Stream {
  Stream { input, lines: streams.LineReader.new_batching(system.no_limit, size) }
}

// Returns some whole rows, or none at the end of the input.
pub fn Stream.next(edit self) -> List<u8>? {
  has_more = @lines.next(() => @input.next()) catch streams.LineTooLong(_) {
    panic("rows have no limit")
  }

  if not has_more { return none }
  @lines.take_line_with_ending()
}

// The rows that start from one offset of a file up to another. Spans can be read side by side. If
// the file grows meanwhile, it's read only up to `file_size`.
pub data Span { start: Int, end: Int, file_size: Int }

pub fn spans(file_size: Int, size: Int) -> List<Span> {
  List.filled_by(file_size.ceil_div(size), n => {
    Span { start: n * size, end: min((n + 1) * size, file_size), file_size }
  })
}

pub fn Span.size(self) -> Int { @end - @start }

// Passes on the span's rows in pieces of up to `size` bytes, or more if one row needs it.
pub inline fn Span.each_piece<E>(self, file: io.File, size: Int, handle: fn([u8]) fails E) {
  var at = row_start(file, @start, @end)
  if at == @end { return }
  end = row_start(file, @end, @file_size)

  var buffer = List.filled(size, u8(0))
  while at < end {
    count = min(buffer.size, end - at)
    read_fully(file, at, edit buffer[..count])
    text = buffer[..count]
    if (if at + count == end { count - 1 } else { text.find_last('\n') }) is some(last) {
      handle(text[..last + 1])
      at += last + 1
    } else {
      buffer.grow_by(buffer.size, 0)
    }
  }
}

// Returns the first offset from `from` on at which a row starts, or `limit` if that comes first.
fn row_start(file: io.File, from: Int, limit: Int) -> Int {
  if from == 0 { return 0 }
  var probe = [u8(0); probe_bytes], at = from
  while at < limit {
    count = min(probe_bytes, limit - at)
    read_fully(file, at - 1, edit probe[..count])
    if probe[..count].find('\n') is some(offset) { return at + offset }
    at += count
  }

  limit
}

// A file that ends early has been cut short since it was opened.
fn read_fully(file: io.File, at: Int, edit into: [u8]) {
  if file.read_at(at, edit into) < into.size { fail file.error(:busy) }
}
