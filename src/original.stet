// A log that can be gone through twice, to level it and then to copy it, with the same bytes each
// time. A file is read again, and anything else is kept in memory.
import cores
import io
import xxh
import ./pieces { Span, Stream, piece_bytes }

// Some whole rows. The hash tells whether a file's have changed.
pub type Part = in_memory(List<u8>) | in_file(Span, u64)

pub fn Part.size(self) -> Int {
  match self {
    :in_memory(piece) => piece.size
    :in_file(span, _) => span.size()
  }
}

// It has a path if it's a file that was given by name.
pub type Original { file: io.File?, path: Path? = none, pub readonly parts: List<Part> }

// Reads standard input if there's no path.
pub fn Original.open(path: Path?) -> Original {
  (input, is_file) = pieces.open(path)
  var original = match take input {
    :large_file(file, spans) => of_file(file, spans)
    :stream(stream) => of_stream(stream)
  }

  if is_file { original.path = path }
  original
}

fn of_stream(take stream: Stream) -> Original {
  var parts = List<Part>()

  // A piece has room to spare, which would double the memory, and its copy doesn't.
  while stream.next() is some(piece) { parts.push(:in_memory(copy piece[..])) }
  Original { file: none, parts }
}

fn of_file(take file: io.File, spans: [Span]) -> Original {
  parts = cores.map(spans, span => Part.in_file(span, hash_of(file, span, _ => {})))
  Original { file, parts }
}

// Passes on a part's rows in pieces. If they've changed, it fails after the last.
pub fn Original.each_piece<E>(self, part: Part, handle: fn([u8]) fails E) {
  match part {
    :in_memory(piece) => handle(piece)
    :in_file(span, hash) => {
      file = @file else panic("a span is of a file")
      if hash_of(file, span, handle) != hash { fail file.error(:changed) }
    }
  }
}

// Says whether the log's name now leads to something that doesn't start with these rows. That may
// be another file, as after `sed -i`.
pub fn Original.is_outdated(self) -> Bool {
  path = @path else return false
  stat = io.stat(path) else return false
  if stat.kind != :file { return true }
  file = io.open(path) catch io.Error { reason: :missing, .. } { return false }

  var at = 0, spans = List<(Span, u64)>()
  for part in @parts {
    match part {
      :in_memory(piece) => {
        if file.read_exact(at, piece.size) != piece { return true }
        at += piece.size
      }
      :in_file(span, hash) => {
        if stat.size < span.file_size { return true }
        spans.push((span, hash))
      }
    }
  }

  cores.map(spans, ((span, hash)) => hash_of(file, span, _ => {}) != hash).has(true)
}

fn hash_of<E>(file: io.File, span: Span, handle: fn([u8]) fails E) -> u64 {
  var hash = xxh.Xxh64.new()
  span.each_piece(file, piece_bytes, piece => {
    hash.add(piece)
    handle(piece)
  })

  hash.digest()
}
