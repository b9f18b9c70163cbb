// Copies a log, with each line's correction added to its depths.
import cores
import io
import ./fit { Correction }
import ./level { Level }
import ./milli { Milli }
import ./original { Original }
import ./rows { Problem }

// The parts that are corrected side by side, and then written.
const parts_at_once = 16

// A corrected depth on this line would have over 12 digits before the point.
pub data TooDeep { line: Text }

// By the lines' names. A line with no correction isn't there.
type Corrections = Map<List<u8>, Correction>

pub fn write(original: Original, names: [Text], levels: [Level], add: fn([u8]) fails io.Error) {
  var corrections: Corrections = Map()
  for line, own in levels {
    if own.fitted is some(fitted) { corrections.put(copy names[line].bytes, fitted.correction) }
  }

  for parts in original.parts.chunks(parts_at_once) {
    texts = cores.map(parts, part => {
      var out = List<u8>()
      original.each_piece(part, piece => add_rows(edit out, piece, corrections))
      out
    })

    for text in texts { add(text) }
  }
}

fn add_rows(edit out: List<u8>, piece: [u8], corrections: Corrections) {
  var rest = piece
  while rest.find('\n') is some(end) {
    row = rest[..end].strip_suffix("\r") else rest[..end]
    if corrected_depth(row, corrections) is some(depth) {
      out.extend(row[..(row.find_last(',') else panic("a position has five fields")) + 1])
      milli.write(edit out, depth)
    } else {
      out.extend(row)
    }

    out.extend(rest[row.size..end + 1])
    rest = rest[end + 1..]
  }

  // Byte order marks may follow the last row.
  out.extend(rest)
}

// Returns none if the row is to stay as it is.
fn corrected_depth(row: [u8], corrections: Corrections) -> Milli? {
  // The log was accepted, so a damaged row means that it has changed, which `each_piece` reports.
  parsed = rows.parse(row) catch Problem(_) { return none }
  :fix(fix) = parsed else return none
  sum = (try fix.reading.depth) + (try corrections.get(fix.line))
  depth = Milli.of(sum) else fail TooDeep { line: fix.line.utf8_lossy() }
  depth
}
