// Saves a copy of a log, with each line's correction added to its depths.
import cores
import io
import system { Disk }
import ./fit { Correction }
import ./level { Level }
import ./milli { Milli }
import ./original { Original }
import ./output { Forbidden, Target }
import ./rows { Problem }

// The parts that are corrected side by side, and then written.
const parts_at_once = 16

pub data NotSaved { reason: Text }

// A corrected depth on this line would have over 12 digits before the point.
data TooDeep { line: Text }

// The log has been edited since it was read.
data Outdated {}

// By the lines' names. A line with no correction isn't there.
type Corrections = Map<List<u8>, Correction>

// Refuses a forbidden file. One that can't even be looked at counts as a save that failed.
pub fn check(target: Target) {
  {
    target.check_name()
    target.check_contents()
  } catch io.Error(e) {
    fail NotSaved { reason: "{e}" }
  }
}

pub fn save(target: Target, original: Original, names: [Text], levels: [Level]) {
  claim before Disk.publish(_, _, _) { last Original.is_outdated returned false }

  output.save(
    target,
    add => write(original, names, levels, add) catch e {
      // An edit can make the copy fail in any way, and then it's the reason to give.
      if original.is_outdated() { fail Outdated {} }
      fail e
    },
    () => {
      // A run can be long, and its files may have been moved or edited meanwhile.
      target.check_name()
      if original.is_outdated() { fail Outdated {} }
    },
  ) catch e {
    fail NotSaved {
      reason: match e {
        TooDeep(deep) =>
          "a depth on line \"{deep.line}\" would have over 12 digits before the point"
        Forbidden(file) => file.message()
        Outdated(_) => "the log no longer starts with the rows that were leveled"
        io.Error(reason) => "{reason}"
      },
    }
  }
}

fn write(original: Original, names: [Text], levels: [Level], add: fn([u8]) fails io.Error) {
  var corrections: Corrections = Map()
  for line, own in levels {
    if own.fitted is some(fitted) { corrections.put(copy names[line].bytes, fitted.correction) }
  }

  for parts in original.parts.chunks(parts_at_once) {
    texts = cores.map(parts, part => {
      var out = List<u8>()
      original.each_piece(part, piece => add_rows(edit out, piece, corrections))
      out
    })

    for text in texts { add(text) }
  }
}

fn add_rows(edit out: List<u8>, piece: [u8], corrections: Corrections) {
  var rest = piece
  while rows.first_whole(rest) is some(whole_row) {
    row = rows.without_ending(whole_row)
    if corrected_depth(row, corrections) is some(depth) {
      out.extend(row[..(row.find_last(',') else panic("a position has five fields")) + 1])
      milli.write(edit out, depth)
    } else {
      out.extend(row)
    }

    out.extend(whole_row[row.size..])
    rest = rest[whole_row.size..]
  }

  // Byte order marks may follow the last row.
  out.extend(rest)
}

// Returns none if the row is to stay as it is.
fn corrected_depth(row: [u8], corrections: Corrections) -> Milli? {
  // The log was accepted, so a damaged row means that it has changed, which `each_piece` reports.
  parsed = rows.parse(row) catch Problem(_) { return none }
  :fix(fix) = parsed else return none
  sum = (try fix.reading.depth) + (try corrections.get(fix.line))
  depth = Milli.of(sum) else fail TooDeep { line: fix.line.utf8_lossy() }
  depth
}
