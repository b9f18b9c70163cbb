// Saves a copy of a log, with each line's correction added to its depths.
import cores
import file_details
import io
import system { Disk }
import ./fit { Correction }
import ./level { Level }
import ./log
import ./milli { Milli }
import ./original { Original }
import ./output
import ./rows { Problem }

// The parts that are corrected side by side, and then written.
const parts_at_once = 16

// Where the copy goes, and the run's other files.
pub data Target { path: Path, log_path: Path?, biases_path: Path? }

pub table Forbidden | message: Str {
  input             | "--corrected names the log itself"
  survey_log        | "--corrected would replace a survey log"
  biases            | "--corrected and --biases name the same file"
  standard_output   | "--corrected names the place that standard output goes to"
}

pub data NotSaved { reason: Text }

// A corrected depth on this line would have over 12 digits before the point.
data TooDeep { line: Text }

// The log has been edited since it was read.
data Outdated {}

// By the lines' names. A line with no correction isn't there.
type Corrections = Map<List<u8>, Correction>

// Call this once the input has ended, since `tee` may have been filling the file.
pub fn Target.check(self) {
  claim if succeeds { log.has_position(@path) returned false }

  reason = @forbidden() catch e { fail NotSaved { reason: "{e}" } }
  if reason is some(forbidden) { fail forbidden }
}

fn Target.forbidden(self) -> Forbidden? {
  if @clash() is some(other) { return other }
  if log.has_position(@path) { :survey_log } else { none }
}

// Says which of the run's other files this is, if any.
fn Target.clash(self) -> Forbidden? {
  if @log_path is some(input) and io.is_same_file(@path, input) { return :input }
  if io.is_same_file(@path, "/dev/stdout") { return :standard_output }
  if @biases_path is some(other) and is_same_output(@path, other) { :biases } else { none }
}

// Says whether saving to each would write one file, which may not exist yet.
fn is_same_output(first: Path, second: Path) -> Bool {
  if io.stat(first) is not none or io.stat(second) is not none {
    return io.is_same_file(first, second)
  }

  (one, other) = (file_details.resolve_link(first), file_details.resolve_link(second))
  io.is_within(one, other) and io.is_within(other, one)
}

pub fn save(target: Target, original: Original, names: [Text], levels: [Level]) {
  claim before Disk.publish(_, _, _) { last Original.is_outdated returned false }

  output.save(
    target.path,
    add => write(original, names, levels, add) catch e {
      // An edit can make the copy fail in any way, and then it's the reason to give.
      if original.is_outdated() { fail Outdated {} }
      fail e
    },
    () => {
      // A run can be long, and its files may have been moved or edited meanwhile.
      if target.clash() is some(forbidden) { fail forbidden }
      if original.is_outdated() { fail Outdated {} }
    },
  ) catch e {
    fail NotSaved {
      reason: match e {
        TooDeep(deep) =>
          "a depth on line \"{deep.line}\" would have over 12 digits before the point"
        Forbidden(file) => "{file.message}"
        Outdated(_) => "the log no longer starts with the rows that were leveled"
        output.IsLog(_) => "{Forbidden.survey_log.message}"
        io.Error(reason) => "{reason}"
      },
    }
  }
}

fn write(original: Original, names: [Text], levels: [Level], add: fn([u8]) fails io.Error) {
  var corrections: Corrections = Map()
  for line, own in levels {
    if own.fitted is some(fitted) { corrections.put(copy names[line].bytes, fitted.correction) }
  }

  for parts in original.parts.chunks(parts_at_once) {
    texts = cores.map(parts, part => {
      var out = List<u8>()
      original.each_piece(part, piece => add_rows(edit out, piece, corrections))
      out
    })

    for text in texts { add(text) }
  }
}

fn add_rows(edit out: List<u8>, piece: [u8], corrections: Corrections) {
  var rest = piece
  while rest.find('\n') is some(end) {
    row = rest[..end].strip_suffix("\r") else rest[..end]
    if corrected_depth(row, corrections) is some(depth) {
      out.extend(row[..(row.find_last(',') else panic("a position has five fields")) + 1])
      milli.write(edit out, depth)
    } else {
      out.extend(row)
    }

    out.extend(rest[row.size..end + 1])
    rest = rest[end + 1..]
  }

  // Byte order marks may follow the last row.
  out.extend(rest)
}

// Returns none if the row is to stay as it is.
fn corrected_depth(row: [u8], corrections: Corrections) -> Milli? {
  // The log was accepted, so a damaged row means that it has changed, which `each_piece` reports.
  parsed = rows.parse(row) catch Problem(_) { return none }
  :fix(fix) = parsed else return none
  sum = (try fix.reading.depth) + (try corrections.get(fix.line))
  depth = Milli.of(sum) else fail TooDeep { line: fix.line.utf8_lossy() }
  depth
}
