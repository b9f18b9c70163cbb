// Parses one part of a log, without knowing what came before it.
import ./recorder { Part, Recorder }
import ./rows { Problem }
import ./shape { Shape }
import ./skip { Skip }
import ./track { Fix, FixRow, LineId }

const least_patience = 2
const most_patience = 64
const worthwhile_rows = 4

// `row_count` rows were read, and then one may have had a problem. A line's id is the place of its
// name in `names`.
pub type Batch {
  pub readonly part: Part,
  pub readonly names: List<Text>,
  pub readonly first: FirstFix?,
  pub readonly row_count: Int,
  pub readonly problem: Problem?,
}
  claim is_first(@first, @part.track.rows) and are_named(@part.track.rows, @names.size)
  claim every j in 0..@names.size {
    every i in 0..j { @names[i] != @names[j] }
  }

// Only the part before can tell whether this fix is joined to it, or is out of order.
pub data FirstFix { fix: Fix, row_number: Int, is_after_gap: Bool }

spec fn is_first(first: FirstFix?, rows: [FixRow]) -> Bool {
  row = rows.first() else return first is none
  first is some(own) and own.fix.row(own.is_after_gap) == row
}

spec fn are_named(rows: [FixRow], name_count: Int) -> Bool {
  every row in rows { 0 <= row.line < name_count }
}

pub fn parse(piece: [u8], max_gap: Duration, skip: Skip) -> Batch {
  var parser = Parser.new(max_gap, skip, piece.size)
  parser.add_piece(piece)
  parser.finish()
}

pub type Parser {
  recorder: Recorder,
  skip: read Skip,
  ids: Map<Text, LineId> = Map(),
  name: List<u8> = [],
  line: LineId = 0,
  is_skipped: Bool = false,
  shape: Shape? = none,
  misfits: Int = 0,  // Fixes in a row that the shape didn't read.
  patience: Int = least_patience,
  first: FirstFix? = none,
  row_count: Int = 0,
  problem: Problem? = none,
}
  claim is_first(@first, @recorder.track.rows) and are_named(@recorder.track.rows, @ids.size)
  claim is_numbered(@ids) and (@name.is_empty() or @line < @ids.size)

// `size` is about how many bytes it will be given.
pub fn Parser.new(max_gap: Duration, skip: Skip, size: Int) -> Parser {
  var parser = Parser { recorder: Recorder.new_part(max_gap), skip }
  parser.recorder.reserve(size)
  parser
}

// A piece is some whole rows, so only the log's last piece can end without a newline.
pub fn Parser.add_piece(edit self, piece: [u8]) {
  if @problem is none {
    @add_rows(piece) catch problem { @problem = problem }
  }
}

pub fn Parser.finish(take self) -> Batch {
  (names, first, row_count, problem) = (@ids.keys(), @first, @row_count, @problem)
  Batch { part: (take @recorder).into_part(), names, first, row_count, problem }
}

fn Parser.add_rows(edit self, piece: [u8]) {
  var rest = piece
  loop {
    if edit @shape is some(shape) {
      count = @recorder.add_alike(edit shape, rest)
      rest = rest[count * shape.row_size..]
      @row_count += count
      if count > 0 { @misfits = 0 }
      if count >= worthwhile_rows { @patience = least_patience }
    }

    whole_row = rows.first_whole(rest) else {
      // Byte order marks with nothing after them are an empty log, and not a row.
      if rows.without_marks(rest).is_empty() { return }
      fail Problem.no_newline
    }

    match rows.parse(rows.without_ending(whole_row)) {
      :heading => {}
      :gap => @recorder.add_gap()
      :fix(parsed) => {
        @add_fix(parsed)
        @note_misfit(whole_row)
      }
    }

    rest = rest[whole_row.size..]
    @row_count += 1
  }
}

// One odd row, such as one with no depth, doesn't replace the shape. If rows are so varied that
// shapes don't last, it learns them less and less often.
fn Parser.note_misfit(edit self, row: [u8]) {
  @misfits += 1
  if @misfits < @patience { return }
  @shape = @recorder.learn_shape(row)
  (@misfits, @patience) = (0, min(2 * @patience, most_patience))
}

fn Parser.add_fix(edit self, parsed: rows.NamedFix) {
  if @name.is_empty() or parsed.line != @name {
    @line = id_of(edit @ids, rows.parse_name(parsed.line))
    @is_skipped = @skip.has(parsed.line)
    @shape = none
    @name.clear()
    @name.extend(parsed.line)
  }

  fix = Fix { line: @line, point: parsed.point, reading: parsed.reading, is_skipped: @is_skipped }
  if not @recorder.can_add(fix) { fail Problem.time_runs_backward }
  if @first is none {
    @first = FirstFix { fix, row_number: @row_count + 1, is_after_gap: @recorder.is_after_gap }
  }

  @recorder.add(fix)
}

// Each line's id is its place in the map.
pub spec fn is_numbered(ids: Map<Text, LineId>) -> Bool {
  every n, entry in ids.entry_list() { entry.value == n }
}

pub fn id_of(edit ids: Map<Text, LineId>, name: Str) -> LineId {
  proved require is_numbered(ids)
  claim is_numbered(ids) and (old ids).entry_list().is_prefix_of(ids.entry_list())
  claim result < ids.size and ids.entry_list()[result].key == name

  ids.get_or_insert(name, LineId(ids.size))
}
