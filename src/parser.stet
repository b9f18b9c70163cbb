// Parses one part of a log, without knowing what came before it.
import ./recorder { Part, Recorder }
import ./rows { Problem }
import ./track { Fix, LineId }

// `row_count` rows were read, and then one may have had a problem. A line's id is the place of its
// name in `names`.
pub data Batch {
  part: Part,
  names: List<Text>,
  first: FirstFix?,
  row_count: Int,
  problem: Problem?,
}

// Only the part before can tell whether this fix is joined to it, or is out of order.
pub data FirstFix { fix: Fix, row_number: Int, is_after_gap: Bool }

pub fn parse(piece: [u8], max_gap: Duration) -> Batch {
  var parser = Parser.new(max_gap)
  parser.add_piece(piece)
  parser.finish()
}

pub type Parser {
  recorder: Recorder,
  ids: Map<Text, LineId> = Map(),
  name: List<u8> = [],
  line: LineId = 0,
  first: FirstFix? = none,
  row_count: Int = 0,
  problem: Problem? = none,
}

pub fn Parser.new(max_gap: Duration) -> Parser { Parser { recorder: Recorder.new_part(max_gap) } }

// A piece is some whole rows.
pub fn Parser.add_piece(edit self, piece: [u8]) {
  if @problem is none {
    @add_rows(piece) catch problem { @problem = problem }
  }
}

pub fn Parser.finish(take self) -> Batch {
  (names, first, row_count, problem) = (@ids.keys(), @first, @row_count, @problem)
  Batch { part: (take @recorder).into_part(), names, first, row_count, problem }
}

fn Parser.add_rows(edit self, piece: [u8]) {
  var rest = piece
  while not rest.is_empty() {
    (row, after) = rest.cut('\n')
    rest = after else []
    match rows.parse(row.strip_suffix("\r") else row) {
      :heading => {}
      :gap => @recorder.add_gap()
      :fix(parsed) => @add_fix(parsed)
    }

    @row_count += 1
  }
}

fn Parser.add_fix(edit self, parsed: rows.NamedFix) {
  if @name.is_empty() or parsed.line != @name {
    @line = id_of(edit @ids, rows.parse_name(parsed.line))
    @name.clear()
    @name.extend(parsed.line)
  }

  fix = Fix { line: @line, point: parsed.point, reading: parsed.reading }
  if not @recorder.can_add(fix) { fail Problem.time_runs_backward }
  if @first is none {
    @first = FirstFix { fix, row_number: @row_count + 1, is_after_gap: @recorder.is_after_gap }
  }

  @recorder.add(fix)
}

pub fn id_of(edit ids: Map<Text, LineId>, name: Str) -> LineId {
  ids.get_or_insert(name, LineId(ids.size))
}
