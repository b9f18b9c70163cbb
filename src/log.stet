// Reads a whole survey log into a track. Pieces of it are parsed on all cores, and added in order.
import cores
import io
import streams
import system
import ./rows { Problem }
import ./track { Fix, LineId, Track }

const piece_bytes = 1 << 18
const byte_order_mark: [u8] = [0xef, 0xbb, 0xbf]

// A line's id is the place of its name in `names`.
pub data Survey { track: Track, names: List<Text> }

pub data BadRow { row_number: Int, problem: Problem }

pub fn read(take input: io.Reader, max_gap: Duration) -> Survey {
  read_in_pieces(input, max_gap, piece_bytes)
}

fn read_in_pieces(take input: io.Reader, max_gap: Duration, size: Size) -> Survey {
  (builder, _) = cores.fold_stream(
    Source { input, lines: streams.LineReader.new_batching(system.no_limit, size) },
    Source.next,
    :in_order,
    Builder { track: Track.new(max_gap) },
    piece => Batch.parse(piece),
    (edit builder, take batch) => builder.add(batch),
  )

  Survey { track: take builder.track, names: builder.ids.keys() }
}

type Source { input: io.Reader, lines: streams.LineReader, is_first: Bool = true }

// Returns some whole rows, or none at the end of the input.
fn Source.next(edit self) -> List<u8>? {
  has_more = @lines.next(() => @input.next()) catch streams.LineTooLong(_) {
    panic("rows have no limit")
  }

  if not has_more { return none }
  var piece = @lines.take_line_with_ending()
  if @is_first and piece.starts_with(byte_order_mark) { piece.remove_range(0, 3) }
  @is_first = false
  piece
}

// A piece of the log, with an entry for each row until one has a problem. Its lines have ids of its
// own, since it can't know what the pieces before it will name.
type Batch { entries: List<Entry> = [], ids: Map<Text, LineId> = Map(), problem: Problem? = none }

type Entry = heading | gap | fix(Fix)

fn Batch.parse(piece: [u8]) -> Batch {
  var batch = Batch {}
  batch.add_rows(piece) catch problem { batch.problem = problem }
  batch
}

fn Batch.add_rows(edit self, piece: [u8]) {
  var rest = piece, name: [u8] = [], line: LineId = 0
  while not rest.is_empty() {
    (row, after) = rest.cut('\n')
    rest = after else []
    @entries.push(match rows.parse(row.strip_suffix("\r") else row) {
      :heading => :heading
      :gap => :gap
      :fix(parsed) => {
        if name.is_empty() or parsed.line != name {
          name = parsed.line
          line = id_of(edit @ids, rows.parse_name(name))
        }

        :fix(Fix { line, point: parsed.point, reading: parsed.reading })
      }
    })
  }
}

fn id_of(edit ids: Map<Text, LineId>, name: Str) -> LineId {
  ids.get_or_insert(name, LineId(ids.size))
}

type Builder { track: Track, ids: Map<Text, LineId> = Map(), row_count: Int = 0 }

fn Builder.add(edit self, batch: Batch) {
  lines = batch.ids.keys().map(name => id_of(edit @ids, name))
  for entry in batch.entries {
    @row_count += 1
    match entry {
      :heading => {}
      :gap => @track.add_gap()
      :fix(local) => {
        fix = Fix { ..local, line: lines[local.line] }
        if not @track.can_add(fix) {
          fail BadRow { row_number: @row_count, problem: :time_runs_backward }
        }

        @track.add(fix)
      }
    }
  }

  if batch.problem is some(problem) { fail BadRow { row_number: @row_count + 1, problem } }
}
