// Reads a whole survey log into a track. Pieces of it are parsed on all cores, and added in order.
import cores
import io
import ./pieces { Stream, piece_bytes }
import ./rows { Problem }
import ./track { Fix, LineId, Track }

const span_bytes = 1 << 21

// A line's id is the place of its name in `names`.
pub data Survey { track: Track, names: List<Text> }

pub data BadRow { row_number: Int, problem: Problem }

// Reads standard input if there's no path.
pub fn read(path: Path?, max_gap: Duration) -> Survey {
  opened: io.File? = if path is some(name) { io.open(name) } else { io.open_stdin() }
  file = take opened else return read_stream(io.stdin(), max_gap, piece_bytes)
  stat = file.stat()
  if stat.kind == :file and stat.size > span_bytes {
    read_file(file, pieces.spans(stat.size, span_bytes), max_gap)
  } else {
    read_stream(file.into_reader(), max_gap, piece_bytes)
  }
}

fn read_file(file: io.File, spans: [pieces.Span], max_gap: Duration) -> Survey {
  builder = cores.fold(
    spans,
    :in_order,
    Builder { track: Track.new(max_gap) },
    span => {
      var batch = Batch {}
      span.each_piece(file, piece_bytes, piece => batch.add_piece(piece))
      batch
    },
    (edit builder, take batch) => builder.add(batch),
  )

  builder.finish()
}

fn read_stream(take input: io.Reader, max_gap: Duration, size: Size) -> Survey {
  (builder, _) = cores.fold_stream(
    Stream.new(input, size),
    Stream.next,
    :in_order,
    Builder { track: Track.new(max_gap) },
    piece => Batch.parse(piece),
    (edit builder, take batch) => builder.add(batch),
  )

  builder.finish()
}

// A piece of the log, with an entry for each row until one has a problem. Its lines have ids of its
// own, since it can't know what the pieces before it will name.
type Batch { entries: List<Entry> = [], ids: Map<Text, LineId> = Map(), problem: Problem? = none }

type Entry = heading | gap | fix(Fix)

fn Batch.parse(piece: [u8]) -> Batch {
  var batch = Batch {}
  batch.add_piece(piece)
  batch
}

fn Batch.add_piece(edit self, piece: [u8]) {
  if @problem is none {
    @add_rows(piece) catch problem { @problem = problem }
  }
}

fn Batch.add_rows(edit self, piece: [u8]) {
  var rest = piece, name: [u8] = [], line: LineId = 0
  while not rest.is_empty() {
    (row, after) = rest.cut('\n')
    rest = after else []
    @entries.push(match rows.parse(row.strip_suffix("\r") else row) {
      :heading => :heading
      :gap => :gap
      :fix(parsed) => {
        if name.is_empty() or parsed.line != name {
          name = parsed.line
          line = id_of(edit @ids, rows.parse_name(name))
        }

        :fix(Fix { line, point: parsed.point, reading: parsed.reading })
      }
    })
  }
}

fn id_of(edit ids: Map<Text, LineId>, name: Str) -> LineId {
  ids.get_or_insert(name, LineId(ids.size))
}

type Builder { track: Track, ids: Map<Text, LineId> = Map(), row_count: Int = 0 }

fn Builder.add(edit self, batch: Batch) {
  lines = batch.ids.keys().map(name => id_of(edit @ids, name))
  for entry in batch.entries {
    @row_count += 1
    match entry {
      :heading => {}
      :gap => @track.add_gap()
      :fix(local) => {
        fix = Fix { ..local, line: lines[local.line] }
        if not @track.can_add(fix) {
          fail BadRow { row_number: @row_count, problem: :time_runs_backward }
        }

        @track.add(fix)
      }
    }
  }

  if batch.problem is some(problem) { fail BadRow { row_number: @row_count + 1, problem } }
}

fn Builder.finish(take self) -> Survey { Survey { names: @ids.keys(), track: take @track } }
