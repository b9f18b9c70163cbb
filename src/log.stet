// Reads a whole survey log into a track. Parts of it are parsed on all cores, and added in order.
import cores
import io
import ./original { Original, Part }
import ./parser { Batch, Parser, id_of }
import ./pieces { Span, Stream, piece_bytes }
import ./recorder { Recorder }
import ./rows { Problem }
import ./skip { Skip }
import ./track { Fix, LineId, Track }

// A larger log's track grows as it's read, so that a size alone can't use up the memory.
const most_reserved_for = 1 << 32

// A line's id is the place of its name in `names`, which has the skipped lines too.
pub data Survey { track: Track, names: List<Text> }

pub data BadRow { row_number: Int, problem: Problem }

// Reads standard input if there's no path.
pub fn read(path: Path?, max_gap: Duration, skip: Skip) -> Survey {
  claim if succeeds {
    result.track.max_gap == max_gap and result.track.is_complete()
  }

  (input, _) = pieces.open(path)
  match take input {
    :large_file(file, spans) => read_parts(spans, max_gap, skip, Span.size, (span, edit reader) => {
      span.each_piece(file, piece_bytes, piece => reader.add_piece(piece))
    })
    :stream(stream) => read_stream(stream, max_gap, skip)
  }
}

// Like `read`, for a log that's going to be copied.
pub fn read_original(original: Original, max_gap: Duration, skip: Skip) -> Survey {
  claim if succeeds {
    result.track.max_gap == max_gap and result.track.is_complete()
  }

  read_parts(original.parts, max_gap, skip, Part.size, (part, edit reader) => {
    original.each_piece(part, piece => reader.add_piece(piece))
  })
}

// Reads a log whose parts are all known. So is its size, and the track's room can be reserved.
fn read_parts<P>(
  parts: [P],
  max_gap: Duration,
  skip: Skip,
  size_of: concurrent fn(P) -> Int,
  add_pieces: concurrent fn(P, edit Parser) fails io.Error,
) -> Survey {
  var whole = Recorder.new(max_gap)
  whole.reserve(min(parts.sum(part => size_of(part)), most_reserved_for))
  builder = cores.fold(
    parts,
    :in_order,
    Builder { recorder: whole },
    part => {
      var reader = Parser.new(max_gap, skip, size_of(part))
      add_pieces(part, edit reader)
      reader.finish()
    },
    (edit builder, take batch) => builder.add(batch),
  )

  builder.finish()
}

// A stream's pieces are parsed as they arrive. Its size isn't known, so no room is reserved.
fn read_stream(take stream: Stream, max_gap: Duration, skip: Skip) -> Survey {
  (builder, _) = cores.fold_stream(
    stream,
    Stream.next,
    :in_order,
    Builder { recorder: Recorder.new(max_gap) },
    piece => parser.parse(piece, max_gap, skip),
    (edit builder, take batch) => builder.add(batch),
  )

  builder.finish()
}

type Builder { recorder: Recorder, ids: Map<Text, LineId> = Map(), row_count: Int = 0 }
  claim parser.is_numbered(@ids)

fn Builder.add(edit self, batch: Batch) {
  // The batch's rows come next, and a gap that's marked on either side of the seam is kept.
  spec before = old @recorder
  spec part = batch.part
  claim if succeeds {
    @recorder.track.rows.size == before.track.rows.size + part.track.rows.size
      and before.track.rows.is_prefix_of(@recorder.track.rows)
  }

  claim if succeeds {
    every n, own in part.track.rows {
      row = @recorder.track.rows[before.track.rows.size + n]
      row.sample == own.sample
        and row.is_skipped == own.is_skipped
        and row.is_after_gap == (own.is_after_gap or (n == 0 and before.is_after_gap))
        and 0 <= row.line < @ids.size
        and @ids.entry_list()[row.line].key == batch.names[own.line]
    }
  }

  claim if succeeds {
    @recorder.is_after_gap
      == (part.is_after_gap or (part.track.rows.is_empty() and before.is_after_gap))
  }

  lines = ids_of(edit @ids, batch.names)
  if batch.first is some(first) {
    if first.is_after_gap { @recorder.add_gap() }
    fix = Fix { ..first.fix, line: lines[first.fix.line] }
    if not @recorder.can_add(fix) {
      fail BadRow { row_number: @row_count + first.row_number, problem: :time_runs_backward }
    }

    @recorder.add(fix)
  }

  @row_count += batch.row_count
  if batch.problem is some(problem) { fail BadRow { row_number: @row_count + 1, problem } }
  @recorder.append(batch.part, lines)
}

fn ids_of(edit ids: Map<Text, LineId>, names: [Text]) -> List<LineId> {
  proved require parser.is_numbered(ids)
  claim parser.is_numbered(ids) and result.size == names.size
  claim every n, line in result { line < ids.size and ids.entry_list()[line].key == names[n] }

  var lines = List<LineId>()
  for name in names { lines.push(id_of(edit ids, name)) }
  lines
}

fn Builder.finish(take self) -> Survey {
  claim result.track.rows == @recorder.track.rows and result.track.is_complete()

  Survey { names: @ids.keys(), track: (take @recorder).finish() }
}
