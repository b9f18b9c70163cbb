// Reads a whole survey log into a track.
import io
import ./rows { Problem }
import ./track { Fix, LineId, Track }

// A line's id is the place of its name in `names`.
pub data Survey { track: Track, names: List<Text> }

pub data BadRow { row_number: Int, problem: Problem }

pub fn read(take input: io.Reader, max_gap: Duration) -> Survey {
  var track = Track.new(max_gap), ids = Map<Text, LineId>(), row_number = 0
  input.each_line(row => {
    row_number += 1
    add_row(edit track, edit ids, row) catch Problem(problem) {
      fail BadRow { row_number, problem }
    }
  })

  Survey { track, names: ids.keys() }
}

fn add_row(edit track: Track, edit ids: Map<Text, LineId>, row: [u8]) {
  match rows.parse(row) {
    :heading => {}
    :gap => track.add_gap()
    :fix(parsed) => {
      line = ids.get_or_insert(rows.parse_name(parsed.line), LineId(ids.size))
      fix = Fix { line, point: parsed.point, reading: parsed.reading }
      if not track.can_add(fix) { fail Problem.time_runs_backward }
      track.add(fix)
    }
  }
}
