// Writes the results as CSV.
import io
import parallel
import ./bias { Bias }
import ./compare { Crossing, Pass }
import ./log { Survey }
import ./milli
import ./search { Pair }

const rows_per_task = 2048
const rows_per_round = 32 * rows_per_task

// The table can be far larger than the log, so it's made and written a round at a time.
pub fn write_crossings(survey: Survey, pairs: [Pair], add: fn([u8]) fails io.Error) {
  add("x,y,line_1,time_1,depth_1,line_2,time_2,depth_2,difference\n")
  for round in pairs.chunks(rows_per_round) {
    texts = parallel.map(round.chunks(rows_per_task).list(), batch => {
      var out = List<u8>()
      for pair in batch {
        write_crossing(edit out, survey.names, Crossing(survey.track, pair))
      }

      out
    })

    for text in texts { add(text) }
  }
}

pub fn write_biases(names: [Text], biases: [Bias], add: fn([u8]) fails io.Error) {
  var out = copy "line,comparisons,bias\n".bytes
  for line, found in biases {
    out.extend("{names[line]},{found.comparisons},")
    write_field(edit out, found.typical, '\n')
  }

  add(out)
}

fn write_crossing(edit out: List<u8>, names: [Text], crossing: Crossing) {
  write_field(edit out, crossing.x, ',')
  write_field(edit out, crossing.y, ',')
  write_pass(edit out, names, crossing.first)
  write_pass(edit out, names, crossing.second)
  write_field(edit out, crossing.difference(), '\n')
}

fn write_pass(edit out: List<u8>, names: [Text], pass: Pass) {
  out.extend(names[pass.line])
  out.push(',')
  write_field(edit out, pass.reading.time, ',')
  write_field(edit out, pass.reading.depth, ',')
}

// A missing number leaves its field empty.
inline fn write_field(edit out: List<u8>, thousandths: Int?, end: u8) {
  if thousandths is some(number) { milli.write(edit out, number) }
  out.push(end)
}
