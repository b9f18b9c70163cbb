// Writes the results as CSV.
import cores
import io
import ./bias { Bias }
import ./compare { Crossing, Pass }
import ./log { Survey }
import ./milli
import ./search { Pair, Search }
import ./tally { Gatherer, Tally }

// All that's kept of the crossings once they've been printed.
pub data Totals { crossing_count: Int = 0, tallies: List<Tally> = [] }

// Some rows of the table of crossings.
data Section { text: List<u8>, row_count: Int, tally: Tally }

// The table can be far larger than the log, so each part is printed while the next are found.
pub fn print_crossings(survey: Survey) -> Totals {
  found = Search.new(survey.track)
  print("x,y,line_1,time_1,depth_1,line_2,time_2,depth_2,difference\n")
  cores.fold(
    found.tasks,
    :in_order,
    Totals {},
    task => section_of(survey, found.candidates(survey.track, task)),
    (edit totals, take section) => {
      if not section.text.is_empty() { print(section.text) }
      totals.crossing_count += section.row_count
      if not section.tally.runs.is_empty() { totals.tallies.push(take section.tally) }
    },
  )
}

pub fn print(text: [u8]) { io.with_stdout(add => add(text)) }

fn section_of(survey: Survey, candidates: [Pair]) -> Section {
  var text = List<u8>(), row_count = 0, gatherer = Gatherer.new()
  for pair in candidates {
    crossing = Crossing.of(survey.track, pair) else continue
    write_crossing(edit text, survey.names, crossing)
    row_count += 1
    if crossing.difference() is some(difference) {
      gatherer.add(crossing.first.line, crossing.second.line, difference)
    }
  }

  Section { text, row_count, tally: gatherer.finish() }
}

pub fn write_biases(names: [Text], biases: [Bias], add: fn([u8]) fails io.Error) {
  var out = copy "line,comparisons,bias\n".bytes
  for line, found in biases {
    out.extend("{names[line]},{found.comparisons},")
    write_field(edit out, found.typical, '\n')
  }

  add(out)
}

fn write_crossing(edit out: List<u8>, names: [Text], crossing: Crossing) {
  write_field(edit out, crossing.x, ',')
  write_field(edit out, crossing.y, ',')
  write_pass(edit out, names, crossing.first)
  write_pass(edit out, names, crossing.second)
  write_field(edit out, crossing.difference(), '\n')
}

fn write_pass(edit out: List<u8>, names: [Text], pass: Pass) {
  out.extend(names[pass.line])
  out.push(',')
  write_field(edit out, pass.reading.time, ',')
  write_field(edit out, pass.reading.depth, ',')
}

// A missing number leaves its field empty.
inline fn write_field(edit out: List<u8>, thousandths: Int?, end: u8) {
  if thousandths is some(number) { milli.write(edit out, number) }
  out.push(end)
}
