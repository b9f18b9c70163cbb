// Writes the results as CSV.
import cores
import io
import ./bias { Bias }
import ./level { Level }
import ./log { Survey }
import ./milli { write_field }
import ./search { Search }
import ./sheet { Names, Sheet }
import ./skip { Skip }
import ./tally { Tally }

// All that's kept of the crossings once they've been printed.
pub data Totals { crossing_count: Int = 0, tallies: List<Tally> = [] }

// The table can be far larger than the log, so each part is printed while the next are found.
pub fn print_crossings(survey: Survey) -> Totals {
  track = survey.track
  (found, names) = (Search.new(track), Names.new(survey.names))
  print("x,y,line_1,time_1,depth_1,line_2,time_2,depth_2,difference\n")
  cores.fold(
    found.tasks,
    :in_order,
    Totals {},
    task => {
      var sheet = Sheet.new()
      _ = found.run(task, (later, earliers) => sheet.add(track, names, later, earliers))
      sheet.finish(track, names)
    },
    (edit totals, take section) => {
      for text in section.texts { print(text) }
      totals.crossing_count += section.row_count
      if not section.tally.runs.is_empty() { totals.tallies.push(take section.tally) }
    },
  )
}

pub fn print(text: [u8]) { io.with_stdout(add => add(text)) }

pub fn write_biases(
  names: [Text],
  skip: Skip,
  biases: [Bias],
  levels: List<Level>?,
  add: fn([u8]) fails io.Error,
) {
  var out = copy "line,comparisons,bias".bytes
  out.extend(if levels is none { "\n" } else { ",network,links,rejected,correction,residual\n" })
  for line, found in biases {
    if skip.has(names[line]) { continue }
    out.extend("{names[line]},{found.comparisons},")
    write_field(edit out, found.typical, if levels is none { '\n' } else { ',' })
    if levels is some(all) { write_level(edit out, all[line]) }
  }

  add(out)
}

fn write_level(edit out: List<u8>, own: Level) {
  if own.fitted is some(fitted) { out.extend("{fitted.network}") }
  out.extend(",{own.kept_count},{own.rejected_count},")
  write_field(edit out, own.fitted?.correction, ',')
  write_field(edit out, own.fitted?.residual, '\n')
}
