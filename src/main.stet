// crossings --max-gap TIME [--biases FILE] [LOG]
import cli
import cores
import io
import system
import ./bias
import ./log
import ./recorder { TooManyPositions }
import ./report
import ./track { MaxGap, Track }

// Finds where a ship's tracks cross, and prints how the depths disagree there, and then each line's
// typical bias. LOG is CSV with the columns line,time,x,y,depth. Without it, reads standard input.
data Options {
  log: cli.FileOrDash?,
  max_gap: MaxGap,    // positions further apart in time than this, such as 5s or 2m, aren't joined
  biases: cli.File?,  // save the biases in FILE, and print only the crossings
}

Options is cli.Cli {
  log as "LOG", max_gap as "-g --max-gap TIME", biases as "-b --biases FILE"
}

type Failure = would_replace_log | would_replace_positions | output_lost(Text)

fn run(options: Options) {
  // Nothing is written unless the whole log has been read and accepted.
  claim before write_tables(_, _) { log.read returned _ }

  (log_path, biases_path) = (options.log?.path(), options.biases?.path())
  if log_path is some(input) and biases_path is some(output) and io.is_same_file(input, output) {
    fail Failure.would_replace_log
  }

  survey = log.read(log_path, options.max_gap)

  // A pipe doesn't say which file it came from, so go by what's in the file. That has to wait until
  // now, since `tee` may have been filling it.
  if biases_path is some(output) and log.has_position(output) {
    fail Failure.would_replace_positions
  }

  crossing_count = write_tables(survey, biases_path) catch e { fail Failure.output_lost("{e}") }
  io.print_error(summary(survey.track, crossing_count))
}

// Returns the number of crossings.
fn write_tables(survey: log.Survey, named: Path?) -> Int {
  // Saving to the file that standard output goes to would replace the crossings.
  is_stdout = named is some(path) and io.is_same_file(path, "/dev/stdout")
  biases_path = if is_stdout { none } else { named }

  totals = report.print_crossings(survey)
  if biases_path is none { report.print("\n") }
  biases = bias.of_lines(survey.names.size, totals.tallies)
  io.save_or_print(biases_path, add => report.write_biases(survey.names, biases, add))
  totals.crossing_count
}

fn summary(track: Track, crossing_count: Int) -> Text {
  [
    track.position_count.with_noun("position"),
    track.segment_count.with_noun("segment"),
    track.gap_count.with_noun("gap"),
    crossing_count.with_noun("crossing"),
  ].join(", ")
}

fn report_error(exit_code: u8, message: Str) -> u8 {
  io.report(exit_code, "crossings: {system.unquoted_line(message)}")
}

fn main() -> u8 {
  cores.use_huge_pages()
  options = cli.read<Options>("crossings") catch e { return cli.report(e) }
  run(options) catch e {
    return match e {
      log.BadRow(bad) => report_error(1, "row {bad.row_number}: {bad.problem.message}")
      TooManyPositions(_) => report_error(1, "the log has more than two billion positions")
      io.Error(reason) => report_error(2, "{reason}")
      Failure(:would_replace_log) => report_error(2, "--biases names the log itself")
      Failure(:would_replace_positions) => report_error(2, "--biases would replace a survey log")
      Failure(:output_lost(reason)) => report_error(3, "the output is incomplete: {reason}")
    }
  }

  0
}
