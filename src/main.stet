// crossings --max-gap TIME [LOG]
import cli
import io
import system
import ./bias
import ./log
import ./report
import ./search
import ./track { TooManyPositions, Track }

// Reads a survey log, which is CSV with the columns line,time,x,y,depth.
data Options {
  log: cli.FileOrDash?,
  max_gap: MaxGap,  // positions further apart in time than this, such as 5s or 2m, aren't joined
}

type MaxGap = Duration where it >= 0s, "can't be negative"

Options is cli.Cli { log as "LOG", max_gap as "-g --max-gap TIME" }

fn run(options: Options) {
  survey = log.read(io.reader_or_stdin(options.log?.path()), options.max_gap)
  pairs = search.find_crossings(survey.track)
  biases = bias.of_lines(survey, pairs)
  io.with_stdout(add => {
    report.write_crossings(survey, pairs, add)
    add("\n")
    report.write_biases(survey.names, biases, add)
  })

  io.print_error(summary(survey.track, pairs.size))
}

fn summary(track: Track, crossing_count: Int) -> Text {
  [
    track.position_count.with_noun("position"),
    track.segment_count.with_noun("segment"),
    track.gap_count.with_noun("gap"),
    crossing_count.with_noun("crossing"),
  ].join(", ")
}

fn report_error(exit_code: u8, message: Str) -> u8 {
  io.report(exit_code, "crossings: {system.unquoted_line(message)}")
}

fn main() -> u8 {
  options = cli.read<Options>("crossings") catch e { return cli.report(e) }
  run(options) catch e {
    return match e {
      log.BadRow(bad) => report_error(1, "row {bad.row_number}: {bad.problem.message}")
      TooManyPositions(_) => report_error(1, "the log has more than two billion positions")
      io.Error(reason) => report_error(2, "{reason}")
    }
  }

  0
}
