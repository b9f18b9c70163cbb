// crossings [LOG]
import cli
import io
import system
import ./rows

// Reads a survey log, which is CSV with the columns line,time,x,y,depth.
data Options { log: cli.FileOrDash? }

Options is cli.Cli { log as "LOG" }

fn report_error(exit_code: u8, message: Str) -> u8 {
  io.report(exit_code, "crossings: {system.unquoted_line(message)}")
}

fn main() -> u8 {
  options = cli.read<Options>("crossings") catch e { return cli.report(e) }
  var row_number = 0, positions = 0
  io.reader_or_stdin(options.log?.path()).each_line(row => {
    row_number += 1
    if rows.parse(row) is :fix(fix) {
      _ = rows.parse_name(fix.line)
      positions += 1
    }
  }) catch e {
    return match e {
      rows.Problem(problem) => report_error(1, "row {row_number}: {problem.message}")
      io.Error(reason) => report_error(2, "{reason}")
    }
  }

  io.print_error(positions.with_noun("position"))
  0
}
