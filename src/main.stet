// crossings --max-gap TIME [--skip A,B] [--biases FILE]
//   [--level LIMIT [--hold A,B] [--corrected FILE]] [LOG]
import cli
import cores
import io
import system
import ./bias
import ./corrected
import ./fit
import ./level { Level }
import ./log { Survey }
import ./milli { Milli }
import ./original { Original }
import ./output { Forbidden, Output, Target }
import ./recorder { TooManyPositions }
import ./report { Totals }
import ./skip { Skip }
import ./track { MaxGap, Track }

// Finds where a ship's tracks cross, and prints how the depths disagree there, and then each line's
// typical bias. LOG is CSV with the columns line,time,x,y,depth. Without it, reads standard input.
data Options {
  log: cli.FileOrDash?,
  max_gap: MaxGap,  // positions further apart in time than this, such as 5s or 2m, aren't joined
  skip: List<Text>,  // leave these lines out. Turn* names every line that starts with Turn
  biases: cli.File?,  // save the biases in FILE, and print only the crossings
  level: Limit?,  // work out each line's correction, without the links that are larger than LIMIT
  hold: List<Text>,  // give these lines a correction of 0
  corrected: cli.File?,  // save a copy of the log in FILE, with the corrections added to its depths
}
  where level is not none or hold.is_empty(), "--hold needs --level",
    level is not none or corrected is none, "--corrected needs --level"

Options is cli.Cli {
  log as "LOG",
  max_gap as "-g --max-gap TIME",
  skip as "--skip A,B",
  biases as "-b --biases FILE",
  level as "--level LIMIT",
  hold as "--hold A,B",
  corrected as "--corrected FILE"
}

fn Options.target(self, kind: Output) -> Target? {
  file = try match kind {
    :biases => @biases
    :corrected => @corrected
  }

  Target { output: kind, path: file.path(), log_path: @log?.path(), biases_path: @biases?.path() }
}

data Limit { thousandths: Milli }

Limit is Shown {
  fn text(self) -> Text { "{@thousandths / 1000}.{(@thousandths % 1000).zero_pad(3)}" }
}

Limit is FromText {
  misfit = "must be written as a depth is, and can't be negative"

  fn read(text: Str) -> Limit? {
    thousandths = try milli.parse(text)
    if thousandths >= 0 { Limit { thousandths } } else { none }
  }
}

type Failure =
  | nothing_to_skip(Text)
  | unknown_line(Text)
  | held_and_skipped(Text)
  | output_lost(io.Error)
  | forbidden_late(Forbidden)  // The crossings have already been printed.

fn run(options: Options) {
  // Nothing is written unless the log, the files to save and the lines' names have been accepted.
  claim before report.print_crossings(_) { is_accepted(options) }
  claim before level_survey(_, _, _, _) { report.print_crossings returned _ }
  claim before save_or_print_biases(_, _, _, _, _) { report.print_crossings returned _ }
  claim before corrected.save(_, _, _, _) { save_or_print_biases returned _ }

  // Only src/output.stet changes a file.
  claim never uses files except [files.read, output.save, output.save_or_print]

  skip = Skip.new(names_in(options.skip))
  (survey, original) = read_survey(options, skip)
  if skip.first_unmatched(survey.names) is some(name) { fail Failure.nothing_to_skip(name) }
  is_held = held_lines(survey.names, options.hold, skip)

  biases_target = biases_file(options)
  totals = report.print_crossings(survey) catch io.Error(e) { fail Failure.output_lost(e) }
  crossing_count = totals.crossing_count
  levels = options.level.map(limit => level_survey(survey.names, totals, limit, is_held))
  save_or_print_biases(biases_target, survey.names, skip, totals, levels)

  // This comes last, since a run that failed after it couldn't be repeated: its file is a log.
  if (options.target(:corrected), original, levels) is (some(target), some(kept), some(all)) {
    corrected.save(target, kept, survey.names, all)
  }

  io.print_error(summary(survey.track, crossing_count))
}

spec fn is_accepted(options: Options) -> Bool {
  (log.read returned _ or log.read_original returned _)
    and (options.corrected is none or is_checked(:corrected))
    and Skip.first_unmatched returned none
    and held_lines returned _
}

spec fn is_checked(kind: Output) -> Bool {
  (any Target.check_name(target) returned _ { target.output == kind })
    and any Target.check_contents(target) returned _ { target.output == kind }
}

// Reads the log, and refuses each file to save as soon as that can be done. For --corrected, it
// also returns the log's bytes, which have all arrived before they're parsed.
fn read_survey(options: Options, skip: Skip) -> (Survey, Original?) {
  (path, biases_target) = (options.log?.path(), options.target(:biases))
  if biases_target is some(target) { target.check_name() }

  (survey, original): (Survey, Original?) = if options.target(:corrected) is some(target) {
    kept = Original.open(path)
    corrected.check(target)
    (log.read_original(kept, options.max_gap, skip), kept)
  } else {
    (log.read(path, options.max_gap, skip), none)
  }

  if biases_target is some(target) { target.check_contents() }
  (survey, original)
}

fn names_in(lists: [Text]) -> List<Text> {
  lists.flat_map(list => list.split(',').map(name => "{name}"))
}

// Says whether each line is named in one of the lists.
fn held_lines(names: [Text], lists: [Text], skip: Skip) -> List<Bool> {
  held = Set.of(names_in(lists))
  found = Set.of(names.filter(name => held.has(name)))
  for name in held {
    if not found.has(name) { fail Failure.unknown_line(name) }
    if skip.has(name) { fail Failure.held_and_skipped(name) }
  }

  names.map(name => held.has(name))
}

// Returns none if the biases are to be printed. That includes a file that standard output goes to,
// since saving them there would replace the crossings.
fn biases_file(options: Options) -> Target? {
  target = try options.target(:biases)
  is_stdout = target.is_stdout() catch e { fail Failure.output_lost(e) }
  if is_stdout { none } else { target }
}

fn level_survey(names: [Text], totals: Totals, limit: Limit, is_held: [Bool]) -> List<Level> {
  links = bias.links_of_lines(names.size, totals.tallies)

  // These come first, so that they're there even if the fit or a save fails.
  for line in level.idle_holds(links, limit.thousandths, is_held) {
    io.print_error(
      "crossings: warning: --hold: line \"{names[line]}\" has no kept link, so nothing is leveled to it"
    )
  }

  level.of_lines(links, limit.thousandths, is_held)
}

// This takes the totals, so that their memory is free before the corrected log is made.
fn save_or_print_biases(
  target: Target?,
  names: [Text],
  skip: Skip,
  take totals: Totals,
  levels: List<Level>?,
) {
  {
    if target is none { report.print("\n") }
    biases = bias.of_lines(names.size, totals.tallies)
    output.save_or_print(target, add => report.write_biases(names, skip, biases, levels, add))
  } catch e {
    fail match e {
      io.Error(reason) => Failure.output_lost(reason)
      Forbidden(file) => Failure.forbidden_late(file)
    }
  }
}

fn summary(track: Track, crossing_count: Int) -> Text {
  [
    track.position_count.with_noun("position"),
    track.segment_count.with_noun("segment"),
    track.gap_count.with_noun("gap"),
    crossing_count.with_noun("crossing"),
  ].join(", ")
}

fn report_error(exit_code: u8, message: Str) -> u8 {
  io.report(exit_code, "crossings: {system.unquoted_line(message)}")
}

fn main() -> u8 {
  cores.use_huge_pages()
  options = cli.read<Options>("crossings") catch e { return cli.report(e) }
  run(options) catch e {
    return match e {
      log.BadRow(bad) => report_error(1, "row {bad.row_number}: {bad.problem.message}")
      TooManyPositions(_) => report_error(1, "the log has more than two billion positions")
      io.Error(reason) => report_error(2, "{reason}")
      Forbidden(file) => report_error(2, file.message())
      Failure(:forbidden_late(file)) => report_error(3, file.message())
      Failure(:nothing_to_skip(name)) =>
        report_error(2, "--skip: \"{name}\" matches no line with a position")
      Failure(:unknown_line(name)) => report_error(2, "--hold: no line \"{name}\" has a position")
      Failure(:held_and_skipped(name)) => report_error(2, "--hold: line \"{name}\" is skipped")
      fit.Unsure(reason) => report_error(3, "the survey wasn't leveled: {reason.message}")
      Failure(:output_lost(reason)) => report_error(3, "the output is incomplete: {reason}")
      corrected.NotSaved(why) => report_error(3, "the corrected log wasn't saved: {why.reason}")
    }
  }

  0
}
