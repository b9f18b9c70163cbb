// Guards and saves the files of `--biases` and `--corrected`. Each is saved whole or not at all,
// and never over a survey log, even one that another run is saving.
//
// A run checks its targets before it prints a table, so that it can refuse one early. But what
// keeps a log safe is the last look, in `replace_file`.
import file_details
import io
import system { Disk, OpenFile }
import tasks
import ./rows { Problem }

pub table Output | option: Str {
  biases         | "--biases"
  corrected      | "--corrected"
}

// Where an output goes, and the run's other files.
pub data Target { output: Output, path: Path, log_path: Path?, biases_path: Path? }

pub table Reason  | words: Str {
  input           | "names the log itself"
  survey_log      | "would replace a survey log"
  biases          | "and --biases name the same file"
  standard_output | "names the place that standard output goes to"
}

pub data Forbidden { output: Output, reason: Reason }

pub fn Forbidden.message(self) -> Text { "{@output.option} {@reason.words}" }

// Refuses a target that's one of the run's other files.
pub fn Target.check_name(self) {
  if @clash() is some(reason) { fail Forbidden { output: @output, reason } }
}

// Refuses a target that's a survey log. A pipe doesn't say which file it came from, so the name
// alone isn't enough. Call this once the input has ended, since `tee` may have been filling it.
pub fn Target.check_contents(self) {
  claim if succeeds { last is_log(@path) returned false }

  if is_log(@path) { fail Forbidden { output: @output, reason: :survey_log } }
}

pub fn Target.is_stdout(self) -> Bool { io.is_same_file(@path, "/dev/stdout") }

fn Target.clash(self) -> Reason? {
  // The biases may go to standard output, where they follow the crossings. Their check comes before
  // the log is opened, so it looks at the log first, and a fault there is the one that's reported.
  if @output == :biases {
    return if @log_path is some(input) and io.is_same_file(input, @path) { :input } else { none }
  }

  if @log_path is some(input) and io.is_same_file(@path, input) { return :input }
  if @is_stdout() { return :standard_output }
  if @biases_path is some(other) and is_same_output(@path, other) { :biases } else { none }
}

// Says whether saving to each would write one file, which may not exist yet.
fn is_same_output(first: Path, second: Path) -> Bool {
  if io.stat(first) is not none or io.stat(second) is not none {
    return io.is_same_file(first, second)
  }

  (one, other) = (file_details.resolve_link(first), file_details.resolve_link(second))
  io.is_within(one, other) and io.is_within(other, one)
}

// Says whether the path is a file with a position in any of its rows, even among damaged ones.
fn is_log(path: Path) -> Bool {
  // Reading can take a while, and a log may arrive meanwhile.
  loop {
    stat = io.stat(path) else return false
    if stat.kind != :file or stat.size == 0 { return false }
    input = io.reader(path) catch io.Error { reason: :missing, .. } { continue }
    if has_position(input) { return true }
    if io.stat(path) == stat { return false }
  }
}

fn has_position(take input: io.Reader) -> Bool {
  // `read_line` would leave the CR on a row that was cut short just before its LF.
  while input.read_until('\n') is some(row) {
    parsed = rows.parse(rows.without_ending(row)) catch Problem(_) { continue }
    if parsed is :fix(_) { return true }
  }

  false
}

// Like `io.save_or_print`, which also takes a pipe or a terminal.
pub fn save_or_print(target: Target?, fill: fn(fn([u8]) fails io.Error) fails io.Error) {
  if target is some(own) {
    if is_replaceable(own.path) {
      return replace_file(own, fill, () => {})
    }

    // A name such as /dev/stderr may lead to a file.
    own.check_contents()
  }

  io.save_or_print(target?.path, fill)
}

// Like `io.save_with`. Once all is on the disk, `confirm` may still stop the save by failing.
pub fn save<E>(
  target: Target,
  fill: fn(fn([u8]) fails io.Error) fails E | io.Error,
  confirm: fn() fails E | Forbidden | io.Error,
) {
  if is_replaceable(target.path) { return replace_file(target, fill, confirm) }

  // This takes /dev/null, and says what's wrong with anything else.
  io.save_with(target.path, add => {
    fill(add)
    confirm()
  })
}

// Says whether saving there puts a new file in place. It doesn't for a folder, a pipe, a device or
// a link to a standard stream.
fn is_replaceable(path: Path) -> Bool {
  real = file_details.resolve_link(path) catch io.Error { reason: :denied, .. } { return false }
  if real.name() is none or real.display().ends_with("/") { return false }
  stat = io.stat_no_follow(real) else return true
  stat.kind == :file
}

// `io.save_with` doesn't take turns, and can't look at the old file after its sync, which may take
// seconds. `io.update` would need both files in memory. So this takes their steps itself.
fn replace_file<E>(
  target: Target,
  fill: fn(fn([u8]) fails io.Error) fails E | io.Error,
  confirm: fn() fails E | Forbidden | io.Error,
) {
  // The file is looked at in this run's turn, which lasts until the draft has taken its place.
  claim before is_log(_) { take_turn returned _ }
  claim before Disk.publish(_, _, _) { last is_log(target.path) returned false }

  real = file_details.resolve_link(target.path)
  folder = match Disk.open_to_change(:path(real)) {
    :ok(opened) => opened
    :failed(reason) => fail io.error(target.path, reason)
  }

  draft = take_turn(folder, real)
  {
    fill(bytes => draft.add(bytes))
    draft.sync()
    confirm()
    target.check_contents()
    match Disk.publish(draft.handle, false, false) {
      :done => {}
      :failed(reason) => fail draft.error(reason)
      else => fail draft.error(:other)
    }
  } catch e {
    _ = Disk.unlink(draft.handle)
    fail e
  }

  io.sync_parent(real)
}

// Returns a hidden file to write beside the path. A name has one such draft at a time, so this
// waits for any other run's. One that an interrupted run left is removed.
fn take_turn(folder: OpenFile, path: Path) -> io.File {
  name = path.name() else fail io.error(path, :invalid)
  loop {
    match Disk.draft_in_turn(folder, name.bytes, :writable, none) {
      :ok(opened) => return io.File.of(opened, path.display())
      :failed(:busy) => if tasks.sleep(10ms) is not :woke { fail io.error(path, :canceled) }
      :failed(reason) => fail io.error(path, reason)
    }
  }
}
