// Saves a file whole or not at all, and never over a survey log, even one that another run is
// saving.
import file_details
import io
import system { Disk, OpenFile }
import tasks
import ./log

// The file has become a survey log.
pub data IsLog {}

// Like `io.save_or_print`, which also takes a pipe or a terminal.
pub fn save_or_print(out: Path?, fill: fn(fn([u8]) fails io.Error) fails io.Error) {
  if out is some(path) {
    if is_replaceable(path) {
      return replace_file(path, fill, () => {})
    }

    // A name such as /dev/stderr may lead to a file.
    if log.has_position(path) { fail IsLog {} }
  }

  io.save_or_print(out, fill)
}

// Like `io.save_with`. Once all is on the disk, `confirm` may still stop the save by failing.
pub fn save<E>(
  path: Path,
  fill: fn(fn([u8]) fails io.Error) fails E | io.Error,
  confirm: fn() fails E | io.Error,
) {
  if is_replaceable(path) { return replace_file(path, fill, confirm) }

  // This takes /dev/null, and says what's wrong with anything else.
  io.save_with(path, add => {
    fill(add)
    confirm()
  })
}

// Says whether saving there puts a new file in place. It doesn't for a folder, a pipe, a device or
// a link to a standard stream.
fn is_replaceable(path: Path) -> Bool {
  real = file_details.resolve_link(path) catch io.Error { reason: :denied, .. } { return false }
  if real.name() is none or real.display().ends_with("/") { return false }
  stat = io.stat_no_follow(real) else return true
  stat.kind == :file
}

// `io.save_with` doesn't take turns, and can't look at the old file after its sync, which may take
// seconds. `io.update` would need both files in memory. So this takes their steps itself.
fn replace_file<E>(
  path: Path,
  fill: fn(fn([u8]) fails io.Error) fails E | io.Error,
  confirm: fn() fails E | io.Error,
) {
  // The file is looked at in this run's turn, which lasts until the draft has taken its place.
  claim before log.has_position(_) { take_turn returned _ }
  claim before Disk.publish(_, _, _) { last log.has_position(path) returned false }

  real = file_details.resolve_link(path)
  folder = match Disk.open_to_change(:path(real)) {
    :ok(opened) => opened
    :failed(reason) => fail io.error(path, reason)
  }

  draft = take_turn(folder, real)
  {
    fill(bytes => draft.add(bytes))
    draft.sync()
    confirm()
    if log.has_position(path) { fail IsLog {} }
    match Disk.publish(draft.handle, false, false) {
      :done => {}
      :failed(reason) => fail draft.error(reason)
      else => fail draft.error(:other)
    }
  } catch e {
    _ = Disk.unlink(draft.handle)
    fail e
  }

  io.sync_parent(real)
}

// Returns a hidden file to write beside the path. A name has one such draft at a time, so this
// waits for any other run's. One that an interrupted run left is removed.
fn take_turn(folder: OpenFile, path: Path) -> io.File {
  name = path.name() else fail io.error(path, :invalid)
  loop {
    match Disk.draft_in_turn(folder, name.bytes, :writable, none) {
      :ok(opened) => return io.File.of(opened, path.display())
      :failed(:busy) => if tasks.sleep(10ms) is not :woke { fail io.error(path, :canceled) }
      :failed(reason) => fail io.error(path, reason)
    }
  }
}
