// Saves a file whole or not at all, and never over a survey log.
import file_details
import io
import system { Disk }
import ./log

// The file has become a survey log.
pub data IsLog {}

// Like `io.save_or_print`, which also takes a pipe or a terminal.
pub fn save_or_print(out: Path?, fill: fn(fn([u8]) fails io.Error) fails io.Error) {
  if out is some(path) {
    if is_replaceable(path) {
      return replace_file(path, fill, () => {})
    }

    // A name such as /dev/stderr may lead to a file.
    if log.has_position(path) { fail IsLog {} }
  }

  io.save_or_print(out, fill)
}

// Like `io.save_with`. Once all is on the disk, `confirm` may still stop the save by failing.
pub fn save<E>(
  path: Path,
  fill: fn(fn([u8]) fails io.Error) fails E | io.Error,
  confirm: fn() fails E | io.Error,
) {
  if is_replaceable(path) { return replace_file(path, fill, confirm) }

  // This takes /dev/null, and says what's wrong with anything else.
  io.save_with(path, add => {
    fill(add)
    confirm()
  })
}

// Says whether saving there puts a new file in place. It doesn't for a folder, a pipe, a device or
// a link to a standard stream.
fn is_replaceable(path: Path) -> Bool {
  real = file_details.resolve_link(path) catch io.Error { reason: :denied, .. } { return false }
  if real.name() is none or real.display().ends_with("/") { return false }
  stat = io.stat_no_follow(real) else return true
  stat.kind == :file
}

// These are the steps of `io.save_with`, which has no way to look at the old file after the sync.
// That can take seconds.
fn replace_file<E>(
  path: Path,
  fill: fn(fn([u8]) fails io.Error) fails E | io.Error,
  confirm: fn() fails E | io.Error,
) {
  claim before Disk.publish(_, _, _) { last log.has_position(path) returned false }

  real = file_details.resolve_link(path)
  name = real.name() else fail io.error(path, :invalid)
  folder = match Disk.open_to_change(:path(real)) {
    :ok(opened) => opened
    :failed(reason) => fail io.error(path, reason)
  }

  draft = match Disk.draft(folder, name.bytes, :writable, none) {
    :ok(opened) => io.File.of(opened, path.display())
    :failed(reason) => fail io.error(path, reason)
  }

  {
    fill(bytes => draft.add(bytes))
    draft.sync()
    confirm()
    if log.has_position(path) { fail IsLog {} }
    match Disk.publish(draft.handle, false, false) {
      :done => {}
      :failed(reason) => fail draft.error(reason)
      else => fail draft.error(:other)
    }
  } catch e {
    _ = Disk.unlink(draft.handle)
    fail e
  }

  io.sync_parent(real)
}
