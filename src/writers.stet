// Asks Linux whether the file that the replay command was given is still being written.
import io
import system { Stat }

pub data OpenForWriting { name: Text }

// `opened` is the Stat of the file that was opened by that path. A pipe passes, and so does a file
// of which Linux can't say.
pub fn refuse_if_open(path: Path, opened: Stat) {
  if opened.kind is not :file { return }

  is_open = ask(path) else ask_behind_links(path)
  if is_open is some(true) { fail OpenForWriting { name: path.display() } }

  // That was asked by name, so the answer only counts if the name still leads to the same file.
  is_same = io.stat(path) is some(now) and now.is_same_file(opened)
  if not is_same { fail io.error(path, :changed) }
}

fn ask(path: Path) -> Bool? {
  io.is_open_for_writing(path) catch io.Error { reason: :denied, .. } { none }
}

// Linux says nothing of a symbolic link, so this asks about the file that it leads to.
fn ask_behind_links(path: Path) -> Bool? {
  if names_a_descriptor(path.display()) { return none }

  target = io.real_path(path) catch io.Error { reason: :missing | :denied | :invalid, .. } {
    return none
  }

  ask(system.any_path(target))
}

// The limits in package.stet follow an argument's links, but don't reach a descriptor's file by its
// own name. Asking would only log that denial.
fn names_a_descriptor(name: Str) -> Bool {
  name == "/dev/stdin" or name.starts_with("/dev/fd/") or name.starts_with("/proc/self/fd/")
}
