// Remembers the subfolders that the watch may not look inside, so as to try them again.
import io
import logging
import sorted { SortedMap }
import unix { Change }
import ./folders

// A TreeWatch tries one of these again when its own mode changes, but not when that of a folder
// above it does.
pub type Unreadable { paths: SortedMap<Text, ()> = SortedMap.new() }

pub fn Unreadable.new() -> Unreadable { Unreadable {} }

pub fn Unreadable.log_and_add(edit self, path: Str) {
  logging.error("can't read a subfolder", [("folder", "{path}")])
  _ = @paths.put(path, ())
}

// Takes a change to the subfolder at that path. Returns true if it may have made another readable
// without the TreeWatch's knowing.
pub fn Unreadable.note(edit self, top: Path, path: Str, change: Change) -> Bool {
  // After any other change, the TreeWatch says so again if it still can't read the subfolder.
  if change.kind is :unreadable { @log_and_add(path) } else { _ = @paths.remove(path) }
  change.kind is :metadata_changed
    and folders.below(@paths, path).any(inner => may_be_readable(top, inner))
}

fn may_be_readable(top: Path, subfolder: Str) -> Bool {
  _ = io.Folder.open_to_read(top).list_names(subfolder) catch e {
    return e.reason is not :denied | :missing
  }

  true
}
