// Works out which new subfolders were taken away before the watch could look inside.
//
// The watch looks inside a subfolder when it reads the news of its arrival. If its leaving was in
// the queue by then, the watch found nothing under that name, or else a later subfolder. So a
// subfolder stays in doubt until the rest of the queue has been read.
import io
import logging
import sorted { SortedMap }
import unix { Change }
import ./folders { below, parent_of }

// A subfolder that was moved away, and the new ones at or below it, as endings for its path.
data Move { from: Text, endings: List<Text> }

pub type NewSubfolders {
  in_doubt: SortedMap<Text, ()>,
  removed: List<Text>,
  moved_away: Map<Int, Move>,  // by the move's id, until its other half comes
}

pub fn NewSubfolders.new() -> NewSubfolders {
  NewSubfolders { in_doubt: SortedMap.new(), removed: [], moved_away: Map() }
}

// Takes a change to the subfolder at that path.
pub fn NewSubfolders.note(edit self, path: Str, change: Change) {
  match change.kind {
    // A renamed subfolder is only as new as it was before, and so is all that's listed in it.
    :moved_here if @moved_away.swap_remove(change.move_id) is some(move) => {
      for ending in move.endings { _ = @in_doubt.put(path + ending, ()) }
    }
    :created if change.was_listed and not @in_doubt.has(parent_of(path)) => {}
    :created | :moved_here => _ = @in_doubt.put(path, ())
    :removed => @removed.append(outermost(@take_tree(path)))
    :moved_away => {
      endings = @take_tree(path).map(inner => copy inner[path.size..])
      @moved_away[change.move_id] = Move { from: path, endings }
    }
    else => {}
  }
}

// Call this once the queue has been read. `top` is the capture folder.
pub fn NewSubfolders.warn_of_gone(self, top: Path) {
  for path in @gone(top) {
    logging.warn("a subfolder was gone before it could be read", [("folder", "{path}")])
  }
}

fn NewSubfolders.gone(self, top: Path) -> List<Text> {
  var paths = copy @removed
  for _, move in @moved_away {
    paths.append(outermost(move.endings.map(ending => move.from + ending)))
  }

  // The news of its leaving may have been dropped, or still be on its way.
  paths + outermost(@in_doubt.keys().filter(path => not may_be_there(top, path)))
}

// A subfolder that can't be read is logged as that.
fn may_be_there(top: Path, subfolder: Str) -> Bool {
  stat = io.Folder.open_to_read(top).stat(subfolder) catch _ { return true }
  stat?.kind is some(:folder)
}

fn NewSubfolders.take_tree(edit self, root: Str) -> List<Text> {
  var paths = below(@in_doubt, root)
  if @in_doubt.has(root) { paths.push(root) }
  for path in paths { _ = @in_doubt.remove(path) }
  paths
}

// Of subfolders that went together, leaves out those that were inside another.
fn outermost(paths: [Text]) -> List<Text> {
  together = Set.of(paths)
  paths.filter(path => not together.has(parent_of(path)))
}
