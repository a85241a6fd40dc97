// Reads Linux's queue of changes to the capture folder, and passes each one on.
import file_watch { TreeWatch }
import io
import logging
import system
import tasks
import unix { Change }
import ./inbox { Inbox }
import ./landing
import ./listing
import ./news { News }
import ./rounds { Round }
import ./subfolders { NewSubfolders }
import ./unreadable { Unreadable }

// A shorter limit could run out before the changes that are already there had been collected.
const time_to_read_changes = 5ms

// This empties Linux's usual queue. With no limit, a busy rig could hold up every report.
const reads_in_full_queue = 70
const changes_in_full_read = 200  // at the least, when their names are long

pub type Feed {
  top: Path,
  tree: TreeWatch,
  unreadable: Unreadable,
  round: Round = Round.first(),
  pub readonly reads: Size = 0,  // of the queue, leaving out those that found it empty
}

// Begins to watch the folder, and notes what's in it already.
pub fn Feed.start(top: Path, edit inbox: Inbox) -> Feed {
  // The watch begins before the first listing, so that no trace can land unseen between the two.
  tree = file_watch.watch_tree_filtered(top, [], (path, _) => landing.is_temporary(path))
  Feed { top, tree, unreadable: listing.note_whole_folder(edit inbox, top) }
}

// Waits up to `patience` for a change, and notes one round of them.
pub fn Feed.note_round(edit self, edit inbox: Inbox, patience: Duration) {
  // A close that's in doubt can only be trusted if no write is left in the queue behind it.
  if inbox.has_doubtful_close() { @round.ask_for_whole_queue() }

  var new_subfolders = NewSubfolders.new()
  for read in 0..reads_in_full_queue {
    changes = @read(if read == 0 { patience } else { 0s }) else {
      inbox.confirm_looks(@reads)
      break
    }

    @pass_on(changes, edit inbox, edit new_subfolders)

    // Busy rigs may never let the queue be found empty, so enough reads confirm a look too.
    @reads += 1
    if @reads % reads_in_full_queue == 0 { inbox.confirm_looks(@reads - reads_in_full_queue) }

    @round.note(changes)
    if not @round.wants_another_read() { break }
  }

  @round = @round.following()
  new_subfolders.warn_of_gone(@top)
}

// Returns none if the queue is empty.
fn Feed.read(edit self, patience: Duration) -> List<Change>? {
  var paths_seen = 0
  limit = max(patience, time_to_read_changes)
  changes = tasks.limit_waits(limit, () => @tree.next_skipping((path, _) => {
    paths_seen += 1
    landing.is_temporary(path)
  }))

  // The time can also run out partway through a long stretch of temporary names.
  if changes is none and paths_seen >= changes_in_full_read { return some([]) }
  changes
}

fn Feed.pass_on(
  edit self,
  changes: [Change],
  edit inbox: Inbox,
  edit new_subfolders: NewSubfolders,
) {
  // Where subfolders were moved to, by the id of each move.
  arrived = changes.filter(change => change.is_folder and change.kind is :moved_here)
  new_paths = Map.of(arrived, change => (change.move_id, system.decode_file_name(change.name)))

  for change in changes {
    name = system.decode_file_name(change.name)
    now = Clock.monotonic()
    match change.kind {
      :watch_ended => fail io.error(@top, :missing)
      :events_lost => {
        logging.warn("the system dropped some changes, so listing the folder again")
        @unreadable = listing.note_whole_folder(edit inbox, @top)
      }
      :removed if change.is_folder => inbox.note_folder_leaving(name, none, now)
      :moved_away if change.is_folder =>
        inbox.note_folder_leaving(name, new_paths.get(change.move_id), now)
      :removed | :moved_away => inbox.note_leaving(name, now)
      :created | :written | :closed_after_write | :moved_here | :metadata_changed
        | :unreadable => if News.of_change(change) is some(news) { inbox.note(name, news, now) }
    }

    if change.is_folder {
      new_subfolders.note(name, change)

      // Only a rescan makes a TreeWatch try a subfolder again. It reports that as lost changes.
      if @unreadable.note(@top, name, change) { @tree.rescan() }
    }
  }
}
