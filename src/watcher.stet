// The loop that waits for the capture folder to change, and replays what lands there.
import file_watch
import io
import logging
import system
import tasks
import unix
import ./audit { ReportOptions }
import ./inbox { Inbox }
import ./landing
import ./listing
import ./looks
import ./news { News }
import ./subfolders { NewSubfolders }
import ./unreadable { Unreadable }

const folder_check_interval = 2s

// A shorter limit could run out before the changes that are already there had been collected.
const time_to_read_changes = 5ms

// This empties Linux's usual queue. With no limit, a busy rig could hold up every report.
const reads_in_full_queue = 70
const changes_in_full_read = 200  // at the least, when their names are long

// Runs until the task is canceled. Fails if the folder goes away, or a report can't be written.
pub fn watch(top: Path, options: ReportOptions = ReportOptions {}) {
  follow_changes(top, options) catch e {
    // Canceling the task also makes its file calls fail, which isn't worth reporting.
    if not tasks.is_canceled() { fail e }
  }
}

// The news of changes to the folder, and what's known of the gaps in it.
type Feed { tree: file_watch.TreeWatch, unreadable: Unreadable, keeps_overflowing: Bool = false }

fn follow_changes(top: Path, options: ReportOptions) {
  watched = io.Folder.open_to_read(top).stat() else fail io.error(top, :missing)

  // The watch begins before the first listing, so that no trace can land unseen between the two.
  tree = file_watch.watch_tree_filtered(top, [], (path, _) => landing.is_temporary(path))
  var inbox = Inbox.new()
  var feed = Feed { tree, unreadable: listing.note_whole_folder(edit inbox, top) }
  logging.info("watching", [("folder", "{top.display()}")])

  // A subfolder that the listing found mustn't be heard of as new after its traces' reports.
  note_changes(edit inbox, top, edit feed, reads_whole_queue: true)

  while not tasks.is_canceled() {
    looks.look_at_due_files(edit inbox, reopen(top, watched), options)

    // A close that's in doubt can only be trusted if no write is left in the queue behind it.
    note_changes(edit inbox, top, edit feed, reads_whole_queue: inbox.has_doubtful_close())
  }
}

// Waits for a change or for the next look, and notes the changes that have come.
fn note_changes(edit inbox: Inbox, top: Path, edit feed: Feed, reads_whole_queue: Bool) {
  var patience = folder_check_interval
  if inbox.next_look() is some(at) { patience = min(patience, at - Clock.monotonic()) }
  if inbox.has_unconfirmed_look() { patience = 0s }

  var new_subfolders = NewSubfolders.new(), reads_on = reads_whole_queue
  var has_overflowed = replace(edit feed.keeps_overflowing, false)
  for _ in 0..reads_in_full_queue {
    changes = read_changes(edit feed.tree, max(patience, time_to_read_changes)) else {
      inbox.note_empty_queue()
      break
    }

    arrived = changes.filter(change => change.is_folder and change.kind is :moved_here)
    new_paths = Map.of(arrived, change => (change.move_id, system.decode_file_name(change.name)))
    for change in changes {
      note_change(edit inbox, edit new_subfolders, top, change, new_paths)
      if change.kind is :events_lost {
        feed.unreadable = listing.note_whole_folder(edit inbox, top)
      }

      if change.is_folder { retry_unreadable(edit feed, top, change) }
    }

    inbox.note_read(reads_in_full_queue)

    // Busy rigs can fill the queue again in the time that a large folder takes to list. Then it's
    // never empty, so each listing is followed by its replays.
    were_some_lost = changes.any(change => change.kind is :events_lost)
    if were_some_lost and replace(edit has_overflowed, true) {
      feed.keeps_overflowing = true
      break
    }

    // What became of a subfolder, or of one that a listing found, may be further back in the queue.
    if were_some_lost or changes.any(change => change.is_folder) { reads_on = true }
    if not reads_on { break }
    patience = 0s
  }

  new_subfolders.warn_of_gone(top)
}

// Returns none if the queue is empty.
fn read_changes(edit tree: file_watch.TreeWatch, patience: Duration) -> List<unix.Change>? {
  var paths_seen = 0
  changes = tasks.limit_waits(patience, () => tree.next_skipping((path, _) => {
    paths_seen += 1
    landing.is_temporary(path)
  }))

  // The time can also run out partway through a long stretch of temporary names.
  if changes is none and paths_seen >= changes_in_full_read { return some([]) }
  changes
}

// Only a rescan makes a TreeWatch try a subfolder again. It reports that as lost changes.
fn retry_unreadable(edit feed: Feed, top: Path, change: unix.Change) {
  if feed.unreadable.note(top, system.decode_file_name(change.name), change) { feed.tree.rescan() }
}

// `new_paths` has where subfolders were moved to, by the id of each move.
fn note_change(
  edit inbox: Inbox,
  edit new_subfolders: NewSubfolders,
  top: Path,
  change: unix.Change,
  new_paths: Map<Int, Text>,
) {
  name = system.decode_file_name(change.name)
  if change.is_folder { new_subfolders.note(name, change) }

  now = Clock.monotonic()
  if News.of_change(change) is some(news) { inbox.note(name, news, now) }

  match change.kind {
    :watch_ended => fail io.error(top, :missing)
    :events_lost => logging.warn("the system dropped some changes, so listing the folder again")
    :removed | :moved_away if change.is_folder => {
      to = if change.kind is :moved_away { new_paths.get(change.move_id) } else { none }
      inbox.note_folder_leaving(name, to, now)
    }
    :removed | :moved_away => inbox.note_leaving(name, now)
    :created | :written | :closed_after_write | :moved_here | :metadata_changed | :unreadable => {}
  }
}

// Holding the folder open between rounds would keep Linux from announcing its removal. Nor does it
// announce that the path leads somewhere else now, so this fails if it does.
fn reopen(top: Path, watched: system.Stat) -> io.Folder {
  folder = io.Folder.open_to_read(top)
  if folder.stat() is some(stat) and stat.is_same_file(watched) { return folder }
  fail io.error(top, :missing)
}
