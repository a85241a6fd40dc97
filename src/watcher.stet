// The loop that waits for the capture folder to change, and replays what lands there.
import file_details
import file_watch
import io
import logging
import system
import tasks
import unix
import ./audit { ReportOptions }
import ./inbox { Arrival, Inbox, Outcome }
import ./landing { Look }
import ./news { News }
import ./output
import ./subfolders { NewSubfolders, Unreadable }
import ./traces
import ./versions { Version }

// An unfinished file is polled, because Linux announces a close just before it stops counting the
// file as open, and announces a hard link's close under the other name only.
const poll_interval = 100ms
const retry_interval = 2s
const folder_check_interval = 2s
const log_wait_after = 5s
const longest_disk_tick = 2s  // FAT's

// A shorter limit could run out before the changes that are already there had been collected.
const time_to_read_changes = 5ms

// This empties Linux's usual queue. With no limit, a busy rig could hold up every report.
const reads_in_full_queue = 70
const changes_in_full_read = 200  // at the least, when their names are long

// Runs until the task is canceled. Fails if the folder goes away, or a report can't be written.
pub fn watch(top: Path, options: ReportOptions = ReportOptions {}) {
  follow_changes(top, options) catch e {
    // Canceling the task also makes its file calls fail, which isn't worth reporting.
    if not tasks.is_canceled() { fail e }
  }
}

// The news of changes to the folder, and what's known of the gaps in it.
type Feed { tree: file_watch.TreeWatch, unreadable: Unreadable, keeps_overflowing: Bool = false }

fn follow_changes(top: Path, options: ReportOptions) {
  watched = io.Folder.open_to_read(top).stat() else fail io.error(top, :missing)

  // The watch begins before the first listing, so that no trace can land unseen between the two.
  tree = file_watch.watch_tree_filtered(top, [], (path, _) => landing.is_temporary(path))
  var inbox = Inbox.new()
  var feed = Feed { tree, unreadable: note_whole_folder(edit inbox, top) }
  logging.info("watching", [("folder", "{top.display()}")])

  // A subfolder that the listing found mustn't be heard of as new after its traces' reports.
  note_changes(edit inbox, top, edit feed, reads_whole_queue: true)

  while not tasks.is_canceled() {
    look_at_due_files(edit inbox, reopen(top, watched), options)

    // A close that's in doubt can only be trusted if no write is left in the queue behind it.
    note_changes(edit inbox, top, edit feed, reads_whole_queue: inbox.has_doubtful_close())
  }
}

// Waits for a change or for the next look, and notes the changes that have come.
fn note_changes(edit inbox: Inbox, top: Path, edit feed: Feed, reads_whole_queue: Bool) {
  var patience = folder_check_interval
  if inbox.next_look() is some(at) { patience = min(patience, at - Clock.monotonic()) }
  if inbox.has_unconfirmed_look() { patience = 0s }

  var new_subfolders = NewSubfolders.new(), reads_on = reads_whole_queue
  var has_overflowed = replace(edit feed.keeps_overflowing, false)
  for _ in 0..reads_in_full_queue {
    changes = read_changes(edit feed.tree, max(patience, time_to_read_changes)) else {
      inbox.note_empty_queue()
      break
    }

    arrived = changes.filter(change => change.is_folder and change.kind is :moved_here)
    new_paths = Map.of(arrived, change => (change.move_id, system.decode_file_name(change.name)))
    for change in changes {
      note_change(edit inbox, edit new_subfolders, top, change, new_paths)
      if change.kind is :events_lost { feed.unreadable = note_whole_folder(edit inbox, top) }
      if change.is_folder { retry_unreadable(edit feed, top, change) }
    }

    inbox.note_read(reads_in_full_queue)

    // Busy rigs can fill the queue again in the time that a large folder takes to list. Then it's
    // never empty, so each listing is followed by its replays.
    were_some_lost = changes.any(change => change.kind is :events_lost)
    if were_some_lost and replace(edit has_overflowed, true) {
      feed.keeps_overflowing = true
      break
    }

    // What became of a subfolder, or of one that a listing found, may be further back in the queue.
    if were_some_lost or changes.any(change => change.is_folder) { reads_on = true }
    if not reads_on { break }
    patience = 0s
  }

  for path in new_subfolders.gone(path => may_be_there(top, path)) {
    logging.warn("a subfolder was gone before it could be read", [("folder", "{path}")])
  }
}

// Returns none if the queue is empty.
fn read_changes(edit tree: file_watch.TreeWatch, patience: Duration) -> List<unix.Change>? {
  var paths_seen = 0
  changes = tasks.limit_waits(patience, () => tree.next_skipping((path, _) => {
    paths_seen += 1
    landing.is_temporary(path)
  }))

  // The time can also run out partway through a long stretch of temporary names.
  if changes is none and paths_seen >= changes_in_full_read { return some([]) }
  changes
}

// A subfolder that can't be read is logged as that.
fn may_be_there(top: Path, subfolder: Str) -> Bool {
  stat = io.Folder.open_to_read(top).stat(subfolder) catch _ { return true }
  stat?.kind is some(:folder)
}

// Only a rescan makes a TreeWatch try a subfolder again. It reports that as lost changes.
fn retry_unreadable(edit feed: Feed, top: Path, change: unix.Change) {
  affected = feed.unreadable.note(system.decode_file_name(change.name), change)
  if affected.any(path => may_be_readable(top, path)) { feed.tree.rescan() }
}

fn may_be_readable(top: Path, subfolder: Str) -> Bool {
  _ = io.Folder.open_to_read(top).list_names(subfolder) catch e {
    return e.reason is not :denied | :missing
  }

  true
}

// Returns the subfolders that had to be left out.
fn note_whole_folder(edit inbox: Inbox, top: Path) -> Unreadable {
  var unreadable = Unreadable.new()
  entries = io.Folder.open_to_read(top)
    .walk(enter: path => not landing.is_temporary(path), on_failure: (path, _) => {
      log_unreadable_folder(path)
      unreadable.add(path)
    })

  now = Clock.monotonic()
  for entry in entries {
    if entry.stat.kind is :folder or landing.is_temporary(entry.name) { continue }
    news: News = if inbox.was_reported(entry.name, entry.stat) { :listed_again } else { :listed }
    inbox.note(entry.name, news, now)
  }

  inbox.doubt("", now)
  unreadable
}

fn log_unreadable_folder(path: Str) {
  logging.error("can't read a subfolder", [("folder", "{path}")])
}

// `new_paths` has where subfolders were moved to, by the id of each move.
fn note_change(
  edit inbox: Inbox,
  edit new_subfolders: NewSubfolders,
  top: Path,
  change: unix.Change,
  new_paths: Map<Int, Text>,
) {
  name = system.decode_file_name(change.name)
  if change.is_folder { new_subfolders.note(name, change) }

  now = Clock.monotonic()
  if News.of_change(change) is some(news) { inbox.note(name, news, now) }

  match change.kind {
    :watch_ended => fail io.error(top, :missing)
    :events_lost => logging.warn("the system dropped some changes, so listing the folder again")
    :unreadable => log_unreadable_folder(name)
    :removed | :moved_away if change.is_folder => {
      to = if change.kind is :moved_away { new_paths.get(change.move_id) } else { none }
      inbox.note_folder_leaving(name, to, now)
    }
    :removed | :moved_away => inbox.note_leaving(name, now)
    :created | :written | :closed_after_write | :moved_here | :metadata_changed => {}
  }
}

// Holding the folder open between rounds would keep Linux from announcing its removal. Nor does it
// announce that the path leads somewhere else now, so this fails if it does.
fn reopen(top: Path, watched: system.Stat) -> io.Folder {
  folder = io.Folder.open_to_read(top)
  if folder.stat() is some(stat) and stat.is_same_file(watched) { return folder }
  fail io.error(top, :missing)
}

fn look_at_due_files(edit inbox: Inbox, folder: io.Folder, options: ReportOptions) {
  inbox.look_at_due(Clock.monotonic(), (name, edit arrival, reported) => {
    if not tasks.yield_now() { fail folder.error(name, :canceled) }
    look_at(folder, name, edit arrival, reported, options) catch io.Error(e) {
      handle_failure(name, edit arrival, reported, e)
    }
  })
}

fn look_at(
  folder: io.Folder,
  name: Str,
  edit arrival: Arrival,
  reported: Version?,
  options: ReportOptions,
) -> Outcome {
  // Only a replay's own verdict is published, and only once the file has landed and read the same.
  claim before output.publish(published_name, verdict) {
    published_name == name
      and last landing.has_landed returned true
      and last traces.read_again returned some(_)
      and last traces.replay returned replayed
      and identical(verdict, replayed.verdict)
  }

  // Nothing's published until Linux has been asked about that name, and hasn't said it's open.
  claim before output.publish(_, _) {
    last io.Folder.is_open_for_writing(_, asked) returned is_open
      and asked == name
      and is_open is not some(true)
  }

  // A version is only recorded as reported if it's just been published, or reads as one that was.
  claim if succeeds and result is :reported(version) {
    output.publish returned _
      or (reported?.stat == version.stat
        and reported?.reading == version.reading
        and traces.read_again returned some(_))
  }

  stat = folder.stat(name) else fail folder.error(name, :missing)
  if stat.kind is :folder { fail folder.error(name, :missing) }
  if stat.kind is not :file { fail folder.error(name, :not_file) }

  touched = file_details.metadata_in(folder, name)?.changed else fail folder.error(name, :missing)
  arrival.debt.note_look(name, :file(stat, touched), reported)

  is_untouched = reported?.stat == stat and reported?.touched == touched
  if arrival.sign is not :finished and is_untouched { return :nothing_new }

  file = folder.open(name)
  unchanged_for = arrival.observe(stat, Clock.monotonic())
  is_open_for_writing = folder.is_open_for_writing(name)

  // That was asked by name, so the answer only counts if the name still leads to the same contents.
  stat_now = folder.stat(name) else fail folder.error(name, :missing)
  if stat_now != stat { return look_again(poll_interval) }

  look = Look { is_open_for_writing, is_empty: stat.size == 0, unchanged_for }
  if not landing.has_landed(arrival.sign, look) {
    if unchanged_for >= log_wait_after and not replace(edit arrival.was_wait_logged, true) {
      logging.info("waiting for a trace to be closed", [("trace", "{name}")])
    }

    return look_again(poll_interval)
  }

  // A rewrite within the ctime's own tick wouldn't move it.
  is_tick_over = Clock.now() - touched.moment() > longest_disk_tick
  settled = if is_tick_over { some(touched) } else { none }
  if reported is some(known)
      and known.stat == stat
      and traces.read_again(file, known.reading) is not none {
    return :reported(Version { ..known, touched: settled })
  }

  replayed = traces.replay(file, stat, options)

  // A signal doesn't cut a report short.
  tasks.uncanceled(forever, () => output.publish(name, replayed.verdict))
  taken_as_closed = if arrival.sign is :finished { some(touched) } else { none }
  :reported(Version { stat, reading: replayed.reading, touched: settled, taken_as_closed })
}

// One file's trouble never stops the watch.
fn handle_failure(
  name: Str,
  edit arrival: Arrival,
  reported: Version?,
  failure: io.Error,
) -> Outcome {
  match failure.reason {
    :missing => {
      arrival.debt.note_look(name, :nothing, reported)
      :no_file
    }
    :link | :not_file => {
      logging.warn("ignoring what isn't a regular file", [("name", "{name}")])
      arrival.debt.note_look(
        name,
        if failure.reason is :link { :link } else { :not_a_file },
        reported,
      )
      :no_file
    }
    // It changed as it was read, so the close that was seen no longer counts.
    :changed => {
      arrival.debt.note_look(name, :file_changed_as_read, reported)
      arrival.sign = :found
      look_again(poll_interval)
    }
    :canceled => fail failure
    reason => {
      if replace(edit arrival.last_failure, reason) != reason {
        output.publish(name, :refused("{reason}"))
      }

      :unreadable(Clock.monotonic() + retry_interval)
    }
  }
}

fn look_again(after: Duration) -> Outcome { :look_again(Clock.monotonic() + after) }
