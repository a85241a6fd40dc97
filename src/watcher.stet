// The loop that waits for the capture folder to change, and replays what lands there.
import io
import logging
import system
import tasks
import ./audit { ReportOptions }
import ./feed { Feed }
import ./inbox { Inbox }
import ./looks

const folder_check_interval = 2s

// Runs until the task is canceled. Fails if the folder goes away, or a report can't be written.
pub fn watch(top: Path, options: ReportOptions = ReportOptions {}) {
  follow_changes(top, options) catch e {
    // Canceling the task also makes its file calls fail, which isn't worth reporting.
    if not tasks.is_canceled() { fail e }
  }
}

fn follow_changes(top: Path, options: ReportOptions) {
  watched = io.Folder.open_to_read(top).stat() else fail io.error(top, :missing)
  var inbox = Inbox.new()
  var feed = Feed.start(top, edit inbox)
  logging.info("watching", [("folder", "{top.display()}")])

  loop {
    feed.note_round(edit inbox, patience(inbox))
    if tasks.is_canceled() { return }
    looks.look_at_due_files(edit inbox, feed.reads, reopen(top, watched), options)
  }
}

// Returns how long the watch may wait for a change.
fn patience(inbox: Inbox) -> Duration {
  if inbox.has_unconfirmed_look() { return 0s }
  next_look = inbox.next_look() else return folder_check_interval
  min(folder_check_interval, next_look - Clock.monotonic())
}

// Holding the folder open between rounds would keep Linux from announcing its removal. Nor does it
// announce that the path leads somewhere else now, so this fails if it does.
fn reopen(top: Path, watched: system.Stat) -> io.Folder {
  folder = io.Folder.open_to_read(top)
  if folder.stat() is some(stat) and stat.is_same_file(watched) { return folder }
  fail io.error(top, :missing)
}
