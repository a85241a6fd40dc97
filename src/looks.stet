// Looks at each file that's due, and replays it if it's a finished trace that has had no report.
import file_details
import io
import logging
import system { FileTime, Stat }
import tasks
import ./audit { ReportOptions }
import ./debts { Finding }
import ./inbox { Arrival, Inbox, Outcome }
import ./landing { Look }
import ./output
import ./traces
import ./versions { Version }

// An unfinished file is polled, because Linux announces a close just before it stops counting the
// file as open, and announces a hard link's close under the other name only.
const poll_interval = 100ms
const retry_interval = 2s
const log_wait_after = 5s
const longest_disk_tick = 2s  // FAT's

// `reads` is how many times the queue of changes has been read.
pub fn look_at_due_files(
  edit inbox: Inbox,
  reads: Size,
  folder: io.Folder,
  options: ReportOptions,
) {
  inbox.look_at_due(Clock.monotonic(), reads, (name, edit arrival, reported) => {
    if not tasks.yield_now() { fail folder.error(name, :canceled) }
    look_at(folder, name, edit arrival, reported, options) catch io.Error(e) {
      handle_failure(name, edit arrival, reported, e)
    }
  })
}

fn look_at(
  folder: io.Folder,
  name: Str,
  edit arrival: Arrival,
  reported: Version?,
  options: ReportOptions,
) -> Outcome {
  // Only a replay's own verdict is published, and only once the file has landed and read the same.
  claim before output.publish(published_name, verdict) {
    published_name == name
      and last landing.has_landed returned true
      and last traces.read_again returned some(_)
      and last traces.replay returned replayed
      and identical(verdict, replayed.verdict)
  }

  // Nothing's published until Linux has been asked about that name, and hasn't said it's open.
  claim before output.publish(_, _) {
    last io.Folder.is_open_for_writing(_, asked) returned is_open
      and asked == name
      and is_open is not some(true)
  }

  // A version is only recorded as reported if it's just been published, or reads as one that was.
  claim if succeeds and result is :reported(version) {
    output.publish returned _
      or (reported?.stat == version.stat
        and reported?.reading == version.reading
        and traces.read_again returned some(_))
  }

  (stat, touched) = examine(folder, name)
  arrival.debt.note_look(name, :file(stat, touched), reported)
  is_untouched = reported?.stat == stat and reported?.touched == touched
  if arrival.sign is not :finished and is_untouched { return :nothing_new }

  file = folder.open(name)
  if not is_ready(folder, name, stat, edit arrival) { return look_again(poll_interval) }

  trusted_touch = if_tick_is_over(touched)
  if reported is some(known) and is_repeat(file, stat, known) {
    return :reported(Version { ..known, touched: trusted_touch })
  }

  replayed = traces.replay(file, stat, options)

  // A signal doesn't cut a report short.
  tasks.uncanceled(forever, () => output.publish(name, replayed.verdict))
  taken_as_closed = if arrival.sign is :finished { some(touched) } else { none }
  :reported(Version { stat, reading: replayed.reading, touched: trusted_touch, taken_as_closed })
}

// Returns the file's Stat and its ctime. Fails unless it's a regular file.
fn examine(folder: io.Folder, name: Str) -> (Stat, FileTime) {
  stat = folder.stat(name) else fail folder.error(name, :missing)
  if stat.kind is :folder { fail folder.error(name, :missing) }
  if stat.kind is not :file { fail folder.error(name, :not_file) }

  touched = file_details.metadata_in(folder, name)?.changed else fail folder.error(name, :missing)
  (stat, touched)
}

// Whether the file with that Stat is a finished trace. A long wait for one is logged.
fn is_ready(folder: io.Folder, name: Str, stat: Stat, edit arrival: Arrival) -> Bool {
  unchanged_for = arrival.observe(stat, Clock.monotonic())
  is_open_for_writing = folder.is_open_for_writing(name)

  // That was asked by name, so the answer only counts if the name still leads to the same contents.
  stat_now = folder.stat(name) else fail folder.error(name, :missing)
  if stat_now != stat { return false }

  look = Look { is_open_for_writing, is_empty: stat.size == 0, unchanged_for }
  if landing.has_landed(arrival.sign, look) { return true }

  if unchanged_for >= log_wait_after and not replace(edit arrival.was_wait_logged, true) {
    logging.info("waiting for a trace to be closed", [("trace", "{name}")])
  }

  false
}

// A rewrite within the ctime's own tick wouldn't move it.
fn if_tick_is_over(touched: FileTime) -> FileTime? {
  if Clock.now() - touched.moment() > longest_disk_tick { touched } else { none }
}

fn is_repeat(file: io.File, stat: Stat, reported: Version) -> Bool {
  reported.stat == stat and traces.read_again(file, reported.reading) is not none
}

// One file's trouble never stops the watch.
fn handle_failure(
  name: Str,
  edit arrival: Arrival,
  reported: Version?,
  failure: io.Error,
) -> Outcome {
  match failure.reason {
    :missing => {
      arrival.debt.note_look(name, :nothing, reported)
      :no_file
    }
    :link | :not_file => {
      logging.warn("ignoring what isn't a regular file", [("name", "{name}")])
      finding: Finding = if failure.reason is :link { :link } else { :not_a_file }
      arrival.debt.note_look(name, finding, reported)
      :no_file
    }
    // It changed as it was read, so the close that was seen no longer counts.
    :changed => {
      arrival.debt.note_look(name, :file_changed_as_read, reported)
      arrival.sign = :found
      look_again(poll_interval)
    }
    :canceled => fail failure
    reason => {
      if replace(edit arrival.last_failure, reason) != reason {
        output.publish(name, :refused("{reason}"))
      }

      :unreadable(Clock.monotonic() + retry_interval)
    }
  }
}

fn look_again(after: Duration) -> Outcome { :look_again(Clock.monotonic() + after) }
