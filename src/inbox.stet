// Remembers which files still need a look, and which version of each has had its report.
import sorted { SortedMap }
import system { FsError, Stat }
import ./debts { Debt, Settled }
import ./folders
import ./landing { Sign }
import ./news { News }
import ./versions { Version }

// A file that may be a new trace.
pub data Arrival {
  sign: Sign,
  look_at: MonotonicTime,
  turn: Size = 0,
  debt: Debt = Debt.new(),
  last_seen: Sighting? = none,
  // These keep a file that's looked at many times from filling the log.
  last_failure: FsError? = none,
  was_wait_logged: Bool = false,
}

pub data Sighting { stat: Stat, since: MonotonicTime }

fn Arrival.note_sign(edit self, sign: Sign, now: MonotonicTime) {
  match sign {
    :finished => {
      @sign = sign
      @look_at = now
      @last_seen = none
      @last_failure = none
      @was_wait_logged = false
    }
    :growing => @sign = sign  // A busy rig would otherwise cause a look at every write.
    // It may be a new file under the old name, which an earlier close says nothing about.
    :found => if @sign is :finished { @sign = sign }
  }
}

// Notes how the file is now, and returns how long it has been that way.
pub fn Arrival.observe(edit self, stat: Stat, now: MonotonicTime) -> Duration {
  if @last_seen is some(seen) and seen.stat == stat { return now - seen.since }
  @last_seen = Sighting { stat, since: now }
  0s
}

// What came of a look at a file.
pub type Outcome =
  | reported(Version)
  | nothing_new
  | no_file
  | look_again(at: MonotonicTime)
  | unreadable(retry_at: MonotonicTime)  // its refusal takes the place of any earlier report

pub type Inbox {
  waiting: SortedMap<Text, Arrival> = SortedMap.new(),
  turns_given: Size = 0,
  reported: SortedMap<Text, Version> = SortedMap.new(),
  settled: Settled = Settled.new(),
}

pub fn Inbox.new() -> Inbox { Inbox {} }

// Returns the file's place in the line, and gives it one if it had none.
fn Inbox.arrival(edit self, name: Str, now: MonotonicTime) -> edit Arrival {
  @turns_given += 1
  @waiting.get_or_insert(name, Arrival { sign: :found, look_at: now, turn: @turns_given })
}

pub fn Inbox.note(edit self, name: Str, news: News, now: MonotonicTime) {
  edit arrival = @arrival(name, now)
  arrival.debt.note_news(name, news, arrival.sign is :finished, @settled)
  arrival.note_sign(news.sign, now)
}

pub fn Inbox.was_reported(self, name: Str, stat: Stat) -> Bool { @reported.get(name)?.stat == stat }

// Notes that a file was removed or moved away.
pub fn Inbox.note_leaving(edit self, name: Str, now: MonotonicTime) {
  if edit @waiting.get(name) is some(arrival) { arrival.debt.note_leaving() }
  @settled.note_leaving(name)
  @doubt_file(name, now)
}

// Notes that a subfolder has left, or been renamed `to` another path in the folder.
pub fn Inbox.note_folder_leaving(edit self, path: Str, to: Str?, now: MonotonicTime) {
  is_renamed = to is not none
  @settled.note_folder_leaving(path, is_renamed)
  for name in folders.below(@waiting, path) {
    edit arrival = @waiting.get(name) else panic("it was just listed")
    if arrival.debt.note_folder_leaving(is_renamed) is some(owed_for) and to is some(new_path) {
      new_name = new_path + name[path.size..]
      @arrival(new_name, now).debt.inherit(new_name, owed_for, @settled)
    }
  }

  @doubt(path, now)
}

// Whether the queue may still have news from before a look at a trace.
pub fn Inbox.has_unconfirmed_look(self) -> Bool { not @settled.is_empty() }

// Notes that the queue has no more news from before the looks that followed that many reads, or
// fewer.
pub fn Inbox.confirm_looks(edit self, reads: Size) { @settled.confirm(reads) }

// Asks for a look at each reported file in the folder, to forget those that are gone.
pub fn Inbox.doubt(edit self, folder: Str, now: MonotonicTime) {
  for name in folders.below(@reported, folder) { @doubt_file(name, now) }
}

// Asks for a look at a file that may be gone, if there's a report of it to forget.
fn Inbox.doubt_file(edit self, name: Str, now: MonotonicTime) {
  if @reported.has(name) { _ = @arrival(name, now) }
}

// Whether a file was closed, and a look since then couldn't tell that it's finished.
pub fn Inbox.has_doubtful_close(self) -> Bool {
  @waiting.iter().any((_, arrival) => arrival.sign is :finished and arrival.last_seen is not none)
}

// Returns none if no file is waiting.
pub fn Inbox.next_look(self) -> MonotonicTime? {
  @waiting.iter().map((_, arrival) => arrival.look_at).min()
}

// Calls `look` for each file that's due, in the order that they came, with its reported version.
// `reads` is how many times the queue of changes has been read.
pub fn Inbox.look_at_due<E>(
  edit self,
  now: MonotonicTime,
  reads: Size,
  look: fn(Str, edit Arrival, Version?) -> Outcome fails E,
) {
  var due = List<(Size, Text)>()
  @waiting.update_all((name, edit arrival) => {
    arrival.debt.note_caught_up()
    if arrival.look_at <= now { due.push((arrival.turn, copy name)) }
  })

  due.sort_by_int(((turn, _)) => turn)
  for (_, name) in due {
    edit arrival = @waiting.get(name) else panic("it was just listed")
    outcome = look(name, edit arrival, @reported.get(name))
    match outcome {
      :reported(version) => _ = @reported.put(name, version)
      :no_file => _ = @reported.remove(name)
      :look_again(at) => arrival.look_at = at
      :unreadable(at) => {
        _ = @reported.remove(name)
        arrival.look_at = at
      }
      :nothing_new => {}
    }

    if outcome is :look_again(_) | :unreadable(_) { continue }
    if @waiting.remove(name) is some(done) { @settled.add(name, done.debt, reads) }
  }
}
