// Remembers which files still need a look, and which version of each has had its report.
import sorted { SortedMap }
import system { FileTime, FsError, Stat }
import ./debts { Debt }
import ./folders
import ./landing { Sign }
import ./news { News }
import ./traces { Reading }

// A rewrite within one tick of the disk's clock can leave the Stat as it was, so it takes the
// digest too to tell a new trace from a second announcement of the old one.
pub data Version {
  stat: Stat,
  reading: Reading,
  // Linux's ctime, which `cp -p` can't put back. It also moves for a chmod or a new link, so it
  // only says that the file is worth reading again. It's none if its tick hadn't passed yet.
  touched: FileTime?,
  // The ctime at its replay, if that was for a close or a move in.
  taken_as_closed: FileTime? = none,
}

// A file that may be a new trace.
pub data Arrival {
  sign: Sign,
  look_at: MonotonicTime,
  turn: Size = 0,
  debt: Debt? = none,  // none if it's only being checked on
  // It took the name of a trace that had just had its look, so that look may have seen this
  // instead.
  follows_a_look: Bool = false,
  last_seen: Sighting? = none,
  has_new_contents: Bool = false,  // as announced since the last look
  // These keep a file that's looked at many times from filling the log.
  last_failure: FsError? = none,
  was_wait_logged: Bool = false,
}

pub data Sighting { stat: Stat, since: MonotonicTime }

fn Arrival.note_sign(edit self, sign: Sign, now: MonotonicTime) {
  match sign {
    :finished => {
      @sign = sign
      @look_at = now
      @last_seen = none
      @last_failure = none
      @was_wait_logged = false
    }
    :growing => @sign = sign  // A busy rig would otherwise cause a look at every write.
    // It may be a new file under the old name, which an earlier close says nothing about.
    :found => if @sign is :finished { @sign = sign }
  }
}

// Notes how the file is now, and returns how long it has been that way.
pub fn Arrival.observe(edit self, stat: Stat, now: MonotonicTime) -> Duration {
  if @last_seen is some(seen) and seen.stat == stat { return now - seen.since }
  @last_seen = Sighting { stat, since: now }
  0s
}

// What came of a look at a file.
pub type Outcome =
  | reported(Version)
  | nothing_new
  | no_file
  | look_again(at: MonotonicTime)
  | unreadable(retry_at: MonotonicTime)  // its refusal takes the place of any earlier report

// A debt that a look has settled. A look goes by name, so the changes that were in the queue then
// may yet show that it met a later trace.
data Settled { debt: Debt, reads_before: Size, has_folder_left: Bool = false }

pub type Inbox {
  waiting: SortedMap<Text, Arrival> = SortedMap.new(),
  turns_given: Size = 0,
  reported: SortedMap<Text, Version> = SortedMap.new(),
  just_settled: SortedMap<Text, Settled> = SortedMap.new(),
  reads: Size = 0,  // of the queue of changes
}

pub fn Inbox.new() -> Inbox { Inbox {} }

// Returns the file's place in the line, and gives it one if it had none.
fn Inbox.arrival(edit self, name: Str, now: MonotonicTime) -> edit Arrival {
  @turns_given += 1
  @waiting.get_or_insert(name, Arrival { sign: :found, look_at: now, turn: @turns_given })
}

// Returns true if the news shows that a trace was missed.
pub fn Inbox.note(edit self, name: Str, news: News, now: MonotonicTime) -> Bool {
  was_displaced = news.is_trace and @note_trace(name, news, now)
  edit arrival = @arrival(name, now)
  was_overwritten = news.is_new_contents and arrival.sign is :finished
  if news.is_new_contents { arrival.has_new_contents = true }
  arrival.note_sign(news.sign, now)
  was_displaced or was_overwritten
}

// Notes that a trace has that name. Returns true if it has displaced one that had no report.
fn Inbox.note_trace(edit self, name: Str, news: News, now: MonotonicTime) -> Bool {
  follows_a_look = @just_settled.get(name) is some(settled) and settled.debt.is_displaced_by(news)
  edit arrival = @arrival(name, now)
  if follows_a_look { arrival.follows_a_look = true }
  earlier = replace(edit arrival.debt, debts.after(arrival.debt, news))
  earlier is some(debt) and debt.is_displaced_by(news)
}

pub fn Inbox.was_reported(self, name: Str, stat: Stat) -> Bool { @reported.get(name)?.stat == stat }

// Notes that a file was removed or moved away.
pub fn Inbox.note_leaving(edit self, name: Str, now: MonotonicTime) {
  if edit @waiting.get(name) is some(arrival) and edit arrival.debt is some(debt) {
    debt.has_left = true
  }

  if edit @just_settled.get(name) is some(settled) { settled.debt.has_left = true }
  @doubt_file(name, now)
}

// Notes that a subfolder has left, or been renamed `to` another path in the folder. Returns the
// names of the traces that this shows were missed.
pub fn Inbox.note_folder_leaving(edit self, path: Str, to: Str?, now: MonotonicTime) -> List<Text> {
  var missed = List<Text>()
  for name in folders.below(@just_settled, path) {
    edit settled = @just_settled.get(name) else panic("it was just listed")
    settled.debt.has_left = true

    // If its own folder had left before, the look may have been in this one. A rename of this one
    // gets no other warning.
    if replace(edit settled.has_folder_left, true) and to is not none {
      _ = @just_settled.remove(name)
      missed.push(name)
    }
  }

  for name in folders.below(@waiting, path) {
    edit arrival = @waiting.get(name) else panic("it was just listed")
    debt = arrival.debt else continue

    // NewSubfolders answers for a folder that leaves so soon after its listing.
    if debt.has_left or debt.news is :listed_with_folder { continue }
    if to is some(new_path) {
      arrival.debt = none
      new_name = new_path + name[path.size..]
      if @note_trace(new_name, debt.news, now) { missed.push(new_name) }
    } else {
      arrival.debt = Debt { ..debt, has_left: true }
    }
  }

  @doubt(path, now)
  missed
}

// Whether the queue may still have news from before a look at a trace.
pub fn Inbox.has_unconfirmed_look(self) -> Bool { not @just_settled.is_empty() }

pub fn Inbox.note_empty_queue(edit self) { @just_settled.clear() }

// Busy rigs may never let the queue be found empty, so the looks are also confirmed by enough
// reads.
pub fn Inbox.note_read(edit self, reads_in_full_queue: Size) {
  @reads += 1
  if @reads % reads_in_full_queue != 0 { return }

  confirmed = @reads - reads_in_full_queue
  @just_settled.retain((_, settled) => settled.reads_before > confirmed)
}

// Asks for a look at each reported file in the folder, to forget those that are gone.
pub fn Inbox.doubt(edit self, folder: Str, now: MonotonicTime) {
  for name in folders.below(@reported, folder) { @doubt_file(name, now) }
}

// Asks for a look at a file that may be gone, if there's a report of it to forget.
fn Inbox.doubt_file(edit self, name: Str, now: MonotonicTime) {
  if @reported.has(name) { _ = @arrival(name, now) }
}

// Whether a file was closed, and a look since then couldn't tell that it's finished.
pub fn Inbox.has_doubtful_close(self) -> Bool {
  @waiting.iter().any((_, arrival) => arrival.sign is :finished and arrival.last_seen is not none)
}

// Returns none if no file is waiting.
pub fn Inbox.next_look(self) -> MonotonicTime? {
  @waiting.iter().map((_, arrival) => arrival.look_at).min()
}

// Calls `look` for each file that's due, in the order that they came, with its reported version.
pub fn Inbox.look_at_due<E>(
  edit self,
  now: MonotonicTime,
  look: fn(Str, edit Arrival, Version?) -> Outcome fails E,
) {
  var due = List<(Size, Text)>()
  @waiting.update_all((name, edit arrival) => {
    // Any news from before its listing has been read by now.
    if edit arrival.debt is some(debt) and debt.news is :listed_with_folder { debt.news = :listed }
    if arrival.look_at <= now { due.push((arrival.turn, copy name)) }
  })

  due.sort_by_int(((turn, _)) => turn)
  for (_, name) in due {
    edit arrival = @waiting.get(name) else panic("it was just listed")
    outcome = look(name, edit arrival, @reported.get(name))
    match outcome {
      :reported(version) => _ = @reported.put(name, version)
      :no_file => _ = @reported.remove(name)
      :look_again(at) => arrival.look_at = at
      :unreadable(at) => {
        _ = @reported.remove(name)
        arrival.look_at = at
      }
      :nothing_new => {}
    }

    if outcome is :look_again(_) | :unreadable(_) { continue }
    if @waiting.remove(name)?.debt is some(debt) {
      _ = @just_settled.put(name, Settled { debt, reads_before: @reads })
    }
  }
}
