// Remembers which files still need a look, and which version of each has had its report.
import sorted { SortedMap }
import system { FileTime, FsError, Stat }
import ./landing { Sign }
import ./traces { Reading }

// A rewrite within one tick of the disk's clock can leave the Stat as it was, so it takes the
// digest too to tell a new trace from a second announcement of the old one.
pub data Version {
  stat: Stat,
  reading: Reading,
  // Linux's ctime, which `cp -p` can't put back. It also moves for a chmod or a new link, so it
  // only says that the file is worth reading again. It's none if its tick hadn't passed yet.
  touched: FileTime?,
  // The ctime at its replay, if that was for a close or a move in.
  taken_as_closed: FileTime? = none,
}

// A file that may be a new trace.
pub data Arrival {
  sign: Sign,
  look_at: MonotonicTime,
  is_owed: Bool = false,  // whether a trace came, so that a report or a warning has to follow
  last_seen: Sighting? = none,
  has_new_contents: Bool = false,  // as announced since the last look
  // These keep a file that's looked at many times from filling the log.
  last_failure: FsError? = none,
  was_wait_logged: Bool = false,
}

pub data Sighting { stat: Stat, since: MonotonicTime }

// Notes how the file is now, and returns how long it has been that way.
pub fn Arrival.observe(edit self, stat: Stat, now: MonotonicTime) -> Duration {
  if @last_seen is some(seen) and seen.stat == stat { return now - seen.since }
  @last_seen = Sighting { stat, since: now }
  0s
}

// What came of a look at a file.
pub type Outcome =
  | reported(Version)
  | nothing_new
  | no_file
  | look_again(at: MonotonicTime)
  | unreadable(retry_at: MonotonicTime)  // its refusal takes the place of any earlier report

pub type Inbox { waiting: Map<Text, Arrival>, reported: SortedMap<Text, Version> }

pub fn Inbox.new() -> Inbox { Inbox { waiting: Map(), reported: SortedMap.new() } }

pub fn Inbox.note(edit self, name: Str, sign: Sign, now: MonotonicTime) {
  edit arrival = @waiting.get_or_insert(name, Arrival { sign, look_at: now })
  match sign {
    :finished => arrival = Arrival {
      sign,
      look_at: now,
      is_owed: arrival.is_owed,
      has_new_contents: arrival.has_new_contents,
    }
    :growing => arrival.sign = sign  // A busy rig would otherwise cause a look at every write.
    // It may be a new file under the old name, which an earlier close says nothing about.
    :found => if arrival.sign is :finished { arrival.sign = sign }
  }
}

// Notes that a trace has come under that name.
pub fn Inbox.note_trace(edit self, name: Str, now: MonotonicTime) {
  @waiting.get_or_insert(name, Arrival { sign: :found, look_at: now }).is_owed = true
}

pub fn Inbox.was_reported(self, name: Str, stat: Stat) -> Bool { @reported.get(name)?.stat == stat }

// Notes that a file was written, created or moved in. Returns true if a finished trace was still
// waiting under that name.
pub fn Inbox.note_new_contents(edit self, name: Str, now: MonotonicTime) -> Bool {
  edit arrival = @waiting.get_or_insert(name, Arrival { sign: :found, look_at: now })
  arrival.has_new_contents = true
  arrival.sign is :finished
}

// Asks for a look at each reported file whose path begins so, to forget those that are gone.
pub fn Inbox.doubt(edit self, prefix: Str, now: MonotonicTime) {
  names = sorted.with_prefix(@reported.iter(), prefix).map((name, _) => copy name)
  for name in names { @doubt_file(name, now) }
}

// Asks for a look at a file that may be gone, if there's a report of it to forget.
pub fn Inbox.doubt_file(edit self, name: Str, now: MonotonicTime) {
  if @reported.has(name) and not @waiting.has(name) { @note(name, :found, now) }
}

// Whether a file was closed, and a look since then couldn't tell that it's finished.
pub fn Inbox.has_doubtful_close(self) -> Bool {
  @waiting.any((_, arrival) => arrival.sign is :finished and arrival.last_seen is not none)
}

// Returns none if no file is waiting.
pub fn Inbox.next_look(self) -> MonotonicTime? {
  @waiting.map((_, arrival) => arrival.look_at).min()
}

// Calls `look` for each file that's due, in the order that they came, with its reported version.
pub fn Inbox.look_at_due<E>(
  edit self,
  now: MonotonicTime,
  look: fn(Str, edit Arrival, Version?) -> Outcome fails E,
) {
  var settled = Set<Text>()
  for name in @waiting.filter_map((name, arrival) => if arrival.look_at <= now {
    copy name
  } else {
    none
  }) {
    outcome = look(name, edit @waiting[name], @reported.get(name))
    match outcome {
      :reported(version) => _ = @reported.put(name, version)
      :no_file => _ = @reported.remove(name)
      :look_again(at) => @waiting[name].look_at = at
      :unreadable(at) => {
        _ = @reported.remove(name)
        @waiting[name].look_at = at
      }
      :nothing_new => {}
    }

    if outcome is not :look_again(_) | :unreadable(_) { settled.add(name) }
  }

  @waiting.retain((name, _) => not settled.has(name))
}
