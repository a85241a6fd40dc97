// Decides when a file in the capture folder is a finished trace.

// The latest thing that the system has said about a file.
pub type Sign =
  | finished  // it was closed after writing, or moved in
  | growing   // it was written to, and hasn't been closed since
  | found     // it's there, as at the start or after a hard link, and no close may ever come

// What one look at a file showed.
pub data Look {
  is_open_for_writing: Bool?,  // Linux only says for a user's own files, or to root.
  is_empty: Bool,
  unchanged_for: Duration,
}

// How long a file has to stay unchanged, where Linux leaves a doubt.
const brief_quiet = 100ms
const short_quiet = 2s
const long_quiet = 1m

pub fn has_landed(sign: Sign, look: Look) -> Bool {
  // A trace isn't taken while it's known to be open for writing, and no other waits forever.
  claim if look.is_open_for_writing is some(true) { not result }
  claim if look.is_open_for_writing is not some(true) {
    result or look.unchanged_for < if sign is :finished { 2s } else { 1m }
  }

  // A closed trace that Linux says nobody has open doesn't wait at all.
  claim if look.is_open_for_writing is some(false) and sign is :finished { result }

  match look.is_open_for_writing {
    some(true) => false
    some(false) if sign is :finished => true
    // Linux announces a new file just before it counts the file as open.
    some(false) => not look.is_empty or look.unchanged_for >= short_quiet
    // The rig may have begun its next capture since that close, so give the news time to arrive.
    // Emptying a large file is only announced when it's done.
    none if sign is :finished => look.unchanged_for
      >= if look.is_empty { short_quiet } else { brief_quiet }
    // A rig that buffers its output leaves the file empty at first.
    none if sign is :growing or look.is_empty => look.unchanged_for >= long_quiet
    none => look.unchanged_for >= short_quiet
  }
}

// Whether the last part of a path is a name that programs give to what they haven't finished.
pub fn is_temporary(path: [u8]) -> Bool {
  name = path[(path.find_last('/') else -1) + 1..]
  name.starts_with(".") or name.ends_with("~") or name.ends_with(".tmp") or name.ends_with(".part")
}
