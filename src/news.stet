// What the watch can hear about a file that's in the folder.
import unix { Change }
import ./landing { Sign }

// `is_trace` is true if the news says that a trace has the name, and so is owed a report.
pub table News       | sign: Sign | is_trace: Bool | is_new_contents: Bool {
  created            | :found     | true           | true
  written            | :growing   | false          | true
  closed             | :finished  | true           | false
  // It may have replaced another, with no word of that one's removal.
  moved_in           | :finished  | true           | true
  // The announcement of this same trace may be still to come.
  listed             | :found     | true           | false
  // Its subfolder was listed just now, so news of a subfolder's leaving may be older than this.
  listed_with_folder | :found     | true           | false
  // A listing found it as it was at its report.
  listed_again       | :found     | false          | false
}

// Whether Linux itself told of this.
pub fn News.is_announced(self) -> Bool { self is :created | :written | :closed | :moved_in }

// Returns none unless the change says that a file is there.
pub fn News.of_change(change: Change) -> News? {
  match change.kind {
    _ if change.is_folder => none
    // The watch makes up a write and a close for each file in a new subfolder, finished or not.
    _ if change.was_listed => :listed_with_folder
    :created => :created
    :written => :written
    :closed_after_write => :closed
    :moved_here => :moved_in
    else => none
  }
}
