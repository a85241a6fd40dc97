// Decides how far the queue of changes is read between two turns at the files that are due.
import unix { Change }

pub type Round {
  needs_whole_queue: Bool = false,
  // The reads that have said that changes were lost. After a flooded round, it begins at 1.
  overflows: Size = 0,
}

// A subfolder that the first listing found mustn't be heard of as new after its traces' reports.
pub fn Round.first() -> Round { Round { needs_whole_queue: true } }

// Returns the next round, which is one read unless something asks for more.
pub fn Round.following(self) -> Round {
  Round { overflows: if @is_flooded() { 1 } else { 0 } }
}

pub fn Round.ask_for_whole_queue(edit self) { @needs_whole_queue = true }

// Takes the changes from one read.
pub fn Round.note(edit self, changes: [Change]) {
  were_some_lost = changes.any(change => change.kind is :events_lost)
  if were_some_lost { @overflows += 1 }

  // What became of a subfolder, or of one that a listing found, may be further back in the queue.
  if were_some_lost or changes.any(change => change.is_folder) { @needs_whole_queue = true }
}

pub fn Round.wants_another_read(self) -> Bool { @needs_whole_queue and not @is_flooded() }

// Busy rigs can fill the queue again in the time that a large folder takes to list. Then it's never
// empty, so each listing is followed by its replays.
fn Round.is_flooded(self) -> Bool { @overflows > 1 }
