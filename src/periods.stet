// How long a line stayed masked, or an edge waited in its latch.
import ./events { Time }

// One that's unfinished runs to the time of the trace's last event.
pub data Period { start: Time, length: u64, is_finished: Bool }

// A trace in which time goes back is refused, so the 0 only gives the spec a value for any input.
pub spec fn from_to(start: Time, end: Time, is_finished: Bool) -> Period {
  Period { start, length: if start <= end { end - start } else { 0 }, is_finished }
}

pub fn Period.new(start: Time, end: Time, is_finished: Bool) -> Period {
  claim result == from_to(start, end, is_finished)

  Period { start, length: end - start, is_finished }
}

// A tie goes to the earlier one.
pub fn longer(earlier: Period?, later: Period) -> Period {
  if earlier is some(period) and period.length >= later.length { period } else { later }
}
