// How long a line stayed masked, or an edge waited in its latch.
import ./events { Time }

// One that's unfinished ends at the time of the trace's last event.
pub data Period { start: Time, end: Time, is_finished: Bool }

pub fn Period.length(self) -> i128 { i128(@end) - i128(@start) }

// A tie goes to the earlier one.
pub fn longer(earlier: Period?, later: Period) -> Period {
  if earlier is some(period) and period.length() >= later.length() { period } else { later }
}
