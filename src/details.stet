// What `--worst` tells of each line: its masked spans, and its edges' waits.
import ./events { Event, LineNumber, Time }
import ./lines { State }
import ./spans { LossySpan, Spans }
import ./start_up { EarlyLine }
import ./waits { Waits }

pub data LineDetails { spans: Spans = Spans.new(), waits: Waits = Waits.new() }

pub type Details {
  pub readonly worst: u64,                           // how many spans to list for each line
  pub readonly lines: Map<LineNumber, LineDetails>,  // those that have been masked
  pub readonly end: Time,                            // the time of the last event
}

pub fn Details.new(worst: u64) -> Details { Details { worst, lines: Map(), end: 0 } }

// A span or a wait that's under way when a line's details begin keeps the time that it began.
pub fn Details.carry_over(edit self, number: LineNumber, early: EarlyLine) {
  if early.state is :masked(since) {
    @lines[number] = LineDetails { spans: Spans.open_since(since) }
  } else if early.state is :holding_uncounted(latch) {
    @lines[number] = LineDetails {
      spans: Spans.open_since(latch.masked_since),
      waits: Waits.open_since(latch.pending_since, early.held_back),
    }
  }
}

// `state` is the one that the event finds its line in. A call for each event would be slower.
pub inline fn Details.note(edit self, event: Event, state: State) {
  @end = event.time
  is_masked = state is not :unmasked
  if not is_masked and event.action is not :mask { return }

  edit line = @lines.get_or_insert(event.line, LineDetails {})
  is_latch_full = state is :holding(_) | :holding_uncounted(_)
  line.spans.note(event.action, event.time, is_latch_full)
  line.waits.note(event.action, event.time, is_masked)
}

// A line that has never been masked has no spans and no waits.
pub spec fn Details.line(self, number: LineNumber) -> LineDetails {
  @lines.get(number) else LineDetails {}
}

spec fn Details.ranked(self, number: LineNumber) -> [LossySpan] {
  spans.worst_first(@line(number).spans.lossy(@end))
}

// The spans that get a row of their own.
pub spec fn Details.listed(self, number: LineNumber) -> [LossySpan] {
  @ranked(number)[..min(@ranked(number).size, @worst)]
}

pub spec fn Details.unlisted(self, number: LineNumber) -> [LossySpan] {
  @ranked(number)[@listed(number).size..]
}
