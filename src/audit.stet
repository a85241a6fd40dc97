// Replays a trace's events on all of its lines. It uses no ports, so nothing but the events can
// affect what it finds.
import ./events { Event, LineNumber, Time }
import ./lines { FullLatch, Line }

pub data Loss { line: LineNumber, time: Time, cause: FullLatch }

pub type Audit {
  pub readonly lines: Map<LineNumber, Line>,
  pub readonly losses: List<Loss>,  // in the trace's order
  history: ProofOnly<List<Event>>,
}
  // Each edge in the trace is counted as delivered, pending or lost, and as only one of them.
  claim every number: LineNumber {
    @history.count(event => event.line == number and event.action is :edge)
      == @line(number).delivered + @line(number).pending() + @line(number).lost
  }

  // The losses that are listed are the ones that are counted.
  claim every number: LineNumber {
    @losses.count(loss => loss.line == number) == @line(number).lost
  }

  // Each line is in the state that the trace put it in, and holds at most one edge.
  claim every number: LineNumber {
    @line(number).is_masked() == is_masked_after(@history, number)
      and @line(number).pending() == min(edges_held_back(@history, number), 1)
  }

// Whether a line's last mask or unmask event is a mask.
spec fn is_masked_after(trace: [Event], number: LineNumber) -> Bool {
  last = trace.last() else return false
  if last.line == number and last.action is :mask | :unmask { return last.action is :mask }
  is_masked_after(trace[..trace.size - 1], number)
}

// How many edges have found a line masked since it was last unmasked or serviced.
spec fn edges_held_back(trace: [Event], number: LineNumber) -> Int {
  claim result >= 0

  last = trace.last() else return 0
  before = trace[..trace.size - 1]
  if last.line == number and last.action is :unmask | :service { return 0 }
  is_held_back = last.line == number and last.action is :edge and is_masked_after(before, number)
  edges_held_back(before, number) + if is_held_back { 1 } else { 0 }
}

pub fn Audit.new() -> Audit {
  claim result.history.is_empty() and result.losses.is_empty()

  Audit { lines: Map(), losses: [], history: proof_only([]) }
}

// A line that the trace hasn't named is still as it started.
spec fn Audit.line(self, number: LineNumber) -> Line { @lines.get(number) else Line.new() }

pub fn Audit.replay(edit self, event: Event) uses nothing {
  claim @history == old @history + [event]

  // An edge is listed as lost, with its line and its time, exactly when an earlier one is waiting.
  claim if event.action is :edge and edges_held_back(old @history, event.line) >= 1 {
    @losses.last() is some(loss)
      and loss.line == event.line
      and loss.time == event.time
      and @losses == old @losses + [loss]
  } else {
    @losses == old @losses
  }

  // An edge on an unmasked line is never listed as lost.
  claim if not is_masked_after(old @history, event.line) { @losses == old @losses }

  edit line = @lines.get_or_insert(event.line, Line.new())
  if line.apply(event.action, event.time) is some(cause) {
    @losses.push(Loss { line: event.line, time: event.time, cause })
  }

  @history = proof_only(@history + [event])
}
