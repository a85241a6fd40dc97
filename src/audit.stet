// Replays a trace's events on all of its lines. It uses no ports, so nothing but the events can
// affect what it finds.
//
// This file has the code that runs, with its claims. Every spec function and lemma is in the part
// for its subject.
part proofs/audit/states, proofs/audit/losses, proofs/audit/details, proofs/audit/latch_depth

import ./details { Details, LineDetails }
import ./events { Action, Event, LineNumber, Time }
import ./lines { FullLatch, Line }
import ./periods { Period }
import ./spans { Losses, LossySpan, OpenSpan }
import ./start_up { StartUp }

pub data Loss { line: LineNumber, time: Time, cause: FullLatch }

pub data Counts { edges: Int, delivered: Int, pending: Int, lost: Int }

// What the command line asks of each trace's report.
pub data ReportOptions {
  from: Time? = none,  // the time of the first events to report on
  worst: u64? = none,  // how many spans to list for each line
}

pub type Audit {
  pub readonly from: Time?,
  start_up: StartUp,                          // the lines that only have events before `from`
  pub readonly lines: Map<LineNumber, Line>,  // the others that the trace names
  pub readonly losses: List<Loss>,            // in the trace's order
  pub readonly details: Details?,             // if they were asked for
  pub readonly history: ProofOnly<List<Event>>,
}
  // Each edge at `from` or later is counted as delivered, pending or lost, and as only one of them.
  claim every number: LineNumber {
    @history.count(event => is_on(event, :edge, number) and event.time >= @from_time())
      == @line(number).delivered + @line(number).pending() + @line(number).lost
  }

  // The losses that are listed are the ones that are counted.
  claim every number: LineNumber {
    @losses.count(loss => loss.line == number) == @line(number).lost
  }

  // Each line is in the state that the trace put it in, and holds at most one edge.
  claim every number: LineNumber {
    @line(number).is_masked() == is_masked_after(@history, number)
      and (@line(number).state.full_latch() is not none) == (edges_held_back(@history, number) >= 1)
  }

  // The times that a line remembers are the trace's, and its edge is counted unless it's early.
  claim every number: LineNumber {
    match @line(number).state {
      :unmasked => true
      :masked(since) => masked_since(@history, number) == since
      :holding(latch) =>
        full_latch(@history, number) == latch and latch.pending_since >= @from_time()
      :holding_uncounted(latch) =>
        full_latch(@history, number) == latch and latch.pending_since < @from_time()
    }
  }

  // The list has each of the trace's losses at `from` or later, with its cause, once and in order.
  claim @losses == losses_since(@history, @from_time())

  // The lines are the ones that the trace names at `from` or later, and each has its edges and
  // services since then.
  claim every number: LineNumber {
    @lines.has(number) == @history.any(event => event.line == number and event.time >= @from_time())
      and @line(number).edges
        == @history.count(event => is_on(event, :edge, number) and event.time >= @from_time())
      and @line(number).services
        == @history.count(event => is_on(event, :service, number) and event.time >= @from_time())
  }

  // No line is in both places, and none is counted until the start-up is over.
  claim every number: LineNumber {
    if @lines.has(number) {
      not @start_up.lines.has(number) and @latest() >= @from_time()
    }
  }

  // Until then, the start-up knows how many edges each line is holding back.
  claim every number: LineNumber {
    if not @lines.has(number) {
      @start_up.line(number).held_back == edges_held_back(@history, number)
    }
  }

  // Between them, the lines have all of those edges and all of the listed losses.
  claim @lines.values().sum(line => line.edges)
    == @history.count(event => event.action is :edge and event.time >= @from_time())
  claim @lines.values().sum(line => line.lost) == @losses.size

  // The details are the trace's, and a line has some exactly if it has a span that reaches `from`.
  claim if @details is some(details) {
    details.end == if @latest() >= @from_time() { @latest() } else { 0 }
  }

  claim if @details is some(details) {
    every number: LineNumber {
      details.lines.has(number) == has_span(@history, number, @from_time())
    }
  }

  claim if @details is some(details) {
    every number: LineNumber {
      if @lines.has(number) {
        are_details_of(details.line(number), @history, number, @from_time())
      } else {
        not details.lines.has(number)
      }
    }
  }

  // Each lost edge is in exactly one span.
  claim if @details is some(details) {
    every number: LineNumber { details.line(number).spans.lost() == @line(number).lost }
  }

pub fn Audit.new(options: ReportOptions = ReportOptions {}) -> Audit {
  claim result.history.is_empty() and result.losses.is_empty()
  claim result.options() == options

  Audit {
    from: options.from,
    start_up: StartUp.new(),
    lines: Map(),
    losses: [],
    details: options.worst.map(Details.new),
    history: proof_only([]),
  }
}

pub fn Audit.replay(edit self, event: Event) uses nothing {
  // Time never goes back into the start-up.
  proved require event.time >= @from_time() or @latest() < @from_time()
  claim @history == old @history + [event] and @options() == old @options()

  // At `from` or later, an edge is listed as lost, with its line and its time, exactly when an
  // earlier one is waiting.
  claim if event.time >= @from_time()
      and event.action is :edge
      and edges_held_back(old @history, event.line) >= 1 {
    @losses.last() is some(loss)
      and loss.line == event.line
      and loss.time == event.time
      and @losses == old @losses + [loss]
  } else {
    @losses == old @losses
  }

  // An edge on an unmasked line is never listed as lost.
  claim if not is_masked_after(old @history, event.line) { @losses == old @losses }

  spec before = @history
  spec from_time = @from_time()
  @history = proof_only(@history + [event])

  // An early event isn't reported on, but the mask or the latch that it leaves can lose an edge.
  if @from is some(from) and event.time < from {
    @start_up.note(event)
    return
  }

  proof nothing_before_first_event(before, event.line, from_time)
  spec found = @line(event.line)
  edit line = @lines.get_or_insert(event.line, Line.new())
  if not @start_up.is_empty() and @start_up.hand_over(event.line) is some(early) {
    prove line == Line.new()
    line = Line.in_state(early.state)
    if edit @details is some(details) { details.carry_over(event.line, early) }
  }

  // Whether it's new, carried over or already counted, the line is as the earlier events left it.
  prove line == found
  prove (line.state is not :unmasked) == is_masked_after(before, event.line)
  prove line.state.full_latch() == full_latch(before, event.line)
  if edit @details is some(details) {
    prove are_details_of(details.line(event.line), before, event.line, from_time)
    prove details.line(event.line).spans.lost() == line.lost
    details.note(event, line.state)
    prove are_details_of(details.line(event.line), before + [event], event.line, from_time)
    prove every number: LineNumber {
      if number != event.line and are_details_of(details.line(number), before, number, from_time) {
        are_details_of(details.line(number), before + [event], number, from_time)
      }
    }
  }

  if line.apply(event.action, event.time) is some(cause) {
    @losses.push(Loss { line: event.line, time: event.time, cause })
  }

  prove line.is_masked() == is_masked_after(before + [event], event.line)
  prove line.state.full_latch() == full_latch(before + [event], event.line)
  prove every number: LineNumber {
    if number != event.line { @line(number) == (old self).line(number) }
  }

  prove @lines.values().sum(each => each.edges)
    == (old @lines).values().sum(each => each.edges) + if event.action is :edge { 1 } else { 0 }
  prove @lines.values().sum(each => each.lost)
    == (old @lines).values().sum(each => each.lost) + @losses.size - old @losses.size
}

pub fn Audit.totals(self) -> Counts {
  // Each total is the sum of the lines.
  claim result.edges == @lines.values().sum(line => line.edges)
  claim result.delivered == @lines.values().sum(line => line.delivered)
  claim result.pending == @lines.values().sum(line => line.pending())
  claim result.lost == @lines.values().sum(line => line.lost)

  // The totals account for every edge at `from` or later once, and for every loss that's listed.
  claim result.edges
    == @history.count(event => event.action is :edge and event.time >= @from_time())
  claim result.edges == result.delivered + result.pending + result.lost
  claim result.lost == @losses.size

  var totals = Counts { edges: 0, delivered: 0, pending: 0, lost: 0 }
  for _, line in @lines {
    totals.edges += line.edges
    totals.delivered += line.delivered
    totals.pending += line.pending()
    totals.lost += line.lost
  }

  totals
}
