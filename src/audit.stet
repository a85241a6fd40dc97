// Replays a trace's events on all of its lines. It uses no ports, so nothing but the events can
// affect what it finds.
part proofs/audit

import ./details { Details, LineDetails }
import ./events { Action, Event, LineNumber, Time }
import ./lines { FullLatch, Line }
import ./periods { Period }
import ./spans { Losses, LossySpan, OpenSpan }
import ./start_up { StartUp }

pub data Loss { line: LineNumber, time: Time, cause: FullLatch }

pub data Counts { edges: Int, delivered: Int, pending: Int, lost: Int }

// What the command line asks of each trace's report.
pub data ReportOptions {
  from: Time? = none,  // the time of the first events to report on
  worst: u64? = none,  // how many spans to list for each line
}

pub type Audit {
  pub readonly from: Time?,
  start_up: StartUp,                          // the lines that only have events before `from`
  pub readonly lines: Map<LineNumber, Line>,  // the others that the trace names
  pub readonly losses: List<Loss>,            // in the trace's order
  pub readonly details: Details?,             // if they were asked for
  pub readonly history: ProofOnly<List<Event>>,
}
  // Each edge at `from` or later is counted as delivered, pending or lost, and as only one of them.
  claim every number: LineNumber {
    @history.count(event => is_on(event, :edge, number) and event.time >= @from_time())
      == @line(number).delivered + @line(number).pending() + @line(number).lost
  }

  // The losses that are listed are the ones that are counted.
  claim every number: LineNumber {
    @losses.count(loss => loss.line == number) == @line(number).lost
  }

  // Each line is in the state that the trace put it in, and holds at most one edge.
  claim every number: LineNumber {
    @line(number).is_masked() == is_masked_after(@history, number)
      and (@line(number).state.full_latch() is not none) == (edges_held_back(@history, number) >= 1)
  }

  // The times that a line remembers are the trace's, and its edge is counted unless it's early.
  claim every number: LineNumber {
    match @line(number).state {
      :unmasked => true
      :masked(since) => masked_since(@history, number) == since
      :holding(latch) =>
        full_latch(@history, number) == latch and latch.pending_since >= @from_time()
      :holding_uncounted(latch) =>
        full_latch(@history, number) == latch and latch.pending_since < @from_time()
    }
  }

  // The list has each of the trace's losses at `from` or later, with its cause, once and in order.
  claim @losses == losses_since(@history, @from_time())

  // The lines are the ones that the trace names at `from` or later, and each has its edges and
  // services since then.
  claim every number: LineNumber {
    @lines.has(number) == @history.any(event => event.line == number and event.time >= @from_time())
      and @line(number).edges
        == @history.count(event => is_on(event, :edge, number) and event.time >= @from_time())
      and @line(number).services
        == @history.count(event => is_on(event, :service, number) and event.time >= @from_time())
  }

  // No line is in both places, and none is counted until the start-up is over.
  claim every number: LineNumber {
    if @lines.has(number) {
      not @start_up.lines.has(number) and @latest() >= @from_time()
    }
  }

  // Until then, the start-up knows how many edges each line is holding back.
  claim every number: LineNumber {
    if not @lines.has(number) {
      @start_up.line(number).held_back == edges_held_back(@history, number)
    }
  }

  // Between them, the lines have all of those edges and all of the listed losses.
  claim @lines.values().sum(line => line.edges)
    == @history.count(event => event.action is :edge and event.time >= @from_time())
  claim @lines.values().sum(line => line.lost) == @losses.size

  // The details are the trace's, and a line has some exactly if it has a span that reaches `from`.
  claim if @details is some(details) {
    details.end == if @latest() >= @from_time() { @latest() } else { 0 }
  }

  claim if @details is some(details) {
    every number: LineNumber {
      details.lines.has(number) == has_span(@history, number, @from_time())
    }
  }

  claim if @details is some(details) {
    every number: LineNumber {
      if @lines.has(number) {
        are_details_of(details.line(number), @history, number, @from_time())
      } else {
        not details.lines.has(number)
      }
    }
  }

  // Each lost edge is in exactly one span.
  claim if @details is some(details) {
    every number: LineNumber { details.line(number).spans.lost() == @line(number).lost }
  }

// Whether a line's last mask or unmask event is a mask.
spec fn is_masked_after(trace: [Event], number: LineNumber) -> Bool {
  last = trace.last() else return false
  if last.line == number and last.action is :mask | :unmask { return last.action is :mask }
  is_masked_after(trace[..trace.size - 1], number)
}

// How many edges have found a line masked since it was last unmasked or serviced.
spec fn edges_held_back(trace: [Event], number: LineNumber) -> Int {
  claim result >= 0
  claim if result > 0 { is_masked_after(trace, number) }

  last = trace.last() else return 0
  before = trace[..trace.size - 1]
  if last.line == number and last.action is :unmask | :service { return 0 }
  is_held_back = last.line == number and last.action is :edge and is_masked_after(before, number)
  edges_held_back(before, number) + if is_held_back { 1 } else { 0 }
}

// The time of the mask event that found a line unmasked, if the line has stayed masked since.
spec fn masked_since(trace: [Event], number: LineNumber) -> Time? {
  claim (result is not none) == is_masked_after(trace, number)

  last = trace.last() else return none
  earlier = masked_since(trace[..trace.size - 1], number)
  if is_on(last, :unmask, number) { return none }
  if is_on(last, :mask, number) and earlier is none { last.time } else { earlier }
}

// The time of the first of the edges that a line is holding back, and of the mask behind it.
spec fn full_latch(trace: [Event], number: LineNumber) -> FullLatch? {
  claim (result is not none) == (edges_held_back(trace, number) >= 1)
  claim if result is some(latch) { masked_since(trace, number) == latch.masked_since }

  last = trace.last() else return none
  before = trace[..trace.size - 1]
  if is_on(last, :unmask, number) or is_on(last, :service, number) { return none }
  if full_latch(before, number) is some(latch) { return latch }
  if not is_on(last, :edge, number) { return none }
  FullLatch { masked_since: try masked_since(before, number), pending_since: last.time }
}

spec fn losses_in(trace: [Event]) -> [Loss] {
  last = trace.last() else return []
  before = trace[..trace.size - 1]
  if last.action is :edge and full_latch(before, last.line) is some(cause) {
    losses_in(before) + [Loss { line: last.line, time: last.time, cause }]
  } else {
    losses_in(before)
  }
}

// They're the whole trace's losses, with the same causes, apart from those before `from`.
pub spec fn losses_since(trace: [Event], from: Time) -> [Loss] {
  claim result == losses_in(trace).filter(loss => loss.time >= from)
  claim if from == 0 { result == losses_in(trace) }

  last = trace.last() else return []
  before = trace[..trace.size - 1]
  if last.time >= from and last.action is :edge and full_latch(before, last.line) is some(cause) {
    losses_since(before, from) + [Loss { line: last.line, time: last.time, cause }]
  } else {
    losses_since(before, from)
  }
}

spec fn is_on(event: Event, action: Action, number: LineNumber) -> Bool {
  event.action == action and event.line == number
}

// Whether none of the events from that position on is this action on this line.
spec fn has_none_from(trace: [Event], from: Int, action: Action, number: LineNumber) -> Bool {
  every at in max(from, 0)..trace.size { not is_on(trace[at], action, number) }
}

// A loss never sends an engineer to the wrong place. Its times are those of a mask and a later edge
// on its own line, with no unmask since the mask and no service since the edge.
pub proof fn cause_is_in_the_trace(trace: [Event], number: LineNumber) {
  claim if masked_since(trace, number) is some(time) {
    any mask_at in 0..trace.size {
      trace[mask_at] == Event { time, action: :mask, line: number }
        and has_none_from(trace, mask_at, :unmask, number)
    }
  }

  claim if full_latch(trace, number) is some(cause) {
    any edge_at in 0..trace.size {
      trace[edge_at] == Event { time: cause.pending_since, action: :edge, line: number }
        and has_none_from(trace, edge_at, :service, number)
        and any mask_at in 0..edge_at {
          trace[mask_at] == Event { time: cause.masked_since, action: :mask, line: number }
            and has_none_from(trace, mask_at, :unmask, number)
        }
    }
  }

  if trace.size > 0 { cause_is_in_the_trace(trace[..trace.size - 1], number) }
}

// However few spans are listed, no loss is hidden or counted twice, and no worse span is left out.
pub proof fn listing_hides_nothing(audit: Audit, details: Details, number: LineNumber) {
  require audit.details is some(kept) and identical(kept, details)

  spec lossy = details.line(number).spans.lossy(details.end)
  spec listed = details.listed(number)
  spec unlisted = details.unlisted(number)
  claim spans.lost_in(listed) + spans.lost_in(unlisted) == audit.line(number).lost
  claim is_permutation(listed + unlisted, lossy) and listed.size == min(lossy.size, details.worst)
  claim if lossy.size <= Size.max_items() {
    every left_out in unlisted {
      every shown in listed { not spans.is_worse(left_out, shown) }
    }
  }

  permutation_sum(listed + unlisted, lossy, span => span.losses.count)
}

// `--from` hides the earlier losses and no others, and never changes how a line ends.
pub proof fn from_hides_only_early_losses(whole: Audit, later: Audit, number: LineNumber) {
  require whole.history == later.history and whole.from is none
  claim later.losses == whole.losses.filter(loss => loss.time >= later.from_time())
  claim later.line(number).is_masked() == whole.line(number).is_masked()

  // Nor does an earlier loss show in a span.
  claim if later.details is some(details) {
    every span in details.line(number).spans.lossy(details.end) {
      span.losses.first >= later.from_time() and span.losses.last >= later.from_time()
    }
  }
}

// The depth that's reported is enough to build on, and so is any greater one, but no smaller one.
pub proof fn depth_needed_is_the_least_that_loses_nothing(
  audit: Audit,
  details: Details,
  number: LineNumber,
  depth: Int,
) {
  require audit.details is some(kept) and identical(kept, details)
  require audit.lines.has(number) and depth >= 1
  claim would_lose_an_edge(audit.history, number, audit.from_time(), depth)
    == (depth < details.line(number).waits.depth_needed)

  only_a_shallower_latch_loses(audit.history, number, audit.from_time(), depth)
}

// Whether a latch that holds `depth` edges would lose one at `from` or later.
spec fn would_lose_an_edge(trace: [Event], number: LineNumber, from: Time, depth: Int) -> Bool {
  last = trace.last() else return false
  before = trace[..trace.size - 1]
  is_full = is_masked_after(before, number) and edges_in_latch(before, number, depth) == depth
  (is_on(last, :edge, number) and last.time >= from and is_full)
    or would_lose_an_edge(before, number, from, depth)
}

// How many edges such a latch holds after the whole trace, start-up and all.
spec fn edges_in_latch(trace: [Event], number: LineNumber, depth: Int) -> Int {
  last = trace.last() else return 0
  before = trace[..trace.size - 1]
  if is_on(last, :unmask, number) or is_on(last, :service, number) { return 0 }
  held = edges_in_latch(before, number, depth)
  is_latched = is_on(last, :edge, number) and is_masked_after(before, number) and held < depth
  if is_latched { held + 1 } else { held }
}

// A line is said to need a deeper latch exactly if it lost an edge.
pub proof fn one_deep_is_enough_only_without_losses(
  trace: [Event],
  number: LineNumber,
  from: Time,
) {
  claim (depth_needed(trace, number, from) <= 1)
    == not losses_in(trace).any(loss => loss.line == number and loss.time >= from)

  if trace.size > 0 {
    one_deep_is_enough_only_without_losses(trace[..trace.size - 1], number, from)
  }
}

pub spec fn Audit.options(self) -> ReportOptions {
  ReportOptions { from: @from, worst: @details?.worst }
}

pub fn Audit.new(options: ReportOptions = ReportOptions {}) -> Audit {
  claim result.history.is_empty() and result.losses.is_empty()
  claim result.options() == options

  Audit {
    from: options.from,
    start_up: StartUp.new(),
    lines: Map(),
    losses: [],
    details: options.worst.map(Details.new),
    history: proof_only([]),
  }
}

// `from`, or 0 if there is none: the time of the first events that count.
pub spec fn Audit.from_time(self) -> Time { @from else 0 }

pub spec fn Audit.latest(self) -> Time { @history.last()?.time else 0 }

// A line with no event at `from` or later is as the start-up left it.
pub spec fn Audit.line(self, number: LineNumber) -> Line {
  @lines.get(number) else Line.in_state(@start_up.line(number).state)
}

pub fn Audit.replay(edit self, event: Event) uses nothing {
  // Time never goes back into the start-up.
  proved require event.time >= @from_time() or @latest() < @from_time()
  claim @history == old @history + [event] and @options() == old @options()

  // At `from` or later, an edge is listed as lost, with its line and its time, exactly when an
  // earlier one is waiting.
  claim if event.time >= @from_time()
      and event.action is :edge
      and edges_held_back(old @history, event.line) >= 1 {
    @losses.last() is some(loss)
      and loss.line == event.line
      and loss.time == event.time
      and @losses == old @losses + [loss]
  } else {
    @losses == old @losses
  }

  // An edge on an unmasked line is never listed as lost.
  claim if not is_masked_after(old @history, event.line) { @losses == old @losses }

  spec before = @history
  spec from_time = @from_time()
  @history = proof_only(@history + [event])

  // An early event isn't reported on, but the mask or the latch that it leaves can lose an edge.
  if @from is some(from) and event.time < from {
    @start_up.note(event)
    return
  }

  proof nothing_before_first_event(before, event.line, from_time)
  spec found = @line(event.line)
  edit line = @lines.get_or_insert(event.line, Line.new())
  if not @start_up.is_empty() and @start_up.hand_over(event.line) is some(early) {
    prove line == Line.new()
    line = Line.in_state(early.state)
    if edit @details is some(details) { details.carry_over(event.line, early) }
  }

  // Whether it's new, carried over or already counted, the line is as the earlier events left it.
  prove line == found
  prove (line.state is not :unmasked) == is_masked_after(before, event.line)
  prove line.state.full_latch() == full_latch(before, event.line)
  if edit @details is some(details) {
    prove are_details_of(details.line(event.line), before, event.line, from_time)
    details.note(event, line.state)
    prove are_details_of(details.line(event.line), before + [event], event.line, from_time)
    prove every number: LineNumber {
      if number != event.line and are_details_of(details.line(number), before, number, from_time) {
        are_details_of(details.line(number), before + [event], number, from_time)
      }
    }
  }

  if line.apply(event.action, event.time) is some(cause) {
    @losses.push(Loss { line: event.line, time: event.time, cause })
  }

  prove @lines.values().sum(each => each.edges)
    == (old @lines).values().sum(each => each.edges) + if event.action is :edge { 1 } else { 0 }
  prove @lines.values().sum(each => each.lost)
    == (old @lines).values().sum(each => each.lost) + @losses.size - old @losses.size
}

pub fn Audit.totals(self) -> Counts {
  // Each total is the sum of the lines.
  claim result.edges == @lines.values().sum(line => line.edges)
  claim result.delivered == @lines.values().sum(line => line.delivered)
  claim result.pending == @lines.values().sum(line => line.pending())
  claim result.lost == @lines.values().sum(line => line.lost)

  // The totals account for every edge at `from` or later once, and for every loss that's listed.
  claim result.edges
    == @history.count(event => event.action is :edge and event.time >= @from_time())
  claim result.edges == result.delivered + result.pending + result.lost
  claim result.lost == @losses.size

  var totals = Counts { edges: 0, delivered: 0, pending: 0, lost: 0 }
  for _, line in @lines {
    totals.edges += line.edges
    totals.delivered += line.delivered
    totals.pending += line.pending()
    totals.lost += line.lost
  }

  totals
}
