// What a line's details should be, worked out from the trace alone, for the claims of
// src/audit.stet.
part of audit

// Whether these are the spans and the waits of that line.
spec fn are_details_of(line: LineDetails, trace: [Event], number: LineNumber) -> Bool {
  finished = finished_spans(trace, number)
  line.spans.open == open_span(trace, number)
    and (line.spans.open is not none) == is_masked_after(trace, number)
    and line.spans.count == finished.size + if is_masked_after(trace, number) { 1 } else { 0 }
    and line.spans.longest_finished == longest_of(finished)
    and line.spans.finished_lossy == finished_lossy_spans(trace, number)
    and line.waits.held_back == edges_held_back(trace, number)
    and line.waits.depth_needed == most_held_back(trace, number)
    and line.waits.since == full_latch(trace, number)?.pending_since
    and line.waits.longest_finished == longest_of(finished_waits(trace, number))
}

// The times of a line's edges since the mask that found it unmasked, if it has stayed masked.
spec fn edges_in_span(trace: [Event], number: LineNumber) -> [Time] {
  last = trace.last() else return []
  before = trace[..trace.size - 1]
  if not is_masked_after(trace, number) { return [] }
  edges_in_span(before, number) + if is_on(last, :edge, number) { [last.time] } else { [] }
}

// The times of those of them that were lost.
spec fn losses_in_span(trace: [Event], number: LineNumber) -> [Time] {
  last = trace.last() else return []
  before = trace[..trace.size - 1]
  if not is_masked_after(trace, number) { return [] }
  is_lost = is_on(last, :edge, number) and edges_held_back(before, number) >= 1
  losses_in_span(before, number) + if is_lost { [last.time] } else { [] }
}

spec fn open_span(trace: [Event], number: LineNumber) -> OpenSpan? {
  start = try masked_since(trace, number)
  edges = try Size.of(edges_in_span(trace, number).size)
  lost = losses_in_span(trace, number)
  if lost.is_empty() { return OpenSpan { start, edges, losses: none } }
  losses = Losses { count: try Size.of(lost.size), first: lost[0], last: lost[lost.size - 1] }
  OpenSpan { start, edges, losses }
}

spec fn finished_spans(trace: [Event], number: LineNumber) -> [Period] {
  last = trace.last() else return []
  before = trace[..trace.size - 1]
  if is_on(last, :unmask, number) and masked_since(before, number) is some(start) {
    finished_spans(before, number) + [periods.from_to(start, last.time, is_finished: true)]
  } else {
    finished_spans(before, number)
  }
}

spec fn finished_lossy_spans(trace: [Event], number: LineNumber) -> [LossySpan] {
  last = trace.last() else return []
  before = trace[..trace.size - 1]
  if is_on(last, :unmask, number)
      and open_span(before, number) is some(span)
      and span.losses is some(losses) {
    period = periods.from_to(span.start, last.time, is_finished: true)
    finished_lossy_spans(before, number) + [LossySpan { period, edges: span.edges, losses }]
  } else {
    finished_lossy_spans(before, number)
  }
}

spec fn finished_waits(trace: [Event], number: LineNumber) -> [Period] {
  last = trace.last() else return []
  before = trace[..trace.size - 1]
  is_delivery = is_on(last, :unmask, number) or is_on(last, :service, number)
  if is_delivery and full_latch(before, number) is some(latch) {
    finished_waits(before, number)
      + [periods.from_to(latch.pending_since, last.time, is_finished: true)]
  } else {
    finished_waits(before, number)
  }
}

spec fn longest_of(all: [Period]) -> Period? {
  claim (result is none) == all.is_empty()

  // It's the first of the longest.
  claim if result is some(longest) {
    (every period in all { period.length <= longest.length }) and any at in 0..all.size {
      all[at] == longest and every earlier in 0..at { all[earlier].length < longest.length }
    }
  }

  last = try all.last()
  periods.longer(longest_of(all[..all.size - 1]), last)
}

spec fn most_held_back(trace: [Event], number: LineNumber) -> Int {
  if trace.is_empty() { return 0 }
  max(most_held_back(trace[..trace.size - 1], number), edges_held_back(trace, number))
}
