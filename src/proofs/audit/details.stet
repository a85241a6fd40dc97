// What a line's spans and waits should be, worked out from the trace alone. They leave out the
// edges before `from`, and the spans and waits that ended before.
part of audit

// Whether these are the spans and the waits of that line.
spec fn are_details_of(line: LineDetails, trace: [Event], number: LineNumber, from: Time) -> Bool {
  finished = finished_spans(trace, number, from)
  line.spans.open == open_span(trace, number, from)
    and (line.spans.open is not none) == is_masked_after(trace, number)
    and line.spans.count == finished.size + if is_masked_after(trace, number) { 1 } else { 0 }
    and line.spans.longest_finished == longest_of(finished)
    and line.spans.finished_lossy == finished_lossy_spans(trace, number, from)
    and line.waits.held_back == edges_held_back(trace, number)
    and line.waits.depth_needed == depth_needed(trace, number, from)
    and line.waits.since == full_latch(trace, number)?.pending_since
    and line.waits.longest_finished == longest_of(finished_waits(trace, number, from))
}

// Whether one of a line's events masked it, or found it masked.
spec fn has_span(trace: [Event], number: LineNumber, from: Time) -> Bool {
  last = trace.last() else return false
  before = trace[..trace.size - 1]
  is_in_span = last.action is :mask or is_masked_after(before, number)
  (last.line == number and last.time >= from and is_in_span) or has_span(before, number, from)
}

// The times of a line's edges since the mask that found it unmasked, if it has stayed masked.
spec fn edges_in_span(trace: [Event], number: LineNumber, from: Time) -> [Time] {
  last = trace.last() else return []
  before = trace[..trace.size - 1]
  if not is_masked_after(trace, number) { return [] }
  is_counted = is_on(last, :edge, number) and last.time >= from
  edges_in_span(before, number, from) + if is_counted { [last.time] } else { [] }
}

// The times of those of them that were lost.
spec fn losses_in_span(trace: [Event], number: LineNumber, from: Time) -> [Time] {
  claim every time in result { time >= from }

  last = trace.last() else return []
  before = trace[..trace.size - 1]
  if not is_masked_after(trace, number) { return [] }
  is_lost = is_on(last, :edge, number) and edges_held_back(before, number) >= 1
  losses_in_span(before, number, from)
    + if is_lost and last.time >= from { [last.time] } else { [] }
}

spec fn open_span(trace: [Event], number: LineNumber, from: Time) -> OpenSpan? {
  start = try masked_since(trace, number)
  edges = try Size.of(edges_in_span(trace, number, from).size)
  lost = losses_in_span(trace, number, from)
  if lost.is_empty() { return OpenSpan { start, edges, losses: none } }
  losses = Losses { count: try Size.of(lost.size), first: lost[0], last: lost[lost.size - 1] }
  OpenSpan { start, edges, losses }
}

spec fn finished_spans(trace: [Event], number: LineNumber, from: Time) -> [Period] {
  last = trace.last() else return []
  before = trace[..trace.size - 1]
  if last.time >= from
      and is_on(last, :unmask, number)
      and masked_since(before, number) is some(start) {
    finished_spans(before, number, from) + [periods.from_to(start, last.time, is_finished: true)]
  } else {
    finished_spans(before, number, from)
  }
}

spec fn finished_lossy_spans(trace: [Event], number: LineNumber, from: Time) -> [LossySpan] {
  claim every span in result { span.losses.first >= from and span.losses.last >= from }

  last = trace.last() else return []
  before = trace[..trace.size - 1]
  if last.time >= from
      and is_on(last, :unmask, number)
      and open_span(before, number, from) is some(span)
      and span.losses is some(losses) {
    period = periods.from_to(span.start, last.time, is_finished: true)
    finished_lossy_spans(before, number, from) + [LossySpan { period, edges: span.edges, losses }]
  } else {
    finished_lossy_spans(before, number, from)
  }
}

spec fn finished_waits(trace: [Event], number: LineNumber, from: Time) -> [Period] {
  last = trace.last() else return []
  before = trace[..trace.size - 1]
  is_delivery = is_on(last, :unmask, number) or is_on(last, :service, number)
  if last.time >= from and is_delivery and full_latch(before, number) is some(latch) {
    finished_waits(before, number, from)
      + [periods.from_to(latch.pending_since, last.time, is_finished: true)]
  } else {
    finished_waits(before, number, from)
  }
}

spec fn longest_of(all: [Period]) -> Period? {
  claim (result is none) == all.is_empty()

  // It's the first of the longest.
  claim if result is some(longest) {
    (every period in all { period.length <= longest.length }) and any at in 0..all.size {
      all[at] == longest and every earlier in 0..at { all[earlier].length < longest.length }
    }
  }

  last = try all.last()
  periods.longer(longest_of(all[..all.size - 1]), last)
}

// Until its first event that counts, a line has no details but a span or a wait that's under way.
proof fn nothing_before_first_event(trace: [Event], number: LineNumber, from: Time) {
  claim if not trace.any(event => event.line == number and event.time >= from) {
    edges_in_span(trace, number, from).is_empty()
      and losses_in_span(trace, number, from).is_empty()
      and finished_spans(trace, number, from).is_empty()
      and finished_lossy_spans(trace, number, from).is_empty()
      and finished_waits(trace, number, from).is_empty()
      and most_held_back(trace, number, from) == 0
  }

  if trace.size > 0 {
    nothing_before_first_event(trace[..trace.size - 1], number, from)
  }
}

// However few spans are listed, no loss is hidden or counted twice, and no worse span is left out.
pub proof fn listing_hides_nothing(audit: Audit, details: Details, number: LineNumber) {
  require audit.details is some(kept) and identical(kept, details)

  spec lossy = details.line(number).spans.lossy(details.end)
  spec listed = details.listed(number)
  spec unlisted = details.unlisted(number)
  claim spans.lost_in(listed) + spans.lost_in(unlisted) == audit.line(number).lost
  claim is_permutation(listed + unlisted, lossy) and listed.size == min(lossy.size, details.worst)
  claim if lossy.size <= Size.max_items() {
    every left_out in unlisted {
      every shown in listed { not spans.is_worse(left_out, shown) }
    }
  }

  permutation_sum(listed + unlisted, lossy, span => span.losses.count)
}
