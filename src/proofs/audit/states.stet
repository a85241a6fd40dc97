// The terms that an Audit's claims use, and each line's mask and latch as the trace alone gives
// them.
part of audit

pub spec fn Audit.options(self) -> ReportOptions {
  ReportOptions { from: @from, worst: @details?.worst }
}

// `from`, or 0 if there is none: the time of the first events that count.
pub spec fn Audit.from_time(self) -> Time { @from else 0 }

pub spec fn Audit.latest(self) -> Time { @history.last()?.time else 0 }

// A line with no event at `from` or later is as the start-up left it.
pub spec fn Audit.line(self, number: LineNumber) -> Line {
  @lines.get(number) else Line.in_state(@start_up.line(number).state)
}

spec fn is_on(event: Event, action: Action, number: LineNumber) -> Bool {
  event.action == action and event.line == number
}

// Whether a line's last mask or unmask event is a mask.
spec fn is_masked_after(trace: [Event], number: LineNumber) -> Bool {
  last = trace.last() else return false
  if last.line == number and last.action is :mask | :unmask { return last.action is :mask }
  is_masked_after(trace[..trace.size - 1], number)
}

// How many edges have found a line masked since it was last unmasked or serviced.
spec fn edges_held_back(trace: [Event], number: LineNumber) -> Int {
  claim result >= 0
  claim if result > 0 { is_masked_after(trace, number) }

  last = trace.last() else return 0
  before = trace[..trace.size - 1]
  if last.line == number and last.action is :unmask | :service { return 0 }
  is_held_back = last.line == number and last.action is :edge and is_masked_after(before, number)
  edges_held_back(before, number) + if is_held_back { 1 } else { 0 }
}

// The time of the mask event that found a line unmasked, if the line has stayed masked since.
spec fn masked_since(trace: [Event], number: LineNumber) -> Time? {
  claim (result is not none) == is_masked_after(trace, number)

  last = trace.last() else return none
  earlier = masked_since(trace[..trace.size - 1], number)
  if is_on(last, :unmask, number) { return none }
  if is_on(last, :mask, number) and earlier is none { last.time } else { earlier }
}

// The time of the first of the edges that a line is holding back, and of the mask behind it.
spec fn full_latch(trace: [Event], number: LineNumber) -> FullLatch? {
  claim (result is not none) == (edges_held_back(trace, number) >= 1)
  claim if result is some(latch) { masked_since(trace, number) == latch.masked_since }

  last = trace.last() else return none
  before = trace[..trace.size - 1]
  if is_on(last, :unmask, number) or is_on(last, :service, number) { return none }
  if full_latch(before, number) is some(latch) { return latch }
  if not is_on(last, :edge, number) { return none }
  FullLatch { masked_since: try masked_since(before, number), pending_since: last.time }
}
