// What a line's latch depth should be, and why that's the smallest latch that loses nothing.
part of audit

spec fn depth_needed(trace: [Event], number: LineNumber, from: Time) -> Int {
  max(most_held_back(trace, number, from), min(edges_held_back(trace, number), 1))
}

// The most that any of a line's edges left it holding back, including those from before `from`. Any
// other event that finds an edge waiting counts as 1.
spec fn most_held_back(trace: [Event], number: LineNumber, from: Time) -> Int {
  claim result >= 0

  last = trace.last() else return 0
  before = trace[..trace.size - 1]
  earlier = most_held_back(before, number, from)
  if last.line != number or last.time < from { return earlier }
  if last.action is :edge { return max(earlier, edges_held_back(trace, number)) }
  max(earlier, min(edges_held_back(before, number), 1))
}

// Whether a latch that holds `depth` edges would lose one at `from` or later.
spec fn would_lose_an_edge(trace: [Event], number: LineNumber, from: Time, depth: Int) -> Bool {
  last = trace.last() else return false
  before = trace[..trace.size - 1]
  is_full = is_masked_after(before, number) and edges_in_latch(before, number, depth) == depth
  (is_on(last, :edge, number) and last.time >= from and is_full)
    or would_lose_an_edge(before, number, from, depth)
}

// How many edges such a latch holds after the whole trace, start-up and all.
spec fn edges_in_latch(trace: [Event], number: LineNumber, depth: Int) -> Int {
  last = trace.last() else return 0
  before = trace[..trace.size - 1]
  if is_on(last, :unmask, number) or is_on(last, :service, number) { return 0 }
  held = edges_in_latch(before, number, depth)
  is_latched = is_on(last, :edge, number) and is_masked_after(before, number) and held < depth
  if is_latched { held + 1 } else { held }
}

proof fn only_a_shallower_latch_loses(trace: [Event], number: LineNumber, from: Time, depth: Int) {
  require depth >= 1
  claim edges_in_latch(trace, number, depth) == min(edges_held_back(trace, number), depth)
  claim would_lose_an_edge(trace, number, from, depth)
    == (depth < depth_needed(trace, number, from))

  if trace.size > 0 {
    only_a_shallower_latch_loses(trace[..trace.size - 1], number, from, depth)
  }
}

// The depth that's reported is enough to build on, and so is any greater one, but no smaller one.
pub proof fn depth_needed_is_the_least_that_loses_nothing(
  audit: Audit,
  details: Details,
  number: LineNumber,
  depth: Int,
) {
  require audit.details is some(kept) and identical(kept, details)
  require audit.lines.has(number) and depth >= 1
  claim would_lose_an_edge(audit.history, number, audit.from_time(), depth)
    == (depth < details.line(number).waits.depth_needed)

  only_a_shallower_latch_loses(audit.history, number, audit.from_time(), depth)
}

// A line is said to need a deeper latch exactly if it lost an edge.
pub proof fn one_deep_is_enough_only_without_losses(
  trace: [Event],
  number: LineNumber,
  from: Time,
) {
  claim (depth_needed(trace, number, from) <= 1)
    == not losses_in(trace).any(loss => loss.line == number and loss.time >= from)

  if trace.size > 0 {
    one_deep_is_enough_only_without_losses(trace[..trace.size - 1], number, from)
  }
}
