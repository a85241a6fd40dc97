// Applies the actions at the times 0, 1, 2 and so on.
fn line_after(actions: [Action]) -> Line {
  var line = Line.new()
  for time, action in actions { _ = line.apply(action, u64(time)) }
  line
}

test "edges on an unmasked line are delivered, with or without a service" {
  expect line_after([:edge, :edge, :service, :edge]) == Line { edges: 3, delivered: 3, services: 1 }
}

test "a masked line holds its first edge, and loses the rest" {
  var line = line_after([:mask, :edge])
  latch = FullLatch { masked_since: 0, pending_since: 1 }
  expect line.apply(:edge, 7) == latch
  expect line.apply(:edge, 7) == latch
  expect line == Line { state: :holding(latch), edges: 3, lost: 2 }
}

test "unmasking delivers the pending edge, once" {
  expect line_after([:mask, :edge, :unmask, :unmask]) == Line { edges: 1, delivered: 1 }
}

test "a service takes the pending edge, and leaves the line masked" {
  expect line_after([:mask, :edge, :service])
    == Line { state: :masked(0), edges: 1, delivered: 1, services: 1 }
  expect line_after([:mask, :edge, :service, :edge]).lost == 0
}

test "masking a masked line changes nothing" {
  expect line_after([:mask, :mask]) == line_after([:mask])
  expect line_after([:mask, :edge, :mask]) == line_after([:mask, :edge])
}

test "an edge that's carried over fills the latch, and is never counted" {
  var line = Line.in_state(line_after([:mask, :edge, :edge]).state)
  expect line.pending() == 0 and line.is_masked()
  expect line.apply(:edge, 7) == FullLatch { masked_since: 0, pending_since: 1 }
  _ = line.apply(:unmask, 8)
  expect line == Line { edges: 1, lost: 1 }
}
