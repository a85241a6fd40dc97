import ./model
import ./periods { Period }
import ./spans { Losses, LossySpan }

fn expect_agrees_with_model(trace: [Event], from: Time? = none) {
  from_time = from else 0
  var audit = Audit.new(ReportOptions { from }), losses = List<Loss>()
  for at, event in trace {
    audit.replay(event)
    if event.time < from_time { continue }
    if event.action is :edge and model.fate(trace, at) is :lost(masked_since, pending_since) {
      cause = FullLatch { masked_since, pending_since }
      losses.push(Loss { line: event.line, time: event.time, cause })
    }
  }

  expect audit.losses == losses
  covered = trace.filter(event => event.time >= from_time)
  expect Set.of(audit.lines.keys()) == Set.of(covered.map(event => event.line))
  for number, line in audit.lines {
    fates = model.fates(trace, number, from_time)
    expect line.edges == fates.size
    expect line.delivered == fates.count(fate => fate is :delivered)
    expect line.pending() == fates.count(fate => fate is :pending)
    expect line.lost == fates.count(fate => fate is :lost(_, _))
  }
}

test "agrees with the model on generated traces" (steps: List<model.Step>) {
  expect_agrees_with_model(model.trace_of(steps))
}

test "agrees with the model on every trace of six events on one line" {
  for trace in model.every_trace(6) { expect_agrees_with_model(trace) }
}

test "agrees with the model from any time" (steps: List<model.Step>, choice: u8) {
  trace = model.trace_of(steps)
  expect_agrees_with_model(trace, model.time_in(trace, choice))
}

test "agrees with the model from each time, on every trace of six events on one line" {
  for trace in model.every_trace(6) {
    for from in 0..=6 { expect_agrees_with_model(trace, u64(from)) }
  }
}

fn period_of(stretch: model.Stretch) -> Period {
  Period { start: stretch.start, length: u64(stretch.length), is_finished: stretch.end is not none }
}

fn lossy_span_of(span: model.Span) -> LossySpan {
  count = span.losses.size
  losses = Losses { count, first: span.losses[0], last: span.losses[count - 1] }
  LossySpan { period: period_of(span.stretch), edges: span.edges, losses }
}

fn expect_details_agree_with_model(trace: [Event], from: Time? = none) {
  from_time = from else 0
  var audit = Audit.new(ReportOptions { from, worst: 0 }), plain = Audit.new(ReportOptions { from })
  for event in trace {
    audit.replay(event)
    plain.replay(event)
  }

  expect audit.lines == plain.lines and audit.losses == plain.losses and plain.details is none
  details = audit.details else panic("they were asked for")
  for number, _ in audit.lines {
    all = model.spans(trace, number, from_time)
    expect details.lines.has(number) == (all.size > 0)
    line = details.lines.get(number) else continue
    expect line.spans.count == all.size
    expect line.spans.longest(details.end)
      == model.longest(all.map(span => span.stretch)).map(period_of)
    expect line.spans.ranked(details.end) == model.ranked(all).map(lossy_span_of)
    expect line.waits.depth_needed == model.depth_needed(trace, number, from_time)
    expect line.waits.longest(details.end)
      == model.longest(model.waits(trace, number, from_time)).map(period_of)
  }
}

test "the details agree with the model on generated traces" (steps: List<model.Step>) {
  expect_details_agree_with_model(model.trace_of(steps))
}

test "the details agree with the model on every trace of seven events on one line" {
  for trace in model.every_trace(7) { expect_details_agree_with_model(trace) }
}

test "the details agree with the model from any time" (steps: List<model.Step>, choice: u8) {
  trace = model.trace_of(steps)
  expect_details_agree_with_model(trace, model.time_in(trace, choice))
}

test "the details agree with the model from each time, on every trace of six events on one line" {
  for trace in model.every_trace(6) {
    for from in 0..=6 { expect_details_agree_with_model(trace, u64(from)) }
  }
}
