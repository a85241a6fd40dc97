import ./events { Action }
import ./model

fn expect_agrees_with_model(trace: [Event]) {
  var audit = Audit.new(), losses = List<Loss>()
  for at, event in trace {
    audit.replay(event)
    if event.action is :edge and model.fate(trace, at) is :lost(masked_since, pending_since) {
      cause = FullLatch { masked_since, pending_since }
      losses.push(Loss { line: event.line, time: event.time, cause })
    }
  }

  expect audit.losses == losses
  expect Set.of(audit.lines.keys()) == Set.of(trace.map(event => event.line))
  for number, line in audit.lines {
    fates = model.fates(trace, number)
    expect line.edges == fates.size
    expect line.delivered == fates.count(fate => fate is :delivered)
    expect line.pending() == fates.count(fate => fate is :pending)
    expect line.lost == fates.count(fate => fate is :lost(_, _))
  }
}

test "agrees with the model on generated traces" (steps: List<model.Step>) {
  expect_agrees_with_model(model.trace_of(steps))
}

test "agrees with the model on every trace of six events on one line" {
  for code in 0..4.pow(6) {
    trace = List.filled_by(6, at => {
      Event { time: u64(at), action: Action.all[code / 4.pow(at) % 4], line: 0 }
    })

    expect_agrees_with_model(trace)
  }
}
