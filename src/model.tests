// A slow model of the spec for tests. It has no latch: it decides each edge's fate by searching the
// whole trace.
import ./events { Action, Event, LineNumber, Time }

// With few lines and small gaps, generated events often share a line or a time.
pub table FewLines | number: LineNumber {
  two              | 2
  ten              | 10
}

pub data Step { action: Action, line: FewLines, is_later: Bool }

pub fn trace_of(steps: [Step]) -> List<Event> {
  var trace = List<Event>(), time: Time = 0
  for step in steps {
    if step.is_later { time += 5 }
    trace.push(Event { time, action: step.action, line: step.line.number })
  }

  trace
}

pub type Fate = delivered | pending | lost(masked_since: Time, pending_since: Time)

// Returns the fate of the edge at that position.
pub fn fate(trace: [Event], at: Int) -> Fate {
  number = trace[at].line
  before = trace[..at].filter(event => event.line == number)
  after = trace[at + 1..].filter(event => event.line == number)

  since_unmask = before[(before.find_last_where(event => event.action is :unmask) else -1) + 1..]
  mask_at = since_unmask.find_where(event => event.action is :mask) else return :delivered
  masked = since_unmask[mask_at..]
  since_clear = masked[(masked.find_last_where(event => event.action is :service) else -1) + 1..]
  if since_clear.first_where(event => event.action is :edge) is some(first) {
    return :lost(masked[0].time, first.time)
  }

  if after.any(event => event.action is :unmask | :service) { :delivered } else { :pending }
}

// Returns the fate of each edge on a line.
pub fn fates(trace: [Event], number: LineNumber) -> List<Fate> {
  var found = List<Fate>()
  for at, event in trace {
    if event.line == number and event.action is :edge { found.push(fate(trace, at)) }
  }

  found
}
