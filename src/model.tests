// A slow model of the spec for tests. It has no latch: it decides each edge's fate by searching the
// whole trace.
import ./events { Action, Event, LineNumber, Time }

// With few lines and small gaps, generated events often share a line or a time.
pub table FewLines | number: LineNumber {
  two              | 2
  ten              | 10
}

pub data Step { action: Action, line: FewLines, is_later: Bool }

pub fn trace_of(steps: [Step]) -> List<Event> {
  var trace = List<Event>(), time: Time = 0
  for step in steps {
    if step.is_later { time += 5 }
    trace.push(Event { time, action: step.action, line: step.line.number })
  }

  trace
}

// Returns every trace of that many events on one line, a tick apart.
pub fn every_trace(size: Size) -> List<List<Event>> {
  List.filled_by(4.pow(size), code => List.filled_by(size, at => {
    Event { time: u64(at), action: Action.all[code / 4.pow(at) % 4], line: 0 }
  }))
}

// Returns a time for `--from` at the event that `choice` picks, or just after it.
pub fn time_in(trace: [Event], choice: u8) -> Time {
  if trace.is_empty() { return 0 }
  trace[Int(choice / 2) % trace.size].time + u64(choice % 2)
}

pub type Fate = delivered | pending | lost(masked_since: Time, pending_since: Time)

// Returns the fate of the edge at that position.
pub fn fate(trace: [Event], at: Int) -> Fate {
  number = trace[at].line
  before = trace[..at].filter(event => event.line == number)
  after = trace[at + 1..].filter(event => event.line == number)

  since_unmask = before[(before.find_last_where(event => event.action is :unmask) else -1) + 1..]
  mask_at = since_unmask.find_where(event => event.action is :mask) else return :delivered
  masked = since_unmask[mask_at..]
  since_clear = masked[(masked.find_last_where(event => event.action is :service) else -1) + 1..]
  if since_clear.first_where(event => event.action is :edge) is some(first) {
    return :lost(masked[0].time, first.time)
  }

  if after.any(event => event.action is :unmask | :service) { :delivered } else { :pending }
}

// Returns the fate of each edge on a line, from that time on.
pub fn fates(trace: [Event], number: LineNumber, from: Time = 0) -> List<Fate> {
  var found = List<Fate>()
  for at, event in trace {
    if event.time < from { continue }
    if event.line == number and event.action is :edge { found.push(fate(trace, at)) }
  }

  found
}

// A span or a wait, which begins at the position `at` in the trace.
pub data Stretch { at: Int, start: Time, end: Time?, length: Int }

// Returns the stretch from that position to the line's next event that's one of the `endings`.
fn stretch_from(trace: [Event], at: Int, endings: [Action]) -> Stretch {
  start = trace[at].time
  ending =
    trace[at..].first_where(event => event.line == trace[at].line and endings.has(event.action))
  end = ending?.time
  Stretch { at, start, end, length: Int((end else trace[trace.size - 1].time) - start) }
}

fn Stretch.is_over_before(self, from: Time) -> Bool { @end is some(end) and end < from }

pub fn longest(stretches: [Stretch]) -> Stretch? {
  stretches.sorted_by(stretch => (-stretch.length, stretch.at)).first()
}

// Returns the position of the mask whose span holds the event at that position, if any does.
fn span_around(trace: [Event], at: Int) -> Int? {
  number = trace[at].line
  from = (trace[..at].find_last_where(event => event.line == number and event.action is :unmask)
      else -1)
    + 1
  from + try trace[from..at + 1].find_where(event => event.line == number and event.action is :mask)
}

pub data Span { stretch: Stretch, edges: Int, losses: List<Time> }

pub fn spans(trace: [Event], number: LineNumber, from: Time = 0) -> List<Span> {
  var found = List<Span>()
  for at, event in trace {
    if event.line != number or span_around(trace, at) != at { continue }
    var span = Span { stretch: stretch_from(trace, at, [:unmask]), edges: 0, losses: [] }
    if span.stretch.is_over_before(from) { continue }
    for edge_at, edge in trace {
      if edge.time < from { continue }
      if edge.action is not :edge or span_around(trace, edge_at) != at { continue }
      span.edges += 1
      if fate(trace, edge_at) is :lost(_, _) { span.losses.push(edge.time) }
    }

    found.push(span)
  }

  found
}

// Returns the spans that lost an edge, with the worst first.
pub fn ranked(all: [Span]) -> List<Span> {
  all
    .filter(span => span.losses.size > 0)
    .sorted_by(span => (-span.losses.size, -span.stretch.length, span.stretch.at))
}

fn is_masked_edge(trace: [Event], at: Int, number: LineNumber) -> Bool {
  trace[at].line == number and trace[at].action is :edge and span_around(trace, at) is not none
}

pub fn waits(trace: [Event], number: LineNumber, from: Time = 0) -> List<Stretch> {
  var found = List<Stretch>()
  for at in 0..trace.size {
    if is_masked_edge(trace, at, number) and fate(trace, at) is not :lost(_, _) {
      wait = stretch_from(trace, at, [:unmask, :service])
      if not wait.is_over_before(from) { found.push(wait) }
    }
  }

  found
}

// Returns the smallest latch that would have lost no edge from that time on, by trying each in
// turn. It's 0 only if the line has no wait to report.
pub fn depth_needed(trace: [Event], number: LineNumber, from: Time = 0) -> Int {
  if waits(trace, number, from).is_empty() { return 0 }

  var depth = 1
  while loses_an_edge(trace, number, from, depth) { depth += 1 }
  depth
}

fn loses_an_edge(trace: [Event], number: LineNumber, from: Time, depth: Int) -> Bool {
  var room = depth
  for at, event in trace {
    if event.line == number and event.action is :unmask | :service { room = depth }
    if not is_masked_edge(trace, at, number) { continue }
    if room > 0 { room -= 1 } else if event.time >= from { return true }
  }

  false
}
