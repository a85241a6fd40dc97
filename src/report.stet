// Words the report on one trace.
import printf
import ./audit { Audit, Counts, Loss }
import ./events { LineNumber }
import ./lines { Line }

// Passes the report to `add` in pieces, since it may list millions of losses.
pub fn write<E>(name: Str, audit: Audit, add: fn(Str) fails E) uses nothing {
  add(heading(name))
  for loss in audit.losses { add(describe_loss(loss)) }
  for number in audit.lines.keys().sorted() { add(describe_line(number, audit.lines[number])) }
  add(describe_totals(audit.totals()))
}

// What's printed in place of a report, for a trace that couldn't be replayed.
pub fn refusal(name: Str, reason: Str) -> Text { "{heading(name)}  not replayed: {reason}\n" }

fn heading(name: Str) -> Text { "trace {printf.replace_control_chars(name)}\n" }

fn describe_loss(loss: Loss) -> Text {
  cause = loss.cause
  why = "masked since {cause.masked_since}, latch full since {cause.pending_since}"
  "  lost edge on line {loss.line} at {loss.time}: {why}\n"
}

fn describe_line(number: LineNumber, line: Line) -> Text {
  counts = describe_counts(line.edges, line.delivered, line.pending(), line.lost)
  ending = if line.is_masked() { "masked" } else { "unmasked" }
  "  line {number}: {counts}; services {line.services}, ends {ending}\n"
}

fn describe_totals(totals: Counts) -> Text {
  "  total: {describe_counts(totals.edges, totals.delivered, totals.pending, totals.lost)}\n"
}

fn describe_counts(edges: Int, delivered: Int, pending: Int, lost: Int) -> Text {
  "edges {edges}, delivered {delivered}, pending {pending}, lost {lost}"
}
