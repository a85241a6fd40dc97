// Words the report on one trace.
import printf
import ./audit { Audit, Loss }
import ./events { LineNumber }
import ./lines { Line }
import ./periods { Period }
import ./spans { LossySpan }

// The whole of a report.
pub spec fn text_of(name: Str, audit: Audit) -> [u8] {
  heading(name).bytes
    + audit.losses.flat_map(loss => loss_text(loss))
    + audit.lines.keys().sorted().flat_map(number => line_text(number, audit.line(number)))
    + totals_text(audit.lines.values())
}

pub spec fn loss_text(loss: Loss) -> [u8] {
  "  lost edge on line {loss.line} at {loss.time}: ".bytes
    + "masked since {loss.cause.masked_since}, latch full since {loss.cause.pending_since}\n".bytes
}

pub spec fn line_text(number: LineNumber, line: Line) -> [u8] {
  "  line {number}: ".bytes
    + counts_text(line.edges, line.delivered, line.pending(), line.lost)
    + "; services {line.services}, ends ".bytes
    + if line.is_masked() { "masked\n".bytes } else { "unmasked\n".bytes }
}

spec fn totals_text(lines: [Line]) -> [u8] {
  counts = counts_text(
    lines.sum(line => line.edges),
    lines.sum(line => line.delivered),
    lines.sum(line => line.pending()),
    lines.sum(line => line.lost),
  )
  "  total: ".bytes + counts + "\n".bytes
}

spec fn counts_text(edges: Int, delivered: Int, pending: Int, lost: Int) -> [u8] {
  "edges {edges}, delivered {delivered}, pending {pending}, lost {lost}".bytes
}

pub proof fn same_events_give_the_same_report(name: Str, first: Audit, second: Audit) {
  require first.history == second.history
  claim text_of(name, first) == text_of(name, second)

  prove every number: LineNumber { first.line(number) == second.line(number) }

  permutation_of_equal_maps(first.lines, second.lines)
  prove is_permutation(first.lines.keys(), second.lines.keys())
  prove first.lines.keys().sorted() == second.lines.keys().sorted()
  spec numbers = first.lines.keys().sorted()
  prove numbers.flat_map(number => line_text(number, first.line(number)))
    == numbers.flat_map(number => line_text(number, second.line(number)))
  prove first.losses == second.losses
  prove totals_text(first.lines.values()) == totals_text(second.lines.values())
}

// What's printed in place of a report, for a trace that couldn't be replayed.
pub fn refusal(name: Str, reason: Str) -> Text { "{heading(name)}  not replayed: {reason}\n" }

pub fn heading(name: Str) -> Text { "trace {printf.replace_control_chars(name)}\n" }

pub fn describe_loss(loss: Loss) -> Text {
  claim result == loss_text(loss)

  cause = loss.cause
  why = "masked since {cause.masked_since}, latch full since {cause.pending_since}"
  "  lost edge on line {loss.line} at {loss.time}: {why}\n"
}

pub fn describe_line(number: LineNumber, line: Line) -> Text {
  claim result == line_text(number, line)

  counts = describe_counts(line.edges, line.delivered, line.pending(), line.lost)
  ending = if line.is_masked() { "masked" } else { "unmasked" }
  "  line {number}: {counts}; services {line.services}, ends {ending}\n"
}

pub fn describe_spans(count: Size, with_losses: Size, longest: Period) -> Text {
  "    spans {count}, with losses {with_losses}; longest {describe_length(longest)}, from {longest.start}\n"
}

pub fn describe_waits(depth_needed: Size, longest: Period) -> Text {
  "    latch depth needed {depth_needed}; longest wait {describe_length(longest)}, from {longest.start}\n"
}

pub fn describe_span(span: LossySpan) -> Text {
  LossySpan { period, edges, losses } = span
  var row = if period.is_finished {
    "    masked {period.start} to {period.end} ({period.length()}): "
  } else {
    "    masked {period.start} to the end (at least {period.length()}): "
  }

  row.add(
    "edges {edges}, lost {losses.count}, first lost at {losses.first}, last at {losses.last}\n"
  )
  row
}

pub fn describe_unlisted(unlisted: [LossySpan]) -> Text {
  "    not listed: spans {unlisted.size}, lost {unlisted.sum(span => span.losses.count)}\n"
}

fn describe_length(period: Period) -> Text {
  if period.is_finished { "{period.length()}" } else { "at least {period.length()}" }
}

pub fn describe_totals(audit: Audit) -> Text {
  claim result == totals_text(audit.lines.values())

  totals = audit.totals()
  "  total: {describe_counts(totals.edges, totals.delivered, totals.pending, totals.lost)}\n"
}

fn describe_counts(edges: Int, delivered: Int, pending: Int, lost: Int) -> Text {
  "edges {edges}, delivered {delivered}, pending {pending}, lost {lost}"
}
