// Words the report on one trace.
import printf
import ./audit { Audit, Loss }
import ./details { Details, LineDetails }
import ./events { LineNumber, Time }
import ./lines { Line }
import ./periods { Period }
import ./spans { LossySpan }

// The whole of a report.
pub spec fn text_of(name: Str, audit: Audit) -> [u8] {
  opening_text(name, audit.from) + findings_text(audit)
}

spec fn findings_text(audit: Audit) -> [u8] {
  losses = if audit.details is none { audit.losses[..] } else { [] }
  losses.flat_map(loss => loss_text(loss))
    + audit.lines.keys().sorted().flat_map(number => section_text(audit, number))
    + totals_text(audit.lines.values())
}

pub spec fn opening_text(name: Str, from: Time?) -> [u8] {
  heading(name).bytes + if from is some(time) { "  from {time}\n".bytes } else { [] }
}

pub spec fn loss_text(loss: Loss) -> [u8] {
  "  lost edge on line {loss.line} at {loss.time}: ".bytes
    + "masked since {loss.cause.masked_since}, latch full since {loss.cause.pending_since}\n".bytes
}

// A line's row, and any details.
pub spec fn section_text(audit: Audit, number: LineNumber) -> [u8] {
  row = line_text(number, audit.line(number))
  if audit.details is some(details) { row + details_text(details, number) } else { row }
}

spec fn line_text(number: LineNumber, line: Line) -> [u8] {
  "  line {number}: ".bytes
    + counts_text(line.edges, line.delivered, line.pending(), line.lost)
    + "; services {line.services}, ends ".bytes
    + if line.is_masked() { "masked\n".bytes } else { "unmasked\n".bytes }
}

pub spec fn details_text(details: Details, number: LineNumber) -> [u8] {
  line = details.lines.get(number) else return []
  unlisted = details.unlisted(number)
  summary_text(line, details.end)
    + details.listed(number).flat_map(span => span_text(span))
    + if unlisted.is_empty() { [] } else { unlisted_text(unlisted) }
}

pub spec fn summary_text(line: LineDetails, end: Time) -> [u8] {
  longest = line.spans.longest_until(end) else return []
  row = spans_text(line.spans.count, line.spans.lossy(end).size, longest)
  wait = line.waits.longest_until(end) else return row
  row + waits_text(line.waits.depth_needed, wait)
}

spec fn spans_text(count: Int, with_losses: Int, longest: Period) -> [u8] {
  "    spans {count}, with losses {with_losses}; longest ".bytes + longest_text(longest)
}

spec fn waits_text(depth_needed: Int, longest: Period) -> [u8] {
  "    latch depth needed {depth_needed}; longest wait ".bytes + longest_text(longest)
}

spec fn longest_text(period: Period) -> [u8] {
  length = "{period.length}, from {period.start}\n".bytes
  if period.is_finished { length } else { "at least ".bytes + length }
}

pub spec fn span_text(span: LossySpan) -> [u8] {
  LossySpan { period, edges, losses } = span
  end = if period.is_finished {
    "{period.start + period.length} (".bytes
  } else {
    "the end (at least ".bytes
  }

  "    masked {period.start} to ".bytes
    + end
    + "{period.length}): edges {edges}, lost {losses.count}, ".bytes
    + "first lost at {losses.first}, last at {losses.last}\n".bytes
}

spec fn unlisted_text(unlisted: [LossySpan]) -> [u8] {
  "    not listed: spans {unlisted.size}, lost {spans.lost_in(unlisted)}\n".bytes
}

spec fn totals_text(lines: [Line]) -> [u8] {
  counts = counts_text(
    lines.sum(line => line.edges),
    lines.sum(line => line.delivered),
    lines.sum(line => line.pending()),
    lines.sum(line => line.lost),
  )
  "  total: ".bytes + counts + "\n".bytes
}

spec fn counts_text(edges: Int, delivered: Int, pending: Int, lost: Int) -> [u8] {
  "edges {edges}, delivered {delivered}, pending {pending}, lost {lost}".bytes
}

pub proof fn same_events_give_the_same_report(name: Str, first: Audit, second: Audit) {
  require first.history == second.history and first.details?.worst == second.details?.worst
  require first.from_time() == second.from_time()
  claim if first.from == second.from { text_of(name, first) == text_of(name, second) }

  // `--from 0` only adds its row.
  claim if first.from is none and second.from is some(0) {
    text_of(name, first) == heading(name).bytes + findings_text(first)
      and text_of(name, second) == heading(name).bytes + "  from 0\n".bytes + findings_text(first)
  }

  prove every number: LineNumber { first.line(number) == second.line(number) }
  prove if first.details is some(one) and second.details is some(other) {
    one.end == other.end and every number: LineNumber {
      one.line(number) == other.line(number) and one.lines.has(number) == other.lines.has(number)
    }
  }

  prove every number: LineNumber { section_text(first, number) == section_text(second, number) }

  permutation_of_equal_maps(first.lines, second.lines)
  prove is_permutation(first.lines.keys(), second.lines.keys())
  prove first.lines.keys().sorted() == second.lines.keys().sorted()
  spec numbers = first.lines.keys().sorted()
  prove numbers.flat_map(number => section_text(first, number))
    == numbers.flat_map(number => section_text(second, number))
  prove first.losses == second.losses
  prove totals_text(first.lines.values()) == totals_text(second.lines.values())
}

// What's printed in place of a report, for a trace that couldn't be replayed.
pub fn refusal(name: Str, reason: Str) -> Text { "{heading(name)}  not replayed: {reason}\n" }

fn heading(name: Str) -> Text { "trace {printf.replace_control_chars(name)}\n" }

pub fn describe_opening(name: Str, from: Time?) -> Text {
  claim result == opening_text(name, from)

  if from is some(time) { "{heading(name)}  from {time}\n" } else { heading(name) }
}

pub fn describe_loss(loss: Loss) -> Text {
  claim result == loss_text(loss)

  cause = loss.cause
  why = "masked since {cause.masked_since}, latch full since {cause.pending_since}"
  "  lost edge on line {loss.line} at {loss.time}: {why}\n"
}

pub fn describe_line(number: LineNumber, line: Line) -> Text {
  claim result == line_text(number, line)

  counts = describe_counts(line.edges, line.delivered, line.pending(), line.lost)
  ending = if line.is_masked() { "masked" } else { "unmasked" }
  "  line {number}: {counts}; services {line.services}, ends {ending}\n"
}

pub fn describe_spans(count: Size, with_losses: Size, longest: Period) -> Text {
  claim result == spans_text(count, with_losses, longest)

  "    spans {count}, with losses {with_losses}; longest {describe_longest(longest)}"
}

pub fn describe_waits(depth_needed: Size, longest: Period) -> Text {
  claim result == waits_text(depth_needed, longest)

  "    latch depth needed {depth_needed}; longest wait {describe_longest(longest)}"
}

pub fn describe_span(span: LossySpan) -> Text {
  claim result == span_text(span)

  LossySpan { period, edges, losses } = span
  var row = if period.is_finished {
    "    masked {period.start} to {period.start + period.length} ({period.length}): "
  } else {
    "    masked {period.start} to the end (at least {period.length}): "
  }

  row.add(
    "edges {edges}, lost {losses.count}, first lost at {losses.first}, last at {losses.last}\n"
  )
  row
}

pub fn describe_unlisted(unlisted: [LossySpan]) -> Text {
  claim result == unlisted_text(unlisted)

  "    not listed: spans {unlisted.size}, lost {unlisted.sum(span => span.losses.count)}\n"
}

fn describe_longest(period: Period) -> Text {
  at_least = if period.is_finished { "" } else { "at least " }
  "{at_least}{period.length}, from {period.start}\n"
}

pub fn describe_totals(audit: Audit) -> Text {
  claim result == totals_text(audit.lines.values())

  totals = audit.totals()
  "  total: {describe_counts(totals.edges, totals.delivered, totals.pending, totals.lost)}\n"
}

fn describe_counts(edges: Int, delivered: Int, pending: Int, lost: Int) -> Text {
  "edges {edges}, delivered {delivered}, pending {pending}, lost {lost}"
}
