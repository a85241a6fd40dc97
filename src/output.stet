// Reports go to standard output, and the log to standard error.
import io
import logging
import ./audit { Audit, Loss }
import ./details { Details }
import ./events { LineNumber }
import ./report
import ./traces { Verdict }

const batch_bytes = 64 * 1024

pub data OutputLost { cause: io.Error }

// The whole report, or the refusal with no part of a report.
pub spec fn text_of(name: Str, verdict: Verdict) -> [u8] {
  match verdict {
    :audited(audit) => report.text_of(name, audit)
    :refused(reason) => report.refusal(name, reason).bytes
  }
}

pub fn publish(name: Str, verdict: Verdict) {
  claim if succeeds { io.printed() == text_of(name, verdict) }

  match verdict {
    :audited(audit) => {
      if Log.is_enabled(:warn) {
        for loss in audit.losses { log_loss(name, loss) }
      }

      print_report(name, audit)
    }
    :refused(reason) => {
      logging.error("trace not replayed", [("trace", "{name}"), ("reason", "{reason}")])
      print(report.refusal(name, reason))
    }
  }
}

// The numbers are logged as strings, since many JSON readers would round a 64-bit time.
fn log_loss(name: Str, loss: Loss) {
  logging.warn("edge lost", [
    ("trace", "{name}"),
    ("line", "{loss.line}"),
    ("at", "{loss.time}"),
    ("masked_since", "{loss.cause.masked_since}"),
    ("pending_since", "{loss.cause.pending_since}"),
  ])
}

// Prints in batches, since a report may list millions of losses.
fn print_report(name: Str, audit: Audit) {
  claim if succeeds { io.printed() == report.text_of(name, audit) }

  var batch = report.describe_opening(name, audit.from)
  losses = if audit.details is none { audit.losses[..] } else { [] }
  for at, loss in losses {
    invariant io.printed() is some(out)
      and out + batch.bytes
        == report.opening_text(name, audit.from)
          + losses[..at].flat_map(each => report.loss_text(each))

    add(edit batch, report.describe_loss(loss))
  }

  numbers = audit.lines.keys().sorted()
  for at, number in numbers {
    invariant io.printed() is some(out)
      and out + batch.bytes
        == report.opening_text(name, audit.from)
          + losses.flat_map(each => report.loss_text(each))
          + numbers[..at].flat_map(each => report.section_text(audit, each))

    add(edit batch, report.describe_line(number, audit.lines[number]))
    if audit.details is some(details) { add_details(edit batch, details, number) }
  }

  print(batch + report.describe_totals(audit))
}

fn add_details(edit batch: Text, details: Details, number: LineNumber) {
  claim if succeeds {
    io.printed() is some(out)
      and out + batch.bytes == (old batch).bytes + report.details_text(details, number)
  }

  line = details.lines.get(number) else return
  longest = line.spans.longest(details.end) else panic("a line has no details until it's masked")
  ranked = line.spans.ranked(details.end)
  add(edit batch, report.describe_spans(line.spans.count, ranked.size, longest))
  if line.waits.longest(details.end) is some(wait) {
    add(edit batch, report.describe_waits(line.waits.depth_needed, wait))
  }

  listed = Int(min(details.worst, u64(ranked.size)))
  spec before = (old batch).bytes + report.summary_text(line, details.end)
  for at, span in ranked[..listed] {
    invariant io.printed() is some(out)
      and out + batch.bytes == before + ranked[..at].flat_map(each => report.span_text(each))

    add(edit batch, report.describe_span(span))
  }

  if listed < ranked.size { add(edit batch, report.describe_unlisted(ranked[listed..])) }
}

fn add(edit batch: Text, piece: Str) {
  claim if succeeds {
    io.printed() is some(out) and out + batch.bytes == (old batch).bytes + piece.bytes
  }

  batch.add(piece)
  if batch.size >= batch_bytes { print(replace(edit batch, "")) }
}

fn print(text: Str) {
  io.write_stdout(text) catch cause { fail OutputLost { cause } }
}
