// Reports go to standard output, and the log to standard error.
import io
import logging
import ./audit { Audit, Loss }
import ./report
import ./traces { Verdict }

const batch_bytes = 64 * 1024

pub data OutputLost { cause: io.Error }

pub fn publish(name: Str, verdict: Verdict) {
  match verdict {
    :audited(audit) => {
      if Log.is_enabled(:warn) {
        for loss in audit.losses { log_loss(name, loss) }
      }

      print_report(name, audit)
    }
    :refused(reason) => {
      logging.error("trace not replayed", [("trace", "{name}"), ("reason", "{reason}")])
      print(report.refusal(name, reason))
    }
  }
}

// The numbers are logged as strings, since many JSON readers would round a 64-bit time.
fn log_loss(name: Str, loss: Loss) {
  logging.warn("edge lost", [
    ("trace", "{name}"),
    ("line", "{loss.line}"),
    ("at", "{loss.time}"),
    ("masked_since", "{loss.cause.masked_since}"),
    ("pending_since", "{loss.cause.pending_since}"),
  ])
}

fn print_report(name: Str, audit: Audit) {
  var batch = ""
  report.write(name, audit, piece => {
    batch.add(piece)
    if batch.size >= batch_bytes { print(replace(edit batch, "")) }
  })

  print(batch)
}

fn print(text: Str) {
  io.write_stdout(text) catch cause { fail OutputLost { cause } }
}
