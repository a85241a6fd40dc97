// Reports go to standard output.
import io
import ./audit { Audit }
import ./report
import ./traces { Verdict }

const batch_bytes = 64 * 1024

pub data OutputLost { cause: io.Error }

pub fn publish(name: Str, verdict: Verdict) {
  match verdict {
    :audited(audit) => print_report(name, audit)
    :refused(reason) => print(report.refusal(name, reason))
  }
}

fn print_report(name: Str, audit: Audit) {
  var batch = ""
  report.write(name, audit, piece => {
    batch.add(piece)
    if batch.size >= batch_bytes { print(replace(edit batch, "")) }
  })

  print(batch)
}

fn print(text: Str) {
  io.write_stdout(text) catch cause { fail OutputLost { cause } }
}
