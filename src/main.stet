// edge-auditor watch [--from T] [--worst N] FOLDER
// edge-auditor replay [--from T] [--worst N] FILE
import cli
import io
import logging
import sockets
import ./audit { ReportOptions, losses_since }
import ./output
import ./traces
import ./watcher
import ./writers

// Replays interrupt traces, and reports the edges that were lost.
data Options { command: Command }

type Command =
  | watch(folder: cli.File, ReportArguments)  // replay each trace that lands in a folder
  | replay(file: cli.File, ReportArguments)  // replay one trace, and exit with 1 if it lost an edge

data ReportArguments {
  from: List<u64>,   // report only on the events at time T or later
  worst: List<u64>,  // list each line's N worst masked spans, in place of its lost edges
}

// Each use of an option is kept, so that a bad value is refused even if a good one follows it.
fn ReportArguments.options(self) -> ReportOptions {
  ReportOptions { from: @from.last(), worst: @worst.last() }
}

Options is cli.Cli { command as "COMMAND" }
ReportArguments is cli.Cli { from as "--from T", worst as "--worst N" }

const exit_clean: u8 = 0
const exit_edges_lost: u8 = 1
const exit_trouble: u8 = 2

// How long a report that's being printed has to finish after a signal.
const grace = 10s

fn watch(folder: cli.File, options: ReportOptions) -> u8 {
  (_, received) =
    sockets.until_signal([:int, :term], grace, () => watcher.watch(folder.path(), options))
  if received is some(signal) { Signals.exit_with_signal(signal) }
  exit_clean
}

fn replay(file: cli.File, options: ReportOptions) -> u8 {
  claim never uses files except [files.read]

  // What's printed, and the exit code, are the right ones for the file's bytes.
  claim every contents: List<u8> {
    if succeeds and io.holds(file.path().display(), contents) {
      any traces.replay(_, _, _) returned replayed {
        traces.is_verdict_on(contents, options, replayed.verdict)
          and io.printed() == output.text_of(file.text(), replayed.verdict)
          and result == match replayed.verdict {
            :audited(found) => if losses_since(found.history, options.from else 0).is_empty() {
              0
            } else {
              1
            }
            :refused(_) => 2
          }
      }
    }
  }

  // Nothing's printed about a regular file until Linux has been asked, and hasn't said it's open.
  claim before output.publish(_, _) {
    (io.is_open_for_writing called or any io.File.stat(_) returned stat { stat.kind is not :file })
      and every io.is_open_for_writing(_) returned is_open { is_open is not some(true) }
  }

  opened = io.open(file.path())

  // The Stat comes first, so that whatever is written after Linux's answer shows as a change.
  at_start = opened.stat()
  writers.refuse_if_open(file.path(), at_start)
  verdict = traces.replay(opened, at_start, options).verdict
  output.publish(file.text(), verdict)
  prove io.printed() == output.text_of(file.text(), verdict)
  match verdict {
    :audited(found) => if found.losses.is_empty() { exit_clean } else { exit_edges_lost }
    :refused(_) => exit_trouble
  }
}

fn run(command: Command) -> u8 {
  match command {
    :watch(folder, arguments) => watch(folder, arguments.options())
    :replay(file, arguments) => replay(file, arguments.options())
  }
}

fn give_up(message: LogLine, cause: io.Error) -> u8 {
  logging.error(message, [("reason", "{cause.unquoted()}")])
  exit_trouble
}

fn main() -> u8 {
  options = cli.read<Options>("edge-auditor") catch e { return cli.report(e) }
  level = logging.level_setting("LOG_LEVEL")
  with Log = logging.JsonLogger.new(min_level: level else :info) {
    run(options.command) catch e {
      match e {
        io.Error(cause) => give_up("can't read", cause)
        output.OutputLost(lost) => give_up("can't write the report", lost.cause)
        writers.OpenForWriting(trace) => {
          logging.error("the trace is still open for writing", [("trace", "{trace.name}")])
          exit_trouble
        }
      }
    }
  }
}
