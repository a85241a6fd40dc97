// edge-auditor replay FILE
import cli
import io
import ./output
import ./traces

// Replays interrupt traces, and reports the edges that were lost.
data Options { command: Command }

type Command =
  | replay(file: cli.File)  // replay one trace, and exit with 1 if it lost an edge

Options is cli.Cli { command as "COMMAND" }

const exit_clean: u8 = 0
const exit_edges_lost: u8 = 1
const exit_trouble: u8 = 2

fn replay(file: cli.File) -> u8 {
  verdict = traces.replay(io.open(file.path()))
  output.publish(file.text(), verdict)
  match verdict {
    :audited(audit) => if audit.losses.is_empty() { exit_clean } else { exit_edges_lost }
    :refused(_) => exit_trouble
  }
}

fn run(command: Command) -> u8 {
  match command {
    :replay(file) => replay(file)
  }
}

fn main() -> u8 {
  options = cli.read<Options>("edge-auditor") catch e { return cli.report(e) }
  run(options.command) catch e {
    match e {
      io.Error(cause) => io.report(exit_trouble, "{cause}")
      output.OutputLost(lost) => io.report(exit_trouble, "{lost.cause}")
    }
  }
}
