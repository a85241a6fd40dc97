// These tests run the real main on a simulated machine. So do those of details, report, start_up,
// traces and writers, with the helpers here.
import server/scenarios { CommandResult, HostProcess, run_command, start_command, write_file }

// ## Running the tool

pub fn with_tool(scene: fn()) { scenarios.run(main, autostart: false, scene) }

pub fn replay_text(trace: [u8], options: Str = "") -> CommandResult {
  write_file("t", trace)
  run_command("replay t {options}")
}

pub fn expect_report(options: Str, trace: Str, exit_code: Int, expected: Str) {
  command = each("replay {options} a.trace", "replay a.trace {options}")
  with_tool(() => {
    write_file("a.trace", trace)
    replayed = run_command(command)
    expect replayed.stdout == expected and replayed.exit_code == exit_code
  })
}

// Returns each line of a log without its first field, which is the time of day.
pub fn log_entries(log: Str) -> List<Text> {
  log.lines().map(line => copy (line.cut(',').1 else line))
}

// ## Samples

pub const two_lines = """
  # time event line
  100 mask 10
  110 edge 10
  115 edge 2
  116 service 2
  120 edge 10
  130 unmask 10
  135 service 10
  140 mask 2
  150 edge 2
  150 edge 2

  """

pub const start_up = """
  0 mask 3
  10 edge 3
  20 edge 3
  30 edge 3
  90 unmask 3
  95 service 3

  """

pub const masked_across_100 = """
  0 mask 3
  10 edge 3
  20 edge 3
  30 edge 3
  150 edge 3
  160 unmask 3

  """

pub const cut_short = "it doesn't end with a newline, so the trace may have been cut short"

// ## The command line

test "a missing file or a wrong command exits with 2" with scenarios {
  with_tool(() => {
    missing = run_command("replay nowhere")
    expect missing.exit_code == 2 and missing.stderr.contains("no such file or folder")
    no_folder = run_command("watch nowhere")
    expect no_folder.exit_code == 2 and no_folder.stdout == ""
    expect no_folder.stderr.contains("nowhere")
    expect run_command("rewind t").exit_code == 2
  })
}

test "an N that isn't an unsigned 64-bit number is a usage error" with scenarios {
  with_tool(() => {
    write_file("t", "1 edge 3\n")
    for n in ["-1", "+1", "18446744073709551616", "1.0", "0x1", "all", "", "x --worst 1"] {
      refused = run_command("replay t --worst {n}")
      expect refused.exit_code == 2 and refused.stdout == "" and refused.stderr.contains("--worst")
    }

    expect run_command("replay --worst -1 t").exit_code == 2
    expect run_command("replay --worst 18446744073709551615 t").exit_code == 0
  })
}

test "watch refuses a bad N before it reports on anything" with scenarios {
  with_tool(() => {
    write_file("in/a", two_lines)
    refused = run_command("watch in --worst -1")
    expect refused.exit_code == 2 and refused.stdout == ""
  })
}

test "a T that isn't an unsigned 64-bit number is a usage error" with scenarios {
  command = each("replay in/t", "watch in")
  with_tool(() => {
    write_file("in/t", start_up)
    for t in ["1.5", "-1", "+1", "18446744073709551616", "0x1", "1_0", "1e3", "", "x --from 1"] {
      refused = run_command("{command} --from {t}")
      expect refused.exit_code == 2 and refused.stdout == "" and refused.stderr.contains("--from")
    }
  })
}

test "the last --worst counts" with scenarios {
  with_tool(() => {
    write_file("t", two_lines)
    expect run_command("replay --worst 0 t --worst 1").stdout
      == run_command("replay --worst 1 t").stdout
  })
}

test "the last --from counts, and has its row even if it's 0" with scenarios {
  expected = """
    trace a.trace
      from 0
      lost edge on line 3 at 20: masked since 0, latch full since 10
      lost edge on line 3 at 30: masked since 0, latch full since 10
      line 3: edges 3, delivered 1, pending 0, lost 2; services 1, ends unmasked
      total: edges 3, delivered 1, pending 0, lost 2

    """
  expect_report("--from 500 --from 0", start_up, 1, expected)
}

// ## The log

test "each loss is logged with its line, its time and the masking behind it" with scenarios {
  start = `"level":"warn","msg":"edge lost","trace":"t",`
  with_tool(() => {
    expect log_entries(replay_text(two_lines).stderr) == [
      start + `"line":"10","at":"120","masked_since":"100","pending_since":"110"}`,
      start + `"line":"2","at":"150","masked_since":"140","pending_since":"150"}`,
    ]
    expect replay_text("1 mask 1\n2 edge 1\n").stderr == ""
  })
}

test "LOG_LEVEL=warn still logs the losses, and LOG_LEVEL=error doesn't" with scenarios {
  with_tool(() => {
    write_file("t", two_lines)
    expect run_command("LOG_LEVEL=warn replay t").stderr.count("edge lost") == 2
    expect run_command("LOG_LEVEL=error replay t").stderr == ""
  })
}

// ## Watch

test "watch prints the same report as replay, and runs until a signal" with scenarios {
  with_tool(() => {
    auditor = start_command("watch .")
    scenarios.wait(1s)
    replayed = replay_text(two_lines)
    scenarios.wait(1m)
    expect auditor.stdout() == replayed.stdout and auditor.exit_code() is none
    auditor.signal(:term)
    expect auditor.wait_for_exit(1s) == 143
  })
}

test "watch stops when nobody can read its reports" with scenarios {
  with_tool(() => {
    auditor = start_command("watch .")
    auditor.close_output()
    write_file("t", two_lines)
    expect auditor.wait_for_exit(1m) == 2
    expect auditor.stderr().contains("can't write the report")
  })
}

// The first trace is there at the start, and the others land one by one. Returns the running watch.
fn expect_watch_reports_as_replay_does(
  options: Str,
  first: Str,
  later: [(Str, Str)],
) -> HostProcess {
  write_file("in/a", first)
  auditor = start_command(each("watch {options} in", "watch in {options}"))
  scenarios.wait(1m)
  var expected = run_command("replay {options} in/a").stdout
  for (name, trace) in later {
    write_file("in/{name}", trace)
    scenarios.wait(1m)
    expected += run_command("replay {options} in/{name}").stdout
  }

  expect auditor.stdout() == expected.replace("trace in/", "trace ")
  auditor
}

test "watch gives each trace its own details, as replay does" with scenarios {
  with_tool(() => {
    // The first trace leaves line 2 masked, with a loss and a full latch, and ends after the
    // others.
    auditor = expect_watch_reports_as_replay_does("--worst 1", two_lines, [
      ("b", "1 edge 2\n2 mask 2\n3 edge 2\n"),
      ("run/c", "1 mask 2\n2 edge 2\n3 edge 2\n4 unmask"),
      ("a", "1 mask 2\n2 edge 2\n3 edge 2\n4 unmask 2\n"),
    ])

    expect auditor.stdout().count("    masked ") == 3 and auditor.stderr().count("edge lost") == 3
  })
}

test "watch applies the same T to each trace, as replay does" with scenarios {
  with_tool(() => {
    // The first two traces leave line 3 masked with a full latch, one after T and one before it.
    first = "{masked_across_100}170 mask 3\n180 edge 3\n"
    auditor = expect_watch_reports_as_replay_does("--from 100", first, [
      ("b", "0 mask 3\n10 edge 3\n20 edge 3\n"),
      ("run/c", "100 edge 3\n"),
      ("a", "{start_up}100 edge 3\n"),
    ])

    expect auditor.stdout().count("  from 100\n") == 4 and auditor.stderr().count("edge lost") == 1
  })
}
