// These tests run the real main on a simulated machine.
import file_details
import sim
import server/scenarios { CommandResult, HostProcess, run_command, start_command, write_file }
import ./events { Action, Event, Time }
import ./model
import ./model_report

fn with_tool(scene: fn()) { scenarios.run(main, autostart: false, scene) }

fn replay_text(trace: [u8], options: Str = "") -> CommandResult {
  write_file("t", trace)
  run_command("replay t {options}")
}

const two_lines = """
  # time event line
  100 mask 10
  110 edge 10
  115 edge 2
  116 service 2
  120 edge 10
  130 unmask 10
  135 service 10
  140 mask 2
  150 edge 2
  150 edge 2

  """

test "a report lists the losses in time's order, and then the lines in number's order"
    with scenarios {
  expected = """
    trace t
      lost edge on line 10 at 120: masked since 100, latch full since 110
      lost edge on line 2 at 150: masked since 140, latch full since 150
      line 2: edges 3, delivered 1, pending 1, lost 1; services 1, ends masked
      line 10: edges 2, delivered 1, pending 0, lost 1; services 1, ends unmasked
      total: edges 5, delivered 2, pending 1, lost 2

    """
  with_tool(() => {
    replayed = replay_text(two_lines)
    expect replayed.exit_code == 1 and replayed.stdout == expected
  })
}

// Returns each line of a log without its first field, which is the time of day.
fn log_entries(log: Str) -> List<Text> { log.lines().map(line => copy (line.cut(',').1 else line)) }

test "each loss is logged with its line, its time and the masking behind it" with scenarios {
  start = `"level":"warn","msg":"edge lost","trace":"t",`
  with_tool(() => {
    expect log_entries(replay_text(two_lines).stderr) == [
      start + `"line":"10","at":"120","masked_since":"100","pending_since":"110"}`,
      start + `"line":"2","at":"150","masked_since":"140","pending_since":"150"}`,
    ]
    expect replay_text("1 mask 1\n2 edge 1\n").stderr == ""
  })
}

test "LOG_LEVEL=warn still logs the losses, and LOG_LEVEL=error doesn't" with scenarios {
  with_tool(() => {
    write_file("t", two_lines)
    expect run_command("LOG_LEVEL=warn replay t").stderr.count("edge lost") == 2
    expect run_command("LOG_LEVEL=error replay t").stderr == ""
  })
}

fn text_of(trace: [Event]) -> Text {
  trace.map(event => "{event.time} {event.action.name} {event.line}\n").join("")
}

fn from_option(from: Time?) -> Text {
  if from is some(time) { "--from {time}" } else { "" }
}

fn expect_matches_model(trace: [Event], from: Time?) {
  expected = model_report.replay(trace, from)
  with_tool(() => {
    first = replay_text(text_of(trace), from_option(from))
    expect first.stdout == expected.report and first.exit_code == expected.exit_code
    expect log_entries(first.stderr) == expected.log
    expect replay_text(text_of(trace), from_option(from)).stdout == first.stdout
  })
}

test "the report and the log match the model's, and a second replay's" (steps: List<model.Step>)
    with scenarios {
  expect_matches_model(model.trace_of(steps), none)
}

test "the report and the log match the model's from any time" (steps: List<model.Step>, choice: u8)
    with scenarios {
  trace = model.trace_of(steps)
  expect_matches_model(trace, model.time_in(trace, choice))
}

test "a row may be longer than a read, and a bad row is numbered across reads" with scenarios {
  with_tool(() => {
    start = "1 edge 1 #" + "x".repeat(200_000) + "\n" + "2 edge 1\n".repeat(10_000)
    expect replay_text(start).stdout.contains("total: edges 10001,")
    expect replay_text(start + "1 edge 1\n").stdout.contains("not replayed: row 10002: ")
  })
}

test "a trace from Windows gives the same report" with scenarios {
  with_tool(() => {
    from_windows = concat([[0xef, 0xbb, 0xbf], two_lines.replace("\n", "\r\n")])
    expect replay_text(from_windows).stdout == replay_text(two_lines).stdout
  })
}

test "a bad row refuses the whole trace" with scenarios {
  with_tool(() => {
    refused = replay_text("{two_lines}149 edge 2\n")
    expect refused.exit_code == 2
    expect log_entries(refused.stderr) == [
      `"level":"error","msg":"trace not replayed","trace":"t",`
        + `"reason":"row 12: the time is earlier than the previous event's"}`,
    ]
    expect refused.stdout
      == "trace t\n  not replayed: row 12: the time is earlier than the previous event's\n"
  })
}

test "a trace that ends in zeros is refused, and not cut short" with scenarios {
  with_tool(() => {
    refused = replay_text(concat(["1 edge 1\n", List.filled(200_000, u8(0))]))
    expect refused.exit_code == 2 and refused.stdout.contains("row 2: it has a NUL")
  })
}

test "a missing file or a wrong command exits with 2" with scenarios {
  with_tool(() => {
    missing = run_command("replay nowhere")
    expect missing.exit_code == 2 and missing.stderr.contains("no such file or folder")
    no_folder = run_command("watch nowhere")
    expect no_folder.exit_code == 2 and no_folder.stdout == ""
    expect no_folder.stderr.contains("nowhere")
    expect run_command("rewind t").exit_code == 2
  })
}

test "watch prints the same report as replay, and runs until a signal" with scenarios {
  with_tool(() => {
    auditor = start_command("watch .")
    scenarios.wait(1s)
    replayed = replay_text(two_lines)
    scenarios.wait(1m)
    expect auditor.stdout() == replayed.stdout and auditor.exit_code() is none
    auditor.signal(:term)
    expect auditor.wait_for_exit(1s) == 143
  })
}

test "watch stops when nobody can read its reports" with scenarios {
  with_tool(() => {
    auditor = start_command("watch .")
    auditor.close_output()
    write_file("t", two_lines)
    expect auditor.wait_for_exit(1m) == 2
    expect auditor.stderr().contains("can't write the report")
  })
}

const cut_short = "it doesn't end with a newline, so the trace may have been cut short"

fn expect_refusal(trace: [u8], reason: Str) {
  refused = replay_text(trace)
  expect refused.exit_code == 2 and refused.stdout == "trace t\n  not replayed: {reason}\n"
  expect refused.stderr.contains(`"level":"error"`)
}

test "a trace that's cut short is refused, and the whole one shows its loss" with scenarios {
  expected = """
    trace t
      lost edge on line 31 at 3: masked since 1, latch full since 2
      line 31: edges 2, delivered 0, pending 1, lost 1; services 0, ends masked
      total: edges 2, delivered 0, pending 1, lost 1

    """
  with_tool(() => {
    expect_refusal("1 mask 31\n2 edge 31\n3 edge 3", "row 3: {cut_short}")
    whole = replay_text("1 mask 31\n2 edge 31\n3 edge 31\n")
    expect whole.exit_code == 1 and whole.stdout == expected
  })
}

test "whatever follows the last newline is refused as cut short, unless it has a NUL"
    with scenarios {
  with_tool(() => {
    expect_refusal("1 mask 31\n\n2 edg", "row 3: {cut_short}")
    expect_refusal("1 mask 31\r\n2 edge 31\r", "row 2: {cut_short}")
    for rest in ["# second pha", " ", "\r", "0 edge 4", "\u{feff}"] {
      expect_refusal("1 edge 4\n{rest}", "row 2: {cut_short}")
    }

    expect_refusal(
      concat(["1 edge 4\n2 ed", [0, 0, 0]]),
      "row 2: it has a NUL or a stray carriage return, so it isn't text",
    )
  })
}

test "a bad row is named before a later one that's cut short" with scenarios {
  with_tool(
    () => expect_refusal(
      "5 edge 1\n4 edge 1\n6 edge 1",
      "row 2: the time is earlier than the previous event's",
    )
  )
}

test "an empty trace, or a byte-order mark alone, gets a report of zeros" with scenarios {
  zeros = "trace t\n  total: edges 0, delivered 0, pending 0, lost 0\n"
  with_tool(() => {
    for trace in ["", "\u{feff}"] { expect replay_text(trace) == CommandResult { stdout: zeros } }
  })
}

// Plays a rig on the tool's machine.
fn as_rig(step: fn() fails io.Error) {
  scenarios.main_host().run_function(() => step() catch e { panic("the rig failed: {e}") })
}

// Plays a rig that has written that much of run/t, and holds it open.
fn while_capturing(trace: Str, scene: fn()) {
  as_rig(() => {
    file = io.open_to_write("run/t")
    file.add(trace)
    scene()
    file.close()
  })
}

test "replay gives no report of a capture that's still running" with scenarios {
  with_tool(() => {
    write_file("run/t", "")
    while_capturing(each("1 mask 3\n2 edge 3\n", "", "nonsense\n"), () => {
      running = run_command("replay run/t")
      expect running.exit_code == 2 and running.stdout == ""
      expect running.stderr.contains(`"level":"error"`)
        and running.stderr.contains("open for writing")
    })
  })
}

table Name      | path: Str {
  own           | "run/t"
  hard_link     | "hard"
  link          | "latest"
  link_to_link  | "newest"
  linked_folder | "current/t"
}

// Gives run/t its other names.
fn make_links() {
  as_rig(() => {
    file_details.make_hard_link("run/t", "hard")
    file_details.make_symlink("run/t", "latest")
    file_details.make_symlink("latest", "newest")
    file_details.make_symlink("run", "current")
  })
}

test "under any name, a trace gets its report only once it's closed" with scenarios {
  command = "replay {each(Name.all).path}"
  with_tool(() => {
    write_file("run/t", "")
    make_links()
    while_capturing(each("1 edge 3\n", ""), () => {
      running = run_command(command)
      expect running.exit_code == 2 and running.stdout == ""
      expect running.stderr.contains("open for writing")
    })

    finished = run_command(command)
    expect finished.exit_code == 0 and finished.stdout.contains("total: ") and finished.stderr == ""
  })
}

type NameLoss = removed | renamed | replaced

fn take_name(loss: NameLoss) {
  as_rig(() => match loss {
    :removed => io.remove("run/t")
    :renamed => io.rename("run/t", "run/moved")
    :replaced => io.rename("run/whole", "run/t")
  })
}

test "an open trace gets no report, however and whenever it loses its name" with scenarios {
  command = "replay {each(Name.own, Name.link).path}"
  loss = each(NameLoss.all)
  operation = each(1..=25)
  with_tool(() => {
    write_file("run/t", "")
    write_file("run/whole", "1 edge 3\n2 edge 3\n")
    make_links()
    while_capturing("1 edge 3\n", () => {
      (replayed, taken) =
        sim.pause_at_file_operation(operation, 1m, () => run_command(command), _ => take_name(loss))
      if operation == 25 { expect taken is none }  // So no operation was left out.
      expect (replayed.exit_code == 2 and replayed.stdout == "")
        or (loss is :replaced and replayed.stdout.contains("total: edges 2,"))
    })
  })
}

test "another user's trace is replayed as far as it goes, since Linux can't say it's open"
    with scenarios {
  with_tool(() => {
    write_file("run/t", "")
    make_links()
    while_capturing("1 edge 3\n", () => {
      scenarios.main_host().edit_disk(disk => { disk.user += 1 })
      replayed = run_command("replay {each(Name.all).path}")
      expect replayed.exit_code == 0 and replayed.stdout.contains("total: edges 1,")
    })
  })
}

fn expect_report(options: Str, trace: Str, exit_code: Int, expected: Str) {
  command = each("replay {options} a.trace", "replay a.trace {options}")
  with_tool(() => {
    write_file("a.trace", trace)
    replayed = run_command(command)
    expect replayed.stdout == expected and replayed.exit_code == exit_code
  })
}

test "with --worst, a line's details take the place of its lost edges" with scenarios {
  trace = """
    100 mask 3
    110 edge 3
    120 edge 3
    125 edge 3
    130 unmask 3
    140 edge 3
    200 mask 3
    210 unmask 3
    300 mask 3
    310 edge 3
    390 edge 3

    """
  expected = """
    trace a.trace
      line 3: edges 6, delivered 2, pending 1, lost 3; services 0, ends masked
        spans 3, with losses 2; longest at least 90, from 300
        latch depth needed 3; longest wait at least 80, from 310
        masked 100 to 130 (30): edges 3, lost 2, first lost at 120, last at 125
        not listed: spans 1, lost 1
      total: edges 6, delivered 2, pending 1, lost 3

    """
  expect_report("--worst 1", trace, 1, expected)
}

test "a span goes on through a service and another mask" with scenarios {
  trace = """
    10 mask 2
    11 edge 2
    12 edge 2
    15 service 2
    16 mask 2
    20 edge 2
    21 edge 2
    22 edge 2
    30 service 2
    31 edge 2
    40 unmask 2
    45 unmask 2

    """
  expected = """
    trace a.trace
      line 2: edges 6, delivered 3, pending 0, lost 3; services 2, ends unmasked
        spans 1, with losses 1; longest 30, from 10
        latch depth needed 3; longest wait 10, from 20
        masked 10 to 40 (30): edges 6, lost 3, first lost at 12, last at 22
      total: edges 6, delivered 3, pending 0, lost 3

    """
  expect_report("--worst 5", trace, 1, expected)
}

test "the most losses come first, then the longer span, and then the earlier one" with scenarios {
  trace = """
    0 mask 1
    1 edge 1
    2 edge 1
    10 unmask 1
    20 mask 1
    21 edge 1
    22 edge 1
    30 unmask 1
    40 mask 1
    41 edge 1
    42 edge 1
    55 unmask 1
    60 mask 1
    61 edge 1
    62 edge 1
    63 edge 1
    64 unmask 1
    70 mask 1
    71 edge 1
    72 edge 1
    82 edge 9

    """
  expected = """
    trace a.trace
      line 1: edges 11, delivered 4, pending 1, lost 6; services 0, ends masked
        spans 5, with losses 5; longest 15, from 40
        latch depth needed 3; longest wait 14, from 41
        masked 60 to 64 (4): edges 3, lost 2, first lost at 62, last at 63
        masked 40 to 55 (15): edges 2, lost 1, first lost at 42, last at 42
        masked 70 to the end (at least 12): edges 2, lost 1, first lost at 72, last at 72
        masked 0 to 10 (10): edges 2, lost 1, first lost at 2, last at 2
        not listed: spans 1, lost 1
      line 9: edges 1, delivered 1, pending 0, lost 0; services 0, ends unmasked
      total: edges 12, delivered 5, pending 1, lost 6

    """
  expect_report("--worst 4", trace, 1, expected)
}

test "spans that begin at the same time are separate" with scenarios {
  trace = """
    5 mask 4
    5 edge 4
    5 edge 4
    5 unmask 4
    5 mask 4
    5 edge 4
    5 edge 4
    5 edge 4
    5 unmask 4
    5 mask 4
    5 edge 4
    5 edge 4

    """
  expected = """
    trace a.trace
      line 4: edges 7, delivered 2, pending 1, lost 4; services 0, ends masked
        spans 3, with losses 3; longest 0, from 5
        latch depth needed 3; longest wait 0, from 5
        masked 5 to 5 (0): edges 3, lost 2, first lost at 5, last at 5
        masked 5 to 5 (0): edges 2, lost 1, first lost at 5, last at 5
        masked 5 to the end (at least 0): edges 2, lost 1, first lost at 5, last at 5
      total: edges 7, delivered 2, pending 1, lost 4

    """
  expect_report("--worst 9", trace, 1, expected)
}

test "a line has only the rows of details that apply to it" with scenarios {
  trace = """
    1 edge 0
    2 unmask 0
    3 mask 10
    4 mask 7
    6 edge 7
    9 unmask 7
    12 mask 7
    14 edge 7
    17 service 7
    17 unmask 7
    20 service 0

    """
  expected = """
    trace a.trace
      line 0: edges 1, delivered 1, pending 0, lost 0; services 1, ends unmasked
      line 7: edges 2, delivered 2, pending 0, lost 0; services 1, ends unmasked
        spans 2, with losses 0; longest 5, from 4
        latch depth needed 1; longest wait 3, from 6
      line 10: edges 0, delivered 0, pending 0, lost 0; services 0, ends masked
        spans 1, with losses 0; longest at least 17, from 3
      total: edges 3, delivered 3, pending 0, lost 0

    """
  expect_report("--worst 3", trace, 0, expected)
}

test "--worst 0 lists no span, and a length can take all 64 bits" with scenarios {
  trace = """
    0 mask 6
    0 mask 8
    0 edge 6
    1 edge 8
    2 edge 8
    3 unmask 8
    18446744073709551615 edge 6

    """
  expected = """
    trace a.trace
      line 6: edges 2, delivered 0, pending 1, lost 1; services 0, ends masked
        spans 1, with losses 1; longest at least 18446744073709551615, from 0
        latch depth needed 2; longest wait at least 18446744073709551615, from 0
        not listed: spans 1, lost 1
      line 8: edges 2, delivered 1, pending 0, lost 1; services 0, ends unmasked
        spans 1, with losses 1; longest 3, from 0
        latch depth needed 2; longest wait 2, from 1
        not listed: spans 1, lost 1
      total: edges 4, delivered 1, pending 1, lost 2

    """
  expect_report("--worst 0", trace, 1, expected)
}

test "--worst doesn't change a refusal" with scenarios {
  trace = """
    1 mask 3
    2 edge 3
    3 edge 3
    4 unmask 3
    """
  expect_report("--worst 2", trace, 2, "trace a.trace\n  not replayed: row 4: {cut_short}\n")
}

test "an N that isn't an unsigned 64-bit number is a usage error" with scenarios {
  with_tool(() => {
    write_file("t", "1 edge 3\n")
    for n in ["-1", "+1", "18446744073709551616", "1.0", "0x1", "all", "", "x --worst 1"] {
      refused = run_command("replay t --worst {n}")
      expect refused.exit_code == 2 and refused.stdout == "" and refused.stderr.contains("--worst")
    }

    expect run_command("replay --worst -1 t").exit_code == 2
    expect run_command("replay --worst 18446744073709551615 t").exit_code == 0
  })
}

test "the last --worst counts" with scenarios {
  with_tool(() => {
    write_file("t", two_lines)
    expect run_command("replay --worst 0 t --worst 1").stdout
      == run_command("replay --worst 1 t").stdout
  })
}

// Several short runs of steps, each after a mask and two edges, so that many spans lose an edge.
type Burst { line: model.FewLines, steps: FewSteps, is_unmasked: Bool }
type FewSteps = List<model.Step> where it.size <= 4
type FewBursts = List<Burst> where it.size <= 8

fn steps_of(burst: Burst) -> List<model.Step> {
  var steps = [Action.mask, :edge, :edge].map(action => model.Step {
    action,
    line: burst.line,
    is_later: false,
  })

  steps.extend(burst.steps)
  if burst.is_unmasked {
    steps.push(model.Step { action: :unmask, line: burst.line, is_later: true })
  }

  steps
}

fn expect_worst_adds_details(trace: [Event], from: Time?) {
  option = from_option(from)
  with_tool(() => {
    plain = replay_text(text_of(trace), option)
    for worst in [0, 1, 2, u64.max_value()] {
      var expected = ""
      for row in plain.stdout.lines() {
        if not row.starts_with("  lost edge") { expected += "{row}\n" }
        for line in model.FewLines.all {
          if row.starts_with("  line {line.number}:") {
            expected += model_report.details(trace, line.number, worst, from else 0)
          }
        }
      }

      detailed = run_command("replay --worst {worst} t {option}")
      expect detailed.stdout == expected and detailed.exit_code == plain.exit_code
      expect log_entries(detailed.stderr) == log_entries(plain.stderr)
    }
  })
}

test "--worst adds the model's details, and leaves the counts, the log and the exit code alone" (
  start: FewSteps,
  bursts: FewBursts,
) with scenarios {
  expect_worst_adds_details(model.trace_of(start + bursts.flat_map(steps_of)), none)
}

test "--worst adds the model's details from any time" (bursts: FewBursts, choice: u8)
    with scenarios {
  trace = model.trace_of(bursts.flat_map(steps_of))
  expect_worst_adds_details(trace, model.time_in(trace, choice))
}

// The first trace is there at the start, and the others land one by one. Returns the running watch.
fn expect_watch_reports_as_replay_does(
  options: Str,
  first: Str,
  later: [(Str, Str)],
) -> HostProcess {
  write_file("in/a", first)
  auditor = start_command(each("watch {options} in", "watch in {options}"))
  scenarios.wait(1m)
  var expected = run_command("replay {options} in/a").stdout
  for (name, trace) in later {
    write_file("in/{name}", trace)
    scenarios.wait(1m)
    expected += run_command("replay {options} in/{name}").stdout
  }

  expect auditor.stdout() == expected.replace("trace in/", "trace ")
  auditor
}

test "watch gives each trace its own details, as replay does" with scenarios {
  with_tool(() => {
    // The first trace leaves line 2 masked, with a loss and a full latch, and ends after the
    // others.
    auditor = expect_watch_reports_as_replay_does("--worst 1", two_lines, [
      ("b", "1 edge 2\n2 mask 2\n3 edge 2\n"),
      ("run/c", "1 mask 2\n2 edge 2\n3 edge 2\n4 unmask"),
      ("a", "1 mask 2\n2 edge 2\n3 edge 2\n4 unmask 2\n"),
    ])

    expect auditor.stdout().count("    masked ") == 3 and auditor.stderr().count("edge lost") == 3
  })
}

test "watch refuses a bad N before it reports on anything" with scenarios {
  with_tool(() => {
    write_file("in/a", two_lines)
    refused = run_command("watch in --worst -1")
    expect refused.exit_code == 2 and refused.stdout == ""
  })
}

const start_up = """
  0 mask 3
  10 edge 3
  20 edge 3
  30 edge 3
  90 unmask 3
  95 service 3

  """

test "--from leaves out the losses before T, and prints times as the trace gives them"
    with scenarios {
  trace = start_up + """
    300 mask 3
    310 edge 3
    320 edge 3
    330 unmask 3

    """
  expected = """
    trace a.trace
      from 200
      lost edge on line 3 at 320: masked since 300, latch full since 310
      line 3: edges 2, delivered 1, pending 0, lost 1; services 0, ends unmasked
      total: edges 2, delivered 1, pending 0, lost 1

    """
  expect_report("--from 200", trace, 1, expected)
}

test "the events at T count, and a line with only earlier ones has no row" with scenarios {
  trace = start_up + """
    99 edge 7
    100 edge 3
    100 service 3
    140 mask 5
    150 edge 5

    """
  expected = """
    trace a.trace
      from 100
      line 3: edges 1, delivered 1, pending 0, lost 0; services 1, ends unmasked
      line 5: edges 1, delivered 0, pending 1, lost 0; services 0, ends masked
      total: edges 2, delivered 1, pending 1, lost 0

    """
  expect_report("--from 100", trace, 0, expected)
}

test "with --from, the details cover the same stretch as the counts" with scenarios {
  trace = start_up + """
    96 mask 4
    97 unmask 4
    100 mask 3
    102 edge 3
    104 edge 3
    110 unmask 3
    120 edge 4
    200 mask 3
    205 edge 3
    206 edge 3
    220 unmask 3

    """
  expected = """
    trace a.trace
      from 100
      line 3: edges 4, delivered 2, pending 0, lost 2; services 0, ends unmasked
        spans 2, with losses 2; longest 20, from 200
        latch depth needed 2; longest wait 15, from 205
        masked 200 to 220 (20): edges 2, lost 1, first lost at 206, last at 206
        not listed: spans 1, lost 1
      line 4: edges 1, delivered 1, pending 0, lost 0; services 0, ends unmasked
      total: edges 5, delivered 3, pending 0, lost 2

    """
  expect_report("--worst 1 --from 100", trace, 1, expected)
}

test "a T after the last event gives a total of zeros" with scenarios {
  trace = start_up + """
    18446744073709551614 edge 3

    """
  expected = """
    trace a.trace
      from 18446744073709551615
      total: edges 0, delivered 0, pending 0, lost 0

    """
  expect_report("--from 18446744073709551615", trace, 0, expected)
}

test "the last --from counts, and has its row even if it's 0" with scenarios {
  expected = """
    trace a.trace
      from 0
      lost edge on line 3 at 20: masked since 0, latch full since 10
      lost edge on line 3 at 30: masked since 0, latch full since 10
      line 3: edges 3, delivered 1, pending 0, lost 2; services 1, ends unmasked
      total: edges 3, delivered 1, pending 0, lost 2

    """
  expect_report("--from 500 --from 0", start_up, 1, expected)
}

test "--from doesn't change a refusal, even of a row before T" with scenarios {
  reason = "row 8: the event isn't edge, mask, unmask or service"
  trace = start_up + """
    100 edge 3
    110 edg 3

    """
  expect_report("--from {each(100, 200)}", trace, 2, "trace a.trace\n  not replayed: {reason}\n")
}

test "a T that isn't an unsigned 64-bit number is a usage error" with scenarios {
  command = each("replay in/t", "watch in")
  with_tool(() => {
    write_file("in/t", start_up)
    for t in ["1.5", "-1", "+1", "18446744073709551616", "0x1", "1_0", "1e3", "", "x --from 1"] {
      refused = run_command("{command} --from {t}")
      expect refused.exit_code == 2 and refused.stdout == "" and refused.stderr.contains("--from")
    }
  })
}

const masked_across_100 = """
  0 mask 3
  10 edge 3
  20 edge 3
  30 edge 3
  150 edge 3
  160 unmask 3

  """

test "a latch that was filled before T still loses an edge after it" with scenarios {
  expected = """
    trace a.trace
      from 100
      lost edge on line 3 at 150: masked since 0, latch full since 10
      line 3: edges 1, delivered 0, pending 0, lost 1; services 0, ends unmasked
      total: edges 1, delivered 0, pending 0, lost 1

    """
  expect_report("--from 100", masked_across_100, 1, expected)
}

test "a span that's under way at T keeps its start, and none of its earlier losses" with scenarios {
  expected = """
    trace a.trace
      from 100
      line 3: edges 1, delivered 0, pending 0, lost 1; services 0, ends unmasked
        spans 1, with losses 1; longest 160, from 0
        latch depth needed 4; longest wait 150, from 10
        masked 0 to 160 (160): edges 1, lost 1, first lost at 150, last at 150
      total: edges 1, delivered 0, pending 0, lost 1

    """
  expect_report("--from 100 --worst 1", masked_across_100, 1, expected)
}

test "edges before T alone need a latch of only 1" with scenarios {
  trace = """
    0 mask 3
    10 edge 3
    20 edge 3
    30 edge 3
    160 unmask 3
    170 edge 3

    """
  expected = """
    trace a.trace
      from 100
      line 3: edges 1, delivered 1, pending 0, lost 0; services 0, ends unmasked
        spans 1, with losses 0; longest 160, from 0
        latch depth needed 1; longest wait 150, from 10
      total: edges 1, delivered 1, pending 0, lost 0

    """
  expect_report("--from 100 --worst 1", trace, 0, expected)
}

test "the latch depth counts from the last time that the latch was cleared before T"
    with scenarios {
  trace = """
    0 mask 3
    10 edge 3
    20 edge 3
    30 edge 3
    40 service 3
    50 edge 3
    55 mask 3
    60 edge 3
    100 edge 3
    160 unmask 3

    """
  expected = """
    trace a.trace
      from 100
      line 3: edges 1, delivered 0, pending 0, lost 1; services 0, ends unmasked
        spans 1, with losses 1; longest 160, from 0
        latch depth needed 3; longest wait 110, from 50
        masked 0 to 160 (160): edges 1, lost 1, first lost at 100, last at 100
      total: edges 1, delivered 0, pending 0, lost 1

    """
  expect_report("--from 100 --worst 1", trace, 1, expected)
}

test "a service at T clears the earlier edges from the latch depth" with scenarios {
  trace = """
    0 mask 3
    10 edge 3
    20 edge 3
    30 edge 3
    100 service 3
    100 edge 3
    110 edge 3
    120 unmask 3

    """
  expected = """
    trace a.trace
      from 100
      line 3: edges 2, delivered 1, pending 0, lost 1; services 1, ends unmasked
        spans 1, with losses 1; longest 120, from 0
        latch depth needed 2; longest wait 90, from 10
        masked 0 to 120 (120): edges 2, lost 1, first lost at 110, last at 110
      total: edges 2, delivered 1, pending 0, lost 1

    """
  expect_report("--from 100 --worst 1", trace, 1, expected)
}

test "the span that needs the deepest latch needn't be the worst" with scenarios {
  trace = """
    0 mask 3
    10 edge 3
    20 edge 3
    30 edge 3
    110 edge 3
    120 unmask 3
    200 mask 3
    210 edge 3
    220 edge 3
    230 edge 3
    240 unmask 3

    """
  expected = """
    trace a.trace
      from 100
      line 3: edges 4, delivered 1, pending 0, lost 3; services 0, ends unmasked
        spans 2, with losses 2; longest 120, from 0
        latch depth needed 4; longest wait 110, from 10
        masked 200 to 240 (40): edges 3, lost 2, first lost at 220, last at 230
        not listed: spans 1, lost 1
      total: edges 4, delivered 1, pending 0, lost 3

    """
  expect_report("--from 100 --worst 1", trace, 1, expected)
}

test "each line's latch depth counts its own edges from before T" with scenarios {
  trace = """
    0 mask 3
    10 edge 3
    20 edge 3
    30 edge 3
    40 mask 5
    50 edge 5
    60 edge 5
    130 edge 3
    140 edge 3
    150 mask 5

    """
  expected = """
    trace a.trace
      from 100
      line 3: edges 2, delivered 0, pending 0, lost 2; services 0, ends masked
        spans 1, with losses 1; longest at least 150, from 0
        latch depth needed 5; longest wait at least 140, from 10
        not listed: spans 1, lost 2
      line 5: edges 0, delivered 0, pending 0, lost 0; services 0, ends masked
        spans 1, with losses 0; longest at least 110, from 40
        latch depth needed 1; longest wait at least 100, from 50
      total: edges 2, delivered 0, pending 0, lost 2

    """
  expect_report("--worst 0 --from 100", trace, 1, expected)
}

test "watch applies the same T to each trace, as replay does" with scenarios {
  with_tool(() => {
    // The first two traces leave line 3 masked with a full latch, one after T and one before it.
    first = "{masked_across_100}170 mask 3\n180 edge 3\n"
    auditor = expect_watch_reports_as_replay_does("--from 100", first, [
      ("b", "0 mask 3\n10 edge 3\n20 edge 3\n"),
      ("run/c", "100 edge 3\n"),
      ("a", "{start_up}100 edge 3\n"),
    ])

    expect auditor.stdout().count("  from 100\n") == 4 and auditor.stderr().count("edge lost") == 1
  })
}

test "losses at the same time are listed in the file's order, and a service empties the latch"
    with scenarios {
  trace = """
    100 mask 10
    101 mask 2
    110 edge 10
    111 edge 2
    120 edge 10
    120 edge 2
    125 service 2
    126 edge 2
    127 edge 2
    130 unmask 10
    131 edge 10

    """
  expected = """
    trace run/b.trace
      lost edge on line 10 at 120: masked since 100, latch full since 110
      lost edge on line 2 at 120: masked since 101, latch full since 111
      lost edge on line 2 at 127: masked since 101, latch full since 126
      line 2: edges 4, delivered 1, pending 1, lost 2; services 1, ends masked
      line 10: edges 3, delivered 2, pending 0, lost 1; services 0, ends unmasked
      total: edges 7, delivered 3, pending 1, lost 3

    """
  with_tool(() => {
    write_file("run/b.trace", trace)
    replayed = run_command("replay run/b.trace")
    expect replayed.exit_code == 1 and replayed.stdout == expected
    expect replayed.stderr.count("pending_since") == 3
  })
}

test "a row may have tabs, leading zeros, a comment and a line of 64 bits" with scenarios {
  trace = """
    \u{feff}# rig 4\r
    \r
      007\tmask   03# the UART\r
    8 edge 3 # held\r
    9 unmask 3\r
    9 edge 18446744073709551615\r

    """
  expected = """
    trace a.trace
      line 3: edges 1, delivered 1, pending 0, lost 0; services 0, ends unmasked
      line 18446744073709551615: edges 1, delivered 1, pending 0, lost 0; services 0, ends unmasked
      total: edges 2, delivered 2, pending 0, lost 0

    """
  expect_report("", trace, 0, expected)
}

test "a refusal gives the first of its row's faults" with scenarios {
  with_tool(() => {
    expect_refusal(
      "1 mask 3\n2 edge 3\n3 edge 3\n# note\n4 edge 3 7\n",
      "row 5: expected TIME EVENT LINE, as in `120 edge 3`",
    )
    expect_refusal(
      "1 edge 3\n18446744073709551616 EDGE x\n",
      "row 2: the time isn't a whole number from 0 to 2^64 - 1",
    )
    expect_refusal(
      "5 edge 3\n4 edge 0x10\n",
      "row 2: the line isn't a whole number from 0 to 2^64 - 1",
    )
  })
}

test "a wait that ends at T is in the details, and --from may stand between two --worst"
    with scenarios {
  trace = """
    0 mask 3
    5 mask 4
    10 edge 3
    20 edge 4
    100 unmask 3
    130 mask 3
    131 edge 3
    135 edge 3
    140 unmask 3

    """
  expected = """
    trace a.trace
      from 100
      line 3: edges 2, delivered 1, pending 0, lost 1; services 0, ends unmasked
        spans 2, with losses 1; longest 100, from 0
        latch depth needed 2; longest wait 90, from 10
        masked 130 to 140 (10): edges 2, lost 1, first lost at 135, last at 135
      total: edges 2, delivered 1, pending 0, lost 1

    """
  expect_report("--worst 0 --from 100 --worst 2", trace, 1, expected)
}
