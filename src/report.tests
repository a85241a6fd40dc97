// What `replay` prints and logs, in worked examples and against the slow model.
import server/scenarios { run_command, write_file }
import ./events { Action, Event }
import ./main { log_entries, replay_text, two_lines, with_tool }
import ./model
import ./model_report

// ## Worked examples

test "a report lists the losses in time's order, and then the lines in number's order"
    with scenarios {
  expected = """
    trace t
      lost edge on line 10 at 120: masked since 100, latch full since 110
      lost edge on line 2 at 150: masked since 140, latch full since 150
      line 2: edges 3, delivered 1, pending 1, lost 1; services 1, ends masked
      line 10: edges 2, delivered 1, pending 0, lost 1; services 1, ends unmasked
      total: edges 5, delivered 2, pending 1, lost 2

    """
  with_tool(() => {
    replayed = replay_text(two_lines)
    expect replayed.exit_code == 1 and replayed.stdout == expected
  })
}

test "losses at the same time are listed in the file's order, and a service empties the latch"
    with scenarios {
  trace = """
    100 mask 10
    101 mask 2
    110 edge 10
    111 edge 2
    120 edge 10
    120 edge 2
    125 service 2
    126 edge 2
    127 edge 2
    130 unmask 10
    131 edge 10

    """
  expected = """
    trace run/b.trace
      lost edge on line 10 at 120: masked since 100, latch full since 110
      lost edge on line 2 at 120: masked since 101, latch full since 111
      lost edge on line 2 at 127: masked since 101, latch full since 126
      line 2: edges 4, delivered 1, pending 1, lost 2; services 1, ends masked
      line 10: edges 3, delivered 2, pending 0, lost 1; services 0, ends unmasked
      total: edges 7, delivered 3, pending 1, lost 3

    """
  with_tool(() => {
    write_file("run/b.trace", trace)
    replayed = run_command("replay run/b.trace")
    expect replayed.exit_code == 1 and replayed.stdout == expected
    expect replayed.stderr.count("pending_since") == 3
  })
}

// ## Against the model

fn text_of(trace: [Event]) -> Text {
  trace.map(event => "{event.time} {event.action.name} {event.line}\n").join("")
}

fn from_option(from: Time?) -> Text {
  if from is some(time) { "--from {time}" } else { "" }
}

fn expect_matches_model(trace: [Event], from: Time?) {
  expected = model_report.replay(trace, from)
  with_tool(() => {
    first = replay_text(text_of(trace), from_option(from))
    expect first.stdout == expected.report and first.exit_code == expected.exit_code
    expect log_entries(first.stderr) == expected.log
    expect replay_text(text_of(trace), from_option(from)).stdout == first.stdout
  })
}

test "the report and the log match the model's, and a second replay's" (steps: List<model.Step>)
    with scenarios {
  expect_matches_model(model.trace_of(steps), none)
}

test "the report and the log match the model's from any time" (steps: List<model.Step>, choice: u8)
    with scenarios {
  trace = model.trace_of(steps)
  expect_matches_model(trace, model.time_in(trace, choice))
}

// ## With --worst, against the model

// Several short runs of steps, each after a mask and two edges, so that many spans lose an edge.
type Burst { line: model.FewLines, steps: FewSteps, is_unmasked: Bool }

type FewSteps = List<model.Step> where it.size <= 4

type FewBursts = List<Burst> where it.size <= 8

fn steps_of(burst: Burst) -> List<model.Step> {
  var steps = [Action.mask, :edge, :edge].map(action => model.Step {
    action,
    line: burst.line,
    is_later: false,
  })

  steps.extend(burst.steps)
  if burst.is_unmasked {
    steps.push(model.Step { action: :unmask, line: burst.line, is_later: true })
  }

  steps
}

fn expect_worst_adds_details(trace: [Event], from: Time?) {
  option = from_option(from)
  with_tool(() => {
    plain = replay_text(text_of(trace), option)
    for worst in [0, 1, 2, u64.max_value()] {
      var expected = ""
      for row in plain.stdout.lines() {
        if not row.starts_with("  lost edge") { expected += "{row}\n" }
        for line in model.FewLines.all {
          if row.starts_with("  line {line.number}:") {
            expected += model_report.details(trace, line.number, worst, from else 0)
          }
        }
      }

      detailed = run_command("replay --worst {worst} t {option}")
      expect detailed.stdout == expected and detailed.exit_code == plain.exit_code
      expect log_entries(detailed.stderr) == log_entries(plain.stderr)
    }
  })
}

test "--worst adds the model's details, and leaves the counts, the log and the exit code alone" (
  start: FewSteps,
  bursts: FewBursts,
) with scenarios {
  expect_worst_adds_details(model.trace_of(start + bursts.flat_map(steps_of)), none)
}

test "--worst adds the model's details from any time" (bursts: FewBursts, choice: u8)
    with scenarios {
  trace = model.trace_of(bursts.flat_map(steps_of))
  expect_worst_adds_details(trace, model.time_in(trace, choice))
}
