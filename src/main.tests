// These tests run the real main on a simulated machine.
import file_details
import sim
import server/scenarios { CommandResult, run_command, start_command, write_file }
import ./model

fn with_tool(scene: fn()) { scenarios.run(main, autostart: false, scene) }

fn replay_text(trace: [u8]) -> CommandResult {
  write_file("t", trace)
  run_command("replay t")
}

const two_lines = """
  # time event line
  100 mask 10
  110 edge 10
  115 edge 2
  116 service 2
  120 edge 10
  130 unmask 10
  135 service 10
  140 mask 2
  150 edge 2
  150 edge 2

  """

test "a report lists the losses in time's order, and then the lines in number's order"
    with scenarios {
  expected = """
    trace t
      lost edge on line 10 at 120: masked since 100, latch full since 110
      lost edge on line 2 at 150: masked since 140, latch full since 150
      line 2: edges 3, delivered 1, pending 1, lost 1; services 1, ends masked
      line 10: edges 2, delivered 1, pending 0, lost 1; services 1, ends unmasked
      total: edges 5, delivered 2, pending 1, lost 2

    """
  with_tool(() => {
    replayed = replay_text(two_lines)
    expect replayed.exit_code == 1 and replayed.stdout == expected
  })
}

// Returns each line of a log without its first field, which is the time of day.
fn log_entries(log: Str) -> List<Text> { log.lines().map(line => copy (line.cut(',').1 else line)) }

test "each loss is logged with its line, its time and the masking behind it" with scenarios {
  start = `"level":"warn","msg":"edge lost","trace":"t",`
  with_tool(() => {
    expect log_entries(replay_text(two_lines).stderr) == [
      start + `"line":"10","at":"120","masked_since":"100","pending_since":"110"}`,
      start + `"line":"2","at":"150","masked_since":"140","pending_since":"150"}`,
    ]
    expect replay_text("1 mask 1\n2 edge 1\n").stderr == ""
  })
}

test "LOG_LEVEL=warn still logs the losses, and LOG_LEVEL=error doesn't" with scenarios {
  with_tool(() => {
    write_file("t", two_lines)
    expect run_command("LOG_LEVEL=warn replay t").stderr.count("edge lost") == 2
    expect run_command("LOG_LEVEL=error replay t").stderr == ""
  })
}

fn model_counts(fates: [model.Fate]) -> Text {
  delivered = fates.count(fate => fate is :delivered)
  pending = fates.count(fate => fate is :pending)
  lost = fates.count(fate => fate is :lost(_, _))
  "edges {fates.size}, delivered {delivered}, pending {pending}, lost {lost}"
}

test "the report and the log match the model's, and a second replay's" (steps: List<model.Step>)
    with scenarios {
  trace = model.trace_of(steps)
  var expected = "trace t\n", all_fates = List<model.Fate>(), exit_code = 0
  var expected_log = List<Text>()
  for at, event in trace {
    if event.action is :edge and model.fate(trace, at) is :lost(masked, pending) {
      expected += "  lost edge on line {event.line} at {event.time}: "
      expected += "masked since {masked}, latch full since {pending}\n"
      exit_code = 1
      fields = [
        `"level":"warn","msg":"edge lost","trace":"t"`,
        "\"line\":\"{event.line}\",\"at\":\"{event.time}\"",
        "\"masked_since\":\"{masked}\",\"pending_since\":\"{pending}\"",
      ]
      expected_log.push(fields.join(",") + "}")
    }
  }

  for line in model.FewLines.all {
    actions = trace.filter(event => event.line == line.number).map(event => event.action)
    if actions.is_empty() { continue }
    fates = model.fates(trace, line.number)
    services = actions.count(action => action is :service)
    is_masked = actions.last_where(action => action is :mask | :unmask) is some(:mask)
    expected += "  line {line.number}: {model_counts(fates)}; services {services}, "
    expected += if is_masked { "ends masked\n" } else { "ends unmasked\n" }
    all_fates.extend(fates)
  }

  expected += "  total: {model_counts(all_fates)}\n"
  text = trace.map(event => "{event.time} {event.action.name} {event.line}\n").join("")
  with_tool(() => {
    first = replay_text(text)
    expect first.stdout == expected and first.exit_code == exit_code
    expect log_entries(first.stderr) == expected_log
    expect replay_text(text).stdout == first.stdout
  })
}

test "a row may be longer than a read, and a bad row is numbered across reads" with scenarios {
  with_tool(() => {
    start = "1 edge 1 #" + "x".repeat(200_000) + "\n" + "2 edge 1\n".repeat(10_000)
    expect replay_text(start).stdout.contains("total: edges 10001,")
    expect replay_text(start + "1 edge 1\n").stdout.contains("not replayed: row 10002: ")
  })
}

test "a trace from Windows gives the same report" with scenarios {
  with_tool(() => {
    from_windows = concat([[0xef, 0xbb, 0xbf], two_lines.replace("\n", "\r\n")])
    expect replay_text(from_windows).stdout == replay_text(two_lines).stdout
  })
}

test "a bad row refuses the whole trace" with scenarios {
  with_tool(() => {
    refused = replay_text("{two_lines}149 edge 2\n")
    expect refused.exit_code == 2
    expect log_entries(refused.stderr) == [
      `"level":"error","msg":"trace not replayed","trace":"t",`
        + `"reason":"row 12: the time is earlier than the previous event's"}`,
    ]
    expect refused.stdout
      == "trace t\n  not replayed: row 12: the time is earlier than the previous event's\n"
  })
}

test "a trace that ends in zeros is refused, and not cut short" with scenarios {
  with_tool(() => {
    refused = replay_text(concat(["1 edge 1\n", List.filled(200_000, u8(0))]))
    expect refused.exit_code == 2 and refused.stdout.contains("row 2: it has a NUL")
  })
}

test "a missing file or a wrong command exits with 2" with scenarios {
  with_tool(() => {
    missing = run_command("replay nowhere")
    expect missing.exit_code == 2 and missing.stderr.contains("no such file or folder")
    expect run_command("watch nowhere").exit_code == 2
    expect run_command("rewind t").exit_code == 2
  })
}

test "watch prints the same report as replay, and runs until a signal" with scenarios {
  with_tool(() => {
    auditor = start_command("watch .")
    scenarios.wait(1s)
    replayed = replay_text(two_lines)
    scenarios.wait(1m)
    expect auditor.stdout() == replayed.stdout and auditor.exit_code() is none
    auditor.signal(:term)
    expect auditor.wait_for_exit(1s) == 143
  })
}

test "watch stops when nobody can read its reports" with scenarios {
  with_tool(() => {
    auditor = start_command("watch .")
    auditor.close_output()
    write_file("t", two_lines)
    expect auditor.wait_for_exit(1m) == 2
    expect auditor.stderr().contains("can't write the report")
  })
}

const cut_short = "it doesn't end with a newline, so the trace may have been cut short"

fn expect_refusal(trace: [u8], reason: Str) {
  refused = replay_text(trace)
  expect refused.exit_code == 2 and refused.stdout == "trace t\n  not replayed: {reason}\n"
}

test "a trace that's cut short is refused, and the whole one shows its loss" with scenarios {
  expected = """
    trace t
      lost edge on line 31 at 3: masked since 1, latch full since 2
      line 31: edges 2, delivered 0, pending 1, lost 1; services 0, ends masked
      total: edges 2, delivered 0, pending 1, lost 1

    """
  with_tool(() => {
    expect_refusal("1 mask 31\n2 edge 31\n3 edge 3", "row 3: {cut_short}")
    whole = replay_text("1 mask 31\n2 edge 31\n3 edge 31\n")
    expect whole.exit_code == 1 and whole.stdout == expected
  })
}

test "whatever follows the last newline is refused as cut short, unless it has a NUL"
    with scenarios {
  with_tool(() => {
    expect_refusal("1 mask 31\n\n2 edg", "row 3: {cut_short}")
    expect_refusal("1 mask 31\r\n2 edge 31\r", "row 2: {cut_short}")
    for rest in ["# second pha", " ", "\r", "0 edge 4", "\u{feff}"] {
      expect_refusal("1 edge 4\n{rest}", "row 2: {cut_short}")
    }

    expect_refusal(
      concat(["1 edge 4\n2 ed", [0, 0, 0]]),
      "row 2: it has a NUL or a stray carriage return, so it isn't text",
    )
  })
}

test "a bad row is named before a later one that's cut short" with scenarios {
  with_tool(
    () => expect_refusal(
      "5 edge 1\n4 edge 1\n6 edge 1",
      "row 2: the time is earlier than the previous event's",
    )
  )
}

test "an empty trace, or a byte-order mark alone, gets a report of zeros" with scenarios {
  zeros = "trace t\n  total: edges 0, delivered 0, pending 0, lost 0\n"
  with_tool(() => {
    for trace in ["", "\u{feff}"] { expect replay_text(trace) == CommandResult { stdout: zeros } }
  })
}

// Plays a rig that has written that much of run/t, and holds it open.
fn while_capturing(trace: Str, scene: fn()) {
  scenarios.main_host()
    .run_function(
      () => {
        file = io.open_to_write("run/t")
        file.add(trace)
        scene()
        file.close()
      } catch e {
        panic("the rig failed: {e}")
      }
    )
}

test "replay gives no report of a capture that's still running" with scenarios {
  with_tool(() => {
    write_file("run/t", "")
    while_capturing(each("1 mask 3\n2 edge 3\n", "", "nonsense\n"), () => {
      running = run_command("replay run/t")
      expect running.exit_code == 2 and running.stdout == ""
      expect running.stderr.contains(`"level":"error"`)
        and running.stderr.contains("open for writing")
    })
  })
}

table Name      | path: Str {
  own           | "run/t"
  hard_link     | "hard"
  link          | "latest"
  link_to_link  | "newest"
  linked_folder | "current/t"
}

// Gives run/t its other names.
fn make_links() {
  scenarios.main_host()
    .run_function(
      () => {
        file_details.make_hard_link("run/t", "hard")
        file_details.make_symlink("run/t", "latest")
        file_details.make_symlink("latest", "newest")
        file_details.make_symlink("run", "current")
      } catch e {
        panic("can't make a link: {e}")
      }
    )
}

test "under any name, a trace gets its report only once it's closed" with scenarios {
  command = "replay {each(Name.all).path}"
  with_tool(() => {
    write_file("run/t", "")
    make_links()
    while_capturing(each("1 edge 3\n", ""), () => {
      running = run_command(command)
      expect running.exit_code == 2 and running.stdout == ""
      expect running.stderr.contains("open for writing")
    })

    finished = run_command(command)
    expect finished.exit_code == 0 and finished.stdout.contains("total: ") and finished.stderr == ""
  })
}

type NameLoss = removed | renamed | replaced

fn take_name(loss: NameLoss) {
  scenarios.main_host()
    .run_function(
      () => {
        match loss {
          :removed => io.remove("run/t")
          :renamed => io.rename("run/t", "run/moved")
          :replaced => io.rename("run/whole", "run/t")
        }
      } catch e {
        panic("can't take the name: {e}")
      }
    )
}

test "an open trace gets no report, however and whenever it loses its name" with scenarios {
  command = "replay {each(Name.own, Name.link).path}"
  loss = each(NameLoss.all)
  operation = each(1..=25)
  with_tool(() => {
    write_file("run/t", "")
    write_file("run/whole", "1 edge 3\n2 edge 3\n")
    make_links()
    while_capturing("1 edge 3\n", () => {
      (replayed, taken) =
        sim.pause_at_file_operation(operation, 1m, () => run_command(command), _ => take_name(loss))
      if operation == 25 { expect taken is none }  // So no operation was left out.
      expect (replayed.exit_code == 2 and replayed.stdout == "")
        or (loss is :replaced and replayed.stdout.contains("total: edges 2,"))
    })
  })
}

test "another user's trace is replayed as far as it goes, since Linux can't say it's open"
    with scenarios {
  with_tool(() => {
    write_file("run/t", "")
    make_links()
    while_capturing("1 edge 3\n", () => {
      scenarios.main_host().edit_disk(disk => { disk.user += 1 })
      replayed = run_command("replay {each(Name.all).path}")
      expect replayed.exit_code == 0 and replayed.stdout.contains("total: edges 1,")
    })
  })
}
