// Which files `replay` takes as traces, and how it refuses the others.
import server/scenarios { CommandResult }
import ./main { cut_short, expect_report, log_entries, replay_text, start_up, two_lines, with_tool }

// ## Good traces

test "an empty trace, or a byte-order mark alone, gets a report of zeros" with scenarios {
  zeros = "trace t\n  total: edges 0, delivered 0, pending 0, lost 0\n"
  with_tool(() => {
    for trace in ["", "\u{feff}"] { expect replay_text(trace) == CommandResult { stdout: zeros } }
  })
}

test "a trace from Windows gives the same report" with scenarios {
  with_tool(() => {
    from_windows = concat([[0xef, 0xbb, 0xbf], two_lines.replace("\n", "\r\n")])
    expect replay_text(from_windows).stdout == replay_text(two_lines).stdout
  })
}

test "a row may have tabs, leading zeros, a comment and a line of 64 bits" with scenarios {
  trace = """
    \u{feff}# rig 4\r
    \r
      007\tmask   03# the UART\r
    8 edge 3 # held\r
    9 unmask 3\r
    9 edge 18446744073709551615\r

    """
  expected = """
    trace a.trace
      line 3: edges 1, delivered 1, pending 0, lost 0; services 0, ends unmasked
      line 18446744073709551615: edges 1, delivered 1, pending 0, lost 0; services 0, ends unmasked
      total: edges 2, delivered 2, pending 0, lost 0

    """
  expect_report("", trace, 0, expected)
}

test "a row may be longer than a read, and a bad row is numbered across reads" with scenarios {
  with_tool(() => {
    start = "1 edge 1 #" + "x".repeat(200_000) + "\n" + "2 edge 1\n".repeat(10_000)
    expect replay_text(start).stdout.contains("total: edges 10001,")
    expect replay_text(start + "1 edge 1\n").stdout.contains("not replayed: row 10002: ")
  })
}

// ## Refusals

fn expect_refusal(trace: [u8], reason: Str) {
  refused = replay_text(trace)
  expect refused.exit_code == 2 and refused.stdout == "trace t\n  not replayed: {reason}\n"
  expect refused.stderr.contains(`"level":"error"`)
}

test "a bad row refuses the whole trace" with scenarios {
  with_tool(() => {
    refused = replay_text("{two_lines}149 edge 2\n")
    expect refused.exit_code == 2
    expect log_entries(refused.stderr) == [
      `"level":"error","msg":"trace not replayed","trace":"t",`
        + `"reason":"row 12: the time is earlier than the previous event's"}`,
    ]
    expect refused.stdout
      == "trace t\n  not replayed: row 12: the time is earlier than the previous event's\n"
  })
}

test "a refusal gives the first of its row's faults" with scenarios {
  with_tool(() => {
    expect_refusal(
      "1 mask 3\n2 edge 3\n3 edge 3\n# note\n4 edge 3 7\n",
      "row 5: expected TIME EVENT LINE, as in `120 edge 3`",
    )
    expect_refusal(
      "1 edge 3\n18446744073709551616 EDGE x\n",
      "row 2: the time isn't a whole number from 0 to 2^64 - 1",
    )
    expect_refusal(
      "5 edge 3\n4 edge 0x10\n",
      "row 2: the line isn't a whole number from 0 to 2^64 - 1",
    )
  })
}

test "a trace that ends in zeros is refused, and not cut short" with scenarios {
  with_tool(() => {
    refused = replay_text(concat(["1 edge 1\n", List.filled(200_000, u8(0))]))
    expect refused.exit_code == 2 and refused.stdout.contains("row 2: it has a NUL")
  })
}

test "a trace that's cut short is refused, and the whole one shows its loss" with scenarios {
  expected = """
    trace t
      lost edge on line 31 at 3: masked since 1, latch full since 2
      line 31: edges 2, delivered 0, pending 1, lost 1; services 0, ends masked
      total: edges 2, delivered 0, pending 1, lost 1

    """
  with_tool(() => {
    expect_refusal("1 mask 31\n2 edge 31\n3 edge 3", "row 3: {cut_short}")
    whole = replay_text("1 mask 31\n2 edge 31\n3 edge 31\n")
    expect whole.exit_code == 1 and whole.stdout == expected
  })
}

test "whatever follows the last newline is refused as cut short, unless it has a NUL"
    with scenarios {
  with_tool(() => {
    expect_refusal("1 mask 31\n\n2 edg", "row 3: {cut_short}")
    expect_refusal("1 mask 31\r\n2 edge 31\r", "row 2: {cut_short}")
    for rest in ["# second pha", " ", "\r", "0 edge 4", "\u{feff}"] {
      expect_refusal("1 edge 4\n{rest}", "row 2: {cut_short}")
    }

    expect_refusal(
      concat(["1 edge 4\n2 ed", [0, 0, 0]]),
      "row 2: it has a NUL or a stray carriage return, so it isn't text",
    )
  })
}

test "a bad row is named before a later one that's cut short" with scenarios {
  with_tool(
    () => expect_refusal(
      "5 edge 1\n4 edge 1\n6 edge 1",
      "row 2: the time is earlier than the previous event's",
    )
  )
}

test "--worst doesn't change a refusal" with scenarios {
  trace = """
    1 mask 3
    2 edge 3
    3 edge 3
    4 unmask 3
    """
  expect_report("--worst 2", trace, 2, "trace a.trace\n  not replayed: row 4: {cut_short}\n")
}

test "--from doesn't change a refusal, even of a row before T" with scenarios {
  reason = "row 8: the event isn't edge, mask, unmask or service"
  trace = start_up + """
    100 edge 3
    110 edg 3

    """
  expect_report("--from {each(100, 200)}", trace, 2, "trace a.trace\n  not replayed: {reason}\n")
}
