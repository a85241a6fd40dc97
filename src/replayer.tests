import ./model

// Feeds the trace in pieces of that size, and returns its number of edges or its bad row.
fn outcome(trace: [u8], piece_bytes: Size) -> Text {
  {
    var replayer = Replayer.new()
    for piece in trace.chunks(piece_bytes) { replayer = replayer.feed(piece) }
    "{replayer.finish().totals().edges} edges"
  } catch bad {
    "row {bad.number} {bad.problem.name}"
  }
}

type ShortTrace = List<model.Step> where it.size <= 5

table RowEnding | text: Str {
  lf            | "\n"
  cr_lf         | "\r\n"
  comment       | " # caf\u{e9}\n"
  blank_row     | "\n\t\n"
}

test "wherever a trace is cut inside a row, that row is refused as cut short" (
  trace: ShortTrace,
  has_mark: Bool,
  ending: RowEnding,
) {
  var text = if has_mark { "\u{feff}" } else { "" }
  rows_begin = text.size
  for event in model.trace_of(trace) {
    text += "{event.time} {event.action.name} {event.line}{ending.text}"
  }

  for size in 1..=text.size {
    left = text.bytes[..size]
    rows = left.count(byte => byte == '\n')
    for piece_bytes in [1, 7, size] {
      if size == rows_begin or left.ends_with("\n") {
        expect outcome(left, piece_bytes).ends_with(" edges")
      } else {
        expect outcome(left, piece_bytes) == "row {rows + 1} cut_short"
      }
    }
  }
}

test "rows are found and numbered alike wherever the reads end" {
  cases = [
    ("", "0 edges"),
    ("\u{feff}", "0 edges"),
    ("\u{feff}1 edge 1\r\n\r\n# note\n2 edge 1\n", "2 edges"),
    ("1 edge 1\n\u{feff}2 edge 1\n", "row 2 bad_time"),
    ("\u{feff}\u{feff}1 edge 1\n", "row 1 bad_time"),
    ("1 edge 1\r\r\n", "row 1 not_text"),
    ("1 edge 1\r", "row 1 cut_short"),
    ("\n# note\n1 edge 1\n2 ed\n", "row 4 wrong_shape"),
    ("\n# note\n1 edge 1\n2 ed", "row 4 cut_short"),
    ("\u{feff}\u{feff}", "row 1 cut_short"),
    ("2 edge 1\n\n1 edge 1\nnonsense\n", "row 3 out_of_order"),
  ]
  for (trace, expected) in cases {
    for piece_bytes in 1..=40 { expect outcome(trace, piece_bytes) == expected }
  }
}
