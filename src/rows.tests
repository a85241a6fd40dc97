fn parse_alone(row: [u8]) -> Event? {
  var parser = Parser.new()
  parser.parse(row)
}

test "any event reads back as it was written" (event: Event) {
  expect parse_alone("{event.time} {event.action.name} {event.line}") == event
}

test "spaces, tabs and comments are ignored" {
  expect parse_alone(" 007\tmask   3# the UART") == Event { time: 7, action: :mask, line: 3 }
  expect parse_alone(each("", " \t", "# 1 edge 1")) is none
}

test "times and lines have 64 bits" {
  expect parse_alone("18446744073709551615 edge 18446744073709551615")
    == Event { time: u64.max_value(), action: :edge, line: u64.max_value() }
  expect parse_alone("18446744073709551616 edge 1") fails Problem.bad_time
  expect parse_alone("1 edge 18446744073709551616") fails Problem.bad_line
}

test "a row that isn't an event is refused" {
  for row in ["1", "1 edge", "1 edge 2 3"] { expect parse_alone(row) fails Problem.wrong_shape }
  for number in ["-1", "+1", "1.5", "0x10", "ten"] {
    expect parse_alone("{number} edge 1") fails Problem.bad_time
    expect parse_alone("1 edge {number}") fails Problem.bad_line
  }

  expect parse_alone("1 EDGE 1") fails Problem.bad_action
  expect parse_alone("# old Mac\r1 edge 1") fails Problem.not_text
  expect parse_alone(['#', 0]) fails Problem.not_text
}

test "time may stand still, but can't go back, even on another line" {
  var parser = Parser.new()
  for row in ["5 edge 1", "5 edge 1", "# a gap"] { _ = parser.parse(row) }
  expect parser.parse("4 edge 2") fails Problem.out_of_order
}

test "no row makes the parser panic" (row: List<u8>) {
  _ = parse_alone(row) catch _ { none }
}
