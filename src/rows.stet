// The format of a trace file: one event to a row, as in `120 edge 3`.
import ./events { Action, Event, Time }

pub table Problem | message: Str {
  not_text        | "it has a NUL or a stray carriage return, so it isn't text"
  wrong_shape     | "expected TIME EVENT LINE, as in `120 edge 3`"
  bad_time        | "the time isn't a whole number from 0 to 2^64 - 1"
  bad_action      | "the event isn't edge, mask, unmask or service"
  bad_line        | "the line isn't a whole number from 0 to 2^64 - 1"
  out_of_order    | "the time is earlier than the previous event's"
  cut_short       | "it doesn't end with a newline, so the trace may have been cut short"
}

// The words of a row that come before its comment.
spec fn words_in(row: [u8]) -> [[u8]] { row.cut('#').0.word_list() }

// The number that a word spells in decimal digits, if it fits in 64 bits.
spec fn number_in(word: [u8]) -> u64? {
  if word.is_empty() or not word.all(byte => '0' <= byte <= '9') { return none }
  number = value_of_digits(word, 10)
  if number < 1 << 64 { u64(number) } else { none }
}

spec fn action_in(word: [u8]) -> Action? {
  if word == "edge" { return :edge }
  if word == "mask" { return :mask }
  if word == "unmask" { return :unmask }
  if word == "service" { return :service }
  none
}

pub spec fn event_in(row: [u8]) -> Event? {
  [time, action, line] = words_in(row) else return none
  Event { time: try number_in(time), action: try action_in(action), line: try number_in(line) }
}

// Whether a row may come after an event at that time.
pub spec fn can_follow(latest: Time, row: [u8]) -> Bool {
  if row.has(0) or row.has('\r') { return false }
  words_in(row).is_empty() or (event_in(row) is some(event) and event.time >= latest)
}

// Reads the rows of one trace, in order.
pub type Parser { pub readonly latest: Time }

pub fn Parser.new() -> Parser { Parser { latest: 0 } }

// Returns none for a row that's blank, or has only a comment.
pub fn Parser.parse(edit self, row: [u8]) -> Event? {
  claim succeeds == can_follow(old @latest, row)
  claim if fails { @latest == old @latest }
  claim if succeeds {
    result == event_in(row) and @latest == (result?.time else old @latest)
  }

  // This covers comments too, where either byte could hide the events that follow it.
  if row.has(0) or row.has('\r') { fail Problem.not_text }

  var words = row.cut('#').0.words()
  time_word = try words.next()
  action_word = words.next() else fail Problem.wrong_shape
  line_word = words.next() else fail Problem.wrong_shape
  if words.next() is not none { fail Problem.wrong_shape }

  time = time_word.to_u64() else fail Problem.bad_time
  action = parse_action(action_word) else fail Problem.bad_action
  line = line_word.to_u64() else fail Problem.bad_line
  if time < @latest { fail Problem.out_of_order }

  @latest = time
  Event { time, action, line }
}

fn parse_action(word: [u8]) -> Action? {
  claim result == action_in(word)

  match word {
    "edge" => :edge
    "mask" => :mask
    "unmask" => :unmask
    "service" => :service
    else => none
  }
}
