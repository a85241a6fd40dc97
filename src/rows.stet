// The format of a trace file: one event to a row, as in `120 edge 3`.
import ./events { Action, Event, Time }

pub table Problem | message: Str {
  not_text        | "it has a NUL or a stray carriage return, so it isn't text"
  wrong_shape     | "expected TIME EVENT LINE, as in `120 edge 3`"
  bad_time        | "the time isn't a whole number from 0 to 2^64 - 1"
  bad_action      | "the event isn't edge, mask, unmask or service"
  bad_line        | "the line isn't a whole number from 0 to 2^64 - 1"
  out_of_order    | "the time is earlier than the previous event's"
}

// Reads the rows of one trace, in order.
pub type Parser { latest: Time }

pub fn Parser.new() -> Parser { Parser { latest: 0 } }

// Returns none for a row that's blank, or has only a comment.
pub fn Parser.parse(edit self, row: [u8]) -> Event? {
  // This covers comments too, where either byte could hide the events that follow it.
  if row.has(0) or row.has('\r') { fail Problem.not_text }

  var words = row.cut('#').0.words()
  time_word = try words.next()
  action_word = words.next() else fail Problem.wrong_shape
  line_word = words.next() else fail Problem.wrong_shape
  if words.next() is not none { fail Problem.wrong_shape }

  time = time_word.to_u64() else fail Problem.bad_time
  action = parse_action(action_word) else fail Problem.bad_action
  line = line_word.to_u64() else fail Problem.bad_line
  if time < @latest { fail Problem.out_of_order }

  @latest = time
  Event { time, action, line }
}

fn parse_action(word: [u8]) -> Action? { Action.from_name(try word.utf8()) }
