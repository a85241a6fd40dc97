// Cuts a trace's bytes into rows as they arrive, and replays the rows' events.
part proofs/replayer

import ./audit { Audit, ReportOptions }
import ./events { Event, Time }
import ./rows { Parser, Problem }

pub data BadRow { number: Size, problem: Problem }

const byte_order_mark = "\u{feff}"

// A file's rows are the parts between its LFs. In a valid trace, the last one is empty.
pub spec fn rows_in(contents: [u8]) -> [[u8]] {
  parts = contents.parts('\n')
  last = parts.size - 1
  ended_rows(parts[..last]) + [row_in(parts[last], last)]
}

spec fn ended_rows(parts: [[u8]]) -> [[u8]] {
  range_list(0, parts.size).map(at => row_in(parts[at].strip_suffix("\r") else parts[at], at))
}

spec fn row_in(part: [u8], at: Int) -> [u8] {
  if at == 0 and part.starts_with([0xef, 0xbb, 0xbf]) { part[3..] } else { part }
}

pub spec fn events_in(trace: [[u8]]) -> [Event] { trace.filter_map(row => rows.event_in(row)) }

spec fn latest_in(trace: [[u8]]) -> Time { events_in(trace).last()?.time else 0 }

pub spec fn are_valid(trace: [[u8]]) -> Bool {
  every at in 0..trace.size { rows.can_follow(latest_in(trace[..at]), trace[at]) }
}

// Whether nothing follows the last LF. A file with no rows may still have a byte-order mark.
spec fn ends_between_rows(contents: [u8]) -> Bool {
  contents.is_empty() or contents == [0xef, 0xbb, 0xbf] or contents.last() is some('\n')
}

pub spec fn is_valid_trace(contents: [u8]) -> Bool {
  ends_between_rows(contents) and are_valid(rows_in(contents))
}

// The replay of some whole rows.
type Progress { parser: Parser, audit: Audit, row_count: Size, done: ProofOnly<List<List<u8>>> }
  claim are_valid(@done) and @audit.history == events_in(@done)
  claim @parser.latest == latest_in(@done) and @row_count == @done.size

// The first row begins after any byte-order mark.
fn Progress.next_row(self, part: [u8]) -> [u8] {
  if @row_count == 0 { part.strip_prefix(byte_order_mark) else part } else { part }
}

fn Progress.replay_row(edit self, part: [u8]) fails BadRow {
  spec trace = old (@done + [row_in(part, @done.size)])
  claim if succeeds { @done == trace } else { not are_valid(trace) }
  claim @audit.options() == old @audit.options()

  prove trace[..@done.size] == @done
  event = @parser.parse(@next_row(part)) catch problem {
    fail BadRow { number: @row_count + 1, problem }
  }

  if event is some(found) { @audit.replay(found) }
  @row_count += 1
  @done = proof_only(trace)
}

pub type Replayer {
  progress: Progress,
  unfinished: List<u8>,  // what has come since the last LF
  ended: ProofOnly<List<List<u8>>>,
  pub readonly fed: ProofOnly<List<u8>>,
}
  claim @fed.parts('\n') == @ended + [@unfinished]
  claim @progress.done == ended_rows(@ended)

pub spec fn Replayer.options(self) -> ReportOptions { @progress.audit.options() }

pub fn Replayer.new(options: ReportOptions = ReportOptions {}) -> Replayer {
  claim result.fed.is_empty() and result.options() == options

  progress = Progress {
    parser: Parser.new(),
    audit: Audit.new(options),
    row_count: 0,
    done: proof_only([]),
  }

  Replayer { progress, unfinished: [], ended: proof_only([]), fed: proof_only([]) }
}

// Takes the next bytes of the trace, which may begin or end anywhere in a row.
pub fn Replayer.feed(take self, chunk: [u8]) -> Replayer fails BadRow uses nothing {
  claim if succeeds {
    result.fed == old @fed + chunk and result.options() == old @options()
  }

  // It only fails if no ending could make the trace valid.
  claim if fails {
    every rest: List<u8> { not are_valid(rows_in(old @fed + chunk + rest)) }
  }

  spec fed = @fed + chunk
  spec before = @ended
  proof last_part_goes_on(@fed, @ended, @unfinished, chunk)
  Replayer { progress: first, unfinished, .. } = take self
  var progress = first, text = unfinished
  (head, after_last_lf) = chunk.cut_last('\n')
  text.extend(head)

  spec var ended = before
  tail = after_last_lf else return Replayer {
    progress,
    unfinished: text,
    ended: proof_only(ended),
    fed: proof_only(fed),
  }

  proof parts_join(text, '\n', tail)
  prove fed.parts('\n') == before + text.parts('\n') + [tail]
  for part in text.split('\n') {
    invariant progress.done == ended_rows(ended) and progress.audit.options() == old @options()
    invariant ended + _rest.remaining() == before + text.parts('\n')

    prove ended_rows(ended + [part])
      == ended_rows(ended) + [row_in(part.strip_suffix("\r") else part, ended.size)]
    prove every rest: List<u8> {
      if are_valid(rows_in(fed + rest)) { are_valid(ended_rows(ended + [part])) }
    } by {
      start_of_a_valid_trace(fed, before + text.parts('\n'), tail, ended + [part], rest)
    }

    progress.replay_row(part.strip_suffix("\r") else part)
    spec ended = ended + [part]
  }

  Replayer { progress, unfinished: tail, ended: proof_only(ended), fed: proof_only(fed) }
}

pub fn Replayer.finish(take self) -> Audit fails BadRow uses nothing {
  // A trace is refused exactly when it has a bad row, or ends in the middle of one.
  claim succeeds == is_valid_trace(old @fed)

  // Every row's event has been replayed, once and in order.
  claim if succeeds { result.history == events_in(rows_in(old @fed)) }
  claim if succeeds { result.options() == old @options() }

  progress = take @progress
  rest = progress.next_row(@unfinished)
  if not rest.is_empty() {
    problem: Problem = if rest.has(0) { :not_text } else { :cut_short }
    fail BadRow { number: progress.row_count + 1, problem }
  }

  progress.audit
}
