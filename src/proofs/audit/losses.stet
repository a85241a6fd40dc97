// Which edges a trace loses and why, and what `--from` leaves of them.
part of audit

spec fn losses_in(trace: [Event]) -> [Loss] {
  last = trace.last() else return []
  before = trace[..trace.size - 1]
  if last.action is :edge and full_latch(before, last.line) is some(cause) {
    losses_in(before) + [Loss { line: last.line, time: last.time, cause }]
  } else {
    losses_in(before)
  }
}

// They're the whole trace's losses, with the same causes, apart from those before `from`.
pub spec fn losses_since(trace: [Event], from: Time) -> [Loss] {
  claim result == losses_in(trace).filter(loss => loss.time >= from)
  claim if from == 0 { result == losses_in(trace) }

  last = trace.last() else return []
  before = trace[..trace.size - 1]
  if last.time >= from and last.action is :edge and full_latch(before, last.line) is some(cause) {
    losses_since(before, from) + [Loss { line: last.line, time: last.time, cause }]
  } else {
    losses_since(before, from)
  }
}

// `--from` hides the earlier losses and no others, and never changes how a line ends.
pub proof fn from_hides_only_early_losses(whole: Audit, later: Audit, number: LineNumber) {
  require whole.history == later.history and whole.from is none
  claim later.losses == whole.losses.filter(loss => loss.time >= later.from_time())
  claim later.line(number).is_masked() == whole.line(number).is_masked()

  // Nor does an earlier loss show in a span.
  claim if later.details is some(details) {
    every span in details.line(number).spans.lossy(details.end) {
      span.losses.first >= later.from_time() and span.losses.last >= later.from_time()
    }
  }
}

// Whether none of the events from that position on is this action on this line.
spec fn has_none_from(trace: [Event], from: Int, action: Action, number: LineNumber) -> Bool {
  every at in max(from, 0)..trace.size { not is_on(trace[at], action, number) }
}

// A loss never sends an engineer to the wrong place. Its times are those of a mask and a later edge
// on its own line, with no unmask since the mask and no service since the edge.
pub proof fn cause_is_in_the_trace(trace: [Event], number: LineNumber) {
  claim if masked_since(trace, number) is some(time) {
    any mask_at in 0..trace.size {
      trace[mask_at] == Event { time, action: :mask, line: number }
        and has_none_from(trace, mask_at, :unmask, number)
    }
  }

  claim if full_latch(trace, number) is some(cause) {
    any edge_at in 0..trace.size {
      trace[edge_at] == Event { time: cause.pending_since, action: :edge, line: number }
        and has_none_from(trace, edge_at, :service, number)
        and any mask_at in 0..edge_at {
          trace[mask_at] == Event { time: cause.masked_since, action: :mask, line: number }
            and has_none_from(trace, mask_at, :unmask, number)
        }
    }
  }

  if trace.size > 0 { cause_is_in_the_trace(trace[..trace.size - 1], number) }
}
