// The masks and latches that the events before `--from` leave behind.
import ./events { Event, LineNumber }
import ./lines { FullLatch, State }

pub data EarlyLine {
  state: State = :unmasked,
  held_back: Size = 0,  // the edges that a latch with no limit would hold
}

pub type StartUp { pub readonly lines: Map<LineNumber, EarlyLine> }
  claim every number: LineNumber { @lines.get(number)?.state is not some(:holding(_)) }

pub fn StartUp.new() -> StartUp { StartUp { lines: Map() } }

pub fn StartUp.is_empty(self) -> Bool { @lines.is_empty() }

pub spec fn StartUp.line(self, number: LineNumber) -> EarlyLine {
  @lines.get(number) else EarlyLine {}
}

pub fn StartUp.note(edit self, event: Event) {
  edit line = @lines.get_or_insert(event.line, EarlyLine {})
  match (line.state, event.action) {
    (_, :unmask) => line = EarlyLine {}
    (:unmasked, :mask) => line.state = :masked(event.time)
    (:masked(since), :edge) => {
      latch = FullLatch { masked_since: since, pending_since: event.time }
      line = EarlyLine { state: :holding_uncounted(latch), held_back: 1 }
    }
    (:holding_uncounted(_), :edge) => line.held_back += 1
    (:holding_uncounted(latch), :service) => line = EarlyLine { state: :masked(latch.masked_since) }
    else => {}
  }
}

// Returns a line as the start-up left it, and forgets it.
pub fn StartUp.hand_over(edit self, number: LineNumber) -> EarlyLine? { @lines.swap_remove(number) }
