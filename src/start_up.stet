// The masks and latches that the events before `--from` leave behind.
import ./events { Event, LineNumber }
import ./lines { FullLatch, Line, State }

pub data EarlyLine {
  state: State = :unmasked,
  held_back: Size = 0,  // the edges that a latch with no limit would hold
}

pub type StartUp { pub readonly lines: Map<LineNumber, EarlyLine> }
  claim every number: LineNumber { @lines.get(number)?.state is not some(:holding(_)) }

pub fn StartUp.new() -> StartUp { StartUp { lines: Map() } }

pub fn StartUp.is_empty(self) -> Bool { @lines.is_empty() }

pub spec fn StartUp.line(self, number: LineNumber) -> EarlyLine {
  @lines.get(number) else EarlyLine {}
}

// The mask and the latch that `Line.apply` would leave, with no edge counted.
spec fn state_after(state: State, event: Event) -> State {
  var line = Line.in_state(state)
  _ = line.apply(event.action, event.time)
  Line.in_state(line.state).state
}

// This repeats the rules of `Line.apply` without its counts, since calling that, or sharing the
// rules with it, makes a replay run up to 4% more instructions. The claim keeps the two in step.
pub fn StartUp.note(edit self, event: Event) {
  claim @line(event.line).state == state_after(old @line(event.line).state, event)

  edit line = @lines.get_or_insert(event.line, EarlyLine {})
  match (line.state, event.action) {
    (_, :unmask) => line = EarlyLine {}
    (:unmasked, :mask) => line.state = :masked(event.time)
    (:masked(since), :edge) => {
      latch = FullLatch { masked_since: since, pending_since: event.time }
      line = EarlyLine { state: :holding_uncounted(latch), held_back: 1 }
    }
    (:holding_uncounted(_), :edge) => line.held_back += 1
    (:holding_uncounted(latch), :service) => line = EarlyLine { state: :masked(latch.masked_since) }
    else => {}
  }
}

// Returns a line as the start-up left it, and forgets it.
pub fn StartUp.hand_over(edit self, number: LineNumber) -> EarlyLine? { @lines.swap_remove(number) }
