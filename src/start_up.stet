// The masks and latches that the events before `--from` leave behind. Nothing is counted here.
import ./events { Event, LineNumber }
import ./lines { FullLatch, State }

pub type StartUp { pub readonly states: Map<LineNumber, State> }
  claim every number: LineNumber { @states.get(number) is not some(:holding(_)) }

pub fn StartUp.new() -> StartUp { StartUp { states: Map() } }

pub fn StartUp.is_empty(self) -> Bool { @states.is_empty() }

pub fn StartUp.note(edit self, event: Event) {
  edit state = @states.get_or_insert(event.line, :unmasked)
  state = state_after(state, event)
}

fn state_after(state: State, event: Event) -> State {
  match (state, event.action) {
    (_, :unmask) => :unmasked
    (:unmasked, :mask) => :masked(event.time)
    (:masked(since), :edge) =>
      :holding_uncounted(FullLatch { masked_since: since, pending_since: event.time })
    (:holding_uncounted(latch), :service) => :masked(latch.masked_since)
    else => state
  }
}

// Returns the state that the start-up left a line in, and forgets the line.
pub fn StartUp.hand_over(edit self, number: LineNumber) -> State? { @states.swap_remove(number) }
