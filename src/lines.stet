// One interrupt line: its mask, its pending latch, and what has become of its edges.
import ./events { Action, Time }

// Why an edge was lost: the line was masked, and its latch already held an earlier edge.
pub data FullLatch { masked_since: Time, pending_since: Time }

// Only a masked line can hold an edge, and there's no way to write that it holds two.
pub type State =
  | unmasked
  | masked(since: Time)
  | holding(FullLatch)
  | holding_uncounted(FullLatch)  // an edge from before the counts began

pub fn State.full_latch(self) -> FullLatch? {
  if self is :holding(latch) | :holding_uncounted(latch) { latch } else { none }
}

pub type Line {
  pub readonly state: State = :unmasked,
  pub readonly edges: Size = 0,
  pub readonly delivered: Size = 0,
  pub readonly lost: Size = 0,
  pub readonly services: Size = 0,
}
  // Every edge is counted once.
  claim @edges == @delivered + @lost + if @state is :holding(_) { 1 } else { 0 }

pub fn Line.new() -> Line {
  claim result.state is :unmasked and result.edges == 0

  Line {}
}

// Returns a line with that mask and latch, and nothing counted.
pub fn Line.in_state(state: State) -> Line {
  Line { state: if state is :holding(latch) { :holding_uncounted(latch) } else { state } }
}

pub fn Line.is_masked(self) -> Bool { @state is not :unmasked }

// Returns how many of the counted edges are in the latch.
pub fn Line.pending(self) -> Size {
  if @state is :holding(_) { 1 } else { 0 }
}

// Returns the cause if the action is an edge that's lost.
pub fn Line.apply(edit self, action: Action, time: Time) -> FullLatch? {
  // An edge on an unmasked line is delivered, and never lost.
  claim if action is :edge and not old @is_masked() {
    result is none and @delivered == old @delivered + 1
  }

  // A second edge is lost, and the first one stays in the latch.
  claim if action is :edge and old @state.full_latch() is some(latch) {
    result == latch and @lost == old @lost + 1 and @state == old @state
  } else {
    result is none and @lost == old @lost
  }

  // Unmasking delivers the pending edge.
  claim if action is :unmask {
    @state is :unmasked and @delivered == old (@delivered + @pending())
  }

  match action {
    :edge => return @receive_edge(time)
    :mask => if @state is :unmasked { @state = :masked(time) }
    :unmask => {
      @deliver_pending()
      @state = :unmasked
    }
    :service => {
      @deliver_pending()
      @services += 1
    }
  }

  none
}

fn Line.receive_edge(edit self, time: Time) -> FullLatch? {
  @edges += 1
  match @state {
    :unmasked => @delivered += 1
    :masked(since) => @state = :holding(FullLatch { masked_since: since, pending_since: time })
    :holding(latch) | :holding_uncounted(latch) => {
      @lost += 1
      return latch
    }
  }

  none
}

fn Line.deliver_pending(edit self) {
  if @state.full_latch() is some(latch) {
    @delivered += @pending()
    @state = :masked(latch.masked_since)
  }
}
