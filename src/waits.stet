// One line's waits. Each runs from an edge that fills the latch to the unmask or service that
// delivers it.
import ./events { Action, Time }
import ./periods { Period }

pub type Waits {
  pub readonly held_back: Size = 0,  // the edges that a latch with no limit would hold now
  // The most that it has held after an edge that's counted, or 1 if only earlier edges have waited.
  pub readonly depth_needed: Size = 0,
  pub readonly since: Time? = none,  // when the open wait began
  pub readonly longest_finished: Period? = none,
}

pub fn Waits.new() -> Waits { Waits {} }

// Edges that aren't counted need only a depth of 1, but they take up room until they're delivered.
pub fn Waits.open_since(since: Time, held_back: Size) -> Waits {
  Waits { held_back, depth_needed: 1, since }
}

pub fn Waits.note(edit self, action: Action, time: Time, is_masked: Bool) {
  match action {
    :edge => if is_masked {
      if @since is none { @since = time }
      @held_back += 1
      @depth_needed = max(@depth_needed, @held_back)
    }
    :unmask | :service => if @since.take() is some(start) {
      period = Period(start, time, is_finished: true)
      @longest_finished = periods.longer(@longest_finished, period)
      @held_back = 0
    }
    :mask => {}
  }
}

pub spec fn Waits.longest_until(self, end: Time) -> Period? {
  start = @since else return @longest_finished
  periods.longer(@longest_finished, periods.from_to(start, end, is_finished: false))
}

// Returns none if no edge found the line masked. `end` is the time of the trace's last event.
pub fn Waits.longest(self, end: Time) -> Period? {
  claim result == @longest_until(end)

  start = @since else return @longest_finished
  periods.longer(@longest_finished, Period(start, end, is_finished: false))
}
