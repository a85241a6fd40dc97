// One line's spans. Each runs from a mask that finds the line unmasked to the line's next unmask.
import ./events { Action, Time }
import ./periods { Period }

pub data Losses { count: Size, first: Time, last: Time }

pub data OpenSpan { start: Time, edges: Size = 0, losses: Losses? = none }

// A span that lost an edge.
pub data LossySpan { period: Period, edges: Size, losses: Losses }

pub type Spans {
  pub readonly count: Size = 0,  // including the open one
  pub readonly open: OpenSpan? = none,
  pub readonly longest_finished: Period? = none,
  pub readonly finished_lossy: List<LossySpan> = [],  // in the trace's order
}

pub fn Spans.new() -> Spans { Spans {} }

pub fn Spans.note(edit self, action: Action, time: Time, is_latch_full: Bool) {
  match action {
    :mask => if @open is none {
      @open = OpenSpan { start: time }
      @count += 1
    }
    :edge => if edit @open is some(span) {
      span.edges += 1
      if is_latch_full {
        count = (span.losses?.count else 0) + 1
        span.losses = Losses { count, first: span.losses?.first else time, last: time }
      }
    }
    :unmask => if @open.take() is some(span) {
      period = Period { start: span.start, end: time, is_finished: true }
      @longest_finished = periods.longer(@longest_finished, period)
      if span.losses is some(losses) {
        @finished_lossy.push(LossySpan { period, edges: span.edges, losses })
      }
    }
    :service => {}
  }
}

// Returns none if the line was never masked. `end` is the time of the trace's last event.
pub fn Spans.longest(self, end: Time) -> Period? {
  span = @open else return @longest_finished
  periods.longer(@longest_finished, Period { start: span.start, end, is_finished: false })
}

// Returns every span that lost an edge, with the worst first.
pub fn Spans.ranked(self, end: Time) -> List<LossySpan> {
  var lossy = copy @finished_lossy
  if @open is some(span) and span.losses is some(losses) {
    period = Period { start: span.start, end, is_finished: false }
    lossy.push(LossySpan { period, edges: span.edges, losses })
  }

  // The sorts are stable, so losses count most, then length, and then the order in the file. Two
  // radix sorts take about half as long as one that compares.
  lossy.sort_by_int(span => Int(Int.max_value() - span.period.length()))
  lossy.sort_by_int(span => -span.losses.count)
  lossy
}

// Returns the spans to list, and the rest.
pub fn split(ranked: [LossySpan], worst: u64) -> ([LossySpan], [LossySpan]) {
  listed = Int(min(worst, u64(ranked.size)))
  (ranked[..listed], ranked[listed..])
}
