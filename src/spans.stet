// One line's spans. Each runs from a mask that finds the line unmasked to the line's next unmask.
import ./events { Action, Time }
import ./periods { Period }

pub data Losses { count: Size, first: Time, last: Time }

pub data OpenSpan { start: Time, edges: Size = 0, losses: Losses? = none }

// A span that lost an edge.
pub data LossySpan { period: Period, edges: Size, losses: Losses }

pub type Spans {
  pub readonly count: Size = 0,  // including the open one
  pub readonly open: OpenSpan? = none,
  pub readonly longest_finished: Period? = none,
  pub readonly finished_lossy: List<LossySpan> = [],  // in the trace's order
}

pub fn Spans.new() -> Spans { Spans {} }

pub fn Spans.open_since(start: Time) -> Spans { Spans { count: 1, open: OpenSpan { start } } }

pub fn Spans.note(edit self, action: Action, time: Time, is_latch_full: Bool) {
  // A span's losses are kept when it ends.
  claim @lost()
    == old @lost() + if action is :edge and is_latch_full and old @open is not none { 1 } else { 0 }

  match action {
    :mask => if @open is none {
      @open = OpenSpan { start: time }
      @count += 1
    }
    :edge => if edit @open is some(span) {
      span.edges += 1
      if is_latch_full {
        count = (span.losses?.count else 0) + 1
        span.losses = Losses { count, first: span.losses?.first else time, last: time }
      }
    }
    :unmask => if @open.take() is some(span) {
      period = Period(span.start, time, is_finished: true)
      @longest_finished = periods.longer(@longest_finished, period)
      if span.losses is some(losses) {
        @finished_lossy.push(LossySpan { period, edges: span.edges, losses })
      }
    }
    :service => {}
  }
}

pub spec fn Spans.longest_until(self, end: Time) -> Period? {
  span = @open else return @longest_finished
  periods.longer(@longest_finished, periods.from_to(span.start, end, is_finished: false))
}

// Returns none if the line was never masked. `end` is the time of the trace's last event.
pub fn Spans.longest(self, end: Time) -> Period? {
  claim result == @longest_until(end)

  span = @open else return @longest_finished
  periods.longer(@longest_finished, Period(span.start, end, is_finished: false))
}

// Every span that lost an edge, in the trace's order.
pub spec fn Spans.lossy(self, end: Time) -> [LossySpan] {
  span = @open else return @finished_lossy
  losses = span.losses else return @finished_lossy
  period = periods.from_to(span.start, end, is_finished: false)
  @finished_lossy + [LossySpan { period, edges: span.edges, losses }]
}

pub spec fn lost_in(lossy: [LossySpan]) -> Int { lossy.sum(span => span.losses.count) }

pub spec fn Spans.lost(self) -> Int { lost_in(@finished_lossy) + (@open?.losses?.count else 0) }

spec fn lost_more(span: LossySpan, other: LossySpan) -> Bool {
  span.losses.count > other.losses.count
}

spec fn is_longer(span: LossySpan, other: LossySpan) -> Bool {
  span.period.length > other.period.length
}

pub spec fn is_worse(span: LossySpan, other: LossySpan) -> Bool {
  lost_more(span, other) or (span.losses.count == other.losses.count and is_longer(span, other))
}

pub spec fn worst_first(lossy: [LossySpan]) -> [LossySpan] {
  claim is_permutation(result, lossy)
  claim if lossy.size <= Size.max_items() { result.sorted(is_worse) }

  if lossy.size > Size.max_items() { return lossy }  // No program can hold so many.
  lossy.sorted_by(span => -i128(span.period.length)).sorted_by(span => -span.losses.count)
}

// Returns every span that lost an edge, with the worst first.
pub fn Spans.ranked(self, end: Time) -> List<LossySpan> {
  claim result == worst_first(@lossy(end))
  claim result.sorted(is_worse)

  // A tie goes to the span that began earlier.
  claim every j in 0..result.size {
    every i in 0..j {
      is_worse(result[i], result[j]) or appears_before(@lossy(end), result[i], result[j])
    }
  }

  var lossy = copy @finished_lossy
  if @open is some(span) and span.losses is some(losses) {
    period = Period(span.start, end, is_finished: false)
    lossy.push(LossySpan { period, edges: span.edges, losses })
  }

  // The sorts are stable, so losses count most, then length, and then the order in the file. Two
  // radix sorts are faster than one that compares.
  lossy.sort_by_int(span => Int(Int.max_value() - i128(span.period.length)))
  spec by_length = @lossy(end).sorted_by(span => -i128(span.period.length))
  proof stable_sorts_agree(lossy, by_length, @lossy(end), is_longer)
  lossy.sort_by_int(span => -span.losses.count)
  proof stable_sorts_agree(lossy, worst_first(@lossy(end)), by_length, lost_more)
  lossy
}
