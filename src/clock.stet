// Time in whole seconds, and the arithmetic of a clock that stops and starts.
import time { Timestamp }

// A second, numbered from the start of 1970. The range holds every Moment.
pub type Second = Int where -(1 << 40) <= it <= 1 << 40

// How many seconds a contest lasts.
pub type Length = Int where 1 <= it <= 7 * 24 * 3600

pub fn second_of(moment: Moment) -> Second { moment.seconds() }

pub fn timestamp(second: Int) -> Timestamp { Timestamp.of(Moment.from_seconds(second)) }

// The seconds from `from` up to, but not including, `to`. It's empty unless `from` is earlier.
pub data Span { from: Second, to: Second }

// One contestant's clock. Its stops may overlap, and may be in any order.
pub data Timer { start: Second, length: Length, stops: List<Span> }

pub spec fn is_stopped(stops: [Span], second: Int) -> Bool {
  any stop in stops { stop.from <= second < stop.to }
}

// Counts, one at a time, the seconds from `from` up to `to` in which the clock runs. This is what
// "credited only once" means: a second is stopped or it isn't, however many stops cover it.
pub spec fn running(stops: [Span], from: Int, to: Int) -> Int {
  claim 0 <= result <= max(to - from, 0)
  decreases max(to - from, 0)

  if to <= from { return 0 }
  running(stops, from, to - 1) + if is_stopped(stops, to - 1) { 0 } else { 1 }
}

// Whether this second was taken from the contestant's time.
spec fn Timer.is_charged(self, second: Int) -> Bool {
  @start <= second and not is_stopped(@stops, second) and running(@stops, @start, second) < @length
}

// Counts, one at a time, the seconds before `to` that lie in any of the spans and were charged.
pub spec fn Timer.charged_in(self, spans: [Span], to: Int) -> Int {
  claim result >= 0
  decreases max(to - @start, 0)

  if to <= @start { return 0 }
  @charged_in(spans, to - 1) + if is_stopped(spans, to - 1) and @is_charged(to - 1) { 1 } else { 0 }
}

// Returns how many seconds the clock has run before `until`, even if that's more than its length.
fn Timer.run_before(self, until: Int) -> Int {
  claim result == running(@stops, @start, until)

  if until <= @start { return 0 }
  stops = @stops.sorted_by(stop => stop.from)
  var reached: Int = @start, run = 0
  for done, stop in stops {
    invariant @start <= reached <= until and run == running(@stops, @start, reached)
    invariant every i in 0..done { stops[i].to <= reached or reached == until }

    from = min(max(stop.from, reached), until)
    to = min(max(stop.to, from), until)
    proof runs_through(@stops, @start, reached, from)
    run += from - reached
    reached = to
  }

  proof runs_through(@stops, @start, reached, until)
  run + (until - reached)
}

pub fn Timer.seconds_left(self, now: Second) -> Int {
  claim result == max(@length - running(@stops, @start, now), 0)

  max(@length - @run_before(now), 0)
}

// Returns the moment at which the clock runs out. It takes the stops in order, and skips whatever
// part of each an earlier one has already `reached`.
pub fn Timer.finish(self) -> Int {
  claim running(@stops, @start, result) == @length
  claim running(@stops, @start, result - 1) == @length - 1

  stops = @stops.sorted_by(stop => stop.from)
  var reached: Int = @start, left: Int = @length
  for done, stop in stops {
    invariant left == @length - running(@stops, @start, reached)
    invariant every i in 0..done { stops[i].to <= reached }

    from = max(stop.from, reached)
    if from - reached >= left { break }
    to = max(stop.to, from)
    proof runs_through(@stops, @start, reached, from)
    left -= from - reached
    reached = to
  }

  proof runs_through(@stops, @start, reached, reached + left)
  reached + left
}

// Returns the time since the clock ran out. A late credit has to stop the clock for this too, or
// the seconds that it gives back would already have gone by.
pub fn Timer.lockout(self, now: Second) -> Span? {
  finish = @finish()
  if finish < now { Span { from: finish, to: now } } else { none }
}

// Returns how many seconds a credit for these spans would give back: those that they cover, that
// aren't stopped already, and that came before the finish.
pub fn Timer.refund(self, spans: [Span], now: Second) -> Int {
  claim result
    == running(@stops, @start, min(now, @finish()))
      - running(@stops + spans, @start, min(now, @finish()))
  claim result == @charged_in(spans, now)

  proof refund_counts_charged(self, spans, now)
  if spans.is_empty() { return 0 }
  until = min(now, @finish())
  credited = Timer { ..self, stops: @stops + spans }
  @run_before(until) - credited.run_before(until)
}

// A credit, with its lockout, adds exactly its refund to the time left, however late it comes.
pub proof fn refund_is_given_back(was: Timer, timer: Timer, span: Span, now: Second) {
  require timer.start == was.start and timer.length == was.length
  require every second in was.start..now {
    is_stopped(timer.stops, second)
      == (is_stopped(was.stops + [span], second) or was.finish() <= second)
  }

  claim timer.seconds_left(now) == was.seconds_left(now) + was.refund([span], now)

  until = min(now, was.finish())
  stopped_from(timer.stops, was.stops + [span], was.start, until, now)

  // So a refund is never negative, and the clock can't have run past its length.
  more_stops_run_less(was.stops, was.stops + [span], was.start, until)
}

// Spans that cover everything since the start hold every second that was charged.
pub proof fn all_is_charged_in(timer: Timer, spans: [Span], to: Int) {
  require every second in timer.start..to { is_stopped(spans, second) }
  claim timer.charged_in(spans, to) == min(running(timer.stops, timer.start, to), timer.length)
  decreases max(to - timer.start, 0)

  if timer.start < to { all_is_charged_in(timer, spans, to - 1) }
}

proof fn refund_counts_charged(timer: Timer, spans: [Span], to: Int) {
  claim timer.charged_in(spans, to)
    == running(timer.stops, timer.start, min(to, timer.finish()))
      - running(timer.stops + spans, timer.start, min(to, timer.finish()))
  decreases max(to - timer.start, 0)

  if timer.start < to { refund_counts_charged(timer, spans, to - 1) }
}

proof fn stopped_from(stops: [Span], others: [Span], start: Int, from: Int, to: Int) {
  require every second in start..to {
    is_stopped(stops, second) == (is_stopped(others, second) or from <= second)
  }

  claim running(stops, start, to) == running(others, start, min(from, to))
  decreases max(to - start, 0)

  if start < to { stopped_from(stops, others, start, from, to - 1) }
}

proof fn more_stops_run_less(stops: [Span], more: [Span], start: Int, to: Int) {
  require every second in start..to {
    if is_stopped(stops, second) { is_stopped(more, second) }
  }

  claim running(more, start, to) <= running(stops, start, to)
  decreases max(to - start, 0)

  if start < to { more_stops_run_less(stops, more, start, to - 1) }
}

proof fn runs_through(stops: [Span], start: Int, from: Int, to: Int) {
  require start <= from <= to
  require from == to or every stop in stops { stop.to <= from or to <= stop.from }
  claim running(stops, start, to) == running(stops, start, from) + (to - from)
  decreases to - from

  if from < to { runs_through(stops, start, from, to - 1) }
}
