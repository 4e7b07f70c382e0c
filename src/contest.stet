// A contest, and what it decides about its contestants' seats. Nothing here reads the clock or the
// store.
part contest_credits

import error
import server/store
import ./clock {
  Length, Second, Span, Timer, all_is_charged_in, is_stopped, refund_is_given_back, running,
}
import ./names { Label }
import ./seat { Assignment, Credit, Interruption, Placing, Ruling, Seat, SeatKey }
import ./status { Status }
import ./workstation { Setup, silent_after_seconds }

pub data Pause { since: Second, judge: Text, reason: Label }

pub type Contest {
  pub readonly title: Label,
  pub readonly length: Length,
  pub readonly starts_at: Second? = none,
  pub readonly pause: Pause? = none,  // the one in progress
  pub readonly room_credits: List<Credit> = [],
  pub readonly released_at: Second? = none,         // Nothing changes after this.
  pub readonly old_seats: Map<Text, Seat> = Map(),  // only for state_upgrade.stet
}
  claim @released_at is none or (@starts_at is not none and @pause is none)

pub Contest is store.Row { old_seats as "seats" }

pub fn Contest.without_old_seats(self) -> Contest {
  claim result.old_seats.is_empty() and identical(self, Contest { ..result, old_seats: @old_seats })

  Contest { ..self, old_seats: Map() }
}

pub fn Contest.new(title: Label, length: Length) -> Contest { Contest { title, length } }

spec fn covers(credits: [Credit], second: Int) -> Bool {
  any credit in credits { credit.span.from <= second < credit.span.to }
}

// Returns a contestant's clock as it stands now, or none until the start is set.
pub fn Contest.timer(self, seat: Seat, now: Second) -> Timer? {
  claim result?.start == @starts_at
  claim if result is some(timer) {
    timer.length == @length and every second: Int {
      is_stopped(timer.stops, second)
        == (covers(@room_credits, second)
          or covers(seat.credits, second)
          or is_stopped(seat.lockouts, second)
          or (@pause is some(pause) and pause.since <= second < now))
    }
  }

  start = try @starts_at
  var stops = @room_credits.map(credit => credit.span) + seat.credits.map(credit => credit.span)
  stops.extend(seat.lockouts)
  if @pause is some(pause) { stops.push(Span { from: pause.since, to: now }) }
  Timer { start, length: @length, stops }
}

pub fn Contest.seconds_left(self, seat: Seat, now: Second) -> Int {
  claim match @timer(seat, now) {
    some(theirs) => result == max(@length - running(theirs.stops, theirs.start, now), 0)
    none => result == @length
  }

  timer = @timer(seat, now) else return @length
  timer.seconds_left(now)
}

// Returns how many seconds the contestant would gain if every pending interruption were approved.
pub fn Contest.pending_seconds(self, seat: Seat, now: Second) -> Int {
  claim match @timer(seat, now) {
    some(theirs) => result == theirs.charged_in(seat.pending_spans(now), now)
    none => result == 0
  }

  timer = @timer(seat, now) else return 0
  timer.refund(seat.pending_spans(now), now)
}

pub spec fn Contest.is_over_for(self, seat: Seat, now: Second) -> Bool {
  @seconds_left(seat, now) == 0 and @pending_seconds(seat, now) == 0
}

pub fn Contest.status(self, seat: Seat, now: Second) -> Status {
  // A contestant may work exactly when their clock is running and their work is on their machine.
  claim (result is :working)
    == (@starts_at is some(start)
      and start <= now
      and @released_at is none
      and @pause is none
      and @seconds_left(seat, now) > 0
      and seat.assignment is not none
      and seat.open_interruption() is none)

  claim (result is :restoring)
    == (result is not :finished
      and seat.assignment is not none
      and seat.open_interruption() is not none)

  claim (result is :needs_spare) == (result is not :finished and seat.assignment is none)
  claim (result is :finished) == (@released_at is not none or @is_over_for(seat, now))

  if @released_at is not none { return :finished }  // even if the server's clock is set back
  is_out_of_time = @seconds_left(seat, now) == 0
  if is_out_of_time and @pending_seconds(seat, now) == 0 { return :finished }
  if seat.assignment is none { return :needs_spare }
  if seat.open_interruption() is not none { return :restoring }
  if is_out_of_time { return :awaiting_ruling }
  if @pause is not none { return :paused }
  if not (@starts_at is some(start) and start <= now) { return :before_start }
  :working
}

pub fn Contest.check_unstarted(self) {
  if @starts_at is not none {
    fail error.conflict("The contest's start is already set.", code: "already_started")
  }
}

pub fn Contest.revise(edit self, title: Label, length: Length) {
  @check_unstarted()
  @title = title
  @length = length
}

pub fn Contest.start(edit self, at: Second) {
  @check_unstarted()
  @starts_at = at
}

pub spec fn Contest.is_under_way(self) -> Bool { @starts_at is not none and @released_at is none }

// Fails unless the contest's clocks can be changed, and returns its start.
pub fn Contest.check_under_way(self) -> Second {
  if @released_at is not none {
    fail error.conflict("The solutions are out.", code: "released")
  }

  @starts_at else fail error.conflict("The contest hasn't started.", code: "not_started")
}

// Whether the contestant may be owed time, given their workstation's last check-in.
pub fn Contest.is_charged_for_silence(self, seat: Seat, since: Second, now: Second) -> Bool {
  claim result
    == (now - since > 30
      and @released_at is none
      and seat.open_interruption() is none
      and @timer(seat, now) is some(theirs)
      and theirs.charged_in([Span { from: since, to: now }], now) > 0)

  if now - since <= silent_after_seconds or @released_at is not none { return false }
  if seat.open_interruption() is not none { return false }
  timer = @timer(seat, now) else return false
  timer.refund([Span { from: since, to: now }], now) > 0
}

// Returns the contestant's open interruption, if they're due a spare. One who has gone home isn't.
pub fn Contest.wait_for_spare(self, seat: Seat, now: Second) -> Interruption? {
  spec is_waiting = seat.assignment is none and @status(seat, now) is not :finished
  claim result
    == if is_waiting and not seat.has_gone_home() { seat.open_interruption() } else { none }

  interruption = try seat.open_interruption()
  if seat.has_gone_home() { return none }
  if @status(seat, now) is :needs_spare { interruption } else { none }
}

// Returns the seat of a latecomer, who is interrupted for all of the contest so far.
pub fn Contest.late_seat(self, name: Label, assignment: Assignment, placing: Placing) -> Seat {
  // However late they come, each second of the contest is either left or waits for a ruling.
  claim if succeeds {
    @seconds_left(result, placing.at) + @pending_seconds(result, placing.at) == @length
  }

  start = @check_under_way()
  absence = Interruption {
    workstation: placing.workstation,
    reason: placing.reason,
    needs: placing.setup,
    from: min(start, placing.at),
  }

  seat = Seat {
    name,
    assignment,
    interruptions: [absence],
    needs: placing.setup,
    placings: [placing],
  }

  proof absence_is_pending(self, seat, placing.at)
  seat
}

proof fn absence_is_pending(contest: Contest, seat: Seat, now: Second) {
  require contest.starts_at is some(start)
    and seat.interruptions is [absence]
    and absence.from <= start
    and absence.restored_at is none
    and absence.ruling is :pending
  claim contest.seconds_left(seat, now) + contest.pending_seconds(seat, now) == contest.length

  if contest.timer(seat, now) is some(timer) {
    all_is_charged_in(timer, seat.pending_spans(now), now)
  }
}

pub fn Contest.has_everyone_finished(self, seats: [(SeatKey, Seat)], now: Second) -> Bool {
  seats.all(((_, seat)) => @status(seat, now) is :finished)
}

pub fn Contest.release(edit self, seats: [(SeatKey, Seat)], now: Second) {
  _ = @check_under_way()
  if @pause is not none { fail error.conflict("The room is paused.", code: "paused") }
  if not @has_everyone_finished(seats, now) {
    fail error.conflict(
      "Someone has time left, or is waiting for a ruling.",
      code: "time_remaining",
    )
  }

  @released_at = now
}
