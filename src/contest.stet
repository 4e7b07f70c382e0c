// A contest and its contestants. Nothing here reads the clock or the store.
import error
import server/store
import ./clock { Length, Second, Span, Timer, is_stopped, refund_is_given_back }
import ./machine { Setup }
import ./names { Label }
import ./seat { Assignment, Credit, Interruption, Seat }
import ./status { Status }

pub data Pause { since: Second, judge: Text, reason: Label }

pub type Contest {
  pub readonly title: Label,
  pub readonly length: Length,
  pub readonly seats: Map<Text, Seat> = Map(),  // by contestant
  pub readonly starts_at: Second? = none,
  pub readonly pause: Pause? = none,  // the one in progress
  pub readonly room_credits: List<Credit> = [],
  pub readonly released_at: Second? = none,  // Nothing changes after this.
}
  claim @released_at is none or (@starts_at is not none and @pause is none)

  // No two contestants share a workstation.
  // allow(slow-guard): It's tested only as the store opens, and a room has at most 1,000 machines.
  claim every one, first in @seats {
    every other, second in @seats { one == other or not first.shares_workstation(second) }
  }

pub Contest is store.Row

pub fn Contest.new(title: Label, length: Length) -> Contest { Contest { title, length } }

pub fn Contest.contestant_at(self, workstation: Str) -> Text? {
  claim if result is some(found) { @seats.get(found) is some(seat) and seat.is_at(workstation) }
  claim if result is none {
    every _, seat in @seats { not seat.is_at(workstation) }
  }

  for contestant, seat in @seats {
    if seat.is_at(workstation) { return contestant }
  }

  none
}

spec fn covers(credits: [Credit], second: Int) -> Bool {
  any credit in credits { credit.span.from <= second < credit.span.to }
}

// Returns a contestant's clock as it stands now, or none until the start is set.
pub fn Contest.timer(self, seat: Seat, now: Second) -> Timer? {
  claim result?.start == @starts_at
  claim if result is some(timer) {
    timer.length == @length and every second: Int {
      is_stopped(timer.stops, second)
        == (covers(@room_credits, second)
          or covers(seat.credits, second)
          or is_stopped(seat.lockouts, second)
          or (@pause is some(pause) and pause.since <= second < now))
    }
  }

  start = try @starts_at
  var stops = @room_credits.map(credit => credit.span) + seat.credits.map(credit => credit.span)
  stops.extend(seat.lockouts)
  if @pause is some(pause) { stops.push(Span { from: pause.since, to: now }) }
  Timer { start, length: @length, stops }
}

pub fn Contest.seconds_left(self, seat: Seat, now: Second) -> Int {
  timer = @timer(seat, now) else return @length
  timer.seconds_left(now)
}

// Returns how many seconds the contestant would gain if every pending interruption were approved.
pub fn Contest.pending_seconds(self, seat: Seat, now: Second) -> Int {
  timer = @timer(seat, now) else return 0
  timer.refund(seat.pending_spans(now), now)
}

pub fn Contest.status(self, seat: Seat, now: Second) -> Status {
  // A contestant may work exactly when their clock is running and their work is on their machine.
  claim (result is :working)
    == (@starts_at is some(start)
      and start <= now
      and @released_at is none
      and @pause is none
      and @seconds_left(seat, now) > 0
      and seat.assignment is not none
      and seat.open_interruption() is none)

  if @released_at is not none { return :finished }  // even if the server's clock is set back
  is_out_of_time = @seconds_left(seat, now) == 0
  if is_out_of_time and @pending_seconds(seat, now) == 0 { return :finished }
  if seat.assignment is none { return :needs_spare }
  if seat.open_interruption() is not none { return :restoring }
  if is_out_of_time { return :awaiting_ruling }
  if @pause is not none { return :paused }
  if not (@starts_at is some(start) and start <= now) { return :before_start }
  :working
}

fn Contest.check_unstarted(self) {
  if @starts_at is not none {
    fail error.conflict("The contest's start is already set.", code: "already_started")
  }
}

pub fn Contest.revise(edit self, title: Label, length: Length) {
  @check_unstarted()
  @title = title
  @length = length
}

// Adds a contestant, or moves one who is already seated.
pub fn Contest.seat(edit self, contestant: Str, name: Label, assignment: Assignment) {
  @check_unstarted()
  if @contestant_at(assignment.workstation) is some(occupant) and occupant != contestant {
    fail error.conflict("Another contestant has that workstation.", code: "workstation_taken")
  }

  @seats[contestant] = Seat { name, assignment }
}

pub fn Contest.unseat(edit self, contestant: Str) {
  @check_unstarted()
  _ = error.found(@seats.swap_remove(contestant))
}

pub fn Contest.start(edit self, at: Second) {
  @check_unstarted()
  if @seats.is_empty() {
    fail error.conflict("Nobody is seated.", code: "no_contestants")
  }

  @starts_at = at
}

// Fails unless the contest's clocks can be changed, and returns its start.
fn Contest.check_under_way(self) -> Second {
  if @released_at is not none {
    fail error.conflict("The solutions are out.", code: "released")
  }

  @starts_at else fail error.conflict("The contest hasn't started.", code: "not_started")
}

pub fn Contest.pause_room(edit self, pause: Pause) {
  _ = @check_under_way()
  if @pause is not none {
    fail error.conflict("The room is paused.", code: "already_paused")
  }

  @pause = pause
}

pub fn Contest.resume_room(edit self, now: Second) {
  pause = @pause.take() else fail error.conflict("The room isn't paused.", code: "not_paused")
  span = Span { from: pause.since, to: now }
  @room_credits.push(Credit { span, judge: pause.judge, reason: pause.reason })
}

fn Contest.check_passed(self, span: Span, now: Second) {
  start = @check_under_way()
  if not (start <= span.from < span.to <= now) {
    fail error.bad_request("Lost time has to lie between the start and now.", code: "bad_span")
  }
}

// Returns the seat with its clock stopped since its finish, if that has passed.
fn Contest.with_lockout(self, take seat: Seat, now: Second) -> Seat {
  claim result.assignment == old seat.assignment and result.credits == old seat.credits
  claim if @timer(old seat, now) is some(timer) {
    adds_lockout(old seat, result, timer.finish(), now)
  }

  if @timer(seat, now) is some(timer) and timer.lockout(now) is some(lockout) {
    seat.lockouts.push(lockout)
  }

  seat
}

pub fn Contest.credit_contestant(edit self, contestant: Str, credit: Credit, now: Second) {
  claim if succeeds {
    (old self).timer((old @seats)[contestant], now) is some(was)
      and @seconds_left(@seats[contestant], now)
        == was.seconds_left(now) + was.refund([credit.span], now)
  }

  if not @seats.has(contestant) { fail error.not_found() }
  @check_passed(credit.span, now)
  @add_credit(contestant, credit, now)
}

fn Contest.add_credit(edit self, contestant: Str, credit: Credit, now: Second) {
  claim if (old self).timer((old @seats)[contestant], now) is some(was) {
    @seconds_left(@seats[contestant], now) == was.seconds_left(now) + was.refund([credit.span], now)
  }

  spec earlier = self
  var seat = @with_lockout(copy @seats[contestant], now)
  seat.credits.push(credit)
  @seats[contestant] = seat
  proof credit_is_given_back(
    earlier,
    earlier.seats[contestant],
    self,
    @seats[contestant],
    credit,
    now,
  )
}

pub fn Contest.credit_room(edit self, credit: Credit, now: Second) {
  claim if succeeds {
    every contestant, seat in old @seats {
      (old self).timer(seat, now) is some(was)
        and @seconds_left(@seats[contestant], now)
          == was.seconds_left(now) + was.refund([credit.span], now)
    }
  }

  @check_passed(credit.span, now)
  spec earlier = self
  @seats = @seats_with_lockouts(now)
  @room_credits.push(credit)
  prove every contestant, seat in earlier.seats {
    earlier.timer(seat, now) is some(was)
      and @seconds_left(@seats[contestant], now)
        == was.seconds_left(now) + was.refund([credit.span], now)
  } by {
    credit_is_given_back(earlier, seat, self, @seats[contestant], credit, now)
  }
}

fn Contest.seats_with_lockouts(self, now: Second) -> Map<Text, Seat> {
  claim every contestant, _ in result { @seats.has(contestant) }
  claim every contestant, seat in @seats {
    result.get(contestant) is some(locked)
      and locked.assignment == seat.assignment
      and locked.credits == seat.credits
  }

  claim every contestant, seat in @seats {
    if @timer(seat, now) is some(timer) {
      adds_lockout(seat, result[contestant], timer.finish(), now)
    }
  }

  var seats = Map<Text, Seat>()
  for contestant, seat in @seats { seats[contestant] = @with_lockout(seat, now) }
  seats
}

spec fn adds_lockout(old_seat: Seat, seat: Seat, finish: Int, now: Int) -> Bool {
  every second: Int {
    is_stopped(seat.lockouts, second)
      == (is_stopped(old_seat.lockouts, second) or finish <= second < now)
  }
}

// It makes no difference whether the credit went to the room or to the contestant.
proof fn credit_is_given_back(
  earlier: Contest,
  old_seat: Seat,
  later: Contest,
  seat: Seat,
  credit: Credit,
  now: Second,
) {
  require later.starts_at == earlier.starts_at
    and later.length == earlier.length
    and later.pause == earlier.pause
  require (later.room_credits == earlier.room_credits + [credit]
      and seat.credits == old_seat.credits)
    or (later.room_credits == earlier.room_credits and seat.credits == old_seat.credits + [credit])
  require if earlier.timer(old_seat, now) is some(was) {
    adds_lockout(old_seat, seat, was.finish(), now)
  }

  claim if earlier.timer(old_seat, now) is some(was) {
    later.seconds_left(seat, now) == was.seconds_left(now) + was.refund([credit.span], now)
  }

  if earlier.timer(old_seat, now) is some(was) and later.timer(seat, now) is some(timer) {
    refund_is_given_back(was, timer, credit.span, now)
  }
}

// Takes away a contestant's workstation. If that was a spare on which their work hadn't been
// restored yet, the earlier interruption goes on in place of this one.
pub fn Contest.interrupt(edit self, contestant: Str, interruption: Interruption) {
  edit seat = @seats[contestant]
  seat.assignment = none
  if seat.open_interruption() is none { seat.interruptions.push(interruption) }
}

// Returns who needs a spare and with what setup, starting with the longest wait.
pub fn Contest.queue_for_spares(self, now: Second) -> List<(Text, Setup)> {
  var waiting = List<(Text, Interruption)>()
  for contestant, seat in @seats {
    interruption = seat.open_interruption() else continue
    if @status(seat, now) is :needs_spare { waiting.push((contestant, interruption)) }
  }

  waiting.sort_by(((_, interruption)) => interruption.from)
  waiting.map(((contestant, interruption)) => (contestant, interruption.needs))
}

pub fn Contest.move_to_spare(edit self, contestant: Str, spare: Assignment) {
  proved require every _, seat in @seats { not seat.is_at(spare.workstation) }

  @seats[contestant].assignment = spare
}

pub fn Contest.end_interruption(edit self, contestant: Str, now: Second) {
  edit interruptions = @seats[contestant].interruptions
  interruptions[interruptions.size - 1].restored_at = now
}

fn Contest.pending_interruption(self, contestant: Str, index: Int) -> Interruption {
  interruption = error.found(error.found(@seats.get(contestant)).interruptions.get(index))
  _ = @check_under_way()
  if interruption.ruling is not :pending {
    fail error.conflict("A judge has ruled on it.", code: "already_ruled")
  }

  interruption
}

pub fn Contest.approve(edit self, contestant: Str, index: Int, judge: Str, now: Second) {
  claim if succeeds {
    (old @seats).get(contestant) is some(seat)
      and seat.interruptions.get(index) is some(lost)
      and lost.restored_at is some(end)
      and (old self).timer(seat, now) is some(was)
      and @seconds_left(@seats[contestant], now)
        == was.seconds_left(now) + was.refund([Span { from: lost.from, to: end }], now)
  }

  interruption = @pending_interruption(contestant, index)
  to = interruption.restored_at
    else fail error.conflict("The contestant's work hasn't been restored.", code: "not_restored")

  span = Span { from: interruption.from, to }
  @add_credit(contestant, Credit { span, judge, reason: interruption.reason }, now)
  @seats[contestant].interruptions[index].ruling = :approved(judge)
}

// An open interruption can be rejected too, or one contestant who went home could hold up the room.
pub fn Contest.reject(edit self, contestant: Str, index: Int, judge: Str) {
  _ = @pending_interruption(contestant, index)
  @seats[contestant].interruptions[index].ruling = :rejected(judge)
}

pub fn Contest.release(edit self, now: Second) {
  _ = @check_under_way()
  if @pause is not none { fail error.conflict("The room is paused.", code: "paused") }
  if @seats.any((_, seat) => @status(seat, now) is not :finished) {
    fail error.conflict(
      "Someone has time left, or is waiting for a ruling.",
      code: "time_remaining",
    )
  }

  @released_at = now
}
