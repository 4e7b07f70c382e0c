// What judges do to a contest's clocks: pauses, credits and rulings on interruptions.
part of contest

pub fn Contest.pause_room(edit self, pause: Pause) {
  claim succeeds == ((old self).is_under_way() and old @pause is none)
  claim if succeeds { @pause == pause }

  _ = @check_under_way()
  if @pause is not none {
    fail error.conflict("The room is paused.", code: "already_paused")
  }

  @pause = pause
}

pub fn Contest.resume_room(edit self, now: Second) {
  claim succeeds == (old @pause is not none) and @pause is none

  pause = @pause.take() else fail error.conflict("The room isn't paused.", code: "not_paused")
  span = Span { from: pause.since, to: now }
  @room_credits.push(Credit { span, judge: pause.judge, reason: pause.reason })
}

pub spec fn Contest.has_passed(self, span: Span, now: Second) -> Bool {
  @starts_at is some(start) and start <= span.from and span.from < span.to and span.to <= now
}

fn Contest.check_passed(self, span: Span, now: Second) {
  start = @check_under_way()
  if not (start <= span.from < span.to <= now) {
    fail error.bad_request("Lost time has to lie between the start and now.", code: "bad_span")
  }
}

pub fn Contest.credit_contestant(self, edit seat: Seat, credit: Credit, now: Second) {
  claim succeeds == (@is_under_way() and @has_passed(credit.span, now))
  claim if succeeds {
    @timer(old seat, now) is some(was)
      and @seconds_left(seat, now) == was.seconds_left(now) + was.refund([credit.span], now)
  }

  @check_passed(credit.span, now)
  @add_credit(edit seat, credit, now)
}

// Each seat needs its lockout as well, so call this through `credits.credit_room`.
pub fn Contest.add_room_credit(edit self, credit: Credit, now: Second) {
  claim succeeds == ((old self).is_under_way() and (old self).has_passed(credit.span, now))

  @check_passed(credit.span, now)
  @room_credits.push(credit)
}

pub spec fn Contest.awaiting_ruling(self, seat: Seat, index: Int) -> Interruption? {
  lost = try seat.interruptions.get(index)
  if @is_under_way() and lost.ruling is :pending { lost } else { none }
}

fn Contest.pending_interruption(self, seat: Seat, index: Int) -> Interruption {
  interruption = error.found(seat.interruptions.get(index))
  _ = @check_under_way()
  if interruption.ruling is not :pending {
    fail error.conflict("A judge has ruled on it.", code: "already_ruled")
  }

  interruption
}

// Whether this one interruption went from pending to that ruling, and no other changed.
pub spec fn has_one_new_ruling(was: Seat, seat: Seat, index: Int, ruling: Ruling) -> Bool {
  seat.interruptions.size == was.interruptions.size and every i, lost in was.interruptions {
    if i == index {
      lost.ruling is :pending and seat.interruptions[i] == Interruption { ..lost, ruling }
    } else {
      seat.interruptions[i] == lost
    }
  }
}

pub fn Contest.approve(self, edit seat: Seat, index: Int, judge: Str, now: Second) {
  claim succeeds == (@awaiting_ruling(old seat, index)?.restored_at is not none)
  claim if succeeds {
    (old seat).interruptions.get(index) is some(lost)
      and lost.restored_at is some(end)
      and @timer(old seat, now) is some(was)
      and @seconds_left(seat, now)
        == was.seconds_left(now) + was.refund([Span { from: lost.from, to: end }], now)
  }

  claim if succeeds { has_one_new_ruling(old seat, seat, index, :approved(judge)) }

  interruption = @pending_interruption(seat, index)
  to = interruption.restored_at
    else fail error.conflict("The contestant's work hasn't been restored.", code: "not_restored")

  span = Span { from: interruption.from, to }
  @add_credit(edit seat, Credit { span, judge, reason: interruption.reason }, now)
  seat.interruptions[index].ruling = :approved(judge)
}

// An open interruption can be rejected too, or one contestant who went home could hold up the room.
pub fn Contest.reject(self, edit seat: Seat, index: Int, judge: Str) {
  claim succeeds == (@awaiting_ruling(old seat, index) is not none)
  claim if succeeds { has_one_new_ruling(old seat, seat, index, :rejected(judge)) }

  _ = @pending_interruption(seat, index)
  seat.interruptions[index].ruling = :rejected(judge)
}

fn Contest.add_credit(self, edit seat: Seat, credit: Credit, now: Second) {
  claim if @timer(old seat, now) is some(was) {
    @seconds_left(seat, now) == was.seconds_left(now) + was.refund([credit.span], now)
  }

  spec earlier = seat
  seat = @with_lockout(seat, now)
  seat.credits.push(credit)
  proof credit_is_given_back(self, earlier, self, seat, credit, now)
}

// Returns the seat with its clock stopped since its finish, if that has passed.
pub fn Contest.with_lockout(self, take seat: Seat, now: Second) -> Seat {
  claim has_only_more_lockouts(old seat, result)
  claim if @timer(old seat, now) is some(timer) {
    adds_lockout(old seat, result, timer.finish(), now)
  }

  if @timer(seat, now) is some(timer) and timer.lockout(now) is some(lockout) {
    seat.lockouts.push(lockout)
  }

  seat
}

pub spec fn has_only_more_lockouts(was: Seat, seat: Seat) -> Bool {
  identical(seat, Seat { ..was, lockouts: seat.lockouts })
    and was.lockouts.size <= seat.lockouts.size
    and every i, lockout in was.lockouts { seat.lockouts[i] == lockout }
}

pub spec fn adds_lockout(old_seat: Seat, seat: Seat, finish: Int, now: Int) -> Bool {
  every second: Int {
    is_stopped(seat.lockouts, second)
      == (is_stopped(old_seat.lockouts, second) or finish <= second < now)
  }
}

// It makes no difference whether the credit went to the room or to the contestant.
pub proof fn credit_is_given_back(
  earlier: Contest,
  old_seat: Seat,
  later: Contest,
  seat: Seat,
  credit: Credit,
  now: Second,
) {
  require later.starts_at == earlier.starts_at
    and later.length == earlier.length
    and later.pause == earlier.pause
  require (later.room_credits == earlier.room_credits + [credit]
      and seat.credits == old_seat.credits)
    or (later.room_credits == earlier.room_credits and seat.credits == old_seat.credits + [credit])
  require if earlier.timer(old_seat, now) is some(was) {
    adds_lockout(old_seat, seat, was.finish(), now)
  }

  claim if earlier.timer(old_seat, now) is some(was) {
    later.seconds_left(seat, now) == was.seconds_left(now) + was.refund([credit.span], now)
  }

  if earlier.timer(old_seat, now) is some(was) and later.timer(seat, now) is some(timer) {
    refund_is_given_back(was, timer, credit.span, now)
  }
}
