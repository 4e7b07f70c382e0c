// Saving a judge's credits and rulings in the seats that they concern.
import ./clock { Second }
import ./contest { Contest, adds_lockout, credit_is_given_back, has_only_more_lockouts }
import ./seat { Credit, SeatKey }
import ./state { State }

// Whether this seat's clock is now stopped since its finish, and it's otherwise as it was.
spec fn has_lockout(
  state: State,
  earlier: State,
  key: SeatKey,
  contest: Contest,
  now: Second,
) -> Bool {
  match earlier.seats.row(key) {
    some(was) => state.seats.row(key) is some(seat)
      and has_only_more_lockouts(was, seat)
      and if contest.timer(was, now) is some(timer) { adds_lockout(was, seat, timer.finish(), now) }
    none => state.seats.row(key) is none
  }
}

fn add_lockouts(edit state: State, id: Int, contest: Contest, now: Second) {
  claim every key: SeatKey {
    if key.0 == id {
      has_lockout(state, old state, key, contest, now)
    } else {
      state.seats.row(key) == (old state).seats.row(key)
    }
  }

  rows = state.seats_in(id)
  for done, (key, seat) in rows {
    invariant every i in 0..done { has_lockout(state, old state, rows[i].0, contest, now) }
    invariant every other: SeatKey {
      if other.0 != id or (old state).seats.row(other) is none {
        state.seats.row(other) == (old state).seats.row(other)
      }
    }

    state.seats.put(key, contest.with_lockout(seat, now))
  }
}

pub fn credit_room(edit state: State, id: Int, credit: Credit, now: Second) {
  claim succeeds
    == ((old state).contests.row(id) is some(was)
      and was.is_under_way()
      and was.has_passed(credit.span, now))

  // Everyone gets back exactly the seconds in it that they were charged for.
  claim if succeeds and (old state).contests.row(id) is some(was) {
    state.contests.row(id) is some(credited) and every who: Text {
      if (old state).seats.row((id, who)) is some(old_seat) {
        was.timer(old_seat, now) is some(timer)
          and state.seats.row((id, who)) is some(seat)
          and credited.seconds_left(seat, now)
            == timer.seconds_left(now) + timer.refund([credit.span], now)
      }
    }
  }

  spec at_first = state
  earlier = state.contest(id)
  var contest = earlier
  contest.add_room_credit(credit, now)
  add_lockouts(edit state, id, earlier, now)
  prove every who: Text {
    if at_first.seats.row((id, who)) is some(old_seat) {
      earlier.timer(old_seat, now) is some(timer)
        and state.seats.row((id, who)) is some(seat)
        and contest.seconds_left(seat, now)
          == timer.seconds_left(now) + timer.refund([credit.span], now)
    }
  } by {
    if at_first.seats.row((id, who)) is some(was) and state.seats.row((id, who)) is some(theirs) {
      credit_is_given_back(earlier, was, contest, theirs, credit, now)
    }
  }

  state.contests.put(id, contest)
}

// Whether every other seat is as it was, and so are the room's pauses and credits.
spec fn leaves_others_alone(state: State, earlier: State, id: Int, contestant: Str) -> Bool {
  state.seats.differs_only_at(earlier.seats, (id, contestant))
    and identical(state.contests, earlier.contests)
}

pub fn credit_contestant(edit state: State, id: Int, contestant: Str, credit: Credit, now: Second) {
  claim leaves_others_alone(state, old state, id, contestant)

  contest = state.contest(id)
  var seat = state.seat(id, contestant)
  contest.credit_contestant(edit seat, credit, now)
  state.seats.put((id, contestant), seat)
}

pub type Decision = approve | reject

pub fn rule_on(
  edit state: State,
  id: Int,
  contestant: Str,
  index: Int,
  decision: Decision,
  judge: Str,
  now: Second,
) {
  claim leaves_others_alone(state, old state, id, contestant)

  contest = state.contest(id)
  var seat = state.seat(id, contestant)
  match decision {
    :approve => contest.approve(edit seat, index, judge, now)
    :reject => contest.reject(edit seat, index, judge)
  }

  state.seats.put((id, contestant), seat)
}
