// Saving a judge's credits and rulings in the seats that they concern.
import ./clock { Second }
import ./seat { Credit }
import ./state { State }

// Whether every other seat is as it was, and so are the room's pauses and credits.
spec fn leaves_others_alone(state: State, earlier: State, id: Int, contestant: Str) -> Bool {
  state.seats.differs_only_at(earlier.seats, (id, contestant))
    and identical(state.contests, earlier.contests)
}

pub fn credit_contestant(edit state: State, id: Int, contestant: Str, credit: Credit, now: Second) {
  claim leaves_others_alone(state, old state, id, contestant)

  contest = state.contest(id)
  var seat = state.seat(id, contestant)
  contest.credit_contestant(edit seat, credit, now)
  state.seats.put((id, contestant), seat)
}

pub type Decision = approve | reject

pub fn rule_on(
  edit state: State,
  id: Int,
  contestant: Str,
  index: Int,
  decision: Decision,
  judge: Str,
  now: Second,
) {
  claim leaves_others_alone(state, old state, id, contestant)

  contest = state.contest(id)
  var seat = state.seat(id, contestant)
  match decision {
    :approve => contest.approve(edit seat, index, judge, now)
    :reject => contest.reject(edit seat, index, judge)
  }

  state.seats.put((id, contestant), seat)
}
