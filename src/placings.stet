// Putting a contestant at a machine that a judge chose, once the start is set.
import error
import ./clock { Second }
import ./contest { Contest }
import ./names { Label }
import ./seat { Assignment, Placing }
import ./state { State }
import ./transfers

// Where a judge wants someone, and why.
pub data Choice { judge: Text, reason: Label, assignment: Assignment }

// Returns the record of the choice. Fails unless its machine is working, free and not silent.
fn placing_for(state: State, contest: Contest, choice: Choice, now: Second) -> Placing {
  workstation = choice.assignment.workstation
  machine = state.workstation_in_service(workstation)
  if contest.contestant_at(workstation) is not none {
    fail error.conflict("A contestant has that workstation.", code: "workstation_taken")
  }

  if not machine.was_heard_lately(now) {
    fail error.conflict("That workstation hasn't checked in lately.", code: "silent_workstation")
  }

  contact = machine.last_contact else panic("a machine that was heard has checked in")
  Placing { at: now, judge: choice.judge, workstation, reason: choice.reason, setup: contact.setup }
}

// This frees no machine and leaves nobody new waiting, so there are no spares to assign after it.
pub fn move_contestant(edit state: State, id: Int, contestant: Str, choice: Choice, now: Second) {
  contest = state.contest(id)
  seat = error.found(contest.seats.get(contestant))
  _ = contest.check_under_way()
  if id != state.current_id { panic("every earlier contest has been released") }
  if contest.status(seat, now) is :finished {
    fail error.conflict("That contestant has finished.", code: "finished")
  }

  placing = placing_for(state, contest, choice, now)
  if seat.assignment is some(left) {
    transfers.take_out_of_service(edit state, left.workstation, choice.reason, now)
  }

  // If the setup is refused, the store undoes the report too.
  var interrupted = state.contest(id)
  interrupted.place(contestant, choice.assignment, placing)
  state.contests.put(id, interrupted)
}

pub fn admit_latecomer(
  edit state: State,
  id: Int,
  contestant: Str,
  name: Label,
  choice: Choice,
  now: Second,
) {
  var contest = state.contest(id)
  _ = contest.check_under_way()
  if contest.seats.has(contestant) {
    fail error.conflict("That contestant is in the contest.", code: "already_seated")
  }

  placing = placing_for(state, contest, choice, now)
  contest.admit(contestant, name, choice.assignment, placing)
  state.contests.put(id, contest)
}
