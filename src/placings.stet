// Putting a contestant at a machine that a judge chose, once the start is set.
import error
import ./clock { Second }
import ./names { Label }
import ./seat { Assignment, Placing, Seat }
import ./state { State, keeps_history }
import ./transfers { is_cut_off, settled_needs }
import ./workstation { Setup }

// Where a judge wants someone, and why.
pub data Choice { judge: Text, reason: Label, assignment: Assignment }

spec fn is_available(state: State, id: Int, choice: Choice, now: Second) -> Bool {
  state.workstations.row(choice.assignment.workstation) is some(machine)
    and machine.fault is none
    and machine.last_contact is some(contact)
    and now - 30 <= contact.at <= now
    and state.has_nobody_at(id, choice.assignment.workstation)
}

spec fn last_setup(state: State, assignment: Assignment) -> Setup? {
  state.workstations.row(assignment.workstation)?.last_contact?.setup
}

spec fn records(placing: Placing, state: State, choice: Choice, now: Second) -> Bool {
  placing.at == now
    and placing.judge == choice.judge
    and placing.workstation == choice.assignment.workstation
    and placing.reason == choice.reason
    and last_setup(state, choice.assignment) == placing.setup
}

// Returns the record of the choice. Fails unless its machine is working, free and not silent.
fn placing_for(state: State, id: Int, choice: Choice, now: Second) -> Placing {
  claim succeeds == is_available(state, id, choice, now)
  claim if succeeds { records(result, state, choice, now) }

  workstation = choice.assignment.workstation
  machine = state.workstation_in_service(workstation)
  if state.is_taken(id, workstation) {
    fail error.conflict("A contestant has that workstation.", code: "workstation_taken")
  }

  if not machine.has_recent_check_in(now) {
    fail error.conflict("That workstation hasn't checked in lately.", code: "silent_workstation")
  }

  contact = machine.last_contact else panic("a machine that was heard has checked in")
  Placing { at: now, judge: choice.judge, workstation, reason: choice.reason, setup: contact.setup }
}

spec fn needed_for_move(state: State, seat: Seat) -> Setup? {
  if seat.open_interruption() is some(open) { return open.needs }
  settled_needs(seat) else last_setup(state, try seat.assignment)
}

// This frees no machine and leaves nobody new waiting, so there are no spares to assign after it.
pub fn move_contestant(edit state: State, id: Int, contestant: Str, choice: Choice, now: Second) {
  // Nothing else is a reason to refuse a move.
  claim succeeds
    == ((old state).contests.row(id) is some(was)
      and was.is_under_way()
      and (old state).seats.row((id, contestant)) is some(old_seat)
      and not was.is_over_for(old_seat, now)
      and is_available(old state, id, choice, now)
      and last_setup(old state, choice.assignment) is some(setup)
      and (needed_for_move(old state, old_seat) == setup or choice.assignment.accepted == setup))

  // They get the chosen machine and one placing, and nobody else is touched.
  claim if succeeds {
    state.seats.differs_only_at(old state.seats, (id, contestant))
      and (old state).seats.row((id, contestant)) is some(old_seat)
      and state.seats.row((id, contestant)) is some(moved)
      and keeps_history(old_seat, moved, now)
      and moved.assignment == choice.assignment
      and moved.placings.last() is some(added)
      and moved.placings == old_seat.placings + [added]
      and records(added, old state, choice, now)
  }

  // The machine that they leave is as good as reported.
  claim if succeeds
      and (old state).seats.row((id, contestant)) is some(old_seat)
      and old_seat.assignment is some(held)
      and (old state).workstations.row(held.workstation) is some(machine)
      and machine.fault is none {
    state.workstations.row(held.workstation)?.fault is not none
      and state.seats.row((id, contestant)) is some(moved)
      and is_cut_off(old_seat, Seat { ..moved, assignment: none }, machine, now)
  }

  claim identical(state.work, old state.work) and identical(state.contests, old state.contests)

  contest = state.contest(id)
  seat = state.seat(id, contestant)
  _ = contest.check_under_way()
  if id != state.current_id { panic("every earlier contest has been released") }
  if contest.status(seat, now) is :finished {
    fail error.conflict("That contestant has finished.", code: "finished")
  }

  placing = placing_for(state, id, choice, now)
  if seat.assignment is some(held) {
    if not state.workstations.has(held.workstation) { panic("a seated workstation is enrolled") }
    transfers.take_out_of_service(edit state, held.workstation, choice.reason, now)
  }

  // If the setup is refused, the store undoes the report too.
  _ = state.seats.update((id, contestant), theirs => theirs.place(choice.assignment, placing))
}

pub fn admit_latecomer(
  edit state: State,
  id: Int,
  contestant: Str,
  name: Label,
  choice: Choice,
  now: Second,
) {
  // Nothing else is a reason to refuse an admission.
  claim succeeds
    == ((old state).contests.row(id) is some(was)
      and was.is_under_way()
      and (old state).seats.row((id, contestant)) is none
      and is_available(old state, id, choice, now))

  contest = state.contest(id)
  _ = contest.check_under_way()
  if state.seats.has((id, contestant)) {
    fail error.conflict("That contestant is in the contest.", code: "already_seated")
  }

  placing = placing_for(state, id, choice, now)
  state.add_seat(id, contestant, contest.late_seat(name, choice.assignment, placing))
}
