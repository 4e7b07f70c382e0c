// Putting a contestant at a machine that a judge chose, once the start is set.
import error
import ./clock { Second }
import ./contest { Contest }
import ./machine { Setup }
import ./names { Label }
import ./seat { Assignment, Placing, Seat }
import ./state { State, has_only_transfers, keeps_history }
import ./transfers { is_cut_off, settled_needs }

// Where a judge wants someone, and why.
pub data Choice { judge: Text, reason: Label, assignment: Assignment }

spec fn is_available(state: State, contest: Contest, choice: Choice, now: Second) -> Bool {
  state.workstations.row(choice.assignment.workstation) is some(machine)
    and machine.fault is none
    and machine.last_contact is some(contact)
    and now - 30 <= contact.at <= now
    and contest.has_nobody_at(choice.assignment.workstation)
}

spec fn last_setup(state: State, assignment: Assignment) -> Setup? {
  state.workstations.row(assignment.workstation)?.last_contact?.setup
}

spec fn records(placing: Placing, state: State, choice: Choice, now: Second) -> Bool {
  placing.at == now
    and placing.judge == choice.judge
    and placing.workstation == choice.assignment.workstation
    and placing.reason == choice.reason
    and last_setup(state, choice.assignment) == placing.setup
}

// Returns the record of the choice. Fails unless its machine is working, free and not silent.
fn placing_for(state: State, contest: Contest, choice: Choice, now: Second) -> Placing {
  claim succeeds == is_available(state, contest, choice, now)
  claim if succeeds { records(result, state, choice, now) }

  workstation = choice.assignment.workstation
  machine = state.workstation_in_service(workstation)
  if contest.contestant_at(workstation) is not none {
    fail error.conflict("A contestant has that workstation.", code: "workstation_taken")
  }

  if not machine.was_heard_lately(now) {
    fail error.conflict("That workstation hasn't checked in lately.", code: "silent_workstation")
  }

  contact = machine.last_contact else panic("a machine that was heard has checked in")
  Placing { at: now, judge: choice.judge, workstation, reason: choice.reason, setup: contact.setup }
}

spec fn needed_for_move(state: State, seat: Seat) -> Setup? {
  if seat.open_interruption() is some(open) { return open.needs }
  settled_needs(seat) else last_setup(state, try seat.assignment)
}

// This frees no machine and leaves nobody new waiting, so there are no spares to assign after it.
pub fn move_contestant(edit state: State, id: Int, contestant: Str, choice: Choice, now: Second) {
  // Nothing else is a reason to refuse a move.
  claim succeeds
    == ((old state).contests.row(id) is some(was)
      and was.is_under_way()
      and was.seats.get(contestant) is some(old_seat)
      and not was.is_over_for(old_seat, now)
      and is_available(old state, was, choice, now)
      and last_setup(old state, choice.assignment) is some(setup)
      and (needed_for_move(old state, old_seat) == setup or choice.assignment.accepted == setup))

  // They get the chosen machine and one placing, and nobody else is touched.
  claim if succeeds {
    (old state).contests.row(id) is some(was)
      and state.contests.row(id) is some(later)
      and keeps_history(was, later, now)
      and later.keeps_others_of(was, contestant)
      and was.seats.get(contestant) is some(old_seat)
      and later.seats.get(contestant) is some(moved)
      and moved.assignment == choice.assignment
      and moved.placings.last() is some(added)
      and moved.placings == old_seat.placings + [added]
      and records(added, old state, choice, now)
  }

  // The machine that they leave is as good as reported.
  claim if succeeds
      and (old state).contests.row(id) is some(was)
      and was.seats.get(contestant) is some(old_seat)
      and old_seat.assignment is some(held)
      and (old state).workstations.row(held.workstation) is some(machine)
      and machine.fault is none {
    state.workstations.row(held.workstation)?.fault is not none
      and state.contests.row(id) is some(later)
      and later.seats.get(contestant) is some(moved)
      and is_cut_off(old_seat, Seat { ..moved, assignment: none }, machine, now)
  }

  claim identical(state.work, old state.work)
    and state.contests.differs_only_at(old state.contests, id)
  claim if succeeds {
    id == state.current_id and state.has_only_fit_moves(old state, now)
  }

  contest = state.contest(id)
  seat = error.found(contest.seats.get(contestant))
  _ = contest.check_under_way()
  if id != state.current_id { panic("every earlier contest has been released") }
  if contest.status(seat, now) is :finished {
    fail error.conflict("That contestant has finished.", code: "finished")
  }

  placing = placing_for(state, contest, choice, now)
  if seat.assignment is some(left) {
    if not state.workstations.has(left.workstation) { panic("a seated workstation is enrolled") }
    transfers.take_out_of_service(edit state, left.workstation, choice.reason, now)
  }

  // If the setup is refused, the store undoes the report too.
  var interrupted = state.contest(id)
  prove has_only_transfers(contest, interrupted, now)
  prove every who, other in interrupted.seats {
    other.assignment is none or contest.seats.get(who)?.assignment == other.assignment
  }

  var moved = copy interrupted.seats[contestant]
  moved.place(choice.assignment, placing)
  interrupted.put_seat(contestant, moved)
  state.contests.put(id, interrupted)
}

pub fn admit_latecomer(
  edit state: State,
  id: Int,
  contestant: Str,
  name: Label,
  choice: Choice,
  now: Second,
) {
  // Nothing else is a reason to refuse an admission.
  claim succeeds
    == ((old state).contests.row(id) is some(was)
      and was.is_under_way()
      and not was.seats.has(contestant)
      and is_available(old state, was, choice, now))

  var contest = state.contest(id)
  _ = contest.check_under_way()
  if contest.seats.has(contestant) {
    fail error.conflict("That contestant is in the contest.", code: "already_seated")
  }

  placing = placing_for(state, contest, choice, now)
  contest.put_seat(contestant, contest.late_seat(name, choice.assignment, placing))
  state.contests.put(id, contest)
}
