// Setting a contest's start, which fixes the setup that each contestant needs.
import error
import ./clock { Second }
import ./seat { Seat, SeatKey }
import ./state { State }
import ./workstation { Setup }

spec fn has_checked_in_lately(state: State, name: Str, now: Second) -> Bool {
  state.workstations.row(name)?.last_contact is some(last) and now - 30 <= last.at <= now
}

// Returns the setup that a machine last reported. Fails if that's so old that it may have changed.
fn recent_setup(state: State, name: Str, now: Second) -> Setup {
  claim succeeds == has_checked_in_lately(state, name, now)
  claim if succeeds { state.workstations.row(name)?.last_contact?.setup == result }

  workstation = state.workstations.get(name) else panic("a seated workstation is enrolled")
  if workstation.has_recent_check_in(now) and workstation.last_contact is some(contact) {
    return contact.setup
  }

  // A coach chose the name, and it's a Handle, so it's safe in the log.
  message = error.any_text("Workstation {name} hasn't checked in lately.")
  fail error.conflict(message, code: "silent_workstation")
}

spec fn holds_up_start(state: State, seat: Seat, now: Second) -> Bool {
  seat.assignment is some(held) and not has_checked_in_lately(state, held.workstation, now)
}

spec fn is_start_held_up(state: State, id: Int, now: Second) -> Bool {
  any who: Text {
    state.seats.row((id, who)) is some(seat) and holds_up_start(state, seat, now)
  }
}

// The setup that they're waiting for, or else the one that their machine last reported.
spec fn needs_at_start(state: State, seat: Seat) -> Setup? {
  if seat.open_interruption() is some(open) { return open.needs }
  held = try seat.assignment
  state.workstations.row(held.workstation)?.last_contact?.setup
}

// Whether this seat now needs that setup, and is otherwise as it was.
spec fn has_needs_fixed(state: State, earlier: State, key: SeatKey) -> Bool {
  match earlier.seats.row(key) {
    some(was) => needs_at_start(earlier, was) is some(needs)
      and state.seats.row(key) == Seat { ..was, needs }
    none => state.seats.row(key) is none
  }
}

fn seats_by_workstation(state: State, id: Int) -> List<(SeatKey, Seat)> {
  claim state.are_seats_of(id, result)

  state.seats_in(id).sorted_by(((_, seat)) => seat.assignment?.workstation else "")
}

// Fails at the first machine, by name, that holds up the start. The store then undoes the edits.
fn fix_all_needs(edit state: State, id: Int, now: Second) {
  claim fails == is_start_held_up(old state, id, now)
  claim if succeeds {
    every key: SeatKey {
      if key.0 == id {
        has_needs_fixed(state, old state, key)
      } else {
        state.seats.row(key) == (old state).seats.row(key)
      }
    }
  }

  rows = seats_by_workstation(state, id)
  for done, (key, found) in rows {
    invariant every i in 0..done { not holds_up_start(old state, rows[i].1, now) }
    invariant every i in 0..done { has_needs_fixed(state, old state, rows[i].0) }
    invariant every other: SeatKey {
      if other.0 != id or (old state).seats.row(other) is none {
        state.seats.row(other) == (old state).seats.row(other)
      }
    }

    var seat = found
    seat.fix_needs(seat.assignment.map(held => recent_setup(state, held.workstation, now)))
    state.seats.put(key, seat)
  }
}

pub fn set_start(edit state: State, id: Int, at: Second, now: Second) {
  // Nothing else is a reason to refuse the start.
  claim succeeds
    == ((old state).contests.row(id) is some(was)
      and was.starts_at is none
      and (old state).seats.count_under(id) > 0
      and not is_start_held_up(old state, id, now))

  var contest = state.contest(id)
  contest.start(at)
  if state.seats.count_under(id) == 0 {
    fail error.conflict("Nobody is seated.", code: "no_contestants")
  }

  fix_all_needs(edit state, id, now)
  state.contests.put(id, contest)
}
