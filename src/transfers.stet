// Taking a failed workstation out of service, and moving its contestant to a spare.
import error
import server/saved_state { Tx }
import ./clock { Second, second_of }
import ./contest { Contest }
import ./names { Label }
import ./seat { Assignment, Interruption, Seat }
import ./state { State }
import ./workstation { Setup, Workstation }

// The contestant has lost their machine, and is interrupted from its last check-in, unless they
// were already.
pub spec fn is_cut_off(was: Seat, seat: Seat, machine: Workstation, now: Second) -> Bool {
  seat.assignment is none and match was.open_interruption() {
    some(_) => seat.interruptions == was.interruptions
    none => seat.open_interruption() is some(lost)
      and machine.last_contact is some(contact)
      and lost.from == min(contact.at, now)
      and lost.needs == (settled_needs(was) else contact.setup)
  }
}

// The setup that was fixed at the start, or else the one in place of which a judge accepted
// another.
pub spec fn settled_needs(seat: Seat) -> Setup? {
  if seat.needs is none and seat.assignment?.accepted is not none {
    seat.interruptions.last()?.needs
  } else {
    seat.needs
  }
}

// A second report of the same failure changes nothing. Call `assign_spares` next, unless a judge
// has chosen the contestant's next machine.
pub fn take_out_of_service(edit state: State, name: Str, reason: Label, now: Second) {
  claim identical(state.work, old state.work) and state.differs_only_by_transfers(old state, now)
  claim state.has_moved_nobody(old state)
  claim state.workstations.differs_only_at(old state.workstations, name)
  claim state.has_recorded_silence(old state, name, now)
  claim succeeds == ((old state).workstations.row(name) is not none)
  claim if succeeds { state.workstations.row(name)?.fault is not none }
  claim if (old state).workstations.row(name) is some(machine)
      and machine.fault is none
      and (old state).contests.row(state.current_id) is some(was)
      and was.released_at is none {
    every who: Text {
      if (old state).seats.row((state.current_id, who)) is some(old_seat) {
        state.seats.row((state.current_id, who)) is some(seat)
          and if old_seat.is_at(name) {
            is_cut_off(old_seat, seat, machine, now)
          } else {
            seat == old_seat
          }
      }
    }
  }

  var workstation = error.found(state.workstations.get(name))
  if workstation.fault is not none { return }
  workstation.fault = reason
  state.workstations.put(name, workstation)

  if state.live_contest() is none { return }
  (contestant, found) = state.seat_at(state.current_id, name) else return
  contact = workstation.last_contact else panic("a seated workstation has checked in")
  var seat = found
  seat.interrupt(Interruption {
    workstation: name,
    reason,
    needs: seat.needed_setup(contact.setup),
    from: min(contact.at, now),  // The server's clock may have been set back.
  })

  state.seats.put((state.current_id, contestant), seat)
}

// A contestant who is due a spare, with their rank in a tie and their open interruption.
data Waiting { contestant: Text, tie_rank: Int, interruption: Interruption }

// Returns who needs a spare and why, starting with the longest wait.
fn queue_for_spares(state: State, contest: Contest, now: Second) -> List<Waiting> {
  claim every one in result {
    state.seats.row((state.current_id, one.contestant)) is some(theirs)
      and contest.wait_for_spare(theirs, now) == one.interruption
  }

  claim every who: Text {
    if state.seats.row((state.current_id, who)) is some(theirs)
        and contest.wait_for_spare(theirs, now) is some(open) {
      result.has(Waiting { contestant: who, tie_rank: theirs.tie_rank, interruption: open })
    }
  }

  claim every i in 1..result.size {
    result[i - 1].interruption.from <= result[i].interruption.from
  }

  without_machine = state.seats.all_with_key(it => it.without_machine, state.current_id).to_list()
  var waiting = List<Waiting>()
  for ((_, contestant), seat) in without_machine {
    interruption = contest.wait_for_spare(seat, now) else continue
    waiting.push(Waiting { contestant, tie_rank: seat.tie_rank, interruption })
  }

  // This keeps the proof of the loop apart from that of the sort.
  prove every (key, theirs) in without_machine {
    if contest.wait_for_spare(theirs, now) is some(open) {
      waiting.has(Waiting { contestant: key.1, tie_rank: theirs.tie_rank, interruption: open })
    }
  }

  prove every who: Text {
    if state.seats.row((state.current_id, who)) is some(theirs) and theirs.assignment is none {
      without_machine.has(((state.current_id, who), theirs))
    }
  }

  waiting.sorted_by(one => (one.interruption.from, one.tie_rank))
}

// Returns the machines that have no contestant, in the order of their names.
fn free_machines(state: State) -> List<(Text, Workstation)> {
  claim every (name, machine) in result {
    state.workstations.row(name) == machine and state.has_nobody_at(state.current_id, name)
  }

  claim every name: Text {
    if state.workstations.row(name) is some(machine)
        and state.has_nobody_at(state.current_id, name) {
      result.has((name, machine))
    }
  }

  state.workstations.all()
    .to_list()
    .filter(((name, _)) => not state.is_taken(state.current_id, name))
}

spec fn is_best_spare(
  spare: Workstation,
  free: [(Text, Workstation)],
  needs: Setup,
  now: Second,
) -> Bool {
  spare.can_stand_in(needs, now)
    and spare.last_contact is some(latest)
    and every (_, other) in free {
      if other.can_stand_in(needs, now) and other.last_contact is some(contact) {
        contact.at <= latest.at
      }
    }
}

// Of the free machines that match, returns the one that was heard from last.
fn pick_spare(free: [(Text, Workstation)], needs: Setup, now: Second) -> Text? {
  claim (result is not none) == any (_, machine) in free { machine.can_stand_in(needs, now) }
  claim if result is some(picked) {
    any (its_name, machine) in free {
      its_name == picked and is_best_spare(machine, free, needs, now)
    }
  }

  matching = free.filter(((_, workstation)) => workstation.can_stand_in(needs, now))
  (name, _) = try matching.max_by(((_, workstation)) => {
    workstation.last_contact?.at else panic("a machine that matches has checked in")
  })

  name
}

// Gives a spare to each contestant for whom there is one, starting with the longest wait.
pub fn assign_spares(edit state: State, edit tx: Tx) {
  claim identical(state.work, old state.work)
    and state.differs_only_by_transfers(old state, second_of(tx.now))
  claim state.has_only_fit_moves(old state, second_of(tx.now))
  claim if (old state).shares_no_workstation() { state.shares_no_workstation() }

  now = second_of(tx.now)
  contest = state.live_contest() else return
  queue = queue_for_spares(state, contest, now)
  if queue.is_empty() { return }

  // Every writer waits for this, so the machines are searched once, however long the queue is.
  var free = free_machines(state)
  for waiting in queue {
    // Handing out spares keeps everyone's clock, interruptions and needed setup.
    invariant state.differs_only_by_transfers(old state, now)
      and state.has_only_fit_moves(old state, now)
    invariant if (old state).shares_no_workstation() { state.shares_no_workstation() }
    invariant every one in queue {
      state.seats.row((state.current_id, one.contestant)) is some(theirs)
        and theirs.interruptions.last() == one.interruption
    }

    invariant every (name, machine) in free {
      state.workstations.row(name) == machine and state.has_nobody_at(state.current_id, name)
    }

    workstation = pick_spare(free, waiting.interruption.needs, now) else continue
    free.retain(((name, _)) => name != workstation)
    spare = Assignment { id: tx.new_id(), workstation }
    _ = state.seats.update((state.current_id, waiting.contestant), seat => {
      seat.assignment = spare
    })
  }
}
