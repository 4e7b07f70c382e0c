// The decisions that involve both the workstations and the current contest.
import error
import ./clock { Second }
import ./contest { Contest }
import ./seat { Seat }
import ./state { State }
import ./status { Status }
import ./work { Outcome, Receipt, Snapshot, Work }
import ./workstation { Setup }

// A workstation's part in the current contest.
pub data Sitting { contest: Contest, contestant: Text, seat: Seat }

pub fn sitting_at(state: State, workstation: Str) -> Sitting? {
  claim match result {
    some(at) => state.contests.row(state.current_id) is some(current)
      and identical(at.contest, current)
      and state.seats.row((state.current_id, at.contestant)) == at.seat
      and at.seat.is_at(workstation)
    none => state.contests.row(state.current_id) is none
      or state.has_nobody_at(state.current_id, workstation)
  }

  contest = try state.contests.get(state.current_id)
  (contestant, seat) = try state.seat_at(state.current_id, workstation)
  Sitting { contest, contestant, seat }
}

pub fn status_of(state: State, workstation: Str, now: Second) -> Status {
  if state.workstations.get(workstation)?.fault is not none { return :out_of_service }
  sitting = sitting_at(state, workstation) else return :spare
  sitting.contest.status(sitting.seat, now)
}

pub fn problems_for(state: State, workstation: Str, now: Second) -> Text {
  // A workstation gets the problems only while its contestant may work.
  claim if succeeds {
    state.contests.row(state.current_id) is some(contest) and any who: Text {
      state.seats.row((state.current_id, who)) is some(seat)
        and seat.is_at(workstation)
        and contest.status(seat, now) is :working
    }
  }

  // And then it does get them, unless it has failed.
  claim if state.contests.row(state.current_id) is some(contest)
      and state.workstations.row(workstation)?.fault is none {
    every who: Text {
      if state.seats.row((state.current_id, who)) is some(seat)
          and seat.is_at(workstation)
          and contest.status(seat, now) is :working {
        succeeds
      }
    }
  }

  claim if succeeds { state.papers.row(state.current_id)?.problems == result }

  if status_of(state, workstation, now) is not :working {
    fail error.forbidden("The problems aren't open on this workstation.", code: "not_open")
  }

  papers = state.papers.get(state.current_id) else panic("every contest has its papers")
  papers.problems
}

pub spec fn work_of(state: State, sitting: Sitting) -> Work {
  state.work.row((state.current_id, sitting.contestant)) else Work {}
}

// Saves a snapshot as new work, or takes it as a spare's evidence that it has restored the old.
pub fn receive(
  edit state: State,
  workstation: Str,
  setup: Setup,
  snapshot: Snapshot,
  now: Second,
) -> Receipt {
  // A later revision from an open workstation, under its current assignment, is always saved.
  claim (result is :saved)
    == (sitting_at(old state, workstation) is some(at)
      and at.seat.assignment?.id == snapshot.assignment
      and at.contest.status(at.seat, now) is :working
      and snapshot.revision > work_of(old state, at).revision)

  // A snapshot that's reported as saved is stored exactly, and any other leaves all work as it was.
  claim if result is :saved {
    sitting_at(old state, workstation) is some(at)
      and state.work.row((state.current_id, at.contestant)) == snapshot.work()
  }

  claim if result is not :saved { identical(state.work, old state.work) }

  // The very work that was saved ends an interruption, on a spare that still matches or has the
  // setup that a judge accepted.
  claim (result is :restored)
    == (sitting_at(old state, workstation) is some(at)
      and at.seat.assignment?.id == snapshot.assignment
      and at.contest.status(at.seat, now) is :restoring
      and (at.seat.open_interruption()?.needs == setup or at.seat.assignment?.accepted == setup)
      and snapshot.work() == work_of(old state, at))

  claim if result is :restored {
    sitting_at(old state, workstation) is some(at)
      and state.seats.row((state.current_id, at.contestant)) is some(seat)
      and seat.interruptions.last()?.restored_at == now
  }

  claim if result is :restored { state.has_recorded_silence(old state, workstation, now) }
  claim if result is not :restored { identical(state.seats, old state.seats) }
  claim state.differs_only_by_transfers(old state, now) and state.has_moved_nobody(old state)

  sitting = sitting_at(state, workstation) else return :wrong_assignment
  assignment = sitting.seat.assignment else panic("whoever is at a workstation was assigned to it")
  if assignment.id != snapshot.assignment { return :wrong_assignment }

  saved = state.saved_work(state.current_id, sitting.contestant)
  status = sitting.contest.status(sitting.seat, now)
  if status is :restoring and sitting.seat.open_interruption() is some(interruption) {
    if snapshot.work() != saved { return :not_the_saved_work }
    if not assignment.allows(setup, interruption.needs) { return :wrong_setup }
    _ = state.seats.update(
      (state.current_id, sitting.contestant),
      seat => seat.end_interruption(now),
    )
    return :restored
  }

  if snapshot.work() == saved { return :already_saved }
  if status is not :working { return :not_open }
  if snapshot.revision <= saved.revision { return :outdated }

  state.work.put((state.current_id, sitting.contestant), snapshot.work())
  :saved
}

// The saved work is read here, since a fault in the same check-in will take the contestant away.
pub fn answer_snapshot(
  edit state: State,
  workstation: Str,
  setup: Setup,
  snapshot: Snapshot,
  now: Second,
) -> Outcome {
  claim if result.receipt is :outdated {
    sitting_at(old state, workstation) is some(at) and result.restore == work_of(old state, at)
  } else {
    result.restore is none
  }

  receipt = receive(edit state, workstation, setup, snapshot, now)
  if receipt is not :outdated { return Outcome { receipt } }
  sitting = sitting_at(state, workstation) else panic("only a contestant's work can be outdated")
  Outcome { receipt, restore: state.saved_work(state.current_id, sitting.contestant) }
}
