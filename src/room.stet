// The decisions that involve both the workstations and the current contest.
import error
import ./clock { Second }
import ./contest { Contest }
import ./seat { Seat }
import ./state { State }
import ./status { Status }
import ./work { Receipt, Snapshot }

// A workstation's part in the current contest.
pub data Sitting { contest: Contest, contestant: Text, seat: Seat }

pub fn sitting_at(state: State, workstation: Str) -> Sitting? {
  contest = try state.contests.get(state.current_id)
  contestant = try contest.contestant_at(workstation)
  seat = contest.seats[contestant]
  Sitting { contest, contestant, seat }
}

pub fn status_of(state: State, workstation: Str, now: Second) -> Status {
  if state.workstations.get(workstation)?.fault is not none { return :out_of_service }
  sitting = sitting_at(state, workstation) else return :spare
  sitting.contest.status(sitting.seat, now)
}

pub fn problems_for(state: State, workstation: Str, now: Second) -> Text {
  // A workstation gets the problems only while its contestant may work.
  claim if succeeds {
    state.contests.row(state.current_id) is some(contest) and any _, seat in contest.seats {
      seat.is_at(workstation) and contest.status(seat, now) is :working
    }
  }

  if status_of(state, workstation, now) is not :working {
    fail error.forbidden("The problems aren't open on this workstation.", code: "not_open")
  }

  papers = state.papers.get(state.current_id) else panic("every contest has its papers")
  papers.problems
}

pub fn receive(edit state: State, workstation: Str, snapshot: Snapshot, now: Second) -> Receipt {
  sitting = sitting_at(state, workstation) else return :wrong_assignment
  if sitting.seat.assignment?.id != snapshot.assignment { return :wrong_assignment }

  saved = state.saved_work(state.current_id, sitting.contestant)
  if snapshot.work() == saved { return :already_saved }
  if sitting.contest.status(sitting.seat, now) is not :working { return :not_open }
  if snapshot.revision <= saved.revision { return :outdated }

  state.work.put((state.current_id, sitting.contestant), snapshot.work())
  :saved
}
