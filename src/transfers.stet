// Taking a failed workstation out of service, and moving its contestant to a spare.
import error
import server/saved_state { Tx }
import ./clock { Second, second_of }
import ./contest { Contest }
import ./machine { Setup }
import ./names { Label }
import ./seat { Assignment, Interruption }
import ./state { State }

// A second report of the same failure changes nothing. Call `assign_spares` next.
pub fn take_out_of_service(edit state: State, name: Str, reason: Label) {
  claim identical(state.work, old state.work) and state.keeps_contests_of(old state)

  var workstation = error.found(state.workstations.get(name))
  if workstation.fault is not none { return }
  workstation.fault = reason
  state.workstations.put(name, workstation)

  var contest = state.live_contest() else return
  contestant = contest.contestant_at(name) else return
  contact = workstation.last_contact else panic("a seated workstation has checked in")
  contest.interrupt(contestant, Interruption {
    workstation: name,
    reason,
    needs: contact.setup,
    from: contact.at,
  })

  state.contests.put(state.current_id, contest)
}

// Of the free machines that match, returns the one that was heard from last.
fn pick_spare(state: State, contest: Contest, needs: Setup, now: Second) -> Text? {
  var best: (Text, Second)? = none
  for row in state.workstations.all() {
    workstation = row.value()
    contact = workstation.last_contact else continue
    if best is some((_, at)) and contact.at <= at { continue }
    if workstation.can_stand_in(needs, now) and contest.contestant_at(row.key()) is none {
      best = (row.key(), contact.at)
    }
  }

  best.map(((name, _)) => name)
}

// Gives a spare to each contestant for whom there is one, starting with the longest wait.
pub fn assign_spares(edit state: State, edit tx: Tx) {
  claim identical(state.work, old state.work) and state.keeps_contests_of(old state)

  now = second_of(tx.now)
  var contest = state.live_contest() else return
  var has_moved = false
  for (contestant, needs) in contest.queue_for_spares(now) {
    workstation = pick_spare(state, contest, needs, now) else continue
    contest.move_to_spare(contestant, Assignment { id: tx.new_id(), workstation })
    has_moved = true
  }

  if has_moved { state.contests.put(state.current_id, contest) }
}
