// Taking a failed workstation out of service, and moving its contestant to a spare.
import error
import server/saved_state { Tx }
import ./clock { Second, second_of }
import ./contest { Contest }
import ./machine { Setup, Workstation }
import ./names { Label }
import ./seat { Assignment, Interruption }
import ./state { State }

// A second report of the same failure changes nothing. Call `assign_spares` next.
pub fn take_out_of_service(edit state: State, name: Str, reason: Label) {
  claim identical(state.work, old state.work) and state.keeps_contests_of(old state)

  var workstation = error.found(state.workstations.get(name))
  if workstation.fault is not none { return }
  workstation.fault = reason
  state.workstations.put(name, workstation)

  var contest = state.live_contest() else return
  contestant = contest.contestant_at(name) else return
  contact = workstation.last_contact else panic("a seated workstation has checked in")
  contest.interrupt(contestant, Interruption {
    workstation: name,
    reason,
    needs: contact.setup,
    from: contact.at,
  })

  state.contests.put(state.current_id, contest)
}

// Returns the machines that have no contestant, in the order of their names.
fn free_machines(state: State, contest: Contest) -> List<(Text, Workstation)> {
  claim every (name, machine) in result {
    state.workstations.row(name) == machine and contest.has_nobody_at(name)
  }

  taken = contest.taken_workstations()
  state.workstations.all().to_list().filter(((name, _)) => not taken.has(name))
}

// Of the free machines that match, returns the one that was heard from last.
fn pick_spare(free: [(Text, Workstation)], needs: Setup, now: Second) -> Text? {
  var best: (Text, Second)? = none
  for (name, workstation) in free {
    contact = workstation.last_contact else continue
    if best is some((_, at)) and contact.at <= at { continue }
    if workstation.can_stand_in(needs, now) { best = (name, contact.at) }
  }

  best.map(((name, _)) => name)
}

// Gives a spare to each contestant for whom there is one, starting with the longest wait.
pub fn assign_spares(edit state: State, edit tx: Tx) {
  claim identical(state.work, old state.work) and state.keeps_contests_of(old state)

  now = second_of(tx.now)
  var contest = state.live_contest() else return
  queue = contest.queue_for_spares(now)
  if queue.is_empty() { return }

  // Every writer waits for this, so the seats are searched once, however long the queue is.
  var free = free_machines(state, contest), has_moved = false
  for (contestant, needs) in queue {
    invariant every (name, _) in free { contest.has_nobody_at(name) }

    workstation = pick_spare(free, needs, now) else continue
    free.retain(((name, _)) => name != workstation)
    contest.move_to_spare(contestant, Assignment { id: tx.new_id(), workstation })
    has_moved = true
  }

  if has_moved { state.contests.put(state.current_id, contest) }
}
