// Recording an outage that nobody reported, once the machine is heard from again.
import ./clock { Second }
import ./seat { Interruption }
import ./state { State }

// Makes the time since a machine's last check-in an interruption, if it was silent while its
// contestant's clock ran. Call this before the new check-in is recorded.
pub fn record_gap(edit state: State, name: Str, now: Second) {
  claim state.has_recorded_silence(old state, name, now)
  claim state.keeps_contests_of(old state, now) and state.has_moved_nobody(old state)

  last = state.workstations.get(name)?.last_contact else return
  contest = state.contests.get(state.current_id) else return
  (contestant, found) = state.seat_at(state.current_id, name) else return
  if not contest.is_charged_for_silence(found, last.at, now) { return }

  var seat = found
  seat.add_past_interruption(Interruption {
    workstation: name,
    reason: "silent",
    needs: seat.needed_setup(last.setup),
    from: last.at,
    restored_at: now,
  })

  state.seats.put((state.current_id, contestant), seat)
}
