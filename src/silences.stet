// Recording an outage that nobody reported, once the machine is heard from again.
import ./clock { Second }
import ./machine { silent_after_seconds }
import ./seat { Interruption }
import ./state { State }

// Makes the time since a machine's last check-in an interruption, if it was silent while its
// contestant's clock ran. Call this before the new check-in is recorded.
pub fn record_gap(edit state: State, name: Str, now: Second) {
  claim state.has_recorded_silence(old state, name, now)
  claim state.keeps_contests_of(old state, now) and state.has_moved_nobody(old state)

  last = state.workstations.get(name)?.last_contact else return
  if now - last.at <= silent_after_seconds { return }  // Most check-ins needn't copy the contest.

  var contest = state.contests.get(state.current_id) else return
  contestant = contest.charged_for_silence(name, last.at, now) else return
  var seat = copy contest.seats[contestant]
  seat.add_past_interruption(Interruption {
    workstation: name,
    reason: "silent",
    needs: seat.needed_setup(last.setup),
    from: last.at,
    restored_at: now,
  })

  contest.put_seat(contestant, seat)
  state.contests.put(state.current_id, contest)
}
