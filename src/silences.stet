// Recording an outage that nobody reported, once the machine is heard from again.
import ./clock { Second }
import ./room { sitting_at }
import ./seat { Interruption }
import ./state { State }

// Makes the time since a machine's last check-in an interruption, if it was silent while its
// contestant's clock ran. Call this before the new check-in is recorded.
pub fn record_gap(edit state: State, name: Str, now: Second) {
  claim state.has_recorded_silence(old state, name, now)
  claim state.differs_only_by_transfers(old state, now) and state.has_moved_nobody(old state)

  last = state.workstations.get(name)?.last_contact else return
  sitting = sitting_at(state, name) else return
  if not sitting.contest.is_charged_for_silence(sitting.seat, last.at, now) { return }

  var seat = sitting.seat
  seat.add_past_interruption(Interruption {
    workstation: name,
    reason: "silent",
    needs: seat.needed_setup(last.setup),
    from: last.at,
    restored_at: now,
  })

  state.seats.put((state.current_id, sitting.contestant), seat)
}
