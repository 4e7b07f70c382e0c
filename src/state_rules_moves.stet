// The rules about which machine a contestant is given, and the record of a judge's choice.
part of state

fn keep_move_rules(before: State, after: State, edit tx: Tx, now: Second) {
  kept_spares = tx.keeps_rule(
    "a contestant is moved only to a working spare that matches or is accepted",
    are_moves_to_fit_spares(before, after, now),
  )
  proved require kept_spares

  kept_absences = tx.keeps_rule(
    "only a placing gives a machine to someone whose open interruption is rejected",
    are_absentees_only_placed(before, after),
  )
  proved require kept_absences

  kept_acceptances = tx.keeps_rule(
    "another setup is accepted only with a placing",
    are_acceptances_on_record(before, after),
  )
  proved require kept_acceptances

  kept_new_placings = tx.keeps_rule(
    "a placing records the machine that a judge has just given",
    are_new_placings_true(before, after, tx.user_id, tx.role == judge_role, now),
  )
  proved require kept_new_placings

  kept_placings =
    tx.keeps_rule("no placing is changed or removed", are_placings_kept(before, after))
  proved require kept_placings
}

// Once the start is set, a move also needs an open interruption, or the contestant could carry on
// without their work being restored.
fn are_moves_to_fit_spares(before: State, after: State, now: Second) -> Bool {
  all_edited_seats(before, after, (id, was, seat) => {
    spare = seat.assignment else return true
    if was?.assignment == spare { return true }
    interruption = seat.open_interruption() else return not before.has_start(id)
    after.workstations.get(spare.workstation) is some(machine)
      and (machine.can_stand_in(interruption.needs, now)
        or (spare.accepted is some(accepted) and machine.can_stand_in(accepted, now)))
  })
}

fn are_absentees_only_placed(before: State, after: State) -> Bool {
  all_edited_seats(before, after, (_, was, seat) => {
    seat.open_interruption()?.ruling is not some(:rejected(_))
      or seat.assignment is none
      or seat.assignment == was?.assignment
      or seat.placings.size > (was?.placings.size else 0)
  })
}

fn are_acceptances_on_record(before: State, after: State) -> Bool {
  all_edited_seats(before, after, (_, was, seat) => {
    seat.assignment?.accepted is none
      or seat.assignment == was?.assignment
      or seat.placings.size > (was?.placings.size else 0)
  })
}

fn are_new_placings_true(
  before: State,
  after: State,
  caller: Str,
  is_judge: Bool,
  now: Second,
) -> Bool {
  all_edited_seats(before, after, (_, was, seat) => {
    count = was?.placings.size else 0
    placing = seat.placings.get(count) else return true
    seat.placings.size == count + 1
      and is_judge
      and placing.judge == caller
      and placing.at == now
      and seat.assignment != was?.assignment
      and seat.is_at(placing.workstation)
      and before.workstations.get(placing.workstation)?.last_contact?.setup == placing.setup
  })
}

fn are_placings_kept(before: State, after: State) -> Bool {
  all_started_seats(before, after, (_, was, seat) => begins_with(seat.placings, was.placings))
}
