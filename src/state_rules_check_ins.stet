// The rules about what a check-in records: the work, the machine's contact and any silence.
part of state

fn keep_check_in_rules(before: State, after: State, edit tx: Tx, now: Second) {
  kept_source = tx.keeps_rule(
    "work comes from its contestant's open workstation",
    is_work_from_own_machine(before, after, tx.user_id, now),
  )
  proved require kept_source

  kept_work =
    tx.keeps_rule("saved work gives way only to a later revision", is_work_newer(before, after))
  proved require kept_work

  kept_check_ins = tx.keeps_rule(
    "only a workstation's own request records its check-in",
    are_check_ins_from_own_machine(before, after, tx.user_id, now),
  )
  proved require kept_check_ins

  kept_silences = tx.keeps_rule(
    "a check-in doesn't erase a silence for which its contestant was charged",
    are_silences_recorded(before, after, now),
  )
  proved require kept_silences
}

fn is_work_from_own_machine(before: State, after: State, caller: Str, now: Second) -> Bool {
  after.work.all_changes(before.work, ((id, contestant), _, _) => {
    before.contests.get(id) is some(contest)
      and before.seats.get((id, contestant)) is some(seat)
      and seat.is_at(caller)
      and contest.status(seat, now) is :working
  })
}

fn is_work_newer(before: State, after: State) -> Bool {
  after.work.all_changes(before.work, (_, old_work, new_work) => {
    new_work is some(latest) and latest.revision > (old_work?.revision else 0)
  })
}

fn are_check_ins_from_own_machine(before: State, after: State, caller: Str, now: Second) -> Bool {
  after.workstations.all_changes(before.workstations, (name, was, machine) => {
    machine?.last_contact == was?.last_contact
      or (name == caller and machine?.last_contact is some(contact) and contact.at == now)
  })
}

fn are_silences_recorded(before: State, after: State, now: Second) -> Bool {
  after.workstations.all_changes(before.workstations, (name, old_machine, new_machine) => {
    machine = old_machine else return true
    last = machine.last_contact else return true
    if new_machine?.last_contact == last or now - last.at <= 30 { return true }
    if machine.fault is not none { return true }  // Its failure took its contestant away.

    contest = before.contests.get(before.current_id) else return true
    (who, was) = before.seat_at(before.current_id, name) else return true
    if not contest.is_charged_for_silence(was, last.at, now) { return true }
    after.seats.get((after.current_id, who)) is some(seat)
      and has_pending_gap(was, seat, last.at, now)
  })
}

// Whether the contestant's next interruption leaves the time from then until now for a judge.
fn has_pending_gap(was: Seat, seat: Seat, from: Second, now: Second) -> Bool {
  seat.interruptions.get(was.interruptions.size) is some(lost)
    and lost.from == from
    and (lost.restored_at else now) == now
    and lost.ruling is :pending
}
