// The rules about when a contest is released, and what may follow that.
part of state

fn keep_release_rules(before: State, after: State, edit tx: Tx, now: Second) {
  kept_release = tx.keeps_rule(
    "a release waits until nobody has or may be owed time",
    is_release_after_finish(before, after, now),
  )
  proved require kept_release

  kept_heard = tx.keeps_rule(
    "a release waits until each contestant's machine has checked in since their finish",
    is_release_after_check_ins(before, after, now),
  )
  proved require kept_heard

  kept_final = tx.keeps_rule("a released contest never changes", is_release_final(before, after))
  proved require kept_final

  kept_turns = tx.keeps_rule(
    "a contest begins only after the last one's release",
    is_one_contest_at_a_time(before, after),
  )
  proved require kept_turns
}

fn is_release_after_finish(before: State, after: State, now: Second) -> Bool {
  after.contests.all_changes(before.contests, (id, _, new_contest) => {
    contest = new_contest else return true
    contest.released_at is none or after.seats_in(id).all(((_, seat)) => {
      contest.seconds_left(seat, now) == 0 and contest.pending_seconds(seat, now) == 0
    })
  })
}

fn is_release_after_check_ins(before: State, after: State, now: Second) -> Bool {
  after.contests.all_changes(before.contests, (id, _, new_contest) => {
    contest = new_contest else return true
    contest.released_at is none or after.seats_in(id).all(((_, seat)) => {
      assignment = seat.assignment else return true
      after.workstations.get(assignment.workstation)?.last_contact is some(contact)
        and contest.timer(seat, now) is some(timer)
        and timer.finish() <= contact.at <= now
    })
  })
}

fn is_release_final(before: State, after: State) -> Bool {
  after.contests.all_old_rows(before.contests, contest => contest.released_at is none)
    and after.seats.all_changes(before.seats, ((id, _), _, _) => {
      before.contests.read(id, contest => contest.released_at is none) == true
    })
}

fn is_one_contest_at_a_time(before: State, after: State) -> Bool {
  is_new_one_current = after.contests.all_changes(
    before.contests,
    (id, was, _) => was is not none or id == after.current_id,
  )

  is_new_one_current and (after.current_id == before.current_id or before.live_contest() is none)
}
