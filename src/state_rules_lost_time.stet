// The rules about lost time: how it's recorded, and who may give it back.
part of state

fn keep_lost_time_rules(before: State, after: State, edit tx: Tx, now: Second) {
  kept_begun = tx.keeps_rule(
    "an interruption begins no later than it's reported",
    are_new_interruptions_begun(before, after, now),
  )
  proved require kept_begun

  kept_interruptions = tx.keeps_rule(
    "an interruption stays pending until a judge rules on it, and the ruling is final",
    are_interruptions_kept(before, after, tx.role == judge_role),
  )
  proved require kept_interruptions

  tx.guard_rule(
    "only the contestant's own machine ends an interruption",
    are_restores_from_own_machine(before, after, tx.user_id, now),
  )

  kept_clocks = tx.keeps_rule(
    "only a judge moves a finish",
    tx.role == judge_role or are_clocks_unchanged(before, after, now),
  )
  proved require kept_clocks

  kept_credits =
    tx.keeps_rule("no pause or credit is taken back", are_credits_kept(before, after, now))
  proved require kept_credits
}

fn are_new_interruptions_begun(before: State, after: State, now: Second) -> Bool {
  all_edited_seats(before, after, (_, old_seat, seat) => {
    was = old_seat else return true
    adds_only_begun(was.interruptions, seat.interruptions, now)
  })
}

fn adds_only_begun(was: [Interruption], all: [Interruption], now: Second) -> Bool {
  every i in was.size..all.size { all[i].from <= now }
}

fn are_interruptions_kept(before: State, after: State, is_judge: Bool) -> Bool {
  all_started_seats(
    before,
    after,
    (_, was, seat) => keeps_interruptions(was.interruptions, seat.interruptions, is_judge),
  )
}

fn keeps_interruptions(was: [Interruption], all: [Interruption], is_judge: Bool) -> Bool {
  was.size <= all.size
    and every i in 0..was.size { is_same_interruption(was[i], all[i], is_judge) }
    and every i in was.size..all.size { all[i].ruling is :pending }
}

fn is_same_interruption(was: Interruption, lost: Interruption, is_judge: Bool) -> Bool {
  lost.from == was.from
    and lost.needs == was.needs
    and (was.restored_at is none or lost.restored_at == was.restored_at)
    and (lost.ruling == was.ruling or (is_judge and was.ruling is :pending))
}

fn are_restores_from_own_machine(before: State, after: State, caller: Str, now: Second) -> Bool {
  all_started_seats(before, after, (_, was, seat) => {
    every i, lost in seat.interruptions {
      lost.restored_at == was.interruptions.get(i)?.restored_at
        or (was.is_at(caller) and lost.restored_at == now)
    }
  })
}

fn are_clocks_unchanged(before: State, after: State, now: Second) -> Bool {
  keeps_personal = all_started_seats(before, after, (id, old_seat, seat) => {
    before.contests.get(id) is some(was)
      and after.contests.get(id) is some(contest)
      and contest.timer(seat, now) == was.timer(old_seat, now)
  })

  keeps_personal and all_started_contests(before, after, (id, was, contest) => {
    before.seats_in(id).all(((_, seat)) => contest.timer(seat, now) == was.timer(seat, now))
  })
}

fn are_credits_kept(before: State, after: State, now: Second) -> Bool {
  keeps_personal = all_started_seats(before, after, (_, was, seat) => {
    begins_with(seat.credits, was.credits) and begins_with(seat.lockouts, was.lockouts)
  })

  keeps_personal and all_started_contests(before, after, (_, was, contest) => {
    begins_with(contest.room_credits, was.room_credits) and keeps_pause(was, contest, now)
  })
}

// A pause either goes on, or is credited in full.
fn keeps_pause(was: Contest, contest: Contest, now: Second) -> Bool {
  pause = was.pause else return true
  contest.pause == pause or contest.room_credits.last()?.span == Span { from: pause.since, to: now }
}
