// The conditions that `State.rules` names. Each reads only the rows that a change has edited.
part of state

fn is_work_from_own_machine(before: State, after: State, caller: Str, now: Second) -> Bool {
  after.work.all_changes(before.work, ((id, contestant), _, _) => {
    before.contests.get(id) is some(contest)
      and before.seats.get((id, contestant)) is some(seat)
      and seat.is_at(caller)
      and contest.status(seat, now) is :working
  })
}

fn is_work_newer(before: State, after: State) -> Bool {
  after.work.all_changes(before.work, (_, old_work, new_work) => {
    new_work is some(latest) and latest.revision > (old_work?.revision else 0)
  })
}

fn are_check_ins_from_own_machine(before: State, after: State, caller: Str, now: Second) -> Bool {
  after.workstations.all_changes(before.workstations, (name, was, machine) => {
    machine?.last_contact == was?.last_contact
      or (name == caller and machine?.last_contact is some(contact) and contact.at == now)
  })
}

fn are_silences_recorded(before: State, after: State, now: Second) -> Bool {
  after.workstations.all_changes(before.workstations, (name, old_machine, new_machine) => {
    machine = old_machine else return true
    last = machine.last_contact else return true
    if new_machine?.last_contact == last or now - last.at <= 30 { return true }
    if machine.fault is not none { return true }  // Its failure took its contestant away.

    contest = before.contests.get(before.current_id) else return true
    (who, was) = before.seat_at(before.current_id, name) else return true
    if not contest.is_charged_for_silence(was, last.at, now) { return true }
    after.seats.get((after.current_id, who)) is some(seat)
      and has_pending_gap(was, seat, last.at, now)
  })
}

// Whether the contestant's next interruption leaves the time from then until now for a judge.
fn has_pending_gap(was: Seat, seat: Seat, from: Second, now: Second) -> Bool {
  seat.interruptions.get(was.interruptions.size) is some(lost)
    and lost.from == from
    and (lost.restored_at else now) == now
    and lost.ruling is :pending
}

fn is_release_after_finish(before: State, after: State, now: Second) -> Bool {
  after.contests.all_changes(before.contests, (id, _, new_contest) => {
    contest = new_contest else return true
    contest.released_at is none or after.seats_in(id).all((_, seat) => {
      contest.seconds_left(seat, now) == 0 and contest.pending_seconds(seat, now) == 0
    })
  })
}

fn is_release_after_check_ins(before: State, after: State, now: Second) -> Bool {
  after.contests.all_changes(before.contests, (id, _, new_contest) => {
    contest = new_contest else return true
    contest.released_at is none or after.seats_in(id).all((_, seat) => {
      assignment = seat.assignment else return true
      after.workstations.get(assignment.workstation)?.last_contact is some(contact)
        and contest.timer(seat, now) is some(timer)
        and timer.finish() <= contact.at <= now
    })
  })
}

fn is_release_final(before: State, after: State) -> Bool {
  after.contests.all_old_rows(before.contests, contest => contest.released_at is none)
    and after.seats.all_changes(before.seats, ((id, _), _, _) => {
      before.contests.read(id, contest => contest.released_at is none) == true
    })
}

fn is_one_contest_at_a_time(before: State, after: State) -> Bool {
  is_new_one_current = after.contests.all_changes(
    before.contests,
    (id, was, _) => was is not none or id == after.current_id,
  )

  is_new_one_current and (after.current_id == before.current_id or before.live_contest() is none)
}

fn are_papers_fixed(before: State, after: State) -> Bool {
  after.papers.all_changes(before.papers, (id, _, _) => before.contests.get(id)?.starts_at is none)
}

fn State.has_start(self, id: Int) -> Bool {
  @contests.read(id, contest => contest.starts_at is not none) == true
}

// Tests each edited contest whose start was already set, before and after. None may be removed.
inline fn all_started_contests(
  before: State,
  after: State,
  rule: fn(Int, Contest, Contest) -> Bool,
) -> Bool {
  after.contests.all_changes(before.contests, (id, old_contest, new_contest) => {
    was = old_contest else return true
    was.starts_at is none or (new_contest is some(contest) and rule(id, was, contest))
  })
}

// The same, for each edited seat in a contest whose start was already set.
inline fn all_started_seats(
  before: State,
  after: State,
  rule: fn(Int, Seat, Seat) -> Bool,
) -> Bool {
  after.seats.all_changes(before.seats, ((id, _), old_seat, new_seat) => {
    was = old_seat else return true
    not before.has_start(id) or (new_seat is some(seat) and rule(id, was, seat))
  })
}

// Tests each seat that's new or edited, along with what it was.
inline fn all_edited_seats(
  before: State,
  after: State,
  rule: fn(Int, Seat?, Seat) -> Bool,
) -> Bool {
  after.seats.all_changes(before.seats, ((id, _), was, new_seat) => {
    seat = new_seat else return true
    rule(id, was, seat)
  })
}

// Tests each seat of a contest whose start has just been set.
inline fn all_seats_at_start(before: State, after: State, rule: fn(Seat) -> Bool) -> Bool {
  after.contests.all_changes(before.contests, (id, was, contest) => {
    contest?.starts_at is none
      or was?.starts_at is not none
      or after.seats_in(id).all((_, seat) => rule(seat))
  })
}

fn are_interruptions_kept(before: State, after: State, is_judge: Bool) -> Bool {
  all_started_seats(
    before,
    after,
    (_, was, seat) => keeps_interruptions(was.interruptions, seat.interruptions, is_judge),
  )
}

fn keeps_interruptions(was: [Interruption], all: [Interruption], is_judge: Bool) -> Bool {
  was.size <= all.size
    and every i in 0..was.size { is_same_interruption(was[i], all[i], is_judge) }
    and every i in was.size..all.size { all[i].ruling is :pending }
}

fn is_same_interruption(was: Interruption, lost: Interruption, is_judge: Bool) -> Bool {
  lost.from == was.from
    and lost.needs == was.needs
    and (was.restored_at is none or lost.restored_at == was.restored_at)
    and (lost.ruling == was.ruling or (is_judge and was.ruling is :pending))
}

fn are_new_interruptions_begun(before: State, after: State, now: Second) -> Bool {
  all_edited_seats(before, after, (_, old_seat, seat) => {
    was = old_seat else return true
    adds_only_begun(was.interruptions, seat.interruptions, now)
  })
}

fn adds_only_begun(was: [Interruption], all: [Interruption], now: Second) -> Bool {
  every i in was.size..all.size { all[i].from <= now }
}

fn are_restores_from_own_machine(before: State, after: State, caller: Str, now: Second) -> Bool {
  all_started_seats(before, after, (_, was, seat) => {
    every i, lost in seat.interruptions {
      lost.restored_at == was.interruptions.get(i)?.restored_at
        or (was.is_at(caller) and lost.restored_at == now)
    }
  })
}

fn are_needs_set_at_start(before: State, after: State) -> Bool {
  all_seats_at_start(before, after, seat => {
    if seat.open_interruption() is some(open) { return seat.needs == open.needs }
    seat.assignment is some(assignment)
      and before.workstations.get(assignment.workstation)?.last_contact is some(contact)
      and seat.needs == contact.setup
  })
}

fn is_start_after_check_ins(before: State, after: State, now: Second) -> Bool {
  all_seats_at_start(before, after, seat => {
    assignment = seat.assignment else return true
    before.workstations.get(assignment.workstation)?.last_contact is some(contact)
      and now - 30 <= contact.at <= now
  })
}

fn are_needs_kept(before: State, after: State) -> Bool {
  all_started_seats(before, after, (_, was, seat) => keeps_needs(was, seat))
}

fn keeps_needs(was: Seat, seat: Seat) -> Bool {
  if seat.needs != was.needs { return false }
  fixed = was.needs else return true
  every i in was.interruptions.size..seat.interruptions.size {
    seat.interruptions[i].needs == fixed
  }
}

// Once the start is set, a move also needs an open interruption, or the contestant could carry on
// without their work being restored.
fn are_moves_to_fit_spares(before: State, after: State, now: Second) -> Bool {
  all_edited_seats(before, after, (id, was, seat) => {
    spare = seat.assignment else return true
    if was?.assignment == spare { return true }
    interruption = seat.open_interruption() else return not before.has_start(id)
    after.workstations.get(spare.workstation) is some(machine)
      and (machine.can_stand_in(interruption.needs, now)
        or (spare.accepted is some(accepted) and machine.can_stand_in(accepted, now)))
  })
}

fn are_absentees_only_placed(before: State, after: State) -> Bool {
  all_edited_seats(before, after, (_, was, seat) => {
    seat.open_interruption()?.ruling is not some(:rejected(_))
      or seat.assignment is none
      or seat.assignment == was?.assignment
      or seat.placings.size > (was?.placings.size else 0)
  })
}

fn are_acceptances_on_record(before: State, after: State) -> Bool {
  all_edited_seats(before, after, (_, was, seat) => {
    seat.assignment?.accepted is none
      or seat.assignment == was?.assignment
      or seat.placings.size > (was?.placings.size else 0)
  })
}

fn are_new_placings_true(
  before: State,
  after: State,
  caller: Str,
  is_judge: Bool,
  now: Second,
) -> Bool {
  all_edited_seats(before, after, (_, was, seat) => {
    count = was?.placings.size else 0
    placing = seat.placings.get(count) else return true
    seat.placings.size == count + 1
      and is_judge
      and placing.judge == caller
      and placing.at == now
      and seat.assignment != was?.assignment
      and seat.is_at(placing.workstation)
      and before.workstations.get(placing.workstation)?.last_contact?.setup == placing.setup
  })
}

fn are_placings_kept(before: State, after: State) -> Bool {
  all_started_seats(before, after, (_, was, seat) => begins_with(seat.placings, was.placings))
}

fn are_clocks_unchanged(before: State, after: State, now: Second) -> Bool {
  keeps_personal = all_started_seats(before, after, (id, old_seat, seat) => {
    before.contests.get(id) is some(was)
      and after.contests.get(id) is some(contest)
      and contest.timer(seat, now) == was.timer(old_seat, now)
  })

  keeps_personal and all_started_contests(before, after, (id, was, contest) => {
    before.seats_in(id).all((_, seat) => contest.timer(seat, now) == was.timer(seat, now))
  })
}

fn are_details_fixed(before: State, after: State) -> Bool {
  keeps_names = all_started_seats(before, after, (_, was, seat) => seat.name == was.name)
  adds_only_latecomers = all_edited_seats(before, after, (id, was, seat) => {
    if was is not none or not before.has_start(id) { return true }
    before.contests.get(id) is some(contest) and is_newly_admitted(seat, contest)
  })

  keeps_names
    and adds_only_latecomers
    and all_started_contests(before, after, (_, was, contest) => {
      contest.title == was.title
        and contest.length == was.length
        and contest.starts_at == was.starts_at
    })
}

// A latecomer has a placing, needs its setup, and has been given no time yet.
fn is_newly_admitted(seat: Seat, contest: Contest) -> Bool {
  seat.placings is [placing]
    and seat.needs == placing.setup
    and seat.credits.is_empty()
    and seat.lockouts.is_empty()
    and contest.starts_at is some(start)
    and seat.interruptions is [absence]
    and absence.from == min(start, placing.at)
    and absence.needs == placing.setup
    and absence.restored_at is none
    and absence.ruling is :pending
}

fn are_credits_kept(before: State, after: State, now: Second) -> Bool {
  keeps_personal = all_started_seats(before, after, (_, was, seat) => {
    begins_with(seat.credits, was.credits) and begins_with(seat.lockouts, was.lockouts)
  })

  keeps_personal and all_started_contests(before, after, (_, was, contest) => {
    begins_with(contest.room_credits, was.room_credits) and keeps_pause(was, contest, now)
  })
}

// A pause either goes on, or is credited in full.
fn keeps_pause(was: Contest, contest: Contest, now: Second) -> Bool {
  pause = was.pause else return true
  contest.pause == pause or contest.room_credits.last()?.span == Span { from: pause.since, to: now }
}

fn begins_with<T: Equal>(all: [T], first: [T]) -> Bool {
  first.size <= all.size and every i in 0..first.size { all[i] == first[i] }
}
