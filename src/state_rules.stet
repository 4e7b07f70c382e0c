// The conditions that `State.rules` names. Each reads only the rows that a change has edited.
part of state

fn is_work_from_own_machine(before: State, after: State, caller: Str, now: Second) -> Bool {
  after.work.all_changes(before.work, ((id, contestant), _, _) => {
    before.contests.get(id) is some(contest)
      and contest.seats.get(contestant) is some(seat)
      and seat.is_at(caller)
      and contest.status(seat, now) is :working
  })
}

fn is_work_newer(before: State, after: State) -> Bool {
  after.work.all_changes(before.work, (_, old_work, new_work) => {
    new_work is some(latest) and latest.revision > (old_work?.revision else 0)
  })
}

fn are_check_ins_from_own_machine(before: State, after: State, caller: Str, now: Second) -> Bool {
  after.workstations.all_changes(before.workstations, (name, was, machine) => {
    machine?.last_contact == was?.last_contact
      or (name == caller and machine?.last_contact is some(contact) and contact.at == now)
  })
}

fn are_silences_recorded(before: State, after: State, now: Second) -> Bool {
  after.workstations.all_changes(before.workstations, (name, old_machine, new_machine) => {
    machine = old_machine else return true
    last = machine.last_contact else return true
    if new_machine?.last_contact == last or now - last.at <= 30 { return true }
    if machine.fault is not none { return true }  // Its failure took its contestant away.

    was = before.contests.get(before.current_id) else return true
    who = was.charged_for_silence(name, last.at, now) else return true
    after.has_pending_gap(was, who, last.at, now)
  })
}

// Whether the contestant's next interruption leaves the time from then until now for a judge.
fn State.has_pending_gap(self, was: Contest, who: Str, from: Second, now: Second) -> Bool {
  was.seats.get(who) is some(old_seat)
    and @contests.get(@current_id) is some(contest)
    and contest.seats.get(who) is some(seat)
    and seat.interruptions.get(old_seat.interruptions.size) is some(lost)
    and lost.from == from
    and (lost.restored_at else now) == now
    and lost.ruling is :pending
}

fn is_release_after_finish(before: State, after: State, now: Second) -> Bool {
  after.contests.all_changes(before.contests, (_, _, new_contest) => {
    contest = new_contest else return true
    contest.released_at is none or contest.seats.all((_, seat) => {
      contest.seconds_left(seat, now) == 0 and contest.pending_seconds(seat, now) == 0
    })
  })
}

fn is_release_after_check_ins(before: State, after: State, now: Second) -> Bool {
  after.contests.all_changes(before.contests, (_, _, new_contest) => {
    contest = new_contest else return true
    contest.released_at is none or contest.seats.all((_, seat) => {
      assignment = seat.assignment else return true
      after.workstations.get(assignment.workstation)?.last_contact is some(contact)
        and contest.timer(seat, now) is some(timer)
        and timer.finish() <= contact.at <= now
    })
  })
}

fn is_release_final(before: State, after: State) -> Bool {
  after.contests.all_old_rows(before.contests, contest => contest.released_at is none)
}

fn is_one_contest_at_a_time(before: State, after: State) -> Bool {
  is_new_one_current = after.contests.all_changes(
    before.contests,
    (id, was, _) => was is not none or id == after.current_id,
  )

  is_new_one_current and (after.current_id == before.current_id or before.live_contest() is none)
}

fn are_papers_fixed(before: State, after: State) -> Bool {
  after.papers.all_changes(before.papers, (id, _, _) => before.contests.get(id)?.starts_at is none)
}

// Tests each edited contest whose start was already set, before and after. None may be removed.
inline fn all_started_contests(
  before: State,
  after: State,
  rule: fn(Contest, Contest) -> Bool,
) -> Bool {
  after.contests.all_changes(before.contests, (_, old_contest, new_contest) => {
    was = old_contest else return true
    was.starts_at is none or (new_contest is some(contest) and rule(was, contest))
  })
}

// The same, for each seat in those contests.
inline fn all_started_seats(before: State, after: State, rule: fn(Seat, Seat) -> Bool) -> Bool {
  all_started_contests(before, after, (was, contest) => {
    was.seats.all((who, old_seat) => contest.seats.get(who) is some(seat) and rule(old_seat, seat))
  })
}

fn are_interruptions_kept(before: State, after: State, is_judge: Bool) -> Bool {
  all_started_seats(
    before,
    after,
    (was, seat) => keeps_interruptions(was.interruptions, seat.interruptions, is_judge),
  )
}

fn keeps_interruptions(was: [Interruption], all: [Interruption], is_judge: Bool) -> Bool {
  was.size <= all.size
    and every i in 0..was.size { is_same_interruption(was[i], all[i], is_judge) }
    and every i in was.size..all.size { all[i].ruling is :pending }
}

fn is_same_interruption(was: Interruption, lost: Interruption, is_judge: Bool) -> Bool {
  lost.from == was.from
    and lost.needs == was.needs
    and (was.restored_at is none or lost.restored_at == was.restored_at)
    and (lost.ruling == was.ruling or (is_judge and was.ruling is :pending))
}

fn are_new_interruptions_begun(before: State, after: State, now: Second) -> Bool {
  after.contests.all_changes(before.contests, (_, old_contest, new_contest) => {
    was = old_contest else return true
    contest = new_contest else return true
    was.seats.all((who, old_seat) => {
      seat = contest.seats.get(who) else return true
      adds_only_begun(old_seat.interruptions, seat.interruptions, now)
    })
  })
}

fn adds_only_begun(was: [Interruption], all: [Interruption], now: Second) -> Bool {
  every i in was.size..all.size { all[i].from <= now }
}

fn are_restores_from_own_machine(before: State, after: State, caller: Str, now: Second) -> Bool {
  all_started_seats(before, after, (was, seat) => {
    every i, lost in seat.interruptions {
      lost.restored_at == was.interruptions.get(i)?.restored_at
        or (was.is_at(caller) and lost.restored_at == now)
    }
  })
}

fn are_needs_set_at_start(before: State, after: State) -> Bool {
  after.contests.all_changes(before.contests, (_, old_contest, new_contest) => {
    contest = new_contest else return true
    if contest.starts_at is none or old_contest?.starts_at is not none { return true }
    contest.seats.all((_, seat) => {
      if seat.open_interruption() is some(open) { return seat.needs == open.needs }
      seat.assignment is some(assignment)
        and before.workstations.get(assignment.workstation)?.last_contact is some(contact)
        and seat.needs == contact.setup
    })
  })
}

fn is_start_after_check_ins(before: State, after: State, now: Second) -> Bool {
  after.contests.all_changes(before.contests, (_, old_contest, new_contest) => {
    contest = new_contest else return true
    if contest.starts_at is none or old_contest?.starts_at is not none { return true }
    contest.seats.all((_, seat) => {
      assignment = seat.assignment else return true
      before.workstations.get(assignment.workstation)?.last_contact is some(contact)
        and now - 30 <= contact.at <= now
    })
  })
}

fn are_needs_kept(before: State, after: State) -> Bool {
  all_started_seats(before, after, (was, seat) => keeps_needs(was, seat))
}

fn keeps_needs(was: Seat, seat: Seat) -> Bool {
  if seat.needs != was.needs { return false }
  fixed = was.needs else return true
  every i in was.interruptions.size..seat.interruptions.size {
    seat.interruptions[i].needs == fixed
  }
}

fn are_moves_to_fit_spares(before: State, after: State, now: Second) -> Bool {
  after.contests.all_changes(before.contests, (_, old_contest, new_contest) => {
    was = old_contest else return true
    contest = new_contest else return true
    after.has_fit_spares(was, contest, now)
  })
}

// Once the start is set, a move also needs an open interruption, or the contestant could carry on
// without their work being restored.
pub fn State.has_fit_spares(self, was: Contest, contest: Contest, now: Second) -> Bool {
  contest.seats.all((contestant, seat) => {
    spare = seat.assignment else return true
    if was.seats.get(contestant)?.assignment == spare { return true }
    interruption = seat.open_interruption() else return was.starts_at is none
    @workstations.get(spare.workstation) is some(machine)
      and (machine.can_stand_in(interruption.needs, now)
        or (spare.accepted is some(accepted) and machine.can_stand_in(accepted, now)))
  })
}

// Tests each seat of each edited contest, along with what it was, unless it's new.
inline fn all_edited_seats(
  before: State,
  after: State,
  rule: fn(read Seat?, Seat) -> Bool,
) -> Bool {
  after.contests.all_changes(before.contests, (_, old_contest, new_contest) => {
    contest = new_contest else return true
    was = old_contest else return contest.seats.all((_, seat) => rule(none, seat))
    contest.seats.all((who, seat) => rule(was.seats.get(who), seat))
  })
}

fn are_absentees_only_placed(before: State, after: State) -> Bool {
  all_edited_seats(before, after, (was, seat) => {
    seat.open_interruption()?.ruling is not some(:rejected(_))
      or seat.assignment is none
      or seat.assignment == was?.assignment
      or seat.placings.size > (was?.placings.size else 0)
  })
}

fn are_acceptances_on_record(before: State, after: State) -> Bool {
  all_edited_seats(before, after, (was, seat) => {
    seat.assignment?.accepted is none
      or seat.assignment == was?.assignment
      or seat.placings.size > (was?.placings.size else 0)
  })
}

fn are_new_placings_true(
  before: State,
  after: State,
  caller: Str,
  is_judge: Bool,
  now: Second,
) -> Bool {
  all_edited_seats(before, after, (was, seat) => {
    count = was?.placings.size else 0
    placing = seat.placings.get(count) else return true
    seat.placings.size == count + 1
      and is_judge
      and placing.judge == caller
      and placing.at == now
      and seat.assignment != was?.assignment
      and seat.is_at(placing.workstation)
      and before.workstations.get(placing.workstation)?.last_contact?.setup == placing.setup
  })
}

fn are_placings_kept(before: State, after: State) -> Bool {
  all_started_seats(before, after, (was, seat) => begins_with(seat.placings, was.placings))
}

fn are_clocks_unchanged(before: State, after: State, now: Second) -> Bool {
  all_started_contests(before, after, (was, contest) => has_same_clocks(was, contest, now))
}

fn has_same_clocks(was: Contest, contest: Contest, now: Second) -> Bool {
  was.seats.all((contestant, old_seat) => {
    contest.seats.get(contestant) is some(seat)
      and contest.timer(seat, now) == was.timer(old_seat, now)
  })
}

fn are_details_fixed(before: State, after: State) -> Bool {
  all_started_contests(before, after, (was, contest) => {
    contest.title == was.title
      and contest.length == was.length
      and contest.starts_at == was.starts_at
      and contest.seats.all((who, seat) => was.seats.has(who) or is_newly_admitted(seat, was))
      and was.seats.all((who, seat) => contest.seats.get(who)?.name == seat.name)
  })
}

// A latecomer has a placing, needs its setup, and has been given no time yet.
fn is_newly_admitted(seat: Seat, contest: Contest) -> Bool {
  seat.placings is [placing]
    and seat.needs == placing.setup
    and seat.credits.is_empty()
    and seat.lockouts.is_empty()
    and contest.starts_at is some(start)
    and seat.interruptions is [absence]
    and absence.from == min(start, placing.at)
    and absence.needs == placing.setup
    and absence.restored_at is none
    and absence.ruling is :pending
}

fn are_credits_kept(before: State, after: State, now: Second) -> Bool {
  keeps_personal = all_started_seats(before, after, (was, seat) => {
    begins_with(seat.credits, was.credits) and begins_with(seat.lockouts, was.lockouts)
  })

  keeps_personal and all_started_contests(before, after, (was, contest) => {
    begins_with(contest.room_credits, was.room_credits) and keeps_pause(was, contest, now)
  })
}

// A pause either goes on, or is credited in full.
fn keeps_pause(was: Contest, contest: Contest, now: Second) -> Bool {
  pause = was.pause else return true
  contest.pause == pause or contest.room_credits.last()?.span == Span { from: pause.since, to: now }
}

fn begins_with<T: Equal>(all: [T], first: [T]) -> Bool {
  first.size <= all.size and every i in 0..first.size { all[i] == first[i] }
}
