// The rules about when a contest's start is set, and what's fixed from then on.
part of state

fn keep_start_rules(before: State, after: State, edit tx: Tx, now: Second) {
  kept_fresh = tx.keeps_rule(
    "the start is set only while each contestant's machine has checked in lately",
    is_start_after_check_ins(before, after, now),
  )
  proved require kept_fresh

  kept_first_needs = tx.keeps_rule(
    "setting the start fixes the setup that each contestant needs",
    are_needs_set_at_start(before, after),
  )
  proved require kept_first_needs

  kept_needs = tx.keeps_rule(
    "a contestant needs the same setup for the whole contest",
    are_needs_kept(before, after),
  )
  proved require kept_needs

  kept_papers =
    tx.keeps_rule("the papers are fixed once the start is set", are_papers_fixed(before, after))
  proved require kept_papers

  kept_details = tx.keeps_rule(
    "a contest's details and contestants are fixed once its start is set, but for admissions",
    are_details_fixed(before, after),
  )
  proved require kept_details
}

// Tests each seat of a contest whose start has just been set.
inline fn all_seats_at_start(before: State, after: State, rule: fn(Seat) -> Bool) -> Bool {
  after.contests.all_changes(before.contests, (id, was, contest) => {
    contest?.starts_at is none
      or was?.starts_at is not none
      or after.seats_in(id).all(((_, seat)) => rule(seat))
  })
}

fn is_start_after_check_ins(before: State, after: State, now: Second) -> Bool {
  all_seats_at_start(before, after, seat => {
    assignment = seat.assignment else return true
    before.workstations.get(assignment.workstation)?.last_contact is some(contact)
      and now - 30 <= contact.at <= now
  })
}

fn are_needs_set_at_start(before: State, after: State) -> Bool {
  all_seats_at_start(before, after, seat => {
    if seat.open_interruption() is some(open) { return seat.needs == open.needs }
    seat.assignment is some(assignment)
      and before.workstations.get(assignment.workstation)?.last_contact is some(contact)
      and seat.needs == contact.setup
  })
}

fn are_needs_kept(before: State, after: State) -> Bool {
  all_started_seats(before, after, (_, was, seat) => keeps_needs(was, seat))
}

fn keeps_needs(was: Seat, seat: Seat) -> Bool {
  if seat.needs != was.needs { return false }
  fixed = was.needs else return true
  every i in was.interruptions.size..seat.interruptions.size {
    seat.interruptions[i].needs == fixed
  }
}

fn are_papers_fixed(before: State, after: State) -> Bool {
  after.papers.all_changes(before.papers, (id, _, _) => before.contests.get(id)?.starts_at is none)
}

fn are_details_fixed(before: State, after: State) -> Bool {
  keeps_names = all_started_seats(before, after, (_, was, seat) => seat.name == was.name)
  adds_only_latecomers = all_edited_seats(before, after, (id, was, seat) => {
    if was is not none or not before.has_start(id) { return true }
    before.contests.get(id) is some(contest) and is_newly_admitted(seat, contest)
  })

  keeps_names
    and adds_only_latecomers
    and all_started_contests(before, after, (_, was, contest) => {
      contest.title == was.title
        and contest.length == was.length
        and contest.starts_at == was.starts_at
    })
}

// A latecomer has a placing, needs its setup, and has been given no time yet.
fn is_newly_admitted(seat: Seat, contest: Contest) -> Bool {
  seat.placings is [placing]
    and seat.needs == placing.setup
    and seat.credits.is_empty()
    and seat.lockouts.is_empty()
    and contest.starts_at is some(start)
    and seat.interruptions is [absence]
    and absence.from == min(start, placing.at)
    and absence.needs == placing.setup
    and absence.restored_at is none
    and absence.ruling is :pending
}
