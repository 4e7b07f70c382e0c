// What the steps of a transfer claim, so that a change made of several is proved to keep the rules.
part of state

// Whether the contests are unchanged, but for transfers in the current one while it's live.
pub spec fn State.keeps_contests_of(self, earlier: State, now: Second) -> Bool {
  @current_id == earlier.current_id
    and (identical(@contests, earlier.contests)
      or (@contests.differs_only_at(earlier.contests, @current_id)
        and earlier.contests.row(@current_id) is some(was)
        and was.released_at is none
        and @contests.row(@current_id) is some(contest)
        and has_only_transfers(was, contest, now)))
}

// Whether all that has happened is that machines failed or were silent, spares were given and work
// was restored.
pub spec fn has_only_transfers(was: Contest, contest: Contest, now: Second) -> Bool {
  keeps_history(was, contest, now) and every who, old_seat in was.seats {
    contest.seats.get(who) is some(seat)
      and seat.placings == old_seat.placings
      and (seat.assignment?.accepted is none or seat.assignment == old_seat.assignment)
  }
}

// Whether the details, contestants and clocks are the same, and interruptions only began or ended.
pub spec fn keeps_history(was: Contest, contest: Contest, now: Second) -> Bool {
  contest.title == was.title
    and contest.length == was.length
    and contest.starts_at == was.starts_at
    and contest.pause == was.pause
    and contest.room_credits == was.room_credits
    and contest.released_at == was.released_at
    and every who, _ in contest.seats { was.seats.has(who) }
    and every who, old_seat in was.seats {
      contest.seats.get(who) is some(seat)
        and seat.name == old_seat.name
        and seat.credits == old_seat.credits
        and seat.lockouts == old_seat.lockouts
        and keeps_needs(old_seat, seat)
        and keeps_interruptions(old_seat.interruptions, seat.interruptions, is_judge: false)
        and adds_only_begun(old_seat.interruptions, seat.interruptions, now)
        and ends_only_now(old_seat.interruptions, seat.interruptions, now)
    }
}

spec fn ends_only_now(was: [Interruption], all: [Interruption], now: Second) -> Bool {
  every i, lost in was {
    all.get(i) is some(later)
      and (later.restored_at == lost.restored_at or later.restored_at == now)
  }
}

// Whether nobody in the current contest has been given a machine.
pub spec fn State.has_moved_nobody(self, earlier: State) -> Bool {
  if @contests.row(@current_id) is some(contest) {
    earlier.contests.row(@current_id) is some(was) and every who, seat in contest.seats {
      seat.assignment is none or was.seats.get(who)?.assignment == seat.assignment
    }
  }
}

pub spec fn State.has_only_fit_moves(self, earlier: State, now: Second) -> Bool {
  if @contests.row(@current_id) is some(contest) {
    earlier.contests.row(@current_id) is some(was) and @has_fit_spares(was, contest, now)
  }
}

// What `are_silences_recorded` asks of one machine.
pub spec fn State.has_recorded_silence(self, earlier: State, name: Str, now: Second) -> Bool {
  if earlier.workstations.row(name) is some(machine)
      and machine.fault is none
      and machine.last_contact is some(last)
      and earlier.contests.row(earlier.current_id) is some(was)
      and was.charged_for_silence(name, last.at, now) returns some(who) {
    @has_pending_gap(was, who, last.at, now)
  }
}

pub proof fn transfers_add_up(first: State, second: State, third: State, now: Second) {
  require second.keeps_contests_of(first, now) and second.has_moved_nobody(first)
  require third.keeps_contests_of(second, now)
  claim third.keeps_contests_of(first, now)
  claim if third.has_moved_nobody(second) { third.has_moved_nobody(first) }
  claim if third.has_only_fit_moves(second, now) { third.has_only_fit_moves(first, now) }
}

pub proof fn transfers_keep_interruptions(before: State, after: State, now: Second) {
  require after.keeps_contests_of(before, now)
  claim are_interruptions_kept(before, after, is_judge: false)
  claim are_interruptions_kept(before, after, is_judge: true)
  claim are_new_interruptions_begun(before, after, now)
  claim are_needs_kept(before, after)
}

// Either of two steps may record a silence, so long as the first doesn't hide it from the second.
pub proof fn transfers_keep_silence(
  first: State,
  second: State,
  third: State,
  name: Str,
  now: Second,
) {
  require second.current_id == first.current_id and third.keeps_contests_of(second, now)
  require second.has_recorded_silence(first, name, now)
    or (identical(second.contests, first.contests)
      and identical(second.workstations, first.workstations)
      and third.has_recorded_silence(second, name, now))
  claim third.has_recorded_silence(first, name, now) by {
    cases second.has_recorded_silence(first, name, now)
  }
}
