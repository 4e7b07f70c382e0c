// What the steps of a transfer claim, so that a change made of several is proved to keep the rules.
part of state

// Whether the contests are unchanged, and so are the seats, but for transfers in the live contest.
pub spec fn State.differs_only_by_transfers(self, earlier: State, now: Second) -> Bool {
  @current_id == earlier.current_id
    and identical(@contests, earlier.contests)
    and every key: SeatKey {
      @seats.row(key) == earlier.seats.row(key)
        or (key.0 == @current_id
          and @contests.row(@current_id) is some(contest)
          and contest.released_at is none
          and earlier.seats.row(key) is some(was)
          and @seats.row(key) is some(seat)
          and has_only_transfers(was, seat, now))
    }
}

// Whether all that has happened is that machines failed or were silent, spares were given and work
// was restored.
pub spec fn has_only_transfers(was: Seat, seat: Seat, now: Second) -> Bool {
  keeps_history(was, seat, now)
    and seat.placings == was.placings
    and (seat.assignment?.accepted is none or seat.assignment == was.assignment)
}

// Whether the contestant and their clock are the same, and interruptions only began or ended.
pub spec fn keeps_history(was: Seat, seat: Seat, now: Second) -> Bool {
  seat.name == was.name
    and seat.credits == was.credits
    and seat.lockouts == was.lockouts
    and keeps_needs(was, seat)
    and keeps_interruptions(was.interruptions, seat.interruptions, is_judge: false)
    and adds_only_begun(was.interruptions, seat.interruptions, now)
    and ends_only_now(was.interruptions, seat.interruptions, now)
}

spec fn ends_only_now(was: [Interruption], all: [Interruption], now: Second) -> Bool {
  every i, lost in was {
    all.get(i) is some(later)
      and (later.restored_at == lost.restored_at or later.restored_at == now)
  }
}

// Whether nobody has been given a machine.
pub spec fn State.has_moved_nobody(self, earlier: State) -> Bool {
  every key: SeatKey {
    if @seats.row(key)?.assignment is some(held) { earlier.seats.row(key)?.assignment == held }
  }
}

// Whether each new machine is a spare that matches, for someone who is interrupted and still here.
pub spec fn State.has_only_fit_moves(self, earlier: State, now: Second) -> Bool {
  every key: SeatKey {
    if @seats.row(key) is some(seat) and seat.assignment is some(spare) {
      earlier.seats.row(key)?.assignment == spare
        or (seat.open_interruption() is some(open)
          and open.ruling is not :rejected(_)
          and @workstations.row(spare.workstation) is some(machine)
          and machine.can_stand_in(open.needs, now))
    }
  }
}

// What `are_silences_recorded` asks of one machine.
pub spec fn State.has_recorded_silence(self, earlier: State, name: Str, now: Second) -> Bool {
  if earlier.workstations.row(name) is some(machine)
      and machine.fault is none
      and machine.last_contact is some(last)
      and earlier.contests.row(earlier.current_id) is some(contest) {
    every who: Text {
      if earlier.seats.row((earlier.current_id, who)) is some(was)
          and was.is_at(name)
          and contest.is_charged_for_silence(was, last.at, now) returns true {
        @seats.row((@current_id, who)) is some(seat) and has_pending_gap(was, seat, last.at, now)
      }
    }
  }
}

pub proof fn transfers_add_up(first: State, second: State, third: State, now: Second) {
  require second.differs_only_by_transfers(first, now) and second.has_moved_nobody(first)
  require third.differs_only_by_transfers(second, now)
  claim third.differs_only_by_transfers(first, now)
  claim if third.has_moved_nobody(second) { third.has_moved_nobody(first) }
  claim if third.has_only_fit_moves(second, now) { third.has_only_fit_moves(first, now) }
}

pub proof fn transfers_keep_interruptions(before: State, after: State, now: Second) {
  require after.differs_only_by_transfers(before, now)
  claim are_interruptions_kept(before, after, is_judge: false)
  claim are_interruptions_kept(before, after, is_judge: true)
  claim are_new_interruptions_begun(before, after, now)
  claim are_needs_kept(before, after)
}

// Either of two steps may record a silence, so long as the first doesn't hide it from the second.
pub proof fn transfers_keep_silence(
  first: State,
  second: State,
  third: State,
  name: Str,
  now: Second,
) {
  require second.current_id == first.current_id and third.differs_only_by_transfers(second, now)
  require second.has_recorded_silence(first, name, now)
    or (identical(second.contests, first.contests)
      and identical(second.seats, first.seats)
      and identical(second.workstations, first.workstations)
      and third.has_recorded_silence(second, name, now))
  claim third.has_recorded_silence(first, name, now)
}
