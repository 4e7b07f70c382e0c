// Finding and saving the contestants' seats.
part of state

pub data SeatIndexes {
  workstation: store.Index<(Int, Text)>,  // by contest and name
  without_machine: store.Index<Int>,      // by contest
}

SeatIndexes is store.Indexes<(Int, Text), Seat> {
  fn add_keys(edit self, key: (Int, Text), seat: Seat) {
    match seat.assignment {
      some(assignment) => @workstation.add_unique((key.0, assignment.workstation))
      none => @without_machine.add(key.0)
    }
  }
}

// No two contestants share a workstation.
pub spec fn State.shares_no_workstation(self) -> Bool {
  every id: Int {
    every one: Text {
      every other: Text {
        if @seats.row((id, one))?.assignment is some(held)
            and @seats.row((id, other)) is some(seat) {
          one == other or not seat.is_at(held.workstation)
        }
      }
    }
  }
}

pub proof fn new_state_shares_nothing() { claim State {}.shares_no_workstation() }

pub spec fn State.has_nobody_at(self, id: Int, workstation: Str) -> Bool {
  every who: Text {
    if @seats.row((id, who)) is some(seat) { not seat.is_at(workstation) }
  }
}

pub fn State.seat(self, id: Int, contestant: Str) -> Seat {
  error.found(@seats.get((id, contestant)))
}

// Returns the contestant who has this workstation, and their seat.
pub fn State.seat_at(self, id: Int, workstation: Str) -> (Text, Seat)? {
  claim every who: Text {
    (result?.0 == who) == (@seats.row((id, who)) is some(theirs) and theirs.is_at(workstation))
  }

  claim if result is some((who, theirs)) { identical(@seats.row((id, who)), some(theirs)) }

  ((_, contestant), seat) = try @seats.find(it => it.workstation, (id, workstation))
  (contestant, seat)
}

pub fn State.is_taken(self, id: Int, workstation: Str) -> Bool {
  claim result == not @has_nobody_at(id, workstation)

  @seats.count_by(it => it.workstation, (id, workstation)) > 0
}

// Whether these are all of a contest's seats, each with its key.
pub spec fn State.are_seats_of(self, id: Int, rows: [(SeatKey, Seat)]) -> Bool {
  every (key, seat) in rows { key.0 == id and @seats.row(key) == seat } and every who: Text {
    if @seats.row((id, who)) is some(theirs) { rows.has(((id, who), theirs)) }
  }
}

// Returns a contest's rows, in the order of their contestants. It takes too long for a check-in.
pub fn State.seats_in(self, id: Int) -> List<(SeatKey, Seat)> {
  claim @are_seats_of(id, result)

  @seats.all().under(id).to_list()
}

// Puts a new contestant last in the order that breaks ties. One who is reseated keeps their place.
pub fn State.add_seat(edit self, id: Int, contestant: Str, take seat: Seat) {
  seat.tie_rank = @seats.get((id, contestant))?.tie_rank else @seats.count_under(id)
  @seats.put((id, contestant), seat)
}

// Whoever is ranked last takes over the contestant's rank. `add_seat` uses the count of seats as
// the next rank, so if this left a gap, two contestants would get the same one.
pub fn State.remove_seat(edit self, id: Int, contestant: Str) {
  freed = @seat(id, contestant).tie_rank
  @seats.remove((id, contestant))
  (last, _) = @seats_in(id).max_by(((_, seat)) => seat.tie_rank) else return
  _ = @seats.update(last, seat => { seat.tie_rank = min(seat.tie_rank, freed) })
}
