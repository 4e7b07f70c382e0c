// A contest and its contestants. Nothing here reads the clock or the store.
import error
import server/store
import ./clock { Length, Second, Timer }
import ./names { Label }
import ./seat { Assignment, Seat }
import ./status { Status }

pub type Contest {
  pub readonly title: Label,
  pub readonly length: Length,
  pub readonly seats: Map<Text, Seat> = Map(),  // by contestant
  pub readonly starts_at: Second? = none,
}
  // No two contestants share a workstation.
  // allow(slow-guard): It's tested only as the store opens, and a room has at most 1,000 machines.
  claim every one, first in @seats {
    every other, second in @seats { one == other or not first.shares_workstation(second) }
  }

pub Contest is store.Row

pub fn Contest.new(title: Label, length: Length) -> Contest { Contest { title, length } }

pub fn Contest.contestant_at(self, workstation: Str) -> Text? {
  claim if result is some(found) { @seats.get(found) is some(seat) and seat.is_at(workstation) }
  claim if result is none {
    every _, seat in @seats { not seat.is_at(workstation) }
  }

  for contestant, seat in @seats {
    if seat.is_at(workstation) { return contestant }
  }

  none
}

// Returns none until the start is set.
pub fn Contest.timer(self) -> Timer? { Timer { start: try @starts_at, length: @length, stops: [] } }

pub fn Contest.seconds_left(self, now: Second) -> Int {
  timer = @timer() else return @length
  timer.seconds_left(now)
}

pub fn Contest.status(self, _seat: Seat, now: Second) -> Status {
  if @seconds_left(now) == 0 { return :finished }
  if not (@starts_at is some(start) and start <= now) { return :before_start }
  :working
}

fn Contest.check_unstarted(self) {
  if @starts_at is not none {
    fail error.conflict("The contest's start is already set.", code: "already_started")
  }
}

pub fn Contest.revise(edit self, title: Label, length: Length) {
  @check_unstarted()
  @title = title
  @length = length
}

// Adds a contestant, or moves one who is already seated.
pub fn Contest.seat(edit self, contestant: Str, name: Label, assignment: Assignment) {
  @check_unstarted()
  if @contestant_at(assignment.workstation) is some(occupant) and occupant != contestant {
    fail error.conflict("Another contestant has that workstation.", code: "workstation_taken")
  }

  @seats[contestant] = Seat { name, assignment }
}

pub fn Contest.unseat(edit self, contestant: Str) {
  @check_unstarted()
  _ = error.found(@seats.swap_remove(contestant))
}

pub fn Contest.start(edit self, at: Second) {
  @check_unstarted()
  if @seats.is_empty() {
    fail error.conflict("Nobody is seated.", code: "no_contestants")
  }

  @starts_at = at
}
