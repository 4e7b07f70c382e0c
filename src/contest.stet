// A contest and its contestants. Nothing here reads the clock or the store.
part contest_credits

import error
import server/store
import ./clock {
  Length, Second, Span, Timer, all_is_charged_in, is_stopped, refund_is_given_back, running,
}
import ./machine { Setup, silent_after_seconds }
import ./names { Label }
import ./seat { Assignment, Credit, Interruption, Placing, Ruling, Seat }
import ./status { Status }

pub data Pause { since: Second, judge: Text, reason: Label }

pub type Contest {
  pub readonly title: Label,
  pub readonly length: Length,
  pub readonly seats: Map<Text, Seat> = Map(),  // by contestant
  pub readonly starts_at: Second? = none,
  pub readonly pause: Pause? = none,  // the one in progress
  pub readonly room_credits: List<Credit> = [],
  pub readonly released_at: Second? = none,  // Nothing changes after this.
}
  claim @released_at is none or (@starts_at is not none and @pause is none)

  // No two contestants share a workstation.
  // allow(slow-guard): It's tested only as the store opens, and a room has at most 1,000 machines.
  claim every one, first in @seats {
    every other, second in @seats { one == other or not first.shares_workstation(second) }
  }

pub Contest is store.Row

pub fn Contest.new(title: Label, length: Length) -> Contest { Contest { title, length } }

pub spec fn Contest.has_nobody_at(self, workstation: Str) -> Bool {
  every _, seat in @seats { not seat.is_at(workstation) }
}

pub fn Contest.contestant_at(self, workstation: Str) -> Text? {
  claim if result is some(found) { @seats.get(found) is some(seat) and seat.is_at(workstation) }
  claim if result is none { @has_nobody_at(workstation) }

  for contestant, seat in @seats {
    if seat.is_at(workstation) { return contestant }
  }

  none
}

pub fn Contest.taken_workstations(self) -> Set<Text> {
  claim every name: Text { result.has(name) == not @has_nobody_at(name) }

  var taken = Set<Text>()
  for _, seat in @seats {
    if seat.assignment is some(assignment) { taken.add(assignment.workstation) }
  }

  taken
}

spec fn covers(credits: [Credit], second: Int) -> Bool {
  any credit in credits { credit.span.from <= second < credit.span.to }
}

// Returns a contestant's clock as it stands now, or none until the start is set.
pub fn Contest.timer(self, seat: Seat, now: Second) -> Timer? {
  claim result?.start == @starts_at
  claim if result is some(timer) {
    timer.length == @length and every second: Int {
      is_stopped(timer.stops, second)
        == (covers(@room_credits, second)
          or covers(seat.credits, second)
          or is_stopped(seat.lockouts, second)
          or (@pause is some(pause) and pause.since <= second < now))
    }
  }

  start = try @starts_at
  var stops = @room_credits.map(credit => credit.span) + seat.credits.map(credit => credit.span)
  stops.extend(seat.lockouts)
  if @pause is some(pause) { stops.push(Span { from: pause.since, to: now }) }
  Timer { start, length: @length, stops }
}

pub fn Contest.seconds_left(self, seat: Seat, now: Second) -> Int {
  claim match @timer(seat, now) {
    some(theirs) => result == max(@length - running(theirs.stops, theirs.start, now), 0)
    none => result == @length
  }

  timer = @timer(seat, now) else return @length
  timer.seconds_left(now)
}

// Returns how many seconds the contestant would gain if every pending interruption were approved.
pub fn Contest.pending_seconds(self, seat: Seat, now: Second) -> Int {
  claim match @timer(seat, now) {
    some(theirs) => result == theirs.charged_in(seat.pending_spans(now), now)
    none => result == 0
  }

  timer = @timer(seat, now) else return 0
  timer.refund(seat.pending_spans(now), now)
}

pub spec fn Contest.is_over_for(self, seat: Seat, now: Second) -> Bool {
  @seconds_left(seat, now) == 0 and @pending_seconds(seat, now) == 0
}

pub fn Contest.status(self, seat: Seat, now: Second) -> Status {
  // A contestant may work exactly when their clock is running and their work is on their machine.
  claim (result is :working)
    == (@starts_at is some(start)
      and start <= now
      and @released_at is none
      and @pause is none
      and @seconds_left(seat, now) > 0
      and seat.assignment is not none
      and seat.open_interruption() is none)

  claim (result is :restoring)
    == (result is not :finished
      and seat.assignment is not none
      and seat.open_interruption() is not none)

  claim (result is :needs_spare) == (result is not :finished and seat.assignment is none)
  claim (result is :finished) == (@released_at is not none or @is_over_for(seat, now))

  if @released_at is not none { return :finished }  // even if the server's clock is set back
  is_out_of_time = @seconds_left(seat, now) == 0
  if is_out_of_time and @pending_seconds(seat, now) == 0 { return :finished }
  if seat.assignment is none { return :needs_spare }
  if seat.open_interruption() is not none { return :restoring }
  if is_out_of_time { return :awaiting_ruling }
  if @pause is not none { return :paused }
  if not (@starts_at is some(start) and start <= now) { return :before_start }
  :working
}

fn Contest.check_unstarted(self) {
  if @starts_at is not none {
    fail error.conflict("The contest's start is already set.", code: "already_started")
  }
}

pub fn Contest.revise(edit self, title: Label, length: Length) {
  @check_unstarted()
  @title = title
  @length = length
}

// Adds a contestant, or moves one who is already seated.
pub fn Contest.seat(edit self, contestant: Str, name: Label, assignment: Assignment) {
  @check_unstarted()
  if @contestant_at(assignment.workstation) is some(occupant) and occupant != contestant {
    fail error.conflict("Another contestant has that workstation.", code: "workstation_taken")
  }

  @seats[contestant] = Seat { name, assignment }
}

pub fn Contest.unseat(edit self, contestant: Str) {
  @check_unstarted()
  _ = error.found(@seats.swap_remove(contestant))
}

// Also fixes the setup that each contestant needs, given what each workstation last reported.
pub fn Contest.start(edit self, at: Second, setups: Map<Text, Setup>) {
  claim if succeeds {
    every _, theirs in @seats {
      match theirs.open_interruption() {
        some(open) => theirs.needs == open.needs
        none => theirs.assignment is some(held)
          and setups.get(held.workstation) is some(setup)
          and theirs.needs == setup
      }
    }
  }

  @check_unstarted()
  if @seats.is_empty() {
    fail error.conflict("Nobody is seated.", code: "no_contestants")
  }

  for _, edit seat in @seats {
    seat.needs = match seat.open_interruption() {
      some(interruption) => interruption.needs
      none => {
        assignment = seat.assignment else panic("only an interruption takes a machine away")
        setups.get(assignment.workstation) else panic("a seated workstation has checked in")
      }
    }
  }

  @starts_at = at
}

pub spec fn Contest.is_under_way(self) -> Bool { @starts_at is not none and @released_at is none }

// Fails unless the contest's clocks can be changed, and returns its start.
pub fn Contest.check_under_way(self) -> Second {
  if @released_at is not none {
    fail error.conflict("The solutions are out.", code: "released")
  }

  @starts_at else fail error.conflict("The contest hasn't started.", code: "not_started")
}

pub fn Contest.put_seat(edit self, contestant: Str, take seat: Seat) { @seats[contestant] = seat }

// Returns the contestant who may be owed time, given this workstation's last check-in.
pub fn Contest.charged_for_silence(self, workstation: Str, since: Second, now: Second) -> Text? {
  claim every who: Text {
    (result == who)
      == (now - since > 30
        and @released_at is none
        and @seats.get(who) is some(theirs)
        and theirs.is_at(workstation)
        and theirs.open_interruption() is none
        and @timer(theirs, now) is some(their_timer)
        and their_timer.charged_in([Span { from: since, to: now }], now) > 0)
  }

  if now - since <= silent_after_seconds or @released_at is not none { return none }
  contestant = try @contestant_at(workstation)
  seat = @seats[contestant]
  if seat.open_interruption() is not none { return none }
  timer = try @timer(seat, now)
  if timer.refund([Span { from: since, to: now }], now) > 0 { contestant } else { none }
}

// Returns the contestant's open interruption, if they're due a spare. One who has gone home isn't.
fn Contest.wait_for_spare(self, seat: Seat, now: Second) -> Interruption? {
  spec is_waiting = seat.assignment is none and @status(seat, now) is not :finished
  claim result
    == if is_waiting and not seat.has_gone_home() { seat.open_interruption() } else { none }

  interruption = try seat.open_interruption()
  if seat.has_gone_home() { return none }
  if @status(seat, now) is :needs_spare { interruption } else { none }
}

// Returns who needs a spare and why, starting with the longest wait.
pub fn Contest.queue_for_spares(self, now: Second) -> List<(Text, Interruption)> {
  claim every (who, open) in result {
    @seats.get(who) is some(theirs) and @wait_for_spare(theirs, now) == open
  }

  claim every who, theirs in @seats {
    if @wait_for_spare(theirs, now) is some(open) { result.has((who, open)) }
  }

  claim every i in 1..result.size { result[i - 1].1.from <= result[i].1.from }

  var waiting = List<(Text, Interruption)>()
  for contestant, seat in @seats {
    interruption = @wait_for_spare(seat, now) else continue
    waiting.push((contestant, interruption))
  }

  // This keeps the proof of the loop apart from that of the sort.
  prove every who, theirs in @seats {
    if @wait_for_spare(theirs, now) is some(open) { waiting.has((who, open)) }
  }

  waiting.sorted_by(((_, interruption)) => interruption.from)
}

// Returns the seat of a latecomer, who is interrupted for all of the contest so far.
pub fn Contest.late_seat(self, name: Label, assignment: Assignment, placing: Placing) -> Seat {
  // However late they come, each second of the contest is either left or waits for a ruling.
  claim if succeeds {
    @seconds_left(result, placing.at) + @pending_seconds(result, placing.at) == @length
  }

  start = @check_under_way()
  absence = Interruption {
    workstation: placing.workstation,
    reason: placing.reason,
    needs: placing.setup,
    from: min(start, placing.at),
  }

  seat = Seat {
    name,
    assignment,
    interruptions: [absence],
    needs: placing.setup,
    placings: [placing],
  }

  proof absence_is_pending(self, seat, placing.at)
  seat
}

proof fn absence_is_pending(contest: Contest, seat: Seat, now: Second) {
  require contest.starts_at is some(start)
    and seat.interruptions is [absence]
    and absence.from <= start
    and absence.restored_at is none
    and absence.ruling is :pending
  claim contest.seconds_left(seat, now) + contest.pending_seconds(seat, now) == contest.length

  if contest.timer(seat, now) is some(timer) {
    all_is_charged_in(timer, seat.pending_spans(now), now)
  }
}

pub fn Contest.has_everyone_finished(self, now: Second) -> Bool {
  @seats.all((_, seat) => @status(seat, now) is :finished)
}

pub fn Contest.release(edit self, now: Second) {
  _ = @check_under_way()
  if @pause is not none { fail error.conflict("The room is paused.", code: "paused") }
  if not @has_everyone_finished(now) {
    fail error.conflict(
      "Someone has time left, or is waiting for a ruling.",
      code: "time_remaining",
    )
  }

  @released_at = now
}
