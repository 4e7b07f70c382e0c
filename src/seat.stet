// One contestant's place in a contest.
import error
import server/store
import ./clock { Second, Span, is_stopped }
import ./names { Label }
import ./workstation { Setup }

// A contestant's turn at a workstation. Its id is never used again, so it tells this contestant's
// work from whatever else the machine has held.
pub data Assignment {
  id: Text,
  workstation: Text,
  accepted: Setup? = none,  // by a judge, as well as the one that's needed
}

pub fn Assignment.allows(self, setup: Setup, needs: Setup) -> Bool {
  setup == needs or @accepted == setup
}

// Lost time that a judge has approved.
pub data Credit { span: Span, judge: Text, reason: Label }

// A decision names the judge who made it.
pub type Ruling = pending | approved(Text) | rejected(Text)

// It lasts from a failed machine's last check-in until the work is restored, however many spares
// that takes. One for a silence lasts from one check-in to the next, and is never open. A
// latecomer's first begins at the start, or at their admission if that's earlier.
pub data Interruption {
  workstation: Text,
  reason: Label,
  needs: Setup,
  from: Second,
  restored_at: Second? = none,
  ruling: Ruling = :pending,
}

// The record of a judge's move or admission, with the setup that the machine had last reported.
pub data Placing { at: Second, judge: Text, workstation: Text, reason: Label, setup: Setup }

pub type SeatKey = (Int, Text)  // the ids of the contest and the contestant

pub data Seat {
  name: Label,
  assignment: Assignment?,                 // none while there's no spare for them
  interruptions: List<Interruption> = [],  // Only the last can be open.
  credits: List<Credit> = [],
  lockouts: List<Span> = [],  // each from a finish to a credit that came after it
  needs: Setup? = none,       // fixed at the start or at admission, unless that predates this field
  placings: List<Placing> = [],
  tie_rank: Int = 0,  // Of those who have waited equally long for a spare, the lowest goes first.
}

pub Seat is store.Row { tie_rank as "number" }

// Fixes the setup that they need for the whole contest, given what their machine last reported.
pub fn Seat.fix_needs(edit self, reported: Setup?) {
  @needs = match @open_interruption() {
    some(interruption) => interruption.needs
    none => reported else panic("only an interruption takes a machine away")
  }
}

// Returns the setup that a new interruption needs, given the one that its machine last reported.
pub fn Seat.needed_setup(self, reported: Setup) -> Setup {
  if @needs is some(fixed) { return fixed }

  // In an older contest, an accepted setup mustn't become the one that's needed.
  if @assignment?.accepted is not none and @interruptions.last() is some(last) { return last.needs }
  reported
}

pub fn Seat.is_at(self, workstation: Str) -> Bool {
  @assignment is some(assignment) and assignment.workstation == workstation
}

pub fn Seat.open_interruption(self) -> Interruption? {
  claim (result is not none) == (@interruptions.last() is some(lost) and lost.restored_at is none)
  claim result is none or result == @interruptions.last()

  last = try @interruptions.last()
  if last.restored_at is none { copy last } else { none }
}

// That's what a judge means by rejecting an interruption while it's open.
pub fn Seat.has_gone_home(self) -> Bool { @open_interruption()?.ruling is some(:rejected(_)) }

// Returns the lost time on which no judge has ruled.
pub fn Seat.pending_spans(self, now: Second) -> List<Span> {
  claim every second: Int {
    is_stopped(result, second) == any lost in @interruptions {
      lost.ruling is :pending and lost.from <= second < (lost.restored_at else now)
    }
  }

  pending = @interruptions.filter(interruption => interruption.ruling is :pending)
  pending.map(interruption => Span {
    from: interruption.from,
    to: interruption.restored_at else now,
  })
}

// Takes away the contestant's workstation. If that was a spare on which their work hadn't been
// restored yet, the earlier interruption goes on in place of this one.
pub fn Seat.interrupt(edit self, interruption: Interruption) {
  @assignment = none
  if @open_interruption() is none { @interruptions.push(interruption) }
}

// Records lost time that's already over, so the contestant keeps their workstation.
pub fn Seat.add_past_interruption(edit self, interruption: Interruption) {
  proved require interruption.restored_at is not none and @open_interruption() is none

  @interruptions.push(interruption)
}

pub fn Seat.end_interruption(edit self, now: Second) {
  @interruptions[@interruptions.size - 1].restored_at = now
}

// Gives an interrupted contestant the machine that a judge chose.
pub fn Seat.place(edit self, assignment: Assignment, placing: Placing) {
  interruption = @open_interruption() else panic("one who has left a machine is interrupted")
  if not assignment.allows(placing.setup, interruption.needs) {
    fail error.conflict("That workstation has another setup.", code: "wrong_setup")
  }

  @assignment = assignment
  @placings.push(placing)
}
