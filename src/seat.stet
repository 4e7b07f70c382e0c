// One contestant's place in a contest.
import ./clock { Span }
import ./names { Label }

// A contestant's turn at a workstation. Its id is never used again, so it tells this contestant's
// work from whatever else the machine has held.
pub data Assignment { id: Text, workstation: Text }

// Lost time that a judge has approved.
pub data Credit { span: Span, judge: Text, reason: Label }

pub data Seat {
  name: Label,
  assignment: Assignment?,
  credits: List<Credit> = [],
  lockouts: List<Span> = [],  // each from a finish to a credit that came after it
}

pub fn Seat.is_at(self, workstation: Str) -> Bool {
  @assignment is some(assignment) and assignment.workstation == workstation
}

pub fn Seat.shares_workstation(self, other: Seat) -> Bool {
  @assignment is some(assignment) and other.is_at(assignment.workstation)
}
