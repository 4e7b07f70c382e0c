// Returns the contest as an earlier version stored it, with its seats inside.
pub fn with_old_seats(contest: Contest, old_seats: Map<Text, Seat>) -> Contest {
  Contest { ..contest, old_seats }
}
