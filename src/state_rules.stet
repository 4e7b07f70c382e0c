// What the groups of rules in `State.rules` share. A rule starts from the rows that a change has
// edited, so that it stays cheap as the tables grow.
part of state

fn State.has_start(self, id: Int) -> Bool {
  @contests.read(id, contest => contest.starts_at is not none) == true
}

// Tests each edited contest whose start was already set, before and after. None may be removed.
inline fn all_started_contests(
  before: State,
  after: State,
  rule: fn(Int, Contest, Contest) -> Bool,
) -> Bool {
  after.contests.all_changes(before.contests, (id, old_contest, new_contest) => {
    was = old_contest else return true
    was.starts_at is none or (new_contest is some(contest) and rule(id, was, contest))
  })
}

// The same, for each edited seat in a contest whose start was already set.
inline fn all_started_seats(
  before: State,
  after: State,
  rule: fn(Int, Seat, Seat) -> Bool,
) -> Bool {
  after.seats.all_changes(before.seats, ((id, _), old_seat, new_seat) => {
    was = old_seat else return true
    not before.has_start(id) or (new_seat is some(seat) and rule(id, was, seat))
  })
}

// Tests each seat that's new or edited, along with what it was.
inline fn all_edited_seats(
  before: State,
  after: State,
  rule: fn(Int, Seat?, Seat) -> Bool,
) -> Bool {
  after.seats.all_changes(before.seats, ((id, _), was, new_seat) => {
    seat = new_seat else return true
    rule(id, was, seat)
  })
}

fn begins_with<T: Equal>(all: [T], first: [T]) -> Bool {
  first.size <= all.size and every i in 0..first.size { all[i] == first[i] }
}
