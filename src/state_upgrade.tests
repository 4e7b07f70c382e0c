// What an upgrade may change. test/old_data.py runs one on an earlier version's real data.
import ./contest { with_old_seats }
import ./seat { Assignment }

fn old_seat(name: Str, workstation: Str) -> Seat {
  Seat { name, assignment: Assignment { id: "at {workstation}", workstation } }
}

// Zofia and then Jan were seated, and she has saved some work.
fn old_state() -> State {
  seats: Map<Text, Seat> =
    Map.of_pairs([("zofia", old_seat("Zofia", "pc-1")), ("jan", old_seat("Jan", "pc-2"))])
  var state = State { current_id: 1 }
  state.workstations.insert("pc-1", Workstation { token_hash: "hash" })
  state.contests.insert(1, with_old_seats(Contest("Day 1", 600), seats))
  state.papers.insert(1, Papers("Problems", "Solutions"))
  state.work.insert((1, "zofia"), Work { revision: 2 })
  state
}

// Returns the rule that's broken by an upgrade that does this too, or "" if it's allowed.
fn broken_by_upgrade(also: fn(edit State)) -> Text {
  before = old_state()
  var after = copy before
  after.move_old_seats(1, before.contest(1))
  also(edit after)
  broken_rule(before, after, who: "", role: 0, second: 0)
}

test "an upgrade may move the old seats" {
  expect broken_by_upgrade(_ => {}) == ""
}

test "an upgrade changes only contests and seats" {
  rule = "an upgrade changes only contests and seats"
  expect broken_by_upgrade(state => state.work.remove((1, "zofia"))) == rule
  expect broken_by_upgrade(state => state.work.put((1, "jan"), Work { revision: 1 })) == rule
  expect broken_by_upgrade(state => state.papers.remove(1)) == rule
  expect broken_by_upgrade(state => state.workstations.remove("pc-1")) == rule
  expect broken_by_upgrade(state => { state.current_id = 2 }) == rule
}

const only_moves = "an upgrade only moves old seats to their table"

test "an upgrade doesn't lose, add, edit or reorder a seat" {
  expect broken_by_upgrade(state => state.seats.remove((1, "jan"))) == only_moves
  (who, seat) = each(("ola", old_seat("Ola", "pc-3")), ("jan", old_seat("Jan", "pc-3")))
  expect broken_by_upgrade(state => state.add_seat(1, who, seat)) == only_moves

  ahead = Seat { ..old_seat("Jan", "pc-2"), tie_rank: 0 }
  expect broken_by_upgrade(state => state.seats.put((1, "jan"), ahead)) == only_moves
}

test "an upgrade takes the old seats from a contest, and changes no contest in any other way" {
  expect broken_by_upgrade(state => state.contests.put(1, old_state().contest(1))) == only_moves
  expect broken_by_upgrade(state => state.contests.remove(1)) == only_moves
  for id in [1, 2] {
    expect broken_by_upgrade(state => state.contests.put(id, Contest("Day 2", 600))) == only_moves
  }
}
