test "a release waits until nobody has or may be owed time" {
  expect broken_by_coach(heard_state(), released_state(), 1600) == ""
  expect broken_by_coach(heard_state(), released_state(), 1599).contains("owed time")

  owed = released_state().with_seat(seat => seat.interrupt(Interruption { ..smoke, from: 1599 }))
  expect broken_by_coach(heard_state(), owed, 1600).contains("owed time")
}

test "a release waits until each contestant's machine has checked in since their finish" {
  at = each(1599, 1601)
  expect broken_by_coach(heard_state(at), released_state(at), 1600).contains("has checked in")
}

test "a released contest never changes" {
  rule = "a released contest never changes"
  expect broken_by_judge(released_state(), heard_state(), 1600) == rule

  interrupted = released_state().with_seat(seat => seat.interrupt(smoke))
  expect broken_by_workstation(released_state(), interrupted, "pc-1", 1600) == rule
}

fn may_add_contest(before: State, current_id: Int) -> Bool {
  var after = copy before
  after.current_id = current_id
  after.contests.insert(2, Contest("Day 2", 600))
  broken_by_coach(before, after, 1600) == ""
}

test "a contest begins only after the last one's release" {
  expect may_add_contest(released_state(), 2)
  expect not may_add_contest(running_state(), 2) and not may_add_contest(released_state(), 1)
}
