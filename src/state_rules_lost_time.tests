import ./workstation { Setup }

test "an interruption begins no later than it's reported" {
  expect broken_by_coach(running_state(), interrupted_state(), 1090) == ""
  expect broken_by_coach(running_state(), interrupted_state(), 1089)
    == "an interruption begins no later than it's reported"
}

test "only a judge rules on an interruption" {
  rejected = interrupted_state().with_rejection()
  expect broken_by_judge(interrupted_state(), rejected) == ""
  for before in [interrupted_state(), running_state()] {
    expect broken_by_coach(before, rejected).contains("stays pending")
    expect broken_by_workstation(before, rejected, "pc-1").contains("stays pending")
  }
}

test "not even a judge drops or shortens an interruption, or changes a ruling" {
  settled = Interruption { ..smoke, restored_at: 1095, ruling: :rejected("judge:piotr") }
  (before, after) = each(
    (smoke, running_state()),
    (smoke, interrupted_state(Interruption { ..smoke, from: 1091 })),
    (smoke, interrupted_state(Interruption { ..smoke, needs: Setup { ..needed, image: "x" } })),
    (settled, interrupted_state(Interruption { ..settled, restored_at: 1094 })),
    (settled, interrupted_state(Interruption { ..settled, ruling: :pending })),
  )

  expect broken_by_judge(interrupted_state(before), after).contains("stays pending")
}

test "only the contestant's spare ends an interruption, at the second that it asks" {
  before = interrupted_state().with_spare(second_desk)
  after = before.with_seat(seat => seat.end_interruption(1100))
  expect broken_by_workstation(before, after, "pc-2") == ""
  expect broken_by_workstation(before, after, "pc-2", 1101).contains("ends an interruption")
  expect broken_by_workstation(before, after, "pc-1").contains("ends an interruption")
  expect broken_by_judge(before, after) != ""
}

test "only a judge moves a finish" {
  before = running_state()
  after = each(
    before.with_room_credit(noise, 1100),
    before.with_credit(noise, 1100),
    before.with_pause(1100),
  )

  expect broken_by_judge(before, after) == ""
  expect broken_by_coach(before, after) == "only a judge moves a finish"
  expect broken_by_workstation(before, after, "pc-1") == "only a judge moves a finish"
}

test "not even a judge takes back a pause or a credit" {
  paused = running_state().with_pause(1050)
  credited = running_state().with_credit(noise, 1100)
  (before, after) = each(
    (running_state().with_room_credit(noise, 1100), running_state()),
    (credited, running_state()),
    (running_state().with_credit(noise, 1700), credited),
    (paused, running_state()),
    (paused, paused.with_contest(it => it.resume_room(1699))),
  )

  expect broken_by_judge(before, after, 1700) == "no pause or credit is taken back"
}
