test "the start is set only while each contestant's machine has checked in lately" {
  expect broken_by_coach(seated_state(), running_state(), 1120) == ""
  expect broken_by_coach(seated_state(), running_state(), each(1089, 1121))
    .contains("has checked in lately")
}

test "setting the start fixes the setup that each contestant needs" {
  waiting =
    seated_state().with_seat(seat => seat.interrupt(Interruption { ..smoke, needs: rescue }))
  expect broken_by_coach(waiting, waiting.with_start(needed), 1090) == ""
  expect broken_by_coach(seated_state(), running_state(), 1090) == ""

  mismatched = seated_state().with_start(rescue)
  expect broken_by_coach(seated_state(), mismatched, 1090).contains("fixes the setup")
}

test "a contestant needs the same setup for the whole contest" {
  after = each(
    seated_state().with_start(rescue),
    interrupted_state(Interruption { ..smoke, needs: rescue }),
  )

  expect broken_by_judge(running_state(), after).contains("the same setup")
}

test "the papers are fixed once the start is set" {
  var after = running_state()
  match each(some(Papers("Other", "Solutions")), some(Papers("Problems", "Other")), none) {
    some(papers) => after.papers.put(1, papers)
    none => after.papers.remove(1)
  }

  expect broken_by_coach(running_state(), after, 999) != ""
}

type DetailChange =
  | new_title
  | new_length
  | new_start
  | contest_removed
  | contestant_renamed
  | contestant_added
  | contestant_removed

test "not even a judge changes a contest's details or contestants once its start is set" {
  change = each(DetailChange.all)
  var seated = seated_state(), start: Second = 1000
  match change {
    :new_title => seated.contests.put(1, Contest("Day 2", 600))
    :new_length => seated.contests.put(1, Contest("Day 1", 599))
    :new_start => start = 999
    :contestant_renamed => seated = seated.with_seat(seat => { seat.name = "Zosia" })
    :contestant_added => seated.add_seat(1, "jan", Seat { name: "Jan", assignment: second_desk })
    :contest_removed | :contestant_removed => {}
  }

  var after = seated.with_start(needed, start)
  if change is :contest_removed { after.contests.remove(1) }
  if change is :contestant_removed { after.remove_seat(1, "zofia") }
  expect not are_details_fixed(running_state(), after)
  expect broken_by_judge(running_state(), after) != ""
}

test "a latecomer starts with a placing, its setup and one open interruption from the start" {
  contest = waiting_state().contest(1)
  ola = contest.late_seat("Ola", second_desk, leak)
  absence = ola.interruptions[0]
  wrong = each(
    Seat { ..ola, placings: [] },
    Seat { ..ola, needs: rescue },
    Seat { ..ola, interruptions: [] },
    Seat { ..ola, interruptions: [Interruption { ..absence, from: 1001 }] },
    Seat { ..ola, interruptions: [Interruption { ..absence, restored_at: 1100 }] },
  )

  expect is_newly_admitted(ola, contest) and not is_newly_admitted(wrong, contest)
}
