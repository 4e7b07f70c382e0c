import server/scenarios { move_clock, wait }
import ./scene {
  add_contest, assignment_of, begin, check_in, coach, credit, decide, interrupt_zofia, offer,
  pause_room, plan, refusal, release_contest, report_failure, restore, resume_room, run_until,
  saved_work, seated_room, sit, solutions, started_room, told, with_server,
}

with scenarios

fn expect_withheld(pcs: scene.Room, code: Str) {
  expect refusal(release_contest()) == "409 {code}"
  for client in [pcs.zofia, pcs.jan, pcs.spare, coach()] {
    expect refusal(client.get("/solutions")) == "403 not_released"
  }
}

test "nobody gets the solutions until the last contestant's last second has gone" {
  with_server(() => {
    pcs = seated_room()
    expect_withheld(pcs, "not_started")
    _ = begin(0)
    interrupt_zofia(pcs, 30s)
    run_until(600, [pcs.spare, pcs.jan])
    expect told(pcs.jan) == "lock finished" and told(pcs.spare) == "wait awaiting_ruling"
    expect_withheld(pcs, "time_remaining")

    _ = decide("zofia", "approve")
    wait(29s)
    expect_withheld(pcs, "time_remaining")
    wait(1s)
    expect check_in(pcs.spare).json_at("has_solutions") == "false"
    expect release_contest().text_at("released_at") == "2027-03-01T09:10:30Z"
    expect check_in(pcs.jan).json_at("has_solutions") == "true"
    expect pcs.jan.get("/solutions").text_at("solutions") == solutions
  })
}

test "a machine that died unnoticed holds up the release" {
  with_server(() => {
    pcs = started_room()
    run_until(599, [pcs.zofia, pcs.jan])
    run_until(600, [pcs.jan])
    expect_withheld(pcs, "not_locked")
    _ = report_failure("pc-1")
    expect_withheld(pcs, "time_remaining")
    _ = decide("zofia", "reject")
    _ = pause_room()
    expect_withheld(pcs, "paused")
    _ = resume_room()
    expect release_contest().status() == 200
  })
}

test "an unheard machine holds up the release though another contestant has none" {
  with_server(() => {
    pcs = started_room()
    machines = [pcs.zofia, pcs.jan]
    run_until(599, machines)
    wait(1s)
    failed = each(0..2)
    _ = check_in(machines[failed])
    _ = report_failure("pc-{failed + 1}")
    expect_withheld(pcs, "not_locked")
    _ = check_in(machines[1 - failed])
    expect release_contest().status() == 200
  })
}

fn released_room() -> scene.Room {
  pcs = started_room()
  run_until(600, [pcs.zofia, pcs.jan])
  expect release_contest().status() == 200
  pcs
}

test "nobody gets time back after the release, even if the clock is set back" {
  with_server(() => {
    pcs = released_room()
    move_clock(-5m)
    expect told(pcs.zofia) == "lock finished"
    expect check_in(pcs.zofia).int_at("contestant.seconds_left") == 0
    expect refusal(credit(each(none, some("jan")), "09:01:00", "09:02:00")) == "409 released"
    expect refusal(pause_room()) == "409 released" and refusal(release_contest()) == "409 released"
    expect report_failure("pc-1").status() == 200 and told(pcs.spare) == "wait spare"
  })
}

test "the next contest frees the machines, and withdraws the old solutions" {
  with_server(() => {
    pcs = released_room()
    expect add_contest().int_at("id") == 2
    expect told(pcs.zofia) == "wait spare"
    expect refusal(pcs.zofia.get("/solutions")) == "403 not_released"
    expect coach().get("/contests").text_at("contests.0.released_at") == "2027-03-01T09:10:00Z"
  })
}

test "a revised contest hands out its new problems, and then its new solutions" {
  with_server(() => {
    pcs = seated_room()
    expect coach().put("/contests/1", plan(60, "New problems", "New solutions")).status() == 200
    _ = begin(0)
    expect coach().put("/contests/1", plan(60, "Too late", "Too late")).status() == 409
    expect pcs.zofia.get("/problems").body == `{"problems":"New problems"}`

    run_until(60, [pcs.zofia, pcs.jan])
    expect release_contest().status() == 200
    expect pcs.zofia.get("/solutions").body == `{"solutions":"New solutions"}`
  })
}

test "a second contest has its own papers and its own work" {
  with_server(() => {
    pcs = released_room()
    _ = coach().post("/contests", plan(60, "Second problems", "Second solutions"))
    _ = sit("zofia", "pc-1", contest: 2)
    _ = begin(0, contest: 2)
    expect pcs.zofia.get("/problems").text_at("problems") == "Second problems"
    expect check_in(pcs.zofia).json_at("has_solutions") == "false"
    expect refusal(pcs.zofia.get("/solutions")) == "403 not_released"

    expect offer(pcs.zofia, assignment_of(pcs.zofia), 1, "day two") == "saved"
    expect coach().get("/contests/2/contestants/zofia/work").text_at("content") == "day two"
    expect saved_work("zofia") == "0 "

    // Jan isn't in this contest, so his machine is a spare.
    _ = report_failure("pc-1")
    expect check_in(pcs.jan).text_at("restore.content") == "day two"
    expect restore(pcs.jan) == "restored"

    run_until(660, [pcs.jan])
    expect coach().post("/contests/2/release", "").status() == 200
    expect pcs.jan.get("/solutions").text_at("solutions") == "Second solutions"
  })
}
