import server/scenarios { TestClient, anonymous, kill, move_clock, start, stored_rows, wait }
import ./scene {
  add_contest, add_workstation, assignment_of, begin, check_in, clock_of, coach, credit, decide,
  interrupt_zofia, interruptions_of, judge, offer, pause_room, plan, refusal, release_contest,
  repair, report_failure, restore, resume_room, run_until, saved_work, seated_room, shown_for, sit,
  solutions, started_room, time_of_day, told, with_server, with_token,
}

with scenarios

fn expect_withheld(pcs: scene.Room, code: Str) {
  expect refusal(release_contest()) == "409 {code}"
  for client in [pcs.zofia, pcs.jan, pcs.spare, coach()] {
    expect refusal(client.get("/solutions")) == "403 not_released"
  }
}

test "nobody gets the solutions until the last contestant's last second has gone" {
  with_server(() => {
    pcs = seated_room()
    expect_withheld(pcs, "not_started")
    _ = begin(0)
    interrupt_zofia(pcs, 30s)
    run_until(600, [pcs.spare, pcs.jan])
    expect told(pcs.jan) == "lock finished" and told(pcs.spare) == "wait awaiting_ruling"
    expect_withheld(pcs, "time_remaining")

    _ = decide("zofia", "approve")
    wait(29s)
    expect_withheld(pcs, "time_remaining")
    wait(1s)
    expect check_in(pcs.spare).json_at("has_solutions") == "false"
    expect release_contest().text_at("released_at") == "2027-03-01T09:10:30Z"
    expect check_in(pcs.jan).json_at("has_solutions") == "true"
    expect pcs.jan.get("/solutions").text_at("solutions") == solutions
  })
}

test "a machine that died unnoticed holds up the release" {
  with_server(() => {
    pcs = started_room()
    run_until(599, [pcs.zofia, pcs.jan])
    run_until(600, [pcs.jan])
    expect_withheld(pcs, "not_locked")
    _ = report_failure("pc-1")
    expect_withheld(pcs, "time_remaining")
    _ = decide("zofia", "reject")
    _ = pause_room()
    expect_withheld(pcs, "paused")
    _ = resume_room()
    expect release_contest().status() == 200
  })
}

test "an unheard machine holds up the release though another contestant has none" {
  with_server(() => {
    pcs = started_room()
    machines = [pcs.zofia, pcs.jan]
    run_until(599, machines)
    wait(1s)
    failed = each(0..2)
    _ = check_in(machines[failed])
    _ = report_failure("pc-{failed + 1}")
    expect_withheld(pcs, "not_locked")
    _ = check_in(machines[1 - failed])
    expect release_contest().status() == 200
  })
}

test "a broken machine that still checked in holds up the release only if a judge credits it" {
  with_server(() => {
    pcs = started_room(20, ["ala", "jan"])
    run_until(25, pcs.machines())
    run_until(26, [])
    _ = report_failure("pc-1")
    expect clock_of("ala") == "finished, 0 left, 0 pending"
    expect interruptions_of("ala") == ["No picture 25 onward"]
    expect shown_for("ala", "interruptions.0.ruling") == "pending"
    expect told(pcs.spare) == "wait spare"

    is_credited = each(false, true)
    if is_credited {
      run_until(27, [])
      _ = credit("ala", time_of_day(10), time_of_day(20))
      expect clock_of("ala") == "needs_spare, 10 left, 0 pending"
      expect_withheld(pcs, "time_remaining")
      run_until(30, pcs.machines())
      expect told(pcs.spare) == "wait restoring" and shown_for("ala", "workstation") == "pc-3"
    } else {
      expect release_contest().status() == 200
    }
  })
}

fn released_room() -> scene.Room {
  pcs = started_room()
  run_until(600, [pcs.zofia, pcs.jan])
  expect release_contest().status() == 200
  pcs
}

test "nobody gets time back after the release, even if the clock is set back" {
  with_server(() => {
    pcs = released_room()
    move_clock(-5m)
    expect told(pcs.zofia) == "lock finished"
    expect check_in(pcs.zofia).int_at("contestant.seconds_left") == 0
    expect refusal(credit(each(none, some("jan")), "09:01:00", "09:02:00")) == "409 released"
    expect refusal(pause_room()) == "409 released" and refusal(release_contest()) == "409 released"
    expect report_failure("pc-1").status() == 200 and told(pcs.spare) == "wait spare"
  })
}

test "after the release, a report and a repair leave a machine with its contestant" {
  with_server(() => {
    [pc1, pc2, pc3] = started_room(20, ["ala", "jan"]).machines()
    run_until(20, [pc1, pc2, pc3])
    released = release_contest()
    expect report_failure("pc-1").text_at("status") == "out_of_service"
    expect repair("pc-1").text_at("status") == "finished"
    expect check_in(pc1).text_at("contestant.id") == "ala"
    expect coach().get("/contests/1").body == released.body

    expect add_contest().int_at("id") == 2 and told(pc1) == "wait spare"
  })
}

test "the next contest frees the machines, and takes over GET /solutions" {
  with_server(() => {
    pcs = released_room()
    expect add_contest().int_at("id") == 2
    expect told(pcs.zofia) == "wait spare"
    expect refusal(pcs.zofia.get("/solutions")) == "403 not_released"
    expect coach().get("/contests").text_at("contests.0.released_at") == "2027-03-01T09:10:00Z"
  })
}

test "a revised contest hands out its new problems, and then its new solutions" {
  with_server(() => {
    pcs = seated_room()
    expect coach().put("/contests/1", plan(60, "New problems", "New solutions")).status() == 200
    _ = begin(0)
    expect coach().put("/contests/1", plan(60, "Too late", "Too late")).status() == 409
    expect pcs.zofia.get("/problems").body == `{"problems":"New problems"}`

    run_until(60, [pcs.zofia, pcs.jan])
    expect release_contest().status() == 200
    expect pcs.zofia.get("/solutions").body == `{"solutions":"New solutions"}`
  })
}

test "a second contest has its own papers and its own work" {
  with_server(() => {
    pcs = released_room()
    _ = coach().post("/contests", plan(60, "Second problems", "Second solutions"))
    _ = sit("zofia", "pc-1", contest: 2)
    _ = begin(0, contest: 2)
    expect pcs.zofia.get("/problems").text_at("problems") == "Second problems"
    expect check_in(pcs.zofia).json_at("has_solutions") == "false"
    expect refusal(pcs.zofia.get("/solutions")) == "403 not_released"

    expect offer(pcs.zofia, assignment_of(pcs.zofia), 1, "day two") == "saved"
    expect saved_work("zofia", contest: 2) == "1 day two"
    expect saved_work("zofia") == "0 "

    // Jan isn't in this contest, so his machine is a spare.
    _ = report_failure("pc-1")
    expect check_in(pcs.jan).text_at("restore.content") == "day two"
    expect restore(pcs.jan) == "restored"

    run_until(660, [pcs.jan])
    expect release_contest(2).status() == 200
    expect pcs.jan.get("/solutions").text_at("solutions") == "Second solutions"
  })
}

// Returns the body that's sent for a contest's solutions, or the refusal.
fn ask(client: TestClient, id: Int) -> Text {
  reply = client.get("/contests/{id}/solutions")
  if reply.status() == 200 { reply.body } else { refusal(reply) }
}

const day_one = `{"solutions":"Rozwiązanie: dwa wskaźniki"}`
const day_two = `{"solutions":"Dzień 2"}`

// Has Ala sit contest 1 until 09:01:00, and returns her machine and a spare.
fn finish_day_one() -> (TestClient, TestClient) {
  [pc1, pc2, _] = started_room(60, ["ala"]).machines()
  run_until(60, [pc1])
  (pc1, pc2)
}

// The same, with contest 1 released and contest 2 just created.
fn reach_evening() -> (TestClient, TestClient) {
  pcs = finish_day_one()
  expect release_contest().status() == 200
  expect add_contest(60, answered: "Dzień 2").int_at("id") == 2
  pcs
}

test "nobody gets a contest's solutions by its id until it's released" {
  with_server(() => {
    (pc1, _) = finish_day_one()
    for client in [pc1, coach(), judge()] { expect ask(client, 1) == "403 not_released" }
    expect release_contest().status() == 200
    for client in [pc1, coach(), judge()] { expect ask(client, 1) == day_one }
  })
}

test "the room can read today's solutions once tomorrow's contest is created" {
  with_server(() => {
    (pc1, pc2) = reach_evening()
    for client in [pc1, pc2, coach()] {
      expect ask(client, 1) == day_one
      expect ask(client, 2) == "403 not_released"
      expect refusal(client.get("/solutions")) == "403 not_released"
    }

    expect check_in(pc1).json_at("has_solutions") == "false"
  })
}

test "each contest's solutions outlast a restart, and go even to a failed or an unheard machine" {
  with_server(() => {
    (pc1, pc2) = reach_evening()
    expect sit("ala", "pc-1", contest: 2).status() == 200
    expect begin(0, contest: 2).status() == 200
    run_until(120, [pc1])
    expect release_contest(2).status() == 200
    kill()
    start([])
    expect ask(pc1, 1) == day_one and ask(pc1, 2) == day_two
    expect pc1.get("/solutions").body == day_two

    expect report_failure("pc-2").status() == 200
    unheard = with_token("pc-4", add_workstation("pc-4").text_at("token"))
    for pc in [pc2, unheard] { expect ask(pc, 1) == day_one }
  })
}

test "asking for solutions needs a contest that exists and a valid token" {
  with_server(() => {
    (pc1, _) = finish_day_one()
    expect release_contest().status() == 200
    for id in ["2", "0", "-1", "{Int.max_value()}", "first"] {
      expect pc1.get("/contests/{id}/solutions").status() == 404
    }

    expect coach().post("/workstations/pc-1/token", "").status() == 200
    for client in [anonymous(), pc1] { expect client.get("/contests/1/solutions").status() == 401 }
  })
}

test "asking for solutions changes nothing" {
  with_server(() => {
    (pc1, pc2) = reach_evening()
    if each(false, true) {
      expect sit("ala", "pc-1", contest: 2).status() == 200
      expect begin(0, contest: 2).status() == 200
    }

    wait(40s)
    rows = stored_rows()
    for client in [pc1, pc2, coach(), judge()] {
      for id in 1..=3 { _ = ask(client, id) }
    }

    expect not rows.is_empty() and stored_rows() == rows
  })
}

fn expect_only_staff_get_day_one(pcs: [TestClient]) {
  for pc in pcs {
    expect ask(pc, 1) == "403 time_remaining" and ask(pc, 2) == "403 not_released"
  }

  for official in [coach(), judge()] { expect ask(official, 1) == day_one }
}

test "no machine gets earlier solutions from when a later start is set until everyone is locked" {
  with_server(() => {
    (pc1, pc2) = reach_evening()
    expect sit("ala", "pc-1", contest: 2).status() == 200
    expect ask(pc1, 1) == day_one

    expect begin(10, contest: 2).status() == 200
    for second in [60, 70, 129] {
      run_until(second, [pc1])
      expect_only_staff_get_day_one([pc1, pc2])
    }

    wait(1s)
    expect_only_staff_get_day_one([pc1, pc2])
    expect told(pc1) == "lock finished"
    expect ask(pc1, 1) == day_one and ask(pc2, 1) == day_one

    move_clock(-5s)
    expect_only_staff_get_day_one([pc1, pc2])
  })
}

test "no machine gets earlier solutions while one contestant may be owed time, or is using it" {
  with_server(() => {
    (pc1, pc2) = reach_evening()
    expect sit("jan", "pc-2", contest: 2).status() == 200 and told(pc2) == "wait before_start"
    expect sit("ala", "pc-1", contest: 2).status() == 200
    expect begin(0, contest: 2).status() == 200
    run_until(80, [pc1, pc2])
    run_until(120, [pc2])
    expect told(pc2) == "lock finished" and told(pc1) == "wait awaiting_ruling"
    expect_only_staff_get_day_one([pc1, pc2])

    expect decide("ala", "approve", contest: 2).status() == 200
    run_until(159, [pc1])
    expect_only_staff_get_day_one([pc1, pc2])
    run_until(160, [pc1])
    expect ask(pc2, 1) == day_one
  })
}

test "a pause holds back earlier solutions only if someone has time left" {
  with_server(() => {
    (pc1, pc2) = reach_evening()
    expect sit("ala", "pc-1", contest: 2).status() == 200
    expect begin(0, contest: 2).status() == 200
    left = each(0, 1)
    run_until(120 - left, [pc1])
    expect pause_room(contest: 2).status() == 200
    run_until(130, [pc1])
    expect ask(pc2, 1) == if left == 0 { day_one } else { "403 time_remaining" }
  })
}
