// A judge's moves and admissions. Times are seconds from the start, and the contest lasts 100.
import server/scenarios { TestClient, kill, move_clock, start }
import ./scene {
  add_machine, add_workstation, admit_at, american, assignment_of, begin, check_in, clock_of, coach,
  credit, decide, finish_of, interruptions_of, judge, move_to, offer, pause_room, placings_of, plan,
  polish, refusal, release_contest, repair, report_failure, rescue, restore, resume_room, run_until,
  saved_work, seated_room, shown_for, sit, snapshot_report, started_room, time_of_day, told,
  with_server,
}
import ./workstation { Setup }

with scenarios

fn expect_unfit(workstation: Str, code: Str) {
  expect refusal(move_to("ala", workstation)) == "409 {code}"
  expect refusal(admit_at("ola", workstation)) == "409 {code}"
  expect not judge().get("/contests/1").contains(`"ola"`)
}

test "a move locks the old machine, and the chosen one carries on from the saved work" {
  with_server(() => {
    [pc1, pc2, pc3] = started_room(100, ["ala"], countdown: 60).machines()
    run_until(20, [pc1, pc2, pc3])
    first = assignment_of(pc1)
    expect offer(pc1, first, 3, "three") == "saved"

    run_until(22, [])
    moved = move_to("ala", "pc-3")
    expect moved.status() == 200 and moved.text_at("contestants.0.status") == "restoring"
    expect moved.text_at("contestants.0.workstation") == "pc-3"
    expect moved.text_at("contestants.0.placings.0.judge") == "judge:piotr"
    expect moved.text_at("contestants.0.placings.0.reason") == "Leak"
    expect moved.text_at("contestants.0.interruptions.0.workstation") == "pc-1"
    expect placings_of("ala") == ["pc-3 at 22 with pl"]
    expect interruptions_of("ala") == ["Leak 20 onward"]
    expect judge().get("/workstations").text_at("workstations.0.fault") == "Leak"

    run_until(23, [])
    late = pc1.post("/check-in", snapshot_report(first, 4, "four"))
    expect late.text_at("snapshot") == "wrong_assignment" and not late.contains(`"restore"`)
    expect late.text_at("status") == "out_of_service"

    run_until(25, [pc1, pc2, pc3])
    expect check_in(pc3).json_at("restore") == `{"revision":3,"content":"three"}`
    expect offer(pc3, first, 3, "three") == "wrong_assignment" and restore(pc3) == "restored"
    run_until(30, [pc1, pc2, pc3])
    _ = decide("ala", "approve")
    expect finish_of("ala") == time_of_day(105) and saved_work("ala") == "3 three"
  })
}

test "a move from a spare that never answered goes on with the same interruption and ruling" {
  with_server(() => {
    [pc1, pc2, pc3] = started_room(100, ["ala"], countdown: 60).machines()
    run_until(10, [pc1, pc2, pc3])
    run_until(12, [])
    _ = report_failure("pc-1")
    expect shown_for("ala", "workstation") == "pc-2" and placings_of("ala").is_empty()
    is_rejected = each(false, true)
    if is_rejected { _ = decide("ala", "reject") }

    run_until(50, [pc1, pc3])
    run_until(51, [])
    _ = move_to("ala", "pc-3")
    run_until(55, [pc1, pc3])
    expect restore(pc3) == "restored" and told(pc2) == "lock out_of_service"
    expect placings_of("ala") == ["pc-3 at 51 with pl"]
    expect interruptions_of("ala") == ["No picture 10 to 55"]
    expect shown_for("ala", "pending_seconds") == if is_rejected { "0" } else { "45" }
  })
}

test "a move from a silent machine during a pause makes one interruption" {
  with_server(() => {
    [pc1, pc2, _] = started_room(100, ["ala"], countdown: 60).machines()
    run_until(10, [pc1, pc2])
    run_until(40, [pc2])
    _ = pause_room()
    run_until(50, [pc2])
    run_until(51, [])
    _ = move_to("ala", "pc-2")
    run_until(55, [pc2])
    expect restore(pc2) == "restored" and told(pc2) == "wait paused"

    run_until(60, [pc2])
    _ = resume_room()
    run_until(70, [pc1, pc2])
    expect interruptions_of("ala") == ["Leak 10 to 55"]
    expect shown_for("ala", "pending_seconds") == "30" and finish_of("ala") == time_of_day(120)
    _ = decide("ala", "approve")
    expect finish_of("ala") == time_of_day(150)
  })
}

test "a move takes the chosen machine though someone else is waiting for one" {
  with_server(() => {
    [pc1, pc2, _] = started_room(100, ["ala", "jan"], countdown: 60).machines()
    run_until(10, [pc1, pc2])
    _ = report_failure("pc-2")
    _ = repair("pc-2")
    expect move_to("ala", "pc-2").status() == 200
    expect check_in(pc2).text_at("contestant.id") == "ala"
    expect shown_for("jan", "status") == "needs_spare"
  })
}

test "a placing is refused for the first thing that's wrong with the machine, and changes nothing" {
  with_server(() => {
    move_clock(-60s)
    [pc1, pc2, pc3] = seated_room(100, ["ala"]).machines()
    _ = sit("jan", "pc-3")
    expect begin(60).text_at("starts_at") == "2027-03-01T09:00:00Z"
    first = assignment_of(pc1)
    run_until(10, [pc1, pc2, pc3])
    _ = check_in(pc2, american)
    _ = add_workstation("pc-4")
    _ = report_failure("pc-4")
    run_until(40, [pc1])
    expect refusal(move_to("ala", "pc-2")) == "409 wrong_setup"

    run_until(41, [])
    expect_unfit("pc-9", "unknown_workstation")
    expect_unfit("pc-4", "unknown_workstation")
    expect_unfit("pc-1", "workstation_taken")
    expect_unfit("pc-3", "workstation_taken")
    expect_unfit("pc-2", "silent_workstation")
    _ = report_failure("pc-2")
    expect_unfit("pc-2", "out_of_service")

    expect told(pc1) == "open working" and assignment_of(pc1) == first
    expect interruptions_of("ala").is_empty() and placings_of("ala").is_empty()
  })
}

test "nobody is placed at a machine whose last check-in is dated in the future" {
  with_server(() => {
    [pc1, pc2, _] = started_room(100, ["ala"], countdown: 60).machines()
    run_until(80, [pc1, pc2])
    move_clock(-70s)
    expect_unfit("pc-2", "silent_workstation")
  })
}

test "a move needs a contest that's under way, and a contestant who hasn't finished" {
  with_server(() => {
    move_clock(-60s)
    [pc1, pc2, _] = seated_room(100, ["ala"]).machines()
    expect refusal(move_to("ala", "pc-9")) == "409 not_started"
    expect move_to("ola", "pc-2").status() == 404
    expect begin(60).text_at("starts_at") == "2027-03-01T09:00:00Z"
    expect move_to("ala", "pc-2", contest: 2).status() == 404
    path = "/contests/2/contestants/ala/move"
    expect judge().post(path, `{"workstation":"pc-2","reason":""}`).status() == 400
    expect move_to("ala", "PC 2").status() == 400

    run_until(100, [pc1, pc2])
    run_until(101, [])
    for name in ["pc-2", "pc-9"] { expect refusal(move_to("ala", name)) == "409 finished" }
    expect release_contest().status() == 200
    expect refusal(move_to("ala", "pc-2")) == "409 released"
    expect coach().post("/contests", plan(100)).status() == 201
    expect refusal(move_to("ala", "pc-2")) == "409 released"
  })
}

test "an accepted setup survives a restart, and lasts for that assignment alone" {
  with_server(() => {
    [pc1, pc2, _] = started_room(100, ["ala"], countdown: 60).machines()
    run_until(10, [pc1])
    run_until(12, [])
    _ = check_in(pc2, american)
    _ = report_failure("pc-1")
    run_until(20, [pc1])
    run_until(21, [])
    for accepted in [none, some(Setup { ..polish, keyboard: "de" })] {
      expect refusal(move_to("ala", "pc-2", accepted)) == "409 wrong_setup"
    }

    expect move_to("ala", "pc-2", american).status() == 200
    kill()
    start([])
    run_until(30, [pc1])
    expect restore(pc2, rescue) == "wrong_setup" and restore(pc2, american) == "restored"

    run_until(50, [pc1])
    _ = check_in(pc2, american)
    run_until(52, [])
    _ = report_failure("pc-2")
    _ = repair("pc-2")
    _ = check_in(pc2, american)
    expect shown_for("ala", "status") == "needs_spare"
    expect interruptions_of("ala") == ["No picture 10 to 30", "No picture 50 onward"]
    for i in 0..2 {
      expect shown_for("ala", "interruptions.{i}.needs") == `{image:oi-2027,keyboard:pl}`
    }

    // The same machine comes back to her by an automatic transfer.
    expect told(pc2) == "wait restoring" and restore(pc2, american) == "wrong_setup"
    expect placings_of("ala") == ["pc-2 at 21 with us"]
  })
}

test "whichever of the two setups a machine had at the move, it may restore with either" {
  with_server(() => {
    [_, pc2, _] = started_room(100, ["ala"], countdown: 60).machines()
    reported = each(polish, american)
    _ = check_in(pc2, reported)
    _ = move_to("ala", "pc-2", american)
    expect restore(pc2, each(polish, american)) == "restored"
    expect placings_of("ala") == ["pc-2 at -60 with {reported.keyboard}"]
  })
}

test "a second move needs its own acceptance, and adds its own placing" {
  with_server(() => {
    [_, pc2, pc3] = started_room(100, ["ala"], countdown: 60).machines()
    for pc in [pc2, pc3] { _ = check_in(pc, american) }
    _ = move_to("ala", "pc-2", american)
    if each(false, true) { expect restore(pc2, american) == "restored" }

    run_until(-55, [])
    expect refusal(move_to("ala", "pc-3")) == "409 wrong_setup"
    expect move_to("ala", "pc-3", american).status() == 200
    expect placings_of("ala") == ["pc-2 at -60 with us", "pc-3 at -55 with us"]
  })
}

test "a latecomer's clock counts from the start, and approving gives them the full length" {
  with_server(() => {
    [pc1, _, pc3] = started_room(100, ["ala"], countdown: 60).machines()
    run_until(10, [pc1])
    _ = pause_room()
    run_until(20, [pc1])
    _ = resume_room()
    run_until(30, [pc1])
    _ = check_in(pc3, american)

    run_until(31, [])
    expect refusal(sit("ola", "pc-3")) == "409 already_started"
    admitted = admit_at("ola", "pc-3")
    expect admitted.status() == 200 and admitted.text_at("contestants.1.name") == "Uczeń ola"
    expect clock_of("ola") == "restoring, 79 left, 21 pending"
    expect placings_of("ola") == ["pc-3 at 31 with us"]
    expect interruptions_of("ola") == ["Late bus 0 onward"]
    expect shown_for("ola", "interruptions.0.workstation") == "pc-3"
    expect shown_for("ola", "interruptions.0.needs") == `{image:oi-2027,keyboard:us}`

    run_until(35, [pc1])
    expect check_in(pc3, american).json_at("restore") == `{"revision":0,"content":""}`
    expect restore(pc3) == "wrong_setup" and refusal(pc3.get("/problems")) == "403 not_open"
    expect restore(pc3, american) == "restored" and pc3.get("/problems").status() == 200
    expect shown_for("ola", "status") == "working"

    run_until(40, [pc1])
    expect finish_of("ola") == time_of_day(110)
    (decision, finish) = each(("approve", 135), ("reject", 110))
    expect decide("ola", decision).status() == 200
    expect finish_of("ola") == time_of_day(finish) and finish_of("ala") == time_of_day(110)
  })
}

test "someone admitted after the others have finished holds up the release" {
  with_server(() => {
    [pc1, _, pc3] = started_room(100, ["ala"], countdown: 60).machines()
    run_until(110, [pc1, pc3])
    run_until(111, [])
    expect refusal(admit_at("ola", "pc-1")) == "409 workstation_taken"
    _ = admit_at("ola", "pc-3")
    expect clock_of("ola") == "restoring, 0 left, 100 pending"
    expect refusal(release_contest()) == "409 time_remaining"

    run_until(115, [pc1, pc3])
    expect restore(pc3) == "restored" and told(pc3) == "wait awaiting_ruling"
    run_until(120, [pc1, pc3])
    _ = decide("ola", "approve")
    expect told(pc3) == "open working" and finish_of("ola") == time_of_day(220)
  })
}

test "someone admitted during the countdown needs no ruling" {
  with_server(() => {
    [pc1, _, pc3] = started_room(100, ["ala"], countdown: 60).machines()
    run_until(-20, [pc1, pc3])
    run_until(-19, [])
    _ = admit_at("ola", "pc-3")
    run_until(-15, [pc1, pc3])
    expect restore(pc3) == "restored" and clock_of("ola") == "before_start, 100 left, 0 pending"
    expect interruptions_of("ola") == ["Late bus -19 to -15"]

    run_until(105, [pc1, pc3])
    run_until(106, [])
    expect finish_of("ola") == time_of_day(100) and release_contest().status() == 200
  })
}

test "a room credit that came after the finish still leaves a latecomer the full length" {
  with_server(() => {
    [pc1, _, pc3] = started_room(100, ["ala"], countdown: 60).machines()
    run_until(120, [pc1, pc3])
    _ = credit(none, time_of_day(10), time_of_day(20))
    run_until(125, [pc1, pc3])
    _ = admit_at("ola", "pc-3")
    expect restore(pc3) == "restored" and clock_of("ola") == "awaiting_ruling, 0 left, 100 pending"
    _ = decide("ola", "approve")
    expect finish_of("ola") == time_of_day(225) and finish_of("ala") == time_of_day(130)
  })
}

test "a latecomer needs their first machine's setup for the whole contest" {
  with_server(() => {
    [_, _, pc3] = started_room(100, ["ala"], countdown: 60).machines()
    _ = check_in(pc3, american)
    _ = admit_at("ola", "pc-3")
    expect restore(pc3, american) == "restored"
    _ = check_in(pc3, polish)
    _ = report_failure("pc-3")
    expect shown_for("ola", "status") == "needs_spare"
    _ = add_machine("pc-4", american)
    expect shown_for("ola", "workstation") == "pc-4" and placings_of("ola").size == 1
  })
}

test "an admission needs a contest that's under way, and an id that isn't in it" {
  with_server(() => {
    move_clock(-60s)
    [pc1, pc2, _] = seated_room(100, ["ala"]).machines()
    for who in ["ala", "ola"] { expect refusal(admit_at(who, "pc-2")) == "409 not_started" }
    expect begin(60).text_at("starts_at") == "2027-03-01T09:00:00Z"
    expect refusal(admit_at("ala", "pc-9")) == "409 already_seated"
    expect admit_at("ola", "pc-2", contest: 2).status() == 404
    body = `{"name":"Ola","workstation":"pc-2","reason":"Late bus"}`
    expect judge().post("/contests/1/contestants/ola/admit", body.replace("Ola", "")).status()
      == 400

    run_until(100, [pc1, pc2])
    expect release_contest().status() == 200
    for who in ["ala", "ola"] { expect refusal(admit_at(who, "pc-2")) == "409 released" }
  })
}
