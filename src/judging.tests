import server/scenarios { kill, start, wait }
import ./scene {
  assignment_of, check_in, clock_of, credit, decide, finish_of, interrupt_zofia, interruptions_of,
  offer, pause_room, refusal, report_failure, restore, resume_room, run_until, seated_room,
  shown_for, started_room, time_of_day, told, with_server,
}

with scenarios

test "a pause stops every clock until the room resumes, even across a restart" {
  with_server(() => {
    pcs = started_room()
    wait(100s)
    expect refusal(resume_room()) == "409 not_paused"
    expect pause_room().status() == 200
    expect refusal(pause_room()) == "409 already_paused"

    kill()
    wait(550s)
    start([])
    expect told(pcs.zofia) == "wait paused" and told(pcs.jan) == "wait paused"
    expect offer(pcs.zofia, assignment_of(pcs.zofia), 1, "x") == "not_open"
    expect resume_room().int_at("contestants.0.seconds_left") == 500
    expect told(pcs.zofia) == "open working"
    expect finish_of("zofia") == "09:19:10" and finish_of("jan") == "09:19:10"
  })
}

test "personal and room-wide credits that overlap count once" {
  with_server(() => {
    _ = started_room()
    wait(300s)
    expect credit("zofia", "09:01:00", "09:02:00").status() == 200
    expect credit("zofia", "09:01:00", "09:02:00").status() == 200
    expect finish_of("zofia") == "09:11:00" and finish_of("jan") == "09:10:00"

    shown = credit(none, "09:01:30", "09:02:01")
    expect finish_of("zofia") == "09:11:01" and finish_of("jan") == "09:10:31"
    expect shown.text_at("room_credits.0.judge") == "judge:piotr"
  })
}

test "time that's credited after the finish can still be used" {
  with_server(() => {
    pcs = started_room()
    run_until(900, [pcs.zofia, pcs.jan])
    _ = credit("zofia", "09:01:00", "09:01:20")
    expect told(pcs.zofia) == "open working" and told(pcs.jan) == "lock finished"
    expect finish_of("zofia") == "09:15:20"

    // Zofia has had half of these seconds already.
    wait(60s)
    _ = credit(none, "09:01:10", "09:01:30")
    expect finish_of("zofia") == "09:16:10" and finish_of("jan") == "09:16:20"

    // These were given back before, so nobody's finish moves.
    wait(60s)
    _ = credit(none, "09:01:10", "09:01:30")
    expect finish_of("zofia") == "09:16:10" and finish_of("jan") == "09:16:20"
  })
}

test "time that's credited after the finish runs at once, even if the machine never hears of it" {
  with_server(() => {
    [pc1, pc2, pc3] = started_room(20, ["ala", "jan"]).machines()
    run_until(20, [pc1, pc2, pc3])
    run_until(21, [])
    _ = credit("ala", time_of_day(5), time_of_day(8))
    expect clock_of("ala") == "working, 3 left, 0 pending" and finish_of("ala") == time_of_day(24)

    run_until(25, [])
    expect told(pc1) == "lock finished" and interruptions_of("ala").is_empty()
  })
}

test "only time that has passed in the contest can be credited" {
  with_server(() => {
    _ = started_room()
    wait(60s)
    expect refusal(credit(none, "08:59:59", "09:00:10")) == "400 bad_span"
    expect refusal(credit("jan", "09:00:10", "09:01:01")) == "400 bad_span"
    expect refusal(credit("jan", "09:00:10", "09:00:10")) == "400 bad_span"
    expect credit("ola", "09:00:00", "09:01:00").status() == 404
    expect credit("jan", "09:00:00", "09:01:00").status() == 200
  })
}

test "there's no clock to stop until the start is set" {
  with_server(() => {
    _ = seated_room()
    expect refusal(pause_room()) == "409 not_started"
    expect refusal(credit(none, "08:00:00", "08:01:00")) == "409 not_started"
  })
}

test "an interruption moves the finish only once it's approved, and only once" {
  with_server(() => {
    pcs = started_room()
    run_until(60, [pcs.zofia])
    interrupt_zofia(pcs, 45s)
    expect finish_of("zofia") == "09:10:00" and shown_for("zofia", "pending_seconds") == "45"

    expect decide("zofia", "approve").status() == 200
    expect refusal(decide("zofia", each("approve", "reject"))) == "409 already_ruled"
    expect finish_of("zofia") == "09:10:45" and shown_for("zofia", "pending_seconds") == "0"
    expect finish_of("jan") == "09:10:00"
    expect shown_for("zofia", "interruptions.0.ruling") == "approved"
    expect decide("zofia", "approve", 2).status() == 404
    expect decide("zofia", "approve", 0).status() == 404 and decide("ola", "reject").status() == 404
  })
}

test "a pause during an interruption isn't owed twice" {
  with_server(() => {
    pcs = started_room()
    _ = report_failure("pc-1")
    wait(10s)
    _ = pause_room()
    wait(20s)
    expect refusal(decide("zofia", "approve")) == "409 not_restored"
    expect restore(pcs.spare) == "restored" and told(pcs.spare) == "wait paused"
    wait(5s)
    _ = resume_room()
    expect shown_for("zofia", "pending_seconds") == "10"
    _ = decide("zofia", "approve")
    expect finish_of("zofia") == "09:10:35" and finish_of("jan") == "09:10:25"
  })
}

test "a contestant who runs out of time waits for the ruling, and loses nothing by it" {
  with_server(() => {
    pcs = started_room()
    run_until(580, [pcs.zofia, pcs.jan])
    interrupt_zofia(pcs, 60s)
    wait(60s)
    expect told(pcs.spare) == "wait awaiting_ruling" and told(pcs.jan) == "lock finished"
    expect shown_for("zofia", "pending_seconds") == "20"

    _ = decide("zofia", "approve")
    expect check_in(pcs.spare).int_at("contestant.seconds_left") == 20
    wait(20s)
    expect told(pcs.spare) == "lock finished"
  })
}

test "a rejected interruption gives nothing, even while it's open" {
  with_server(() => {
    _ = started_room()
    wait(590s)
    _ = report_failure("pc-1")
    wait(60s)
    expect shown_for("zofia", "status") == "needs_spare"
    expect decide("zofia", "reject").status() == 200
    expect shown_for("zofia", "status") == "finished" and finish_of("zofia") == "09:10:00"
  })
}

test "a rejection waives an open interruption until the restore, and a judge can still credit it" {
  with_server(() => {
    pcs = started_room()
    _ = report_failure("pc-1")
    wait(10s)
    _ = decide("zofia", "reject")
    wait(50s)
    expect restore(pcs.spare) == "restored"
    expect shown_for("zofia", "pending_seconds") == "0" and finish_of("zofia") == "09:10:00"

    _ = credit("zofia", "09:00:00", "09:01:00")
    expect finish_of("zofia") == "09:11:00"
  })
}

test "staff see each pause, credit and ruling, and who made it" {
  with_server(() => {
    interrupt_zofia(started_room(), 10s)
    expect pause_room().text_at("paused_since") == "2027-03-01T09:00:10Z"
    wait(20s)
    resumed = resume_room()
    expect not resumed.contains("paused_since")
    expect resumed.text_at("room_credits.0.judge") == "judge:piotr"
    expect resumed.text_at("room_credits.0.reason") == "Fire alarm"

    _ = credit("jan", "09:00:01.9", "09:00:03.9")
    expect shown_for("jan", "credits.0.from") == "2027-03-01T09:00:01Z"
    expect shown_for("jan", "credits.0.to") == "2027-03-01T09:00:03Z"

    expect shown_for("zofia", "interruptions.0.ruling") == "pending"
    _ = decide("zofia", "reject")
    fields = ["number", "workstation", "reason", "ruling", "judge"]
    expect fields.map(field => shown_for("zofia", "interruptions.0.{field}"))
      == ["1", "pc-1", "No picture", "rejected", "judge:piotr"]
  })
}
