// Outages that nobody reports. Times are seconds from the start.
import tasks
import server/scenarios { kill, move_clock, power_loss, start }
import ./scene {
  assignment_of, check_in, credit, decide, finish_of, interruptions_of, offer, pause_room, refusal,
  release_contest, report_own_fault, resume_room, run_until, shown_for, snapshot_report,
  started_room, time_of_day, told, with_server,
}

with scenarios

// Runs until just before the check-in that ends a gap in Zofia's.
fn leave_gap(pcs: scene.Room, from: Int, to: Int) {
  run_until(from, pcs.machines())
  run_until(to, [pcs.jan, pcs.spare])
}

test "a gap of over 30 seconds becomes an interruption, and moves nobody" {
  with_server(() => {
    pcs = started_room(100, countdown: 60)
    assignment = assignment_of(pcs.zofia)
    leave_gap(pcs, 10, 40)
    expect check_in(pcs.zofia).int_at("contestant.interruptions.size") == 0

    leave_gap(pcs, 40, 71)
    reply = pcs.zofia.post("/check-in", snapshot_report(assignment, 1, "int main"))
    expect reply.text_at("snapshot") == "saved" and reply.text_at("status") == "working"
    expect reply.text_at("assignment") == assignment and told(pcs.spare) == "wait spare"
    expect reply.int_at("contestant.pending_seconds") == 31
    expect reply.text_at("contestant.interruptions.0.ruling") == "pending"
    expect reply.text_at("contestant.interruptions.0.workstation") == "pc-1"
    expect interruptions_of("zofia") == ["silent 40 to 71"] and interruptions_of("jan").is_empty()

    run_until(80, [pcs.zofia, pcs.jan])
    expect finish_of("zofia") == time_of_day(100)
    _ = decide("zofia", "approve")
    expect finish_of("zofia") == time_of_day(131)
  })
}

test "time when the server was down holds up the release until a judge rules on it" {
  with_server(() => {
    pcs = started_room(60, countdown: 60)
    run_until(20, [pcs.zofia, pcs.jan])
    run_until(22, [])
    kill()
    run_until(89, [])
    start([])
    run_until(90, [pcs.jan])
    reply = check_in(pcs.zofia)
    expect reply.text_at("status") == "awaiting_ruling"
    expect reply.int_at("contestant.pending_seconds") == 40
    expect decide("jan", "reject").status() == 200
    expect refusal(release_contest()) == "409 time_remaining"

    run_until(95, [pcs.zofia, pcs.jan])
    decision = each("approve", "reject")
    _ = decide("zofia", decision)
    if decision == "approve" {
      expect told(pcs.zofia) == "open working" and shown_for("zofia", "seconds_left") == "40"
      expect finish_of("zofia") == time_of_day(135)
    } else {
      expect release_contest().status() == 200
    }
  })
}

test "a gap counts only if the contestant was charged for a second of it" {
  with_server(() => {
    pcs = started_room(100, countdown: 60)
    leave_gap(pcs, -50, 0)
    _ = check_in(pcs.zofia)

    from = each(10, 9, 8)
    leave_gap(pcs, from, 10)
    _ = pause_room()
    run_until(60, [pcs.jan])
    _ = resume_room()
    _ = check_in(pcs.zofia)

    leave_gap(pcs, 150, 200)
    expect check_in(pcs.zofia).int_at("contestant.pending_seconds") == 10 - from
    expect interruptions_of("zofia").join(", ")
      == if from == 10 { "" } else { "silent {from} to 60" }
  })
}

test "a gap from before the start to after the finish is owed the whole contest" {
  with_server(() => {
    pcs = started_room(8, countdown: 60)
    leave_gap(pcs, -5, 35)
    expect told(pcs.zofia) == "wait awaiting_ruling"
    expect interruptions_of("zofia") == ["silent -5 to 35"]
    _ = decide("zofia", "approve")
    expect finish_of("zofia") == time_of_day(43)
  })
}

test "a gap adds nothing to the interruption of a failure" {
  with_server(() => {
    pcs = started_room(100, countdown: 60)
    leave_gap(pcs, 10, 50)
    _ = report_own_fault(pcs.zofia)
    expect interruptions_of("zofia") == ["Smoke 10 onward"]

    run_until(51, [pcs.jan])
    assignment = assignment_of(pcs.spare)
    run_until(90, [pcs.jan])
    if each(false, true) { expect told(pcs.spare) == "wait restoring" }
    expect offer(pcs.spare, assignment, 0, "") == "restored"
    expect interruptions_of("zofia") == ["Smoke 10 to 90"]
  })
}

test "each outage adds one interruption, which outlasts a power loss once a reply has shown it" {
  with_server(() => {
    pcs = started_room(600, countdown: 60)
    run_until(0, [pcs.zofia, pcs.jan])
    var gaps = List<Text>()
    for outage in 1..=7 {
      power_loss()
      run_until(35 * outage - 3, [])
      start([])
      expect interruptions_of("zofia") == gaps and interruptions_of("jan") == gaps

      run_until(35 * outage, [pcs.jan])
      expect check_in(pcs.zofia).int_at("contestant.interruptions.size") == outage
      gaps.push("silent {35 * (outage - 1)} to {35 * outage}")
    }
  })
}

test "one room credit settles a room-wide outage" {
  with_server(() => {
    pcs = started_room(100, countdown: 60)
    both = [pcs.zofia, pcs.jan]
    run_until(10, both)
    run_until(49, [])
    run_until(55, both)
    _ = credit(none, time_of_day(10), time_of_day(50))
    for who in ["zofia", "jan"] {
      expect interruptions_of(who) == ["silent 10 to 50"]
      expect finish_of(who) == time_of_day(140) and shown_for(who, "pending_seconds") == "0"
    }

    run_until(60, both)
    expect decide("zofia", "approve").status() == 200 and finish_of("zofia") == time_of_day(140)
    run_until(146, both)
    expect release_contest().status() == 200
    expect shown_for("jan", "interruptions.0.ruling") == "pending"
  })
}

test "an outage that began in the countdown is credited from the start" {
  with_server(() => {
    pcs = started_room(100, ["ala", "jan"], countdown: 10)
    run_until(-5, pcs.machines())
    kill()
    run_until(28, [])
    start([])
    run_until(30, pcs.machines())
    for who in ["ala", "jan"] {
      expect interruptions_of(who) == ["silent -5 to 30"]
      expect shown_for(who, "pending_seconds") == "30"
    }

    expect refusal(credit(none, "08:59:55", time_of_day(30))) == "400 bad_span"
    expect credit(none, time_of_day(0), time_of_day(30)).status() == 200
    for who in ["ala", "jan"] {
      expect shown_for(who, "pending_seconds") == "0" and finish_of(who) == time_of_day(130)
    }
  })
}

test "check-ins that race the release add one interruption each, and the release is refused" {
  with_server(() => {
    pcs = started_room(8)
    move_clock(35s)
    machines = [pcs.zofia, pcs.jan, pcs.zofia]
    (_, status) = simulate(only: [], () => {
      tasks.all(
        () => tasks.map_index(machines.size, i => check_in(machines[i]).status()),
        () => release_contest().status(),
      )
    })

    expect status == 409
    for who in ["zofia", "jan"] { expect interruptions_of(who) == ["silent 0 to 35"] }
  })
}
