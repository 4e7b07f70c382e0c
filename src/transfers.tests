import server/scenarios { kill, start, wait }
import ./scene {
  add_machine, add_workstation, admit_at, american, assignment_of, begin, check_in, coach, decide,
  interruptions_of, move_to, offer, polish, refusal, repair, report_failure, report_own_fault,
  rescue, restore, run_until, saved_work, seated_room, shown_for, sit, snapshot_report,
  started_room, told, upgraded, with_fault, with_server,
}

with scenarios

test "a failed workstation locks, and its contestant moves to a spare that matches" {
  with_server(() => {
    pcs = started_room()
    assignment = assignment_of(pcs.zofia)
    wait(10s)
    _ = add_machine("pc-4", american)
    _ = add_machine("pc-5", Setup { ..polish, image: "oi-2019" })
    expect report_failure("pc-1").text_at("status") == "out_of_service"
    expect report_failure("pc-1").status() == 200 and report_failure("pc-9").status() == 404

    expect told(pcs.zofia) == "lock out_of_service" and told(pcs.spare) == "wait restoring"
    expect offer(pcs.zofia, assignment, 1, "too late") == "wrong_assignment"
    expect saved_work("zofia") == "0 "
    expect shown_for("zofia", "workstation") == "pc-3"
    expect shown_for("zofia", "interruptions.size") == "1"
    expect shown_for("zofia", "interruptions.0.from") == "2027-03-01T09:00:00Z"
  })
}

test "of the spares that match, the one that checked in last is picked" {
  with_server(() => {
    spares = [started_room().spare, add_machine("pc-4"), add_machine("pc-5")]
    last = each(0..3)
    wait(1s)
    _ = check_in(spares[last])
    wait(1s)
    _ = add_machine("pc-6", american)
    _ = add_workstation("pc-7")
    _ = report_failure("pc-1")
    expect shown_for("zofia", "workstation") == "pc-{last + 3}"
  })
}

test "of spares that checked in during the same second, the first by name is picked" {
  with_server(() => {
    _ = started_room()
    for name in ["pc-0", "pc-4"] { _ = add_machine(name) }
    _ = report_failure("pc-1")
    expect shown_for("zofia", "workstation") == "pc-0"
  })
}

test "a contestant whom no spare matches doesn't hold up the next in the queue" {
  with_server(() => {
    pcs = seated_room()
    _ = check_in(pcs.zofia, american)
    _ = begin(0)
    wait(1s)
    _ = check_in(pcs.jan)
    for name in ["pc-1", "pc-2"] { _ = report_failure(name) }
    expect shown_for("zofia", "status") == "needs_spare"
    expect shown_for("jan", "workstation") == "pc-3"
  })
}

test "of equal waits, the first to be seated is served first" {
  with_server(() => {
    _ = seated_room()
    _ = sit("ala", "pc-3")
    _ = sit("zofia", "pc-1")  // She keeps her place.
    is_unseated = each(false, true)
    if is_unseated { _ = coach().delete("/contests/1/contestants/zofia") }
    _ = begin(0)
    for name in ["pc-1", "pc-2", "pc-3"] { _ = report_failure(name) }

    served = ["pc-4", "pc-5"].map(name => check_in(add_machine(name)).text_at("contestant.id"))
    expect served.join(" ") == if is_unseated { "ala jan" } else { "zofia jan" }
  })
}

test "of equal waits, a latecomer is served last, even after a restart" {
  with_server(() => {
    _ = started_room(20, ["ala", "jan"])
    run_until(2, [])
    expect admit_at("adam", "pc-3").status() == 200
    for name in ["pc-3", "pc-2", "pc-1"] { _ = report_failure(name) }
    for who in ["ala", "jan", "adam"] {
      expect shown_for(who, "interruptions.0.from") == "2027-03-01T09:00:00Z"
    }

    kill()
    start([])
    for (name, who) in [("pc-4", "ala"), ("pc-5", "jan"), ("pc-6", "adam")] {
      expect check_in(add_machine(name)).text_at("contestant.id") == who
    }
  })
}

test "a silent spare isn't picked until it checks in, and goes to the longest wait" {
  with_server(() => {
    pcs = started_room()
    wait(31s)
    _ = check_in(pcs.zofia)
    _ = report_failure("pc-1")
    _ = report_failure("pc-2")
    expect shown_for("zofia", "status") == "needs_spare"

    expect check_in(pcs.spare).text_at("contestant.id") == "jan"
    expect told(pcs.jan) == "lock out_of_service"
    expect repair("pc-2").status() == 200
    expect check_in(pcs.jan).text_at("contestant.id") == "zofia"
  })
}

test "a spare that reports a fault is replaced within the same interruption" {
  with_server(() => {
    pcs = started_room()
    _ = report_failure("pc-1")
    other = add_machine("pc-4")
    expect report_own_fault(pcs.spare, fault: "Disk errors").text_at("status") == "out_of_service"
    expect told(other) == "wait restoring" and shown_for("zofia", "interruptions.size") == "1"
    expect coach().get("/workstations").text_at("workstations.2.fault") == "Disk errors"
  })
}

test "a machine that reports its own fault is owed the time since the check-in before" {
  with_server(() => {
    pcs = started_room()
    wait(10s)
    _ = check_in(pcs.zofia)
    wait(15s)
    _ = report_own_fault(pcs.zofia, rescue, "No disk")
    expect shown_for("zofia", "pending_seconds") == "15"
    expect shown_for("zofia", "workstation") == "pc-3"
  })
}

test "a contestant who has finished doesn't use up a spare" {
  with_server(() => {
    pcs = started_room()
    run_until(600, [pcs.zofia])
    _ = report_failure("pc-1")
    expect told(pcs.spare) == "wait spare"
  })
}

test "nobody is seated at a failed workstation" {
  with_server(() => {
    _ = seated_room()
    _ = report_failure("pc-3")
    expect refusal(sit("ola", "pc-3")) == "409 out_of_service"
  })
}

test "an interruption lasts until the spare holds exactly the saved work" {
  with_server(() => {
    pcs = started_room()
    _ = offer(pcs.zofia, assignment_of(pcs.zofia), 7, "int main")
    _ = report_failure("pc-1")
    assignment = assignment_of(pcs.spare)
    expect offer(pcs.spare, assignment, 8, "left over") == "not_the_saved_work"
    expect offer(pcs.spare, assignment, 7, "int mai") == "not_the_saved_work"
    expect offer(pcs.spare, assignment, 7, "int main", american) == "wrong_setup"
    expect refusal(pcs.spare.get("/problems")) == "403 not_open"

    wait(45s)
    expect restore(pcs.spare) == "restored" and told(pcs.spare) == "open working"
    expect shown_for("zofia", "interruptions.0.restored_at") == "2027-03-01T09:00:45Z"
    expect offer(pcs.spare, assignment, 8, "int main()") == "saved"
    expect saved_work("zofia") == "8 int main()"
  })
}

test "a failing machine's last snapshot is the one that's restored" {
  with_server(() => {
    pcs = started_room()
    report = snapshot_report(assignment_of(pcs.zofia), 1, "last words")
    _ = pcs.zofia.post("/check-in", with_fault(report, "Overheating"))
    expect check_in(pcs.spare).text_at("restore.content") == "last words"
  })
}

test "a spare that fails as it restores the work passes on the setup that was needed" {
  with_server(() => {
    pcs = started_room()
    _ = report_failure("pc-1")
    _ = add_machine("pc-4", american)
    _ = add_machine("pc-5")
    assignment = check_in(pcs.spare, american).text_at("assignment")

    wait(5s)
    report = with_fault(snapshot_report(assignment, 0, ""))
    expect pcs.spare.post("/check-in", report).text_at("snapshot") == "restored"
    expect shown_for("zofia", "workstation") == "pc-5"
    expect shown_for("zofia", "interruptions.1.from") == "2027-03-01T09:00:05Z"
    expect shown_for("zofia", "pending_seconds") == "5"
  })
}

test "a repaired machine can't bring back what it held before" {
  with_server(() => {
    pcs = started_room()
    first = assignment_of(pcs.zofia)
    _ = report_failure("pc-1")
    expect restore(pcs.spare) == "restored"
    _ = offer(pcs.spare, assignment_of(pcs.spare), 1, "newer")
    _ = repair("pc-1")
    _ = report_failure("pc-3")

    expect shown_for("zofia", "workstation") == "pc-1"
    expect restore(pcs.zofia) == "restored"
    expect offer(pcs.zofia, first, 50, "older") == "wrong_assignment"
    expect saved_work("zofia") == "1 newer" and shown_for("zofia", "interruptions.size") == "2"
  })
}

test "a contestant needs the setup that their machine had when the start was set" {
  with_server(() => {
    pcs = seated_room()
    _ = check_in(pcs.zofia, upgraded)
    _ = begin(each(0, 60))
    _ = check_in(pcs.zofia, rescue)
    kill()
    start([])

    _ = add_machine("pc-4", rescue)
    spare = add_machine("pc-5", upgraded)
    _ = report_failure("pc-1")
    expect shown_for("zofia", "workstation") == "pc-5"
    expect restore(spare, upgraded) == "restored"

    _ = check_in(spare, rescue)
    _ = report_failure("pc-5")
    expect shown_for("zofia", "status") == "needs_spare"
    expect shown_for("zofia", "interruptions.1.needs") == `{image:oi-2028,keyboard:pl}`
  })
}

test "one who is interrupted when the start is set keeps the setup that they're waiting for" {
  with_server(() => {
    pcs = seated_room()
    _ = check_in(pcs.zofia, upgraded)
    _ = report_failure("pc-1")
    expect shown_for("zofia", "status") == "needs_spare"

    has_spare = each(false, true)
    if has_spare {
      expect check_in(pcs.spare, upgraded).text_at("status") == "restoring"
      _ = check_in(pcs.spare, rescue)
    }

    expect begin(0).status() == 200
    expect restore(pcs.spare, upgraded) == "restored"
    _ = check_in(pcs.spare, rescue)
    wait(31s)
    _ = check_in(pcs.spare, rescue)
    _ = report_own_fault(pcs.spare, rescue)
    expect interruptions_of("zofia") == ["No picture 0 to 0", "silent 0 to 31", "Smoke 31 onward"]
    for i in 0..3 {
      expect shown_for("zofia", "interruptions.{i}.needs.image") == "oi-2028"
    }
  })
}

test "one whose work was restored before the start is set needs their new machine's setup" {
  with_server(() => {
    pcs = seated_room()
    _ = report_failure("pc-1")
    expect restore(pcs.spare) == "restored"
    _ = check_in(pcs.spare, upgraded)
    _ = begin(0)
    _ = check_in(pcs.spare, rescue)
    _ = report_failure("pc-3")
    expect shown_for("zofia", "interruptions.1.needs.image") == "oi-2028"
  })
}

test "someone who has gone home gets no spare until a judge moves them and their work is restored" {
  with_server(() => {
    pcs = started_room()
    _ = report_failure("pc-3")
    _ = report_failure("pc-1")
    expect decide("zofia", "reject").status() == 200
    run_until(2, [pcs.jan])
    _ = report_failure("pc-2")
    expect check_in(add_machine("pc-4")).text_at("contestant.id") == "jan"

    spare = add_machine("pc-5")
    if each(false, true) {
      kill()
      start([])
    }

    expect told(spare) == "wait spare" and shown_for("zofia", "status") == "needs_spare"

    expect move_to("zofia", "pc-5").status() == 200 and restore(spare) == "restored"
    expect shown_for("zofia", "status") == "working"
    expect shown_for("zofia", "interruptions.0.ruling") == "rejected"

    next = add_machine("pc-6")
    _ = report_failure("pc-5")
    expect shown_for("zofia", "interruptions.1.ruling") == "pending"
    expect told(next) == "wait restoring" and shown_for("zofia", "workstation") == "pc-6"
  })
}

test "someone who has gone home keeps the spare that they have, but doesn't get it back" {
  with_server(() => {
    pcs = started_room()
    _ = report_failure("pc-1")
    expect decide("zofia", "reject").status() == 200
    _ = report_failure("pc-2")
    expect shown_for("zofia", "workstation") == "pc-3"
    expect shown_for("jan", "status") == "needs_spare"

    _ = report_failure("pc-3")
    _ = repair("pc-3")
    orders = check_in(pcs.spare)
    expect orders.text_at("status") == "restoring" and orders.text_at("contestant.id") == "jan"

    run_until(600, [])
    expect shown_for("zofia", "status") == "finished"
  })
}
