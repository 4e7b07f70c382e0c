import server/scenarios { wait }
import ./scene {
  add_machine, assignment_of, check_in, coach, offer, polish, refusal, repair, report_failure,
  saved_work, seated_room, shown_for, sit, started_room, told, with_server,
}

with scenarios

test "a failed workstation locks, and its contestant moves to a spare that matches" {
  with_server(() => {
    pcs = started_room()
    assignment = assignment_of(pcs.zofia)
    wait(10s)
    _ = add_machine("pc-4", Setup { ..polish, keyboard: "us" })
    _ = add_machine("pc-5", Setup { ..polish, image: "oi-2019" })
    expect report_failure("pc-1").text_at("status") == "out_of_service"
    expect report_failure("pc-1").status() == 200 and report_failure("pc-9").status() == 404

    expect told(pcs.zofia) == "lock out_of_service" and told(pcs.spare) == "wait restoring"
    expect offer(pcs.zofia, assignment, 1, "too late") == "wrong_assignment"
    expect saved_work("zofia") == "0 "
    expect shown_for("zofia", "workstation") == "pc-3"
    expect shown_for("zofia", "interruptions.size") == "1"
    expect shown_for("zofia", "interruptions.0.from") == "2027-03-01T09:00:00Z"
  })
}

test "a silent spare isn't picked until it checks in, and goes to the longest wait" {
  with_server(() => {
    pcs = started_room()
    wait(31s)
    _ = check_in(pcs.zofia)
    _ = report_failure("pc-1")
    _ = report_failure("pc-2")
    expect shown_for("zofia", "status") == "needs_spare"

    expect check_in(pcs.spare).text_at("contestant.id") == "jan"
    expect told(pcs.jan) == "lock out_of_service"
    expect repair("pc-2").status() == 200
    expect check_in(pcs.jan).text_at("contestant.id") == "zofia"
  })
}

test "a spare that reports a fault is replaced within the same interruption" {
  with_server(() => {
    pcs = started_room()
    _ = report_failure("pc-1")
    other = add_machine("pc-4")
    report = `{"setup":{"image":"oi-2027","keyboard":"pl"},"fault":"Disk errors"}`
    expect pcs.spare.post("/check-in", report).text_at("status") == "out_of_service"
    expect told(other) == "wait restoring" and shown_for("zofia", "interruptions.size") == "1"
    expect coach().get("/workstations").text_at("workstations.2.fault") == "Disk errors"
  })
}

test "a contestant who has finished doesn't use up a spare" {
  with_server(() => {
    pcs = started_room()
    wait(600s)
    _ = check_in(pcs.zofia)
    _ = report_failure("pc-1")
    expect told(pcs.spare) == "wait spare"
  })
}

test "nobody is seated at a failed workstation" {
  with_server(() => {
    _ = seated_room()
    _ = report_failure("pc-3")
    expect refusal(sit("ola", "pc-3")) == "409 out_of_service"
  })
}
