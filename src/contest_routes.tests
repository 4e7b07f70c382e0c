import server/scenarios { kill, start, wait }
import ./scene {
  add_contest, add_machine, add_workstation, begin, check_in, coach, judge, plan, refusal,
  report_failure, rescue, seated_room, shown_for, sit, with_server,
}

with scenarios

test "a contest can be revised and reseated until its start is set" {
  with_server(() => {
    for name in ["pc-1", "pc-2"] { _ = add_machine(name) }
    expect add_contest().int_at("id") == 1
    expect coach().put("/contests/1", plan(7200)).int_at("duration_seconds") == 7200
    expect sit("zofia", "pc-1").status() == 200 and sit("zofia", "pc-2").status() == 200
    expect sit("jan", "pc-1").int_at("contestants.size") == 2
    expect coach().delete("/contests/1/contestants/jan").status() == 204
    expect begin(60).text_at("starts_at") == "2027-03-01T09:01:00Z"

    kill()
    start([])
    expect refusal(coach().put("/contests/1", plan(60))) == "409 already_started"
    expect refusal(sit("jan", "pc-1")) == "409 already_started"
    expect refusal(coach().delete("/contests/1/contestants/zofia")) == "409 already_started"
    expect refusal(begin(0)) == "409 already_started"

    shown = judge().get("/contests/1")
    expect shown.int_at("contestants.size") == 1
    expect shown.text_at("contestants.0.workstation") == "pc-2"
  })
}

test "a seat needs a free workstation that has checked in" {
  with_server(() => {
    _ = add_machine("pc-1")
    _ = add_workstation("pc-2")
    expect sit("zofia", "pc-1").status() == 404
    _ = add_contest()
    expect refusal(begin(0)) == "409 no_contestants"
    expect sit("zofia", "pc-1").status() == 200
    expect refusal(sit("jan", "pc-1")) == "409 workstation_taken"
    expect refusal(sit("jan", "pc-2")) == "409 unknown_workstation"
    expect refusal(sit("jan", "pc-3")) == "409 unknown_workstation"
  })
}

test "the room holds one contest at a time" {
  with_server(() => {
    expect coach().post("/contests", plan(0)).status() == 400
    expect add_contest().status() == 201
    expect refusal(add_contest()) == "409 room_in_use"
  })
}

test "the start waits for seated machines that are silent, and then fixes today's setup" {
  with_server(() => {
    pcs = seated_room()
    wait(31s)
    refused = begin(0)
    expect refusal(refused) == "409 silent_workstation"
    expect refused.text_at("message").contains("pc-1") and not refused.contains("pc-2")
    expect not judge().get("/contests/1").contains("starts_at")

    for pc in pcs.machines() { _ = check_in(pc, rescue) }
    expect begin(0).status() == 200
    _ = report_failure("pc-1")
    expect shown_for("zofia", "workstation") == "pc-3"
  })
}

test "a silent spare and a contestant who has no machine don't hold up the start" {
  with_server(() => {
    pcs = seated_room()
    wait(30s)
    _ = check_in(pcs.zofia)
    wait(30s)
    _ = report_failure("pc-2")
    expect shown_for("jan", "status") == "needs_spare"
    expect begin(0).status() == 200

    wait(40s)
    expect refusal(begin(0)) == "409 already_started"
  })
}

test "the start's refusal names the first silent machine, even one that's restoring" {
  with_server(() => {
    _ = seated_room()
    _ = add_machine("pc-10")
    _ = report_failure("pc-1")
    expect shown_for("zofia", "workstation") == "pc-10"
    wait(31s)
    expect begin(0).text_at("message") == "Workstation pc-10 hasn't checked in lately."
  })
}
