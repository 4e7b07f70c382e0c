import server/scenarios { kill, start }
import ./scene {
  add_contest, add_machine, add_workstation, begin, coach, judge, plan, refusal, sit, with_server,
}

with scenarios

test "a contest can be revised and reseated until its start is set" {
  with_server(() => {
    for name in ["pc-1", "pc-2"] { _ = add_machine(name) }
    expect add_contest().int_at("id") == 1
    expect coach().put("/contests/1", plan(7200)).int_at("duration_seconds") == 7200
    expect sit("zofia", "pc-1").status() == 200 and sit("zofia", "pc-2").status() == 200
    expect sit("jan", "pc-1").int_at("contestants.size") == 2
    expect coach().delete("/contests/1/contestants/jan").status() == 204
    expect begin(60).text_at("starts_at") == "2027-03-01T09:01:00Z"

    kill()
    start([])
    expect refusal(coach().put("/contests/1", plan(60))) == "409 already_started"
    expect refusal(sit("jan", "pc-1")) == "409 already_started"
    expect refusal(coach().delete("/contests/1/contestants/zofia")) == "409 already_started"
    expect refusal(begin(0)) == "409 already_started"

    shown = judge().get("/contests/1")
    expect shown.int_at("contestants.size") == 1
    expect shown.text_at("contestants.0.workstation") == "pc-2"
  })
}

test "a seat needs a free workstation that has checked in" {
  with_server(() => {
    _ = add_machine("pc-1")
    _ = add_workstation("pc-2")
    expect sit("zofia", "pc-1").status() == 404
    _ = add_contest()
    expect refusal(begin(0)) == "409 no_contestants"
    expect sit("zofia", "pc-1").status() == 200
    expect refusal(sit("jan", "pc-1")) == "409 workstation_taken"
    expect refusal(sit("jan", "pc-2")) == "409 unknown_workstation"
    expect refusal(sit("jan", "pc-3")) == "409 unknown_workstation"
  })
}

test "the room holds one contest at a time" {
  with_server(() => {
    expect coach().post("/contests", plan(0)).status() == 400
    expect add_contest().status() == 201
    expect refusal(add_contest()) == "409 room_in_use"
  })
}
