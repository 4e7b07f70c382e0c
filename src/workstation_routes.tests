import tasks
import server/scenarios { anonymous, count_writes_containing, kill, set_disk_fault, start, wait }
import ./scene {
  add_machine, add_workstation, assignment_of, check_in, coach, judge, refusal, report_failure,
  saved_work, snapshot_report, started_room, with_server, with_token,
}

with scenarios

test "a workstation is enrolled once, and its token isn't stored" {
  with_server(() => {
    token = add_workstation("pc-1").text_at("token")
    expect count_writes_containing("pc-1") > 0 and count_writes_containing(token) == 0

    kill()
    start([])
    expect refusal(add_workstation("pc-1")) == "409 name_taken"
  })
}

test "enrolling takes a coach and a plain name" {
  with_server(() => {
    expect anonymous().post("/workstations", `{"name":"pc-1"}`).status() == 401
    for name in ["", "PC-1", "coach:anna"] { expect add_workstation(name).status() == 400 }
  })
}

test "a new token changes nothing else about a workstation" {
  with_server(() => {
    _ = add_machine("pc-1")
    _ = report_failure("pc-1")
    listed = coach().get("/workstations").body
    expect coach().post("/workstations/pc-1/token", "").status() == 200
    expect coach().get("/workstations").body == listed
  })
}

test "a replaced token stops working" {
  with_server(() => {
    pc = add_machine("pc-1")
    token = coach().post("/workstations/pc-1/token", "").text_at("token")
    expect check_in(pc).status() == 401
    expect check_in(with_token("pc-1", token)).status() == 200
    expect coach().post("/workstations/pc-2/token", "").status() == 404
  })
}

test "a check-in whose token is replaced while it waits its turn saves nothing" {
  with_server(() => {
    pc = started_room().zofia
    report = snapshot_report(assignment_of(pc), 1, "a thief's")

    // The old token still signs in while its replacement is being written.
    set_disk_fault(:slow(2s))
    (_, reply) = tasks.all(
      () => coach().post("/workstations/pc-1/token", ""),
      () => {
        wait(1s)
        pc.post("/check-in", report)
      },
    )

    expect refusal(reply) == "401 token_replaced"
    expect saved_work("zofia") == "0 "
  })
}

test "staff see each machine's setup, and which have gone silent" {
  with_server(() => {
    pc = add_machine("pc-1")
    wait(30s)
    listed = judge().get("/workstations")
    expect listed.text_at("workstations.0.setup.keyboard") == "pl"
    expect listed.json_at("workstations.0.is_silent") == "false"

    wait(1s)
    expect judge().get("/workstations").json_at("workstations.0.is_silent") == "true"
    expect check_in(pc).status() == 200
    expect judge().get("/workstations").json_at("workstations.0.is_silent") == "false"
  })
}

test "a workstation that has never checked in is silent" {
  with_server(() => {
    _ = add_workstation("pc-1")
    expect coach().get("/workstations").json_at("workstations.0.is_silent") == "true"
  })
}
