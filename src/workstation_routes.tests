import server/scenarios { anonymous, count_writes_containing, kill, start }
import ./scene { add_machine, add_workstation, coach, refusal, report_failure, with_server }

with scenarios

test "a workstation is enrolled once, and its token isn't stored" {
  with_server(() => {
    token = add_workstation("pc-1").text_at("token")
    expect count_writes_containing("pc-1") > 0 and count_writes_containing(token) == 0

    kill()
    start([])
    expect refusal(add_workstation("pc-1")) == "409 name_taken"
  })
}

test "enrolling takes a coach and a plain name" {
  with_server(() => {
    expect anonymous().post("/workstations", `{"name":"pc-1"}`).status() == 401
    for name in ["", "PC-1", "coach:anna"] { expect add_workstation(name).status() == 400 }
  })
}

test "a new token changes nothing else about a workstation" {
  with_server(() => {
    _ = add_machine("pc-1")
    _ = report_failure("pc-1")
    listed = coach().get("/workstations").body
    expect coach().post("/workstations/pc-1/token", "").status() == 200
    expect coach().get("/workstations").body == listed
  })
}

test "a workstation that has never checked in is silent" {
  with_server(() => {
    _ = add_workstation("pc-1")
    expect coach().get("/workstations").json_at("workstations.0.is_silent") == "true"
  })
}
