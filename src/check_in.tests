import server/scenarios { wait }
import ./scene { add_machine, check_in, coach, judge, with_server, with_token }

with scenarios

test "staff see each machine's setup, and which have gone silent" {
  with_server(() => {
    pc = add_machine("pc-1")
    wait(30s)
    listed = judge().get("/workstations")
    expect listed.text_at("workstations.0.setup.keyboard") == "pl"
    expect listed.json_at("workstations.0.is_silent") == "false"

    wait(1s)
    expect judge().get("/workstations").json_at("workstations.0.is_silent") == "true"
    expect check_in(pc).status() == 200
    expect judge().get("/workstations").json_at("workstations.0.is_silent") == "false"
  })
}

test "a replaced token stops working" {
  with_server(() => {
    pc = add_machine("pc-1")
    token = coach().post("/workstations/pc-1/token", "").text_at("token")
    expect check_in(pc).status() == 401
    expect check_in(with_token("pc-1", token)).status() == 200
    expect coach().post("/workstations/pc-2/token", "").status() == 404
  })
}
