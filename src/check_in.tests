import tasks
import server/scenarios { set_disk_fault, wait }
import ./scene {
  add_machine, assignment_of, begin, check_in, coach, judge, problems, refusal, run_until,
  saved_work, seated_room, snapshot_report, started_room, told, with_server, with_token,
}

with scenarios

test "staff see each machine's setup, and which have gone silent" {
  with_server(() => {
    pc = add_machine("pc-1")
    wait(30s)
    listed = judge().get("/workstations")
    expect listed.text_at("workstations.0.setup.keyboard") == "pl"
    expect listed.json_at("workstations.0.is_silent") == "false"

    wait(1s)
    expect judge().get("/workstations").json_at("workstations.0.is_silent") == "true"
    expect check_in(pc).status() == 200
    expect judge().get("/workstations").json_at("workstations.0.is_silent") == "false"
  })
}

test "a replaced token stops working" {
  with_server(() => {
    pc = add_machine("pc-1")
    token = coach().post("/workstations/pc-1/token", "").text_at("token")
    expect check_in(pc).status() == 401
    expect check_in(with_token("pc-1", token)).status() == 200
    expect coach().post("/workstations/pc-2/token", "").status() == 404
  })
}

test "a check-in whose token is replaced while it waits its turn saves nothing" {
  with_server(() => {
    pc = started_room().zofia
    report = snapshot_report(assignment_of(pc), 1, "a thief's")

    // The old token still signs in while its replacement is being written.
    set_disk_fault(:slow(2s))
    (_, reply) = tasks.all(
      () => coach().post("/workstations/pc-1/token", ""),
      () => {
        wait(1s)
        pc.post("/check-in", report)
      },
    )

    expect refusal(reply) == "401 token_replaced"
    expect saved_work("zofia") == "0 "
  })
}

test "a workstation waits, opens the problems and locks, each on the second" {
  with_server(() => {
    pcs = seated_room()
    expect told(pcs.zofia) == "wait before_start"
    _ = begin(10)
    wait(9s)
    expect told(pcs.zofia) == "wait before_start"
    expect check_in(pcs.zofia).text_at("starts_at") == "2027-03-01T09:00:10Z"
    expect refusal(pcs.zofia.get("/problems")) == "403 not_open"

    wait(1s)
    expect told(pcs.zofia) == "open working" and told(pcs.spare) == "wait spare"
    expect pcs.zofia.get("/problems").text_at("problems") == problems
    expect refusal(pcs.spare.get("/problems")) == "403 not_open"

    run_until(609, [pcs.zofia])
    last = check_in(pcs.zofia)
    expect last.text_at("instruction") == "open" and last.int_at("contestant.seconds_left") == 1
    expect last.text_at("contestant.finishes_at") == "2027-03-01T09:10:10Z"

    wait(1s)
    expect told(pcs.zofia) == "lock finished"
    expect refusal(pcs.zofia.get("/problems")) == "403 not_open"
  })
}

test "a check-in that repeats an idempotency key gets today's answer" {
  with_server(() => {
    pc = seated_room().zofia.with_header("idempotency-key", "same")
    expect told(pc) == "wait before_start"
    _ = begin(0)
    expect told(pc) == "open working"
  })
}
