// Each test plays a scene in two worlds that differ in a secret. The outsiders then try every
// route, and have to be sent the same in both. Someone has to be able to tell the worlds apart, so
// where nobody may read the secret, the contest's title differs too.
import server/scenarios { TestClient, anonymous, wait }
import server/two_worlds
import ./scene {
  assignment_of, begin, check_in, coach, credit, judge, offer, plan, report_failure, seated_room,
  snapshot_report, told, with_server,
}

with scenarios

// Sends the requests that two_worlds can't make up.
fn try_other_routes(outsiders: [TestClient]) {
  lost = `{"from":"2027-03-01T09:00:10Z","to":"2027-03-01T09:00:20Z","reason":"Noise"}`
  late = `{"name":"Ola","workstation":"pc-3","reason":"Late bus"}`
  for outsider in outsiders {
    _ = outsider.post("/contests/1/release", "")
    _ = outsider.delete("/contests/1/contestants/jan")
    _ = outsider.post("/contests/1/contestants/zofia/credits", lost)
    _ = outsider.post("/contests/1/contestants/jan/move", `{"workstation":"pc-3","reason":"Leak"}`)
    _ = outsider.post("/contests/1/contestants/ola/admit", late)

    // This one is empty, so that it doesn't reopen an outsider's machine.
    _ = outsider.post("/contests/1/credits", lost.replace("09:00:20", "09:00:10"))
  }
}

test "no workstation can tell what the papers are during the countdown" {
  set_time_limit(5m)
  two_worlds.run(with_server, worlds => {
    pcs = seated_room()
    _ = worlds.secretly_either(
      owner: coach(),
      outsiders: [pcs.zofia, pcs.spare, anonymous()],
      () => coach().put("/contests/1", plan(600, "Frogs", "Greedy")),
      () => coach().put("/contests/1", plan(600, "Bridges", "Two pointers", title: "Day 2")),
    )

    _ = begin(3600)
    expect told(pcs.zofia) == "wait before_start"
    try_other_routes([pcs.zofia, pcs.spare, anonymous()])
  })
}

test "nobody else can tell what the papers are while one contestant still has time" {
  set_time_limit(5m)
  two_worlds.run(with_server, worlds => {
    pcs = seated_room()
    _ = worlds.secretly_either(
      owner: pcs.zofia,
      outsiders: [pcs.jan, coach(), judge()],
      () => coach().put("/contests/1", plan(20, "Frogs", "Greedy")),
      () => coach().put("/contests/1", plan(20, "Bridges", "Two pointers")),
    )

    // A longer contest would need regular check-ins, which are too many steps for two_worlds.
    _ = begin(0)
    wait(20s)
    _ = credit("zofia", "09:00:05", "09:00:20")
    expect told(pcs.zofia) == "open working" and told(pcs.jan) == "lock finished"
    try_other_routes([pcs.jan, coach(), judge()])
  })
}

test "a contestant who is working can't tell what the solutions are" {
  set_time_limit(5m)
  two_worlds.run(with_server, worlds => {
    pcs = seated_room()
    _ = worlds.secretly_either(
      owner: coach(),
      outsiders: [pcs.zofia],
      () => coach().put("/contests/1", plan(600, "Frogs", "Greedy")),
      () => coach().put("/contests/1", plan(600, "Frogs", "Two pointers", title: "Day 2")),
    )

    _ = begin(0)
    expect told(pcs.zofia) == "open working"
    try_other_routes([pcs.zofia])
  })
}

test "no other workstation can tell that a contestant has saved" {
  set_time_limit(5m)
  two_worlds.run(with_server, worlds => {
    pcs = seated_room()
    _ = begin(0)
    hers = assignment_of(pcs.zofia)
    _ = worlds.secretly(
      owner: judge(),
      outsiders: [pcs.jan, pcs.spare],
      () => pcs.zofia.post("/check-in", snapshot_report(hers, 1, "int main")),
    )

    worlds.also_get(["/contests/1/contestants/zofia/work"])
    expect offer(pcs.jan, hers, 1, "int main") == "wrong_assignment"
    _ = report_failure("pc-2")
    expect check_in(pcs.spare).text_at("restore.content") == ""
    try_other_routes([pcs.jan, pcs.spare])
  })
}
