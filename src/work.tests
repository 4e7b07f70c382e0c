import server/scenarios { power_loss, start, wait }
import ./scene {
  assignment_of, begin, coach, interruptions_of, offer, saved_work, seated_room, sit,
  snapshot_report, started_room, with_fault, with_server,
}

with scenarios

test "saved work survives a power failure, and only a later revision replaces it" {
  with_server(() => {
    pc = started_room().zofia
    assignment = assignment_of(pc)
    expect saved_work("zofia") == "0 "
    expect offer(pc, assignment, 2, "int main") == "saved"

    power_loss()
    start([])
    expect offer(pc, assignment, 2, "int main") == "already_saved"
    expect offer(pc, assignment, 2, "other") == "outdated"
    expect offer(pc, assignment, 1, "int") == "outdated"
    expect saved_work("zofia") == "2 int main"
    expect offer(pc, assignment, 3, "int main()") == "saved"
    expect saved_work("zofia") == "3 int main()" and saved_work("jan") == "0 "
    expect coach().get("/contests/1/contestants/ola/work").status() == 404
  })
}

test "work is accepted only between the start and the finish" {
  with_server(() => {
    pc = seated_room().zofia
    assignment = assignment_of(pc)
    _ = begin(1)
    expect offer(pc, assignment, 1, "early") == "not_open"
    wait(600s)
    expect offer(pc, assignment, 2, "just in time") == "saved"
    wait(1s)
    expect offer(pc, assignment, 3, "late") == "not_open"
    expect saved_work("zofia") == "2 just in time"
  })
}

test "work needs the right workstation and its current assignment" {
  with_server(() => {
    pcs = seated_room()
    earlier = assignment_of(pcs.zofia)
    _ = sit("zofia", "pc-1")
    _ = begin(0)
    current = assignment_of(pcs.zofia)
    expect offer(pcs.zofia, earlier, 1, "left over") == "wrong_assignment"
    expect offer(pcs.jan, current, 1, "a neighbor's") == "wrong_assignment"
    expect offer(pcs.spare, current, 1, "a spare's") == "wrong_assignment"
    expect saved_work("zofia") == "0 " and saved_work("jan") == "0 "
  })
}

const three = `{"revision":3,"content":"three"}`

test "a machine that has lost its files is sent the saved work, and no other machine is" {
  with_server(() => {
    pcs = started_room()
    hers = assignment_of(pcs.zofia)
    _ = offer(pcs.zofia, hers, 3, "three")
    for report in [snapshot_report(hers, 0, ""), snapshot_report(hers, 1, "new")] {
      reply = pcs.zofia.post("/check-in", report)
      expect reply.text_at("snapshot") == "outdated" and reply.json_at("restore") == three
      expect reply.text_at("instruction") == "open" and reply.text_at("status") == "working"
    }

    loaded = pcs.zofia.post("/check-in", snapshot_report(hers, 3, "three"))
    expect loaded.text_at("snapshot") == "already_saved" and not loaded.contains(`"restore"`)
    expect interruptions_of("zofia").is_empty()

    for other in [pcs.jan, pcs.spare] {
      reply = other.post("/check-in", snapshot_report(hers, 0, ""))
      expect reply.text_at("snapshot") == "wrong_assignment" and not reply.contains(`"restore"`)
    }
  })
}

test "an outdated snapshot gets the saved work even if it comes with a fault, but only that once" {
  with_server(() => {
    pc = started_room().zofia
    hers = assignment_of(pc)
    _ = offer(pc, hers, 3, "three")
    report = with_fault(snapshot_report(hers, 0, ""))
    reply = pc.post("/check-in", report)
    expect reply.text_at("snapshot") == "outdated" and reply.json_at("restore") == three
    expect reply.text_at("status") == "out_of_service"

    again = pc.post("/check-in", report)
    expect again.text_at("snapshot") == "wrong_assignment" and not again.contains(`"restore"`)
  })
}
