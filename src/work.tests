import server/scenarios { power_loss, start, wait }
import ./scene {
  assignment_of, begin, coach, offer, saved_work, seated_room, sit, started_room, with_server,
}

with scenarios

test "saved work survives a power failure, and only a later revision replaces it" {
  with_server(() => {
    pc = started_room().zofia
    assignment = assignment_of(pc)
    expect saved_work("zofia") == "0 "
    expect offer(pc, assignment, 2, "int main") == "saved"

    power_loss()
    start([])
    expect offer(pc, assignment, 2, "int main") == "already_saved"
    expect offer(pc, assignment, 2, "other") == "outdated"
    expect offer(pc, assignment, 1, "int") == "outdated"
    expect saved_work("zofia") == "2 int main"
    expect offer(pc, assignment, 3, "int main()") == "saved"
    expect saved_work("zofia") == "3 int main()" and saved_work("jan") == "0 "
    expect coach().get("/contests/1/contestants/ola/work").status() == 404
  })
}

test "work is accepted only between the start and the finish" {
  with_server(() => {
    pc = seated_room().zofia
    assignment = assignment_of(pc)
    _ = begin(1)
    expect offer(pc, assignment, 1, "early") == "not_open"
    wait(600s)
    expect offer(pc, assignment, 2, "just in time") == "saved"
    wait(1s)
    expect offer(pc, assignment, 3, "late") == "not_open"
    expect saved_work("zofia") == "2 just in time"
  })
}

test "work needs the right workstation and its current assignment" {
  with_server(() => {
    pcs = seated_room()
    earlier = assignment_of(pcs.zofia)
    _ = sit("zofia", "pc-1")
    _ = begin(0)
    current = assignment_of(pcs.zofia)
    expect offer(pcs.zofia, earlier, 1, "left over") == "wrong_assignment"
    expect offer(pcs.jan, current, 1, "a neighbor's") == "wrong_assignment"
    expect offer(pcs.spare, current, 1, "a spare's") == "wrong_assignment"
    expect saved_work("zofia") == "0 " and saved_work("jan") == "0 "
  })
}
