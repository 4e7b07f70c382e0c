import server/scenarios { wait }
import ./scene {
  add_machine, begin, check_in, judge, refusal, report_failure, rescue, seated_room, shown_for,
  with_server,
}

with scenarios

test "the start waits for seated machines that are silent, and then fixes today's setup" {
  with_server(() => {
    pcs = seated_room()
    wait(31s)
    refused = begin(0)
    expect refusal(refused) == "409 silent_workstation"
    expect refused.text_at("message").contains("pc-1") and not refused.contains("pc-2")
    expect not judge().get("/contests/1").contains("starts_at")

    for pc in pcs.machines() { _ = check_in(pc, rescue) }
    expect begin(0).status() == 200
    _ = report_failure("pc-1")
    expect shown_for("zofia", "workstation") == "pc-3"
  })
}

test "a silent spare and a contestant who has no machine don't hold up the start" {
  with_server(() => {
    pcs = seated_room()
    wait(30s)
    _ = check_in(pcs.zofia)
    wait(30s)
    _ = report_failure("pc-2")
    expect shown_for("jan", "status") == "needs_spare"
    expect begin(0).status() == 200

    wait(40s)
    expect refusal(begin(0)) == "409 already_started"
  })
}

test "the start's refusal names the first silent machine, even one that's restoring" {
  with_server(() => {
    _ = seated_room()
    _ = add_machine("pc-10")
    _ = report_failure("pc-1")
    expect shown_for("zofia", "workstation") == "pc-10"
    wait(31s)
    expect begin(0).text_at("message") == "Workstation pc-10 hasn't checked in lately."
  })
}
