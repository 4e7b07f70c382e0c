import server/scenarios { wait }
import ./scene {
  add_machine, begin, check_in, interruptions_of, judge, refusal, report_failure, rescue, run_until,
  seated_room, shown_for, sit, upgraded, with_server,
}

with scenarios

test "the start waits for seated machines that are silent, and then fixes today's setup" {
  with_server(() => {
    pcs = seated_room()
    wait(31s)
    refused = begin(0)
    expect refusal(refused) == "409 silent_workstation"
    expect refused.text_at("message").contains("pc-1") and not refused.contains("pc-2")
    expect not judge().get("/contests/1").contains("starts_at")

    for pc in pcs.machines() { _ = check_in(pc, rescue) }
    expect begin(0).status() == 200
    _ = report_failure("pc-1")
    expect shown_for("zofia", "workstation") == "pc-3"
  })
}

test "a silent spare and a contestant who has no machine don't hold up the start" {
  with_server(() => {
    pcs = seated_room()
    wait(30s)
    _ = check_in(pcs.zofia)
    wait(30s)
    _ = report_failure("pc-2")
    expect shown_for("jan", "status") == "needs_spare"
    expect begin(0).status() == 200

    wait(40s)
    expect refusal(begin(0)) == "409 already_started"
  })
}

test "the start's refusal names the first silent machine, even one that's restoring" {
  with_server(() => {
    _ = seated_room()
    _ = add_machine("pc-10")
    _ = report_failure("pc-1")
    expect shown_for("zofia", "workstation") == "pc-10"
    wait(31s)
    expect begin(0).text_at("message") == "Workstation pc-10 hasn't checked in lately."
  })
}

test "a start that's refused fixes nobody's setup" {
  with_server(() => {
    pcs = seated_room()
    run_until(31, [pcs.zofia])
    expect refusal(begin(0)) == "409 silent_workstation"
    _ = check_in(pcs.zofia, rescue)
    _ = report_failure("pc-1")
    expect shown_for("zofia", "interruptions.0.needs.image") == "rescue"
  })
}

test "someone whose machine was reported needs the room's new image once they're reseated" {
  with_server(() => {
    pcs = seated_room(20, ["ala", "jan"])
    _ = check_in(pcs.spare, upgraded)
    _ = report_failure("pc-1")
    expect shown_for("ala", "status") == "needs_spare"
    expect sit("ala", "pc-3").status() == 200
    expect shown_for("ala", "status") == "before_start" and interruptions_of("ala").is_empty()

    expect begin(0).status() == 200
    _ = add_machine("pc-4", upgraded)
    _ = report_failure("pc-3")
    expect shown_for("ala", "workstation") == "pc-4"
    expect shown_for("ala", "interruptions.0.needs.image") == "oi-2028"
  })
}
