// The server's clock is set back by an hour, to the contest's start. So a machine that dies before
// then has a last check-in that's dated in the future.
import server/scenarios { move_clock, wait }
import ./scene {
  add_machine, begin, check_in, decide, finish_of, judge, refusal, release_contest, report_failure,
  restore, run_until, seated_room, shown_for, started_room, with_server,
}

with scenarios

fn room_with_corrected_clock() -> scene.Room {
  pcs = started_room()
  run_until(600, pcs.machines())
  move_clock(50m)
  for pc in pcs.machines() { _ = check_in(pc) }
  move_clock(-1h)
  pcs
}

test "a check-in that's dated in the future holds up the start" {
  with_server(() => {
    move_clock(1h)
    pcs = seated_room()
    move_clock(-1h)
    _ = check_in(pcs.zofia)
    expect begin(0).text_at("message").contains("pc-2")
    _ = check_in(pcs.jan)
    expect begin(0).status() == 200
  })
}

test "a check-in that's dated in the future doesn't cancel the time that's owed" {
  with_server(() => {
    pcs = room_with_corrected_clock()
    _ = report_failure("pc-1")
    wait(45s)
    expect restore(pcs.spare) == "restored"
    expect decide("zofia", "approve").status() == 200
    expect finish_of("zofia") == "09:10:45"
  })
}

test "a check-in that's dated in the future doesn't get a dead spare picked" {
  with_server(() => {
    pcs = room_with_corrected_clock()
    _ = check_in(pcs.zofia)
    _ = add_machine("pc-4")
    _ = report_failure("pc-1")
    expect shown_for("zofia", "workstation") == "pc-4"
  })
}

test "a check-in that's dated in the future doesn't hide a machine's silence" {
  with_server(() => {
    _ = room_with_corrected_clock()
    wait(31s)
    expect judge().get("/workstations").json_at("workstations.0.is_silent") == "true"
  })
}

test "a check-in that's dated in the future doesn't let the solutions out" {
  with_server(() => {
    pcs = room_with_corrected_clock()
    wait(600s)
    _ = check_in(pcs.jan)
    expect refusal(release_contest()) == "409 not_locked"
    _ = check_in(pcs.zofia)
    expect release_contest().status() == 200
  })
}

test "a machine that checks in isn't shown as silent while the clock catches up a small step" {
  with_server(() => {
    pc = add_machine("pc-1")
    move_clock(each(-1s, -60s, -61s))
    _ = check_in(pc)
    expect judge().get("/workstations").json_at("workstations.0.is_silent") == "false"
  })
}
