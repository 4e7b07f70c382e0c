// Tests of the whole server, with callers who act at once and a disk that fails.
import tasks
import server/scenarios { move_clock }
import ./scene {
  assignment_of, check_in, coach, credit, decide, finish_of, interrupt_zofia, judge, offer,
  release_contest, report_failure, saved_work, shown_for, snapshot_report, started_room,
  with_server,
}

with scenarios

test "when two machines fail at once, only one contestant gets the last spare" {
  with_server(() => {
    _ = started_room()
    _ = simulate(only: [], () => tasks.map_index(2, i => report_failure("pc-{i + 1}").status()))
    statuses = [shown_for("jan", "status"), shown_for("zofia", "status")]
    expect statuses.sorted() == ["needs_spare", "restoring"]
  })
}

test "a snapshot that races its machine's failure is either restored or refused" {
  with_server(() => {
    pcs = started_room()
    assignment = assignment_of(pcs.zofia)
    (receipt, _) = simulate(only: [], () => {
      tasks.all(
        () => offer(pcs.zofia, assignment, 1, "last"),
        () => report_failure("pc-1").status(),
      )
    })

    sent = check_in(pcs.spare).text_at("restore.content")
    expect (receipt == "saved" and sent == "last") or (receipt == "wrong_assignment" and sent == "")
  })
}

test "of a credit and a release that race, only one succeeds" {
  with_server(() => {
    pcs = started_room()
    move_clock(600s)
    for pc in [pcs.zofia, pcs.jan] { _ = check_in(pc) }
    statuses = simulate(only: [], () => {
      tasks.all(
        () => credit("jan", "09:01:00", "09:02:00").status(),
        () => release_contest().status(),
      )
    })

    expect statuses == (200, 409) or statuses == (409, 200)
  })
}

test "whatever fails, work that was acknowledged is kept" {
  with_server(() => {
    pc = started_room().zofia
    report = snapshot_report(assignment_of(pc), 1, "int main")
    reply = simulate(() => pc.post("/check-in", report))
    if reply.end is :status(200) {
      expect saved_work("zofia") == "1 int main"
    } else {
      expect ["0 ", "1 int main"].has(saved_work("zofia"))
    }
  })
}

test "whatever fails, an approval that's sent again counts once" {
  with_server(() => {
    interrupt_zofia(started_room(), 45s)
    _ = simulate(() => decide("zofia", "approve"))
    _ = decide("zofia", "approve")
    expect finish_of("zofia") == "09:10:45" and shown_for("zofia", "credits.size") == "1"
  })
}
