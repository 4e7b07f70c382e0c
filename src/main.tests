// Tests of the whole server, with callers who act at once and a disk that fails.
import tasks
import server/access_test { Customer }
import server/request_search
import server/scenarios { move_clock }
import ./scene {
  add_contest, add_machine, admit_at, assignment_of, begin, check_in, coach, credit, decide,
  finish_of, interrupt_zofia, judge, move_to, offer, pause_room, plan, release_contest, repair,
  report_failure, restore, resume_room, saved_work, shown_for, sit, snapshot_report, started_room,
  with_server,
}

with scenarios

test "when two machines fail at once, only one contestant gets the last spare" {
  with_server(() => {
    _ = started_room()
    _ = simulate(only: [], () => tasks.map_index(2, i => report_failure("pc-{i + 1}").status()))
    statuses = [shown_for("jan", "status"), shown_for("zofia", "status")]
    expect statuses.sorted() == ["needs_spare", "restoring"]
  })
}

test "a snapshot that races its machine's failure is either restored or refused" {
  with_server(() => {
    pcs = started_room()
    assignment = assignment_of(pcs.zofia)
    (receipt, _) = simulate(only: [], () => {
      tasks.all(
        () => offer(pcs.zofia, assignment, 1, "last"),
        () => report_failure("pc-1").status(),
      )
    })

    sent = check_in(pcs.spare).text_at("restore.content")
    expect (receipt == "saved" and sent == "last") or (receipt == "wrong_assignment" and sent == "")
  })
}

test "a snapshot that races a move is either restored or refused" {
  with_server(() => {
    pcs = started_room()
    assignment = assignment_of(pcs.zofia)
    (receipt, _) = simulate(only: [], () => {
      tasks.all(
        () => offer(pcs.zofia, assignment, 1, "last"),
        () => move_to("zofia", "pc-3").status(),
      )
    })

    sent = check_in(pcs.spare).text_at("restore.content")
    expect (receipt == "saved" and sent == "last") or (receipt == "wrong_assignment" and sent == "")
  })
}

test "of a move, an admission and a failure that race, only one gets the last spare" {
  with_server(() => {
    pcs = started_room()
    (moved, admitted, _) = simulate(only: [], () => {
      tasks.all(
        () => move_to("zofia", "pc-3").status(),
        () => admit_at("ola", "pc-3").status(),
        () => report_failure("pc-2").status(),
      )
    })

    winner = check_in(pcs.spare).text_at("contestant.id")
    expect moved == if winner == "zofia" { 200 } else { 409 }
    expect admitted == if winner == "ola" { 200 } else { 409 }
    expect shown_for("zofia", "status") == if winner == "zofia" { "restoring" } else { "working" }
  })
}

test "of a credit and a release that race, only one succeeds" {
  with_server(() => {
    pcs = started_room(20)
    move_clock(20s)
    for pc in [pcs.zofia, pcs.jan] { _ = check_in(pc) }
    statuses = simulate(only: [], () => {
      tasks.all(
        () => credit("jan", "09:00:05", "09:00:20").status(),
        () => release_contest().status(),
      )
    })

    expect statuses == (200, 409) or statuses == (409, 200)
  })
}

test "whatever fails, work that was acknowledged is kept" {
  with_server(() => {
    pc = started_room().zofia
    report = snapshot_report(assignment_of(pc), 1, "int main")
    reply = simulate(() => pc.post("/check-in", report))
    if reply.end is :status(200) {
      expect saved_work("zofia") == "1 int main"
    } else {
      expect ["0 ", "1 int main"].has(saved_work("zofia"))
    }
  })
}

test "whatever fails, an approval that's sent again counts once" {
  with_server(() => {
    interrupt_zofia(started_room(), 45s)
    _ = simulate(() => decide("zofia", "approve"))
    _ = decide("zofia", "approve")
    expect finish_of("zofia") == "09:10:45" and shown_for("zofia", "credits.size") == "1"
  })
}

test "whatever fails, a move that's sent again is made once" {
  with_server(() => {
    pcs = started_room()
    _ = simulate(() => move_to("zofia", "pc-3"))
    _ = check_in(pcs.spare)  // A fault can last long enough to leave it silent.
    _ = move_to("zofia", "pc-3")
    expect shown_for("zofia", "workstation") == "pc-3"
    expect shown_for("zofia", "placings.size") == "1"
      and shown_for("zofia", "interruptions.size") == "1"
  })
}

type Stage = empty | seated | interrupted | finished

// The stage from which the search has to get each of these routes to save something.
const staged_routes: List<(Stage, Text)> = [
  (:empty, "POST /contests"),
  (:seated, "PUT /contests/:id"),
  (:seated, "PUT /contests/:id/contestants/:contestant"),
  (:seated, "DELETE /contests/:id/contestants/:contestant"),
  (:seated, "POST /contests/:id/start"),
  (:interrupted, "POST /contests/:id/pause"),
  (:interrupted, "POST /contests/:id/resume"),
  (:interrupted, "POST /contests/:id/credits"),
  (:interrupted, "POST /contests/:id/contestants/:contestant/credits"),
  (:interrupted, "POST /contests/:id/contestants/:contestant/interruptions/:number/ruling"),
  (:interrupted, "POST /contests/:id/contestants/:contestant/move"),
  (:finished, "POST /contests/:id/contestants/:contestant/admit"),
  (:finished, "POST /contests/:id/release"),
]

// Takes the room to a stage. There is one room, so a second call only adds spares.
fn set_up_search(name: Str, stage: Stage) -> Customer {
  (first, second) = ("{name.lower_ascii()}-1", "{name.lower_ascii()}-2")
  (pc, spare) = (add_machine(first), add_machine(second))
  everyone = Customer { people: [coach(), judge(), pc, spare] }
  if stage is :empty or add_contest().status() != 201 { return everyone }

  _ = coach().put("/contests/1", plan(60))
  _ = sit("jan", second)
  _ = coach().delete("/contests/1/contestants/jan")
  _ = sit("zofia", first)
  if stage is :seated { return everyone }

  _ = begin(0)
  expect offer(pc, assignment_of(pc), 1, "int main") == "saved"
  if stage is :finished {
    expect admit_at("ola", second).status() == 200
    _ = report_failure(second)
    move_clock(60s)
    for machine in [pc, spare] { _ = check_in(machine) }
    for who in ["ola", "zofia"] { expect decide(who, "reject").status() == 200 }
    _ = repair(second)
    return everyone
  }

  _ = report_failure(first)
  for workstation in [first, second] {
    _ = repair(workstation)
    expect move_to("zofia", workstation).status() == 200
  }

  _ = pause_room()
  move_clock(20s)
  _ = resume_room()
  expect restore(spare) == "restored" and decide("zofia", "approve").status() == 200
  for whom in [none, some("zofia")] { _ = credit(whom, "09:00:10", "09:00:15") }
  _ = repair(first)
  _ = report_failure(second)
  everyone
}

// The proofs say nothing of a request that panics.
test "no request panics or breaks a rule" (seed: request_search.Seed) {
  set_time_limit(5m)
  stage = each(Stage.all)
  elsewhere = staged_routes.filter(((its_stage, _)) => its_stage != stage)
  except = elsewhere.map(((_, route)) => route[..])
  request_search.run(with_server, seed, name => set_up_search(name, stage), except)
}
