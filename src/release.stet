// Closing a contest for good, and handing out its solutions.
import error
import json { Json }
import server/http { Request, Response, SignedIn }
import server/verbs { Verbs }
import ./access { Coach }
import ./clock { Second, second_of }
import ./contest { Contest }
import ./state { State, database }
import ./views { contest_view }

pub fn add_routes(edit router: http.Router<Text>) {
  router.write("POST /contests/:id/release", release_solutions)
  router.read("GET /solutions", send_solutions)
}

// A machine that hasn't checked in since its contestant's finish may have failed unnoticed, and the
// contestant would then be owed time.
fn check_all_heard_from(state: State, contest: Contest, now: Second) {
  for _, seat in contest.seats {
    assignment = seat.assignment else continue
    timer = contest.timer(seat, now) else panic("a finished contest has started")
    contact = state.workstations.get(assignment.workstation)?.last_contact
      else panic("a seated workstation has checked in")
    if contact.at < timer.finish() {
      fail error.conflict(
        "A workstation hasn't checked in since its contestant's finish.",
        code: "not_locked",
      )
    }
  }
}

fn release_solutions(coach: Coach, request: Request, id: Int) -> Response {
  database.write(request, coach.caller, (state, tx) => {
    now = second_of(tx.now)
    var contest = state.contest(id)
    contest.release(now)
    check_all_heard_from(state, contest, now)
    state.contests.put(id, contest)
    http.json_of(200, contest_view(id, contest, now))
  })
}

// Only the current contest's are ever sent, so that none go out during a later contest.
fn current_solutions(state: State) -> Text {
  claim succeeds == (state.contests.row(state.current_id)?.released_at is not none)
  claim if succeeds {
    state.papers.row(state.current_id) is some(current) and current.has_solutions(result)
  }

  contest = state.contest(state.current_id)
  papers = state.papers.get(state.current_id) else panic("every contest has its papers")
  papers.solutions_after(contest)
}

data Solutions is Json { solutions: Text }

// Staff wait for the release too, since they may be sitting at one of the machines.
fn send_solutions(_: SignedIn<Text>, request: Request) -> Solutions {
  Solutions { solutions: database.read(request, state => current_solutions(state)) }
}
