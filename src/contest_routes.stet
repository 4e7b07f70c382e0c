// The routes with which coaches set up and run a contest.
import error
import json { Json }
import time { Timestamp }
import server/http { Created, Request, Response }
import server/verbs { Verbs }
import ./access { Coach, Official }
import ./clock { Length, second_of, timestamp }
import ./contest { Contest }
import ./names { Handle, Label }
import ./papers { Document, Papers, max_document_bytes }
import ./seat { Assignment, Seat }
import ./starting
import ./state { State, database }
import ./views { ContestView, contest_view }
import ./work { Work }

// A plan has two documents and a few short fields, and JSON may spell each byte as six.
const max_plan_bytes = 2 * 6 * max_document_bytes + 65_536

pub fn add_routes(edit router: http.Router<Text>) {
  router.with(http.Options { max_body: max_plan_bytes, cpu: 10s }, group => {
    group.write("POST /contests", create)
    group.write("PUT /contests/:id", revise)
  })

  router.read("GET /contests", list)
  router.read("GET /contests/:id", show)
  router.write("PUT /contests/:id/contestants/:contestant", seat_contestant)
  router.write("DELETE /contests/:id/contestants/:contestant", unseat_contestant)
  router.read("GET /contests/:id/contestants/:contestant/work", show_work)
  router.write("POST /contests/:id/start", set_start)
}

data Plan is Json {
  title: Label,
  duration_seconds: Length,
  problems: Document,
  solutions: Document,
}

fn Plan.papers(self) -> Papers {
  claim result.problems == @problems and result.has_solutions(@solutions)

  Papers(@problems, @solutions)
}

fn create(coach: Coach, request: Request, plan: Plan) -> Response {
  database.write(request, coach.caller, (state, tx) => {
    if state.live_contest() is not none {
      fail error.conflict("The last contest's solutions aren't released.", code: "room_in_use")
    }

    contest = Contest(plan.title, plan.duration_seconds)
    state.current_id += 1
    state.contests.insert(state.current_id, contest)
    state.papers.insert(state.current_id, plan.papers())
    Created(contest_view(state, state.current_id, second_of(tx.now))).respond()
  })
}

fn revise(coach: Coach, request: Request, id: Int, plan: Plan) -> Response {
  database.write(request, coach.caller, (state, tx) => {
    var contest = state.contest(id)
    contest.revise(plan.title, plan.duration_seconds)
    state.contests.put(id, contest)
    state.papers.put(id, plan.papers())
    http.json_of(200, contest_view(state, id, second_of(tx.now)))
  })
}

data Summary { id: Int, title: Text, released_at: Timestamp? }
data Listing is Json { contests: List<Summary> }

fn list(_: Official, request: Request) -> Listing {
  database.read(request, state => {
    contests = state.contests.all().to_list().map(((id, contest)) => {
      Summary {
        id,
        title: contest.title,
        released_at: contest.released_at.map(at => timestamp(at)),
      }
    })

    Listing { contests }
  })
}

fn show(_: Official, request: Request, id: Int) -> ContestView {
  now = second_of(Clock.now())
  database.read(request, state => contest_view(state, id, now))
}

data Seating is Json { name: Label, workstation: Handle }

fn seat_contestant(
  coach: Coach,
  request: Request,
  id: Int,
  contestant: Handle,
  seating: Seating,
) -> Response {
  database.write(request, coach.caller, (state, tx) => {
    contest = state.contest(id)

    // Its setup has to be known, or no spare could be matched to it.
    _ = state.workstation_in_service(seating.workstation)
    contest.check_unstarted()
    if state.seat_at(id, seating.workstation) is some((occupant, _)) and occupant != contestant {
      fail error.conflict("Another contestant has that workstation.", code: "workstation_taken")
    }

    assignment = Assignment { id: tx.new_id(), workstation: seating.workstation }
    state.add_seat(id, contestant, Seat { name: seating.name, assignment })
    http.json_of(200, contest_view(state, id, second_of(tx.now)))
  })
}

fn unseat_contestant(coach: Coach, request: Request, id: Int, contestant: Handle) -> Response {
  database.write(request, coach.caller, (state, _) => {
    state.contest(id).check_unstarted()
    state.remove_seat(id, contestant)
    http.empty(204)
  })
}

fn show_work(_: Official, request: Request, id: Int, contestant: Handle) -> Work {
  database.read(request, state => {
    if not state.seats.has((id, contestant)) { fail error.not_found() }
    state.saved_work(id, contestant)
  })
}

// A countdown lets every machine hear of the start before it comes.
type Delay = Int where 0 <= it <= 3600
data Countdown is Json { in_seconds: Delay }

fn set_start(coach: Coach, request: Request, id: Int, countdown: Countdown) -> Response {
  database.write(request, coach.caller, (state, tx) => {
    now = second_of(tx.now)
    starting.set_start(edit state, id, now + countdown.in_seconds, now)
    http.json_of(200, contest_view(state, id, now))
  })
}
