// Closing a contest for good, and handing out its solutions.
import error
import json { Json }
import server/http { Request, Response, SignedIn }
import server/verbs { Verbs }
import ./access { Coach, is_official }
import ./clock { Second, second_of }
import ./contest { Contest }
import ./papers { document_reply_cpu }
import ./seat { Seat, SeatKey }
import ./state { State, database }
import ./views { contest_view }

pub fn add_routes(edit router: http.Router<Text>) {
  router.write("POST /contests/:id/release", release_solutions)
  router.with(http.Options { cpu: document_reply_cpu }, group => {
    group.read("GET /solutions", send_solutions)
    group.read("GET /contests/:id/solutions", send_solutions_of)
  })
}

spec fn is_heard_from(state: State, contest: Contest, seat: Seat, now: Second) -> Bool {
  if seat.assignment is some(assignment) {
    state.workstations.row(assignment.workstation)?.last_contact is some(contact)
      and contest.timer(seat, now) is some(timer)
      and timer.finish() <= contact.at <= now
  }
}

// A machine that hasn't checked in since its contestant's finish may have failed unnoticed, and the
// contestant would then be owed time.
fn are_all_heard_from(
  state: State,
  contest: Contest,
  seats: [(SeatKey, Seat)],
  now: Second,
) -> Bool {
  claim result == every (_, seat) in seats { is_heard_from(state, contest, seat, now) }

  for (_, seat) in seats {
    assignment = seat.assignment else continue
    timer = contest.timer(seat, now) else panic("a finished contest has started")
    workstation =
      state.workstations.get(assignment.workstation) else panic("a seated workstation is enrolled")
    if not workstation.was_last_heard_between(timer.finish(), now) { return false }
  }

  true
}

spec fn is_everyone_done(state: State, id: Int, contest: Contest, now: Second) -> Bool {
  every who: Text {
    if state.seats.row((id, who)) is some(seat) {
      contest.is_over_for(seat, now) and is_heard_from(state, contest, seat, now)
    }
  }
}

fn close_contest(edit state: State, id: Int, now: Second) {
  // Nothing else holds up a release.
  claim succeeds
    == ((old state).contests.row(id) is some(was)
      and was.is_under_way()
      and was.pause is none
      and is_everyone_done(old state, id, was, now))

  claim if succeeds { state.contests.row(id)?.released_at == now }

  var contest = state.contest(id)
  seats = state.seats_in(id)
  contest.release(seats, now)
  if not are_all_heard_from(state, contest, seats, now) {
    fail error.conflict(
      "A workstation hasn't checked in since its contestant's finish.",
      code: "not_locked",
    )
  }

  state.contests.put(id, contest)
}

fn release_solutions(coach: Coach, request: Request, id: Int) -> Response {
  database.write(request, coach.caller, (state, tx) => {
    now = second_of(tx.now)
    close_contest(edit state, id, now)
    http.json_of(200, contest_view(state, id, now))
  })
}

pub fn current_solutions(state: State) -> Text {
  claim succeeds == (state.contests.row(state.current_id)?.released_at is not none)
  claim if succeeds {
    state.papers.row(state.current_id) is some(current) and current.has_solutions(result)
  }

  contest = state.contest(state.current_id)
  papers = state.papers.get(state.current_id) else panic("every contest has its papers")
  papers.solutions_after(contest)
}

data Solutions is Json { solutions: Text }

// Staff wait for the release too, since they may be sitting at one of the machines.
fn send_solutions(_: SignedIn<Text>, request: Request) -> Solutions {
  Solutions { solutions: database.read(request, state => current_solutions(state)) }
}

spec fn is_room_done(state: State, now: Second) -> Bool {
  if state.contests.row(state.current_id) is some(latest) and latest.is_under_way() {
    is_everyone_done(state, state.current_id, latest, now)
  }
}

// Whether anyone has time left or may be owed some. Nobody has until the start is set.
fn may_time_remain(state: State, now: Second) -> Bool {
  contest = state.live_contest() else return false
  if contest.starts_at is none { return false }
  seats = state.seats_in(state.current_id)
  not (contest.has_everyone_finished(seats, now) and are_all_heard_from(state, contest, seats, now))
}

pub fn solutions_of(state: State, id: Int, is_for_staff: Bool, now: Second) -> Text {
  claim succeeds
    == (state.contests.row(id)?.released_at is not none
      and (is_for_staff or is_room_done(state, now)))

  claim if succeeds {
    state.papers.row(id) is some(stored) and stored.has_solutions(result)
  }

  // Nobody who is still competing could read them on a neighbor's screen.
  claim if succeeds and not is_for_staff {
    if state.contests.row(state.current_id) is some(latest) and latest.starts_at is not none {
      every who: Text {
        if state.seats.row((state.current_id, who)) is some(seat) {
          latest.status(seat, now) is :finished
        }
      }
    }
  }

  contest = state.contest(id)

  // No machine gets solutions while time may remain, even an earlier contest's (NOTES.md, rule 3).
  if contest.released_at is not none and not is_for_staff and may_time_remain(state, now) {
    fail error.forbidden(
      "Someone in a later contest has time left, or may be owed some.",
      code: "time_remaining",
    )
  }

  papers = state.papers.get(id) else panic("every contest has its papers")
  papers.solutions_after(contest)
}

fn send_solutions_of(caller: SignedIn<Text>, request: Request, id: Int) -> Solutions {
  now = second_of(Clock.now())
  is_for_staff = is_official(caller)
  solutions = database.read(request, state => solutions_of(state, id, is_for_staff, now))
  Solutions { solutions }
}
