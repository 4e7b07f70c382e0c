// The routes with which judges stop the clock and give time back.
import json { Json }
import time { Timestamp }
import server/http { Request, Response }
import server/verbs { Verbs }
import ./access { Judge }
import ./clock { Span, second_of }
import ./contest { Pause }
import ./names { Handle, Label }
import ./seat { Credit }
import ./state { database }
import ./views { contest_view }

pub fn add_routes(edit router: http.Router<Text>) {
  router.write("POST /contests/:id/pause", pause)
  router.write("POST /contests/:id/resume", resume)
  router.write("POST /contests/:id/credits", credit_room)
  router.write("POST /contests/:id/contestants/:contestant/credits", credit_contestant)
  router.write("POST /contests/:id/contestants/:contestant/interruptions/:number/ruling", rule_on)
}

data Explained is Json { reason: Label }

fn pause(by: Judge, request: Request, id: Int, why: Explained) -> Response {
  database.write(request, by.caller, (state, tx) => {
    now = second_of(tx.now)
    var contest = state.contest(id)
    contest.pause_room(Pause { since: now, judge: tx.user_id, reason: why.reason })
    state.contests.put(id, contest)
    http.json_of(200, contest_view(id, contest, now))
  })
}

fn resume(by: Judge, request: Request, id: Int) -> Response {
  database.write(request, by.caller, (state, tx) => {
    now = second_of(tx.now)
    var contest = state.contest(id)
    contest.resume_room(now)
    state.contests.put(id, contest)
    http.json_of(200, contest_view(id, contest, now))
  })
}

data LostTime is Json { from: Timestamp, to: Timestamp, reason: Label }

fn LostTime.approved_by(self, judge: Str) -> Credit {
  span = Span { from: second_of(@from.moment()), to: second_of(@to.moment()) }
  Credit { span, judge, reason: @reason }
}

fn credit_room(by: Judge, request: Request, id: Int, lost: LostTime) -> Response {
  database.write(request, by.caller, (state, tx) => {
    now = second_of(tx.now)
    var contest = state.contest(id)
    contest.credit_room(lost.approved_by(tx.user_id), now)
    state.contests.put(id, contest)
    http.json_of(200, contest_view(id, contest, now))
  })
}

fn credit_contestant(
  by: Judge,
  request: Request,
  id: Int,
  contestant: Handle,
  lost: LostTime,
) -> Response {
  database.write(request, by.caller, (state, tx) => {
    now = second_of(tx.now)
    var contest = state.contest(id)
    contest.credit_contestant(contestant, lost.approved_by(tx.user_id), now)
    state.contests.put(id, contest)
    http.json_of(200, contest_view(id, contest, now))
  })
}

// A contestant's interruptions are numbered from 1.
type Ordinal = Int where it >= 1
type Decision = approve | reject
data Verdict is Json { decision: Decision }

fn rule_on(
  by: Judge,
  request: Request,
  id: Int,
  contestant: Handle,
  number: Ordinal,
  verdict: Verdict,
) -> Response {
  database.write(request, by.caller, (state, tx) => {
    now = second_of(tx.now)
    var contest = state.contest(id)
    match verdict.decision {
      :approve => contest.approve(contestant, number - 1, tx.user_id, now)
      :reject => contest.reject(contestant, number - 1, tx.user_id)
    }

    state.contests.put(id, contest)
    http.json_of(200, contest_view(id, contest, now))
  })
}
