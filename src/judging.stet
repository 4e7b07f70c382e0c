// The routes with which judges stop the clock and give time back.
import error
import json { Json }
import time { Timestamp }
import server/http { Request, Response }
import server/verbs { Verbs }
import ./access { Judge, judge_role }
import ./clock { Second, Span, second_of }
import ./contest { Contest, Pause }
import ./names { Handle, Label }
import ./seat { Credit }
import ./state { database }
import ./views { contest_view }

pub fn add_routes(edit router: http.Router<Text>) {
  router.write("POST /contests/:id/pause", pause)
  router.write("POST /contests/:id/resume", resume)
  router.write("POST /contests/:id/credits", credit_room)
  router.write("POST /contests/:id/contestants/:contestant/credits", credit_contestant)
  router.write("POST /contests/:id/contestants/:contestant/interruptions/:number/ruling", rule_on)
}

// Edits a contest, given the judge's id and the time, and replies with how it then stands.
inline fn judge_contest(
  by: Judge,
  request: Request,
  id: Int,
  decide: fn(edit Contest, Str, Second) fails error.Error,
) -> Response {
  database.write(request, by.caller, (state, tx) => {
    // The proofs of the rules can't see that `by` has this role.
    if tx.role != judge_role { panic("a Judge has a judge's role") }

    now = second_of(tx.now)
    var contest = state.contest(id)
    decide(edit contest, tx.user_id, now)
    state.contests.put(id, contest)
    http.json_of(200, contest_view(id, contest, now))
  })
}

data Explained is Json { reason: Label }

fn pause(by: Judge, request: Request, id: Int, why: Explained) -> Response {
  judge_contest(by, request, id, (contest, judge, now) => {
    contest.pause_room(Pause { since: now, judge, reason: why.reason })
  })
}

fn resume(by: Judge, request: Request, id: Int) -> Response {
  judge_contest(by, request, id, (contest, _, now) => contest.resume_room(now))
}

data LostTime is Json { from: Timestamp, to: Timestamp, reason: Label }

fn LostTime.approved_by(self, judge: Str) -> Credit {
  span = Span { from: second_of(@from.moment()), to: second_of(@to.moment()) }
  Credit { span, judge, reason: @reason }
}

fn credit_room(by: Judge, request: Request, id: Int, lost: LostTime) -> Response {
  judge_contest(by, request, id, (contest, judge, now) => {
    contest.credit_room(lost.approved_by(judge), now)
  })
}

fn credit_contestant(
  by: Judge,
  request: Request,
  id: Int,
  contestant: Handle,
  lost: LostTime,
) -> Response {
  judge_contest(by, request, id, (contest, judge, now) => {
    contest.credit_contestant(contestant, lost.approved_by(judge), now)
  })
}

// A contestant's interruptions are numbered from 1.
type Ordinal = Int where it >= 1
type Decision = approve | reject
data Verdict is Json { decision: Decision }

fn rule_on(
  by: Judge,
  request: Request,
  id: Int,
  contestant: Handle,
  number: Ordinal,
  verdict: Verdict,
) -> Response {
  judge_contest(by, request, id, (contest, judge, now) => match verdict.decision {
    :approve => contest.approve(contestant, number - 1, judge, now)
    :reject => contest.reject(contestant, number - 1, judge)
  })
}
