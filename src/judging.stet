// The routes with which judges stop the clock, give time back and place contestants.
import error
import json { Json }
import time { Timestamp }
import server/http { Request, Response }
import server/saved_state { Tx }
import server/verbs { Verbs }
import ./access { Judge, judge_role }
import ./clock { Second, Span, second_of }
import ./contest { Contest, Pause }
import ./credits { Decision }
import ./names { Handle, Label }
import ./placings { Choice }
import ./seat { Assignment, Credit }
import ./state { State, database }
import ./views { contest_view }
import ./workstation { Setup }

pub fn add_routes(edit router: http.Router<Text>) {
  router.write("POST /contests/:id/pause", pause)
  router.write("POST /contests/:id/resume", resume)
  router.write("POST /contests/:id/credits", credit_room)
  router.write("POST /contests/:id/contestants/:contestant/credits", credit_contestant)
  router.write("POST /contests/:id/contestants/:contestant/interruptions/:number/ruling", rule_on)
  router.write("POST /contests/:id/contestants/:contestant/move", move_contestant)
  router.write("POST /contests/:id/contestants/:contestant/admit", admit_latecomer)
}

// Makes a judge's change, and replies with how the contest then stands.
inline fn write_as_judge(
  by: Judge,
  request: Request,
  id: Int,
  change: fn(edit State, edit Tx) fails error.Error,
) -> Response {
  database.write(request, by.caller, (state, tx) => {
    // The proofs of the rules can't see that `by` has this role.
    if tx.role != judge_role { panic("a Judge has a judge's role") }

    change(edit state, edit tx)
    http.json_of(200, contest_view(state, id, second_of(tx.now)))
  })
}

// The same for an edit of the contest alone, which is given the judge's id and the time.
inline fn judge_contest(
  by: Judge,
  request: Request,
  id: Int,
  decide: fn(edit Contest, Str, Second) fails error.Error,
) -> Response {
  write_as_judge(by, request, id, (state, tx) => {
    var contest = state.contest(id)
    decide(edit contest, tx.user_id, second_of(tx.now))
    state.contests.put(id, contest)
  })
}

data Explained is Json { reason: Label }

fn pause(by: Judge, request: Request, id: Int, why: Explained) -> Response {
  judge_contest(by, request, id, (contest, judge, now) => {
    contest.pause_room(Pause { since: now, judge, reason: why.reason })
  })
}

fn resume(by: Judge, request: Request, id: Int) -> Response {
  judge_contest(by, request, id, (contest, _, now) => contest.resume_room(now))
}

data LostTime is Json { from: Timestamp, to: Timestamp, reason: Label }

fn LostTime.approved_by(self, judge: Str) -> Credit {
  span = Span { from: second_of(@from.moment()), to: second_of(@to.moment()) }
  Credit { span, judge, reason: @reason }
}

fn credit_room(by: Judge, request: Request, id: Int, lost: LostTime) -> Response {
  write_as_judge(by, request, id, (state, tx) => {
    credits.credit_room(edit state, id, lost.approved_by(tx.user_id), second_of(tx.now))
  })
}

fn credit_contestant(
  by: Judge,
  request: Request,
  id: Int,
  contestant: Handle,
  lost: LostTime,
) -> Response {
  write_as_judge(by, request, id, (state, tx) => {
    credit = lost.approved_by(tx.user_id)
    credits.credit_contestant(edit state, id, contestant, credit, second_of(tx.now))
  })
}

// A contestant's interruptions are numbered from 1.
type Ordinal = Int where it >= 1
data Verdict is Json { decision: Decision }

fn rule_on(
  by: Judge,
  request: Request,
  id: Int,
  contestant: Handle,
  number: Ordinal,
  verdict: Verdict,
) -> Response {
  write_as_judge(by, request, id, (state, tx) => {
    now = second_of(tx.now)
    credits.rule_on(edit state, id, contestant, number - 1, verdict.decision, tx.user_id, now)
  })
}

data Move is Json { workstation: Handle, reason: Label, accept_setup: Setup? }

fn move_contestant(
  by: Judge,
  request: Request,
  id: Int,
  contestant: Handle,
  move: Move,
) -> Response {
  write_as_judge(by, request, id, (state, tx) => {
    assignment = Assignment {
      id: tx.new_id(),
      workstation: move.workstation,
      accepted: move.accept_setup,
    }

    choice = Choice { judge: tx.user_id, reason: move.reason, assignment }
    placings.move_contestant(edit state, id, contestant, choice, second_of(tx.now))
  })
}

data Admission is Json { name: Label, workstation: Handle, reason: Label }

fn admit_latecomer(
  by: Judge,
  request: Request,
  id: Int,
  contestant: Handle,
  admission: Admission,
) -> Response {
  write_as_judge(by, request, id, (state, tx) => {
    assignment = Assignment { id: tx.new_id(), workstation: admission.workstation }
    choice = Choice { judge: tx.user_id, reason: admission.reason, assignment }
    placings.admit_latecomer(edit state, id, contestant, admission.name, choice, second_of(tx.now))
  })
}
