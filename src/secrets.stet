// Proves that what a workstation is sent doesn't depend on anything that it may not see. Nothing
// calls this code.
import error
import ./check_in { Orders }
import ./clock { Second }
import ./papers { Document, Papers }
import ./release
import ./room
import ./state { State }
import ./work { Outcome, Snapshot, Work }
import ./workstation { Setup }

// Each part of a reply to a workstation. Add a case for each new route that one may call.
pub type Question =
  | orders(Outcome?)
  | outcome(Setup, Snapshot)
  | problems
  | solutions
  | solutions_of(Int)

pub data Asking { workstation: Text, question: Question, now: Second }

type Answer = orders(Orders) | outcome(Outcome) | text(Text) | refused(error.Error)

fn answer_to(state: State, asking: Asking) -> Answer {
  Asking { workstation, question, now } = asking
  match question {
    :orders(outcome) => :orders(check_in.orders_for(state, workstation, outcome, now))
    :outcome(setup, snapshot) => {
      var draft = copy state

      // allow(lost-edit): Only the outcome is sent.
      :outcome(room.answer_snapshot(edit draft, workstation, setup, snapshot, now))
    }
    :problems => :text(room.problems_for(state, workstation, now) catch e { return :refused(e) })
    :solutions => :text(release.current_solutions(state) catch e { return :refused(e) })
    :solutions_of(id) => :text(release.solutions_of(state, id, is_for_staff: false, now) catch e {
      return :refused(e)
    })
  }
}

pub fn hides_unreleased_solutions(
  edit state: State,
  asking: Asking,
  id: Int,
  problems: Document,
  one: Document,
  other: Document,
) -> ProofOnly<Bool> fails nothing {
  claim result

  is_named = asking.question is :solutions_of(named) and named == id
  if (id == state.current_id or is_named) and state.contests.get(id)?.released_at is not none {
    return proof_only(true)
  }

  state.papers.put(id, Papers(problems, one))
  before = answer_to(state, asking)
  state.papers.put(id, Papers(problems, other))
  after = answer_to(state, asking)
  proof_only(identical(before, after))
}

pub fn hides_unopened_problems(
  edit state: State,
  asking: Asking,
  id: Int,
  solutions: Document,
  one: Document,
  other: Document,
) -> ProofOnly<Bool> fails nothing {
  claim result

  is_open = state.contests.get(id) is some(contest)
    and state.seat_at(id, asking.workstation) is some((_, seat))
    and contest.status(seat, asking.now) is :working

  if id == state.current_id and is_open { return proof_only(true) }

  state.papers.put(id, Papers(one, solutions))
  before = answer_to(state, asking)
  state.papers.put(id, Papers(other, solutions))
  after = answer_to(state, asking)
  proof_only(identical(before, after))
}

pub fn hides_work_of_others(
  edit state: State,
  asking: Asking,
  id: Int,
  contestant: Text,
  other: Work,
) -> ProofOnly<Bool> fails nothing {
  claim result

  is_own = state.seats.get((id, contestant)) is some(seat) and seat.is_at(asking.workstation)

  if id == state.current_id and is_own { return proof_only(true) }

  before = answer_to(state, asking)
  state.work.put((id, contestant), other)
  after = answer_to(state, asking)
  proof_only(identical(before, after))
}
