// How a contest is shown to staff, and a contestant to their workstation.
import json { Json }
import time { Timestamp }
import ./clock { Second, timestamp }
import ./contest { Contest }
import ./seat { Credit, Interruption, Placing, Seat }
import ./state { State }
import ./status { Status }
import ./workstation { Setup }

pub data ContestView is Json {
  id: Int,
  title: Text,
  duration_seconds: Int,
  starts_at: Timestamp?,
  paused_since: Timestamp?,
  released_at: Timestamp?,
  room_credits: List<CreditView>,
  contestants: List<ContestantView>,
}

pub data ContestantView is Json {
  id: Text,
  name: Text,
  workstation: Text?,
  status: Status,
  seconds_left: Int,
  pending_seconds: Int,
  finishes_at: Timestamp?,
  interruptions: List<InterruptionView>,
  credits: List<CreditView>,
  placings: List<PlacingView>,
}

pub data InterruptionView {
  number: Int,
  workstation: Text,
  reason: Text,
  needs: Setup,
  from: Timestamp,
  restored_at: Timestamp?,
  ruling: Text,
  judge: Text?,
}

pub data CreditView { from: Timestamp, to: Timestamp, judge: Text, reason: Text }

pub data PlacingView { at: Timestamp, judge: Text, workstation: Text, reason: Text, setup: Setup }

pub fn contest_view(state: State, id: Int, now: Second) -> ContestView {
  contest = state.contest(id)
  rows = state.seats.all().under(id)
  contestants = rows.map(row => contestant_view(contest, row.key().1, row.value(), now))
  ContestView {
    id,
    title: contest.title,
    duration_seconds: contest.length,
    starts_at: contest.starts_at.map(at => timestamp(at)),
    paused_since: contest.pause.map(pause => timestamp(pause.since)),
    released_at: contest.released_at.map(at => timestamp(at)),
    room_credits: contest.room_credits.map(credit_view),
    contestants,  // in the order of their ids
  }
}

pub fn contestant_view(contest: Contest, id: Str, seat: Seat, now: Second) -> ContestantView {
  as_of = contest.released_at else now
  ContestantView {
    id,
    name: seat.name,
    workstation: seat.assignment?.workstation,
    status: contest.status(seat, as_of),
    seconds_left: contest.seconds_left(seat, as_of),
    pending_seconds: contest.pending_seconds(seat, as_of),
    finishes_at: contest.timer(seat, as_of).map(timer => timestamp(timer.finish())),
    interruptions: List.filled_by(
      seat.interruptions.size,
      index => interruption_view(index + 1, seat.interruptions[index]),
    ),
    credits: seat.credits.map(credit_view),
    placings: seat.placings.map(placing_view),
  }
}

fn interruption_view(number: Int, interruption: Interruption) -> InterruptionView {
  (ruling, judge) = match interruption.ruling {
    :pending => ("pending", none)
    :approved(by) => ("approved", some(copy by))
    :rejected(by) => ("rejected", some(copy by))
  }

  InterruptionView {
    number,
    workstation: interruption.workstation,
    reason: interruption.reason,
    needs: interruption.needs,
    from: timestamp(interruption.from),
    restored_at: interruption.restored_at.map(at => timestamp(at)),
    ruling,
    judge,
  }
}

fn credit_view(credit: Credit) -> CreditView {
  CreditView {
    from: timestamp(credit.span.from),
    to: timestamp(credit.span.to),
    judge: credit.judge,
    reason: credit.reason,
  }
}

fn placing_view(placing: Placing) -> PlacingView {
  PlacingView {
    at: timestamp(placing.at),
    judge: placing.judge,
    workstation: placing.workstation,
    reason: placing.reason,
    setup: placing.setup,
  }
}
