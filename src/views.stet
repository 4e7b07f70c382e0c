// How a contest is shown to staff, and a contestant to their workstation.
import json { Json }
import time { Timestamp }
import ./clock { Second, timestamp }
import ./contest { Contest }
import ./seat { Seat }
import ./status { Status }

pub data ContestView is Json {
  id: Int,
  title: Text,
  duration_seconds: Int,
  starts_at: Timestamp?,
  contestants: List<ContestantView>,
}

pub data ContestantView is Json {
  id: Text,
  name: Text,
  workstation: Text?,
  status: Status,
  seconds_left: Int,
  finishes_at: Timestamp?,
}

pub fn contest_view(id: Int, contest: Contest, now: Second) -> ContestView {
  contestants =
    contest.seats.map((contestant, seat) => contestant_view(contest, contestant, seat, now))
  ContestView {
    id,
    title: contest.title,
    duration_seconds: contest.length,
    starts_at: contest.starts_at.map(at => timestamp(at)),
    contestants: contestants.sorted_by(contestant => contestant.id),
  }
}

pub fn contestant_view(contest: Contest, id: Str, seat: Seat, now: Second) -> ContestantView {
  ContestantView {
    id,
    name: seat.name,
    workstation: seat.assignment?.workstation,
    status: contest.status(seat, now),
    seconds_left: contest.seconds_left(now),
    finishes_at: contest.timer().map(timer => timestamp(timer.finish())),
  }
}
