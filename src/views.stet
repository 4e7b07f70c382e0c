// How a contest is shown to staff.
import json { Json }
import time { Timestamp }
import ./clock { timestamp }
import ./contest { Contest }
import ./seat { Seat }

pub data ContestView is Json {
  id: Int,
  title: Text,
  duration_seconds: Int,
  starts_at: Timestamp?,
  contestants: List<ContestantView>,
}

pub data ContestantView { id: Text, name: Text, workstation: Text? }

pub fn contest_view(id: Int, contest: Contest) -> ContestView {
  contestants = contest.seats.map((contestant, seat) => contestant_view(contestant, seat))
  ContestView {
    id,
    title: contest.title,
    duration_seconds: contest.length,
    starts_at: contest.starts_at.map(at => timestamp(at)),
    contestants: contestants.sorted_by(contestant => contestant.id),
  }
}

fn contestant_view(id: Str, seat: Seat) -> ContestantView {
  ContestantView { id, name: seat.name, workstation: seat.assignment?.workstation }
}
