// The stored data, and the rules that every change to it has to pass.
import error
import server/saved_state { Tx }
import server/store
import ./access { judge_role }
import ./clock { Second, second_of }
import ./contest { Contest }
import ./machine { Workstation }
import ./papers { Papers }
import ./work { Work }

pub type State {
  // By name.
  pub workstations: store.Table<Text, Workstation, store.InMemory, WorkstationIndexes> =
    store.Table(),
  pub contests: store.Table<Int, Contest> = store.Table(),
  pub papers: store.Table<Int, Papers> = store.Table(),      // by contest
  pub work: store.Table<(Int, Text), Work> = store.Table(),  // by contest and contestant
  // The latest contest, which is the one that the workstations follow. It's 0 before the first.
  pub current_id: Int = 0,
}

pub State is store.Tables

pub const database = saved_state.Database<State>.new()

pub fn State.contest(self, id: Int) -> Contest { error.found(@contests.get(id)) }

// Returns the current contest, unless its solutions have been released.
pub fn State.live_contest(self) -> Contest? {
  contest = try @contests.get(@current_id)
  if contest.released_at is none { contest } else { none }
}

// Whether the current contest, which was live and still is, is the only one that may have changed.
pub spec fn State.keeps_contests_of(self, earlier: State) -> Bool {
  @current_id == earlier.current_id
    and (identical(@contests, earlier.contests)
      or (@contests.differs_only_at(earlier.contests, @current_id)
        and earlier.contests.row(@current_id) is some(was)
        and was.released_at is none
        and @contests.row(@current_id) is some(contest)
        and contest.released_at is none))
}

pub fn State.saved_work(self, id: Int, contestant: Str) -> Work {
  @work.get((id, contestant)) else Work {}
}

pub data WorkstationIndexes { token_hash: store.Index<Text> }

WorkstationIndexes is store.Indexes<Text, Workstation> {
  fn add_keys(edit self, _name: Text, workstation: Workstation) {
    @token_hash.add_unique(workstation.token_hash)
  }
}

pub State is saved_state.Stored {
  // A workstation's token may be replaced while a request that used it is waiting for its turn.
  fn check_caller(self, user: saved_state.AppUser, _now: Moment) {
    hash = user.key_hash else return
    if @workstations.get(user.id)?.token_hash != hash {
      fail error.new(401, code: "token_replaced")
    }
  }

  fn rules(before: State, after: State, edit tx: Tx) {
    // A new table won't compile until it's listed here.
    State { work, contests, papers, workstations, current_id } = after
    now = second_of(tx.now)

    from_own_machine = work.all_changes(before.work, ((id, contestant), _, _) => {
      before.contests.get(id) is some(contest)
        and contest.seats.get(contestant) is some(seat)
        and seat.is_at(tx.user_id)
        and contest.status(seat, now) is :working
    })

    kept_source =
      tx.keeps_rule("work comes from its contestant's open workstation", from_own_machine)
    proved require kept_source

    moves_forward = work.all_changes(before.work, (_, old_work, new_work) => {
      new_work is some(latest) and latest.revision > (old_work?.revision else 0)
    })

    kept_work = tx.keeps_rule("saved work gives way only to a later revision", moves_forward)
    proved require kept_work

    all_finished = contests.all_changes(before.contests, (_, _, new_contest) => {
      contest = new_contest else return true
      contest.released_at is none or contest.seats.all((_, seat) => {
        contest.seconds_left(seat, now) == 0 and contest.pending_seconds(seat, now) == 0
      })
    })

    kept_release =
      tx.keeps_rule("a release waits until nobody has or may be owed time", all_finished)
    proved require kept_release

    is_final = contests.all_old_rows(before.contests, contest => contest.released_at is none)
    kept_final = tx.keeps_rule("a released contest never changes", is_final)
    proved require kept_final

    one_at_a_time = contests.all_changes(
      before.contests,
      (id, was, _) => was is not none or id == current_id,
    ) and (current_id == before.current_id or before.live_contest() is none)

    kept_turns = tx.keeps_rule("a contest begins only after the last one's release", one_at_a_time)
    proved require kept_turns

    before_start =
      papers.all_changes(before.papers, (id, _, _) => before.contests.get(id)?.starts_at is none)

    kept_papers = tx.keeps_rule("the papers are fixed once the start is set", before_start)
    proved require kept_papers

    to_fit_spares = contests.all_changes(before.contests, (_, old_contest, new_contest) => {
      was = old_contest else return true
      contest = new_contest else return true
      contest.seats.all((contestant, seat) => {
        spare = seat.assignment else return true
        interruption = seat.open_interruption() else return true
        was.seats.get(contestant)?.assignment == spare
          or (workstations.get(spare.workstation) is some(machine)
            and machine.can_stand_in(interruption.needs, now))
      })
    })

    tx.guard_rule("a contestant is moved only to a working spare that matches", to_fit_spares)

    by_judge = tx.role == judge_role or contests.all_changes(before.contests, (_, was, contest) => {
      was?.starts_at is none
        or (was is some(earlier)
          and contest is some(later)
          and has_same_clocks(earlier, later, now))
    })

    tx.guard_rule("only a judge moves a finish", by_judge)
  }
}

fn has_same_clocks(was: Contest, contest: Contest, now: Second) -> Bool {
  was.seats.all((contestant, old_seat) => {
    contest.seats.get(contestant) is some(seat)
      and contest.timer(seat, now) == was.timer(old_seat, now)
  })
}
