// The stored data, and the rules that every change to it has to pass.
part state_seats, state_transfers, state_upgrade
part state_rules, state_rules_check_ins, state_rules_lost_time, state_rules_moves
part state_rules_release, state_rules_start

import error
import server/rules
import server/saved_state { Tx }
import server/store
import ./access { judge_role }
import ./clock { Second, Span, second_of }
import ./contest { Contest }
import ./papers { Papers }
import ./seat { Interruption, Seat, SeatKey }
import ./work { Work }
import ./workstation { Workstation }

pub type State {
  // By name.
  pub workstations: store.Table<Text, Workstation, store.InMemory, WorkstationIndexes> =
    store.Table(),
  pub contests: store.Table<Int, Contest> = store.Table(),
  // By contest and contestant. Each is a row, so that a check-in costs the same in any room.
  pub seats: store.Table<(Int, Text), Seat, store.InMemory, SeatIndexes> = store.Table(),
  pub papers: store.Table<Int, Papers> = store.Table(),      // by contest
  pub work: store.Table<(Int, Text), Work> = store.Table(),  // by contest and contestant
  // The latest contest, which is the one that the workstations follow. It's 0 before the first.
  pub current_id: Int = 0,
  upgrades: Int = 0,  // only for state_upgrade.stet
}

pub State is store.Tables

pub const database = saved_state.Database<State>.new()

pub fn State.contest(self, id: Int) -> Contest { error.found(@contests.get(id)) }

// Fails unless the machine has checked in, and hasn't failed.
pub fn State.workstation_in_service(self, name: Str) -> Workstation {
  if @workstations.get(name) is some(workstation) and workstation.last_contact is not none {
    if workstation.fault is none { return workstation }
    fail error.conflict("That workstation has failed.", code: "out_of_service")
  }

  fail error.conflict("No such workstation has checked in.", code: "unknown_workstation")
}

// Returns the current contest, unless its solutions have been released.
pub fn State.live_contest(self) -> Contest? {
  claim (result is not none)
    == (@contests.row(@current_id) is some(current) and current.released_at is none)

  contest = try @contests.get(@current_id)
  if contest.released_at is none { contest } else { none }
}

pub fn State.saved_work(self, id: Int, contestant: Str) -> Work {
  @work.get((id, contestant)) else Work {}
}

pub data WorkstationIndexes { token_hash: store.Index<Text> }

WorkstationIndexes is store.Indexes<Text, Workstation> {
  fn add_keys(edit self, _name: Text, workstation: Workstation) {
    @token_hash.add_unique(workstation.token_hash)
  }
}

pub State is saved_state.Stored {
  // A workstation's token may be replaced while a request that used it is waiting for its turn.
  fn check_caller(self, user: saved_state.AppUser, _now: Moment) {
    claim fails == (user.key_hash is some(used) and @workstations.row(user.id)?.token_hash != used)

    hash = user.key_hash else return
    if @workstations.get(user.id)?.token_hash != hash {
      fail error.new(401, code: "token_replaced")
    }
  }

  fn rules(before: State, after: State, edit tx: Tx) {
    // A new table won't compile until it's listed here.
    State {
      work: _,
      contests: _,
      seats: _,
      papers: _,
      workstations: _,
      current_id: _,
      upgrades: _,
    } = after

    if is_upgrade(before, after) { return keep_upgrade_rules(before, after, edit tx) }

    // The unique index checks this as the server runs. Keep it here: a function passes its helpers'
    // `proved require` lines on to its callers only if it has one of its own.
    if not tx.skips_proof {
      proved require if before.shares_no_workstation() { after.shares_no_workstation() }
    }

    now = second_of(tx.now)
    keep_check_in_rules(before, after, edit tx, now)
    keep_release_rules(before, after, edit tx, now)
    keep_start_rules(before, after, edit tx, now)
    keep_lost_time_rules(before, after, edit tx, now)
    keep_move_rules(before, after, edit tx, now)
  }
}
