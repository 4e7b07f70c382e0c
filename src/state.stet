// The stored data, and the rules that every change to it has to pass.
part state_rules, state_seats, state_transfers, state_upgrade

import error
import server/rules
import server/saved_state { Tx }
import server/store
import ./access { judge_role }
import ./clock { Second, Span, second_of }
import ./contest { Contest }
import ./machine { Workstation }
import ./papers { Papers }
import ./seat { Interruption, Seat }
import ./work { Work }

pub type State {
  // By name.
  pub workstations: store.Table<Text, Workstation, store.InMemory, WorkstationIndexes> =
    store.Table(),
  pub contests: store.Table<Int, Contest> = store.Table(),
  // By contest and contestant. Each is a row, so that a check-in costs the same in any room.
  pub seats: store.Table<(Int, Text), Seat, store.InMemory, SeatIndexes> = store.Table(),
  pub papers: store.Table<Int, Papers> = store.Table(),      // by contest
  pub work: store.Table<(Int, Text), Work> = store.Table(),  // by contest and contestant
  // The latest contest, which is the one that the workstations follow. It's 0 before the first.
  pub current_id: Int = 0,
  upgrades: Int = 0,  // only for state_upgrade.stet
}

pub State is store.Tables

pub const database = saved_state.Database<State>.new()

pub fn State.contest(self, id: Int) -> Contest { error.found(@contests.get(id)) }

// Fails unless the machine has checked in, and hasn't failed.
pub fn State.workstation_in_service(self, name: Str) -> Workstation {
  if @workstations.get(name) is some(workstation) and workstation.last_contact is not none {
    if workstation.fault is none { return workstation }
    fail error.conflict("That workstation has failed.", code: "out_of_service")
  }

  fail error.conflict("No such workstation has checked in.", code: "unknown_workstation")
}

// Returns the current contest, unless its solutions have been released.
pub fn State.live_contest(self) -> Contest? {
  claim (result is not none)
    == (@contests.row(@current_id) is some(current) and current.released_at is none)

  contest = try @contests.get(@current_id)
  if contest.released_at is none { contest } else { none }
}

pub fn State.saved_work(self, id: Int, contestant: Str) -> Work {
  @work.get((id, contestant)) else Work {}
}

pub data WorkstationIndexes { token_hash: store.Index<Text> }

WorkstationIndexes is store.Indexes<Text, Workstation> {
  fn add_keys(edit self, _name: Text, workstation: Workstation) {
    @token_hash.add_unique(workstation.token_hash)
  }
}

pub State is saved_state.Stored {
  // A workstation's token may be replaced while a request that used it is waiting for its turn.
  fn check_caller(self, user: saved_state.AppUser, _now: Moment) {
    claim fails == (user.key_hash is some(used) and @workstations.row(user.id)?.token_hash != used)

    hash = user.key_hash else return
    if @workstations.get(user.id)?.token_hash != hash {
      fail error.new(401, code: "token_replaced")
    }
  }

  fn rules(before: State, after: State, edit tx: Tx) {
    // A new table won't compile until it's listed here.
    State {
      work: _,
      contests: _,
      seats: _,
      papers: _,
      workstations: _,
      current_id: _,
      upgrades: _,
    } = after

    if is_upgrade(before, after) { return check_upgrade(before, after, edit tx) }
    now = second_of(tx.now)

    // The unique index checks this as the server runs.
    if not tx.skips_proof {
      proved require if before.shares_no_workstation() { after.shares_no_workstation() }
    }

    kept_source = tx.keeps_rule(
      "work comes from its contestant's open workstation",
      is_work_from_own_machine(before, after, tx.user_id, now),
    )
    proved require kept_source

    kept_work =
      tx.keeps_rule("saved work gives way only to a later revision", is_work_newer(before, after))
    proved require kept_work

    kept_check_ins = tx.keeps_rule(
      "only a workstation's own request records its check-in",
      are_check_ins_from_own_machine(before, after, tx.user_id, now),
    )
    proved require kept_check_ins

    kept_silences = tx.keeps_rule(
      "a check-in doesn't erase a silence for which its contestant was charged",
      are_silences_recorded(before, after, now),
    )
    proved require kept_silences

    kept_release = tx.keeps_rule(
      "a release waits until nobody has or may be owed time",
      is_release_after_finish(before, after, now),
    )
    proved require kept_release

    kept_heard = tx.keeps_rule(
      "a release waits until each contestant's machine has checked in since their finish",
      is_release_after_check_ins(before, after, now),
    )
    proved require kept_heard

    kept_final = tx.keeps_rule("a released contest never changes", is_release_final(before, after))
    proved require kept_final

    kept_turns = tx.keeps_rule(
      "a contest begins only after the last one's release",
      is_one_contest_at_a_time(before, after),
    )
    proved require kept_turns

    kept_papers =
      tx.keeps_rule("the papers are fixed once the start is set", are_papers_fixed(before, after))
    proved require kept_papers

    kept_interruptions = tx.keeps_rule(
      "an interruption stays pending until a judge rules on it, and the ruling is final",
      are_interruptions_kept(before, after, tx.role == judge_role),
    )
    proved require kept_interruptions

    kept_begun = tx.keeps_rule(
      "an interruption begins no later than it's reported",
      are_new_interruptions_begun(before, after, now),
    )
    proved require kept_begun

    tx.guard_rule(
      "only the contestant's own machine ends an interruption",
      are_restores_from_own_machine(before, after, tx.user_id, now),
    )

    kept_first_needs = tx.keeps_rule(
      "setting the start fixes the setup that each contestant needs",
      are_needs_set_at_start(before, after),
    )
    proved require kept_first_needs

    kept_fresh = tx.keeps_rule(
      "the start is set only while each contestant's machine has checked in lately",
      is_start_after_check_ins(before, after, now),
    )
    proved require kept_fresh

    kept_needs = tx.keeps_rule(
      "a contestant needs the same setup for the whole contest",
      are_needs_kept(before, after),
    )
    proved require kept_needs

    kept_spares = tx.keeps_rule(
      "a contestant is moved only to a working spare that matches or is accepted",
      are_moves_to_fit_spares(before, after, now),
    )
    proved require kept_spares

    kept_absences = tx.keeps_rule(
      "only a placing gives a machine to someone whose open interruption is rejected",
      are_absentees_only_placed(before, after),
    )
    proved require kept_absences

    kept_acceptances = tx.keeps_rule(
      "another setup is accepted only with a placing",
      are_acceptances_on_record(before, after),
    )
    proved require kept_acceptances

    kept_new_placings = tx.keeps_rule(
      "a placing records the machine that a judge has just given",
      are_new_placings_true(before, after, tx.user_id, tx.role == judge_role, now),
    )
    proved require kept_new_placings

    kept_placings =
      tx.keeps_rule("no placing is changed or removed", are_placings_kept(before, after))
    proved require kept_placings

    kept_clocks = tx.keeps_rule(
      "only a judge moves a finish",
      tx.role == judge_role or are_clocks_unchanged(before, after, now),
    )
    proved require kept_clocks

    kept_details = tx.keeps_rule(
      "a contest's details and contestants are fixed once its start is set, but for admissions",
      are_details_fixed(before, after),
    )
    proved require kept_details

    kept_credits =
      tx.keeps_rule("no pause or credit is taken back", are_credits_kept(before, after, now))
    proved require kept_credits
  }
}
