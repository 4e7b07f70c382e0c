// Upgrading data from the versions that stored the seats inside each contest, as its `old_seats`.
part of state

// Moves those seats to their table, in one change for each contest. Call this before serving.
pub fn upgrade_old_data() {
  for (id, contest) in database.state().contests.all().to_list() {
    if contest.old_seats.is_empty() { continue }
    database.change(rules.no_caller(), (state, _) => state.move_old_seats(id, contest))
  }
}

fn State.move_old_seats(edit self, id: Int, contest: Contest) {
  for contestant, seat in contest.old_seats { @add_seat(id, contestant, seat) }
  @contests.put(id, contest.without_old_seats())
  @upgrades += 1
}

fn is_upgrade(before: State, after: State) -> Bool { after.upgrades != before.upgrades }

// The everyday rules would take a seat that's moved for a new contestant's. So an upgrade has these
// two in their place, which let it do nothing else.
fn keep_upgrade_rules(before: State, after: State, edit tx: Tx) {
  kept_the_rest = tx.keeps_rule(
    "an upgrade changes only contests and seats",
    are_other_tables_unchanged(before, after),
  )
  proved require kept_the_rest

  tx.guard_rule(
    "an upgrade only moves old seats to their table",
    are_old_seats_moved(before, after) and are_only_old_seats_added(before, after),
  )
}

fn are_other_tables_unchanged(before: State, after: State) -> Bool {
  // A new table won't compile until it's listed here.
  State { workstations, contests: _, seats: _, papers, work, current_id, upgrades: _ } = after

  workstations.all_changes(before.workstations, (_, _, _) => false)
    and papers.all_changes(before.papers, (_, _, _) => false)
    and work.all_changes(before.work, (_, _, _) => false)
    and current_id == before.current_id
}

// Each edited contest has lost just its old seats, which are now rows, ranked in their order.
fn are_old_seats_moved(before: State, after: State) -> Bool {
  after.contests.all_changes(before.contests, (id, old_contest, contest) => {
    was = old_contest else return false
    contest == was.without_old_seats() and every tie_rank, who in was.old_seats.keys() {
      after.seats.read((id, who), seat => seat == Seat { ..was.old_seats[who], tie_rank }) == true
    }
  })
}

// Each edited row is new, and is for a seat that its contest has just given up.
fn are_only_old_seats_added(before: State, after: State) -> Bool {
  after.seats.all_changes(before.seats, ((id, who), was, _) => {
    was is none and before.has_old_seat(id, who) and not after.has_old_seat(id, who)
  })
}

fn State.has_old_seat(self, id: Int, contestant: Str) -> Bool {
  @contests.read(id, contest => contest.old_seats.has(contestant)) == true
}
