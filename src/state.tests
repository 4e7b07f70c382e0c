// Helpers for the state_rules_*.tests files. Each of their tests breaks a rule in `State.rules` on
// purpose, so that it's noticed if the rule is weakened.
import ./access { coach_role, workstation_role }
import ./clock { Span }
import ./contest { Pause }
import ./credits
import ./seat { Assignment, Credit, Interruption, Placing }
import ./workstation { Contact, Setup }

const needed = Setup { image: "oi-2027", keyboard: "pl" }
const rescue = Setup { image: "rescue", keyboard: "us" }
const smoke = Interruption { workstation: "pc-1", reason: "Smoke", needs: needed, from: 1090 }
const second_desk = Assignment { id: "b", workstation: "pc-2" }
const noise = Credit { span: Span { from: 1000, to: 1010 }, judge: "", reason: "Noise" }

const leak = Placing {
  at: 1100,
  judge: "judge:piotr",
  workstation: "pc-2",
  reason: "Leak",
  setup: needed,
}

// Returns the name of the first rule that the change breaks, or "" if it's allowed.
fn broken_rule(before: State, after: State, who: Str, role: Int, second: Int) -> Text {
  var tx = saved_state.fake_tx(who, Moment.from_seconds(second), role)
  saved_state.run_rules(before, after, edit tx)
  tx.broken_rule.map(rule => "{rule.text()}") else ""
}

fn broken_by_judge(before: State, after: State, second: Int = 1100) -> Text {
  broken_rule(before, after, "judge:piotr", judge_role, second)
}

fn broken_by_coach(before: State, after: State, second: Int = 1100) -> Text {
  broken_rule(before, after, "coach:anna", coach_role, second)
}

fn broken_by_workstation(before: State, after: State, name: Str, second: Int = 1100) -> Text {
  broken_rule(before, after, name, workstation_role, second)
}

fn State.hear_from(edit self, name: Str, at: Second) {
  contact = Contact { at, setup: needed }
  @workstations.put(name, Workstation { token_hash: "hash of {name}", last_contact: contact })
}

// Returns a copy of the state with its contest changed.
fn State.with_contest<E>(self, change: fn(edit Contest) fails E) -> State {
  var state = copy self
  _ = state.contests.update(1, change)
  state
}

// The same, with Zofia's seat changed.
fn State.with_seat<E>(self, change: fn(edit Seat) fails E) -> State {
  var state = copy self
  _ = state.seats.update((1, "zofia"), change)
  state
}

fn State.with_start(self, setup: Setup, at: Second = 1000) -> State {
  var state = @with_contest(contest => contest.start(at))
  for key in @seats.all().keys() { _ = state.seats.update(key, seat => seat.fix_needs(setup)) }
  state
}

fn State.with_spare(self, spare: Assignment) -> State {
  @with_seat(seat => { seat.assignment = spare })
}

fn State.with_placing(self, placing: Placing, assignment: Assignment = second_desk) -> State {
  @with_seat(seat => seat.place(assignment, placing))
}

fn State.with_latecomer(self, placing: Placing) -> State {
  var state = copy self
  state.add_seat(1, "ola", @contest(1).late_seat("Ola", second_desk, placing))
  state
}

fn State.with_rejection(self) -> State {
  @with_seat(seat => @contest(1).reject(edit seat, 0, "judge:piotr"))
}

fn State.with_pause(self, since: Second) -> State {
  @with_contest(contest => contest.pause_room(Pause { since, judge: "", reason: "Noise" }))
}

fn State.with_credit(self, credit: Credit, now: Second) -> State {
  @with_seat(seat => @contest(1).credit_contestant(edit seat, credit, now))
}

fn State.with_room_credit(self, credit: Credit, now: Second) -> State {
  var state = copy self
  credits.credit_room(edit state, 1, credit, now)
  state
}

// Zofia is at pc-1, and has saved revision 2.
fn seated_state() -> State {
  var state = State { current_id: 1 }
  state.hear_from("pc-1", 1090)
  state.contests.insert(1, Contest("Day 1", 600))
  state.add_seat(1, "zofia", Seat {
    name: "Zofia",
    assignment: Assignment { id: "a", workstation: "pc-1" },
  })

  state.papers.insert(1, Papers("Problems", "Solutions"))
  state.work.insert((1, "zofia"), Work { revision: 2 })
  state
}

// The same, in a contest that runs from second 1000 to 1600.
fn running_state() -> State { seated_state().with_start(needed) }

fn interrupted_state(interruption: Interruption = smoke) -> State {
  running_state().with_seat(seat => seat.interrupt(interruption))
}

// Zofia has lost pc-1, and pc-2 is free.
fn waiting_state(setup: Setup = needed) -> State {
  var state = interrupted_state()
  state.workstations.put("pc-2", Workstation {
    token_hash: "",
    last_contact: Contact { at: 1100, setup },
  })

  state
}

fn heard_state(at: Second = 1600) -> State {
  var state = running_state()
  state.hear_from("pc-1", at)
  state
}

fn released_state(heard_at: Second = 1600) -> State {
  heard = heard_state(heard_at)
  heard.with_contest(contest => contest.release(heard.seats_in(1), 1600))
}
