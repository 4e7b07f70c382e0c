// Each test breaks a rule in `State.rules` on purpose, so that it's noticed if the rule is
// weakened.
import ./clock { Span }
import ./contest { Pause }
import ./credits
import ./workstation as machine { Contact, Setup }
import ./seat { Assignment, Credit, Interruption, Placing }

const needed = Setup { image: "oi-2027", keyboard: "pl" }

fn State.hear_from(edit self, name: Str, at: Second) {
  contact = Contact { at, setup: needed }
  @workstations.put(name, Workstation { token_hash: "hash of {name}", last_contact: contact })
}

// Zofia is at pc-1, and has saved revision 2.
fn seated_state() -> State {
  var state = State { current_id: 1 }
  state.hear_from("pc-1", 1090)
  state.contests.insert(1, Contest("Day 1", 600))
  state.add_seat(1, "zofia", Seat {
    name: "Zofia",
    assignment: Assignment { id: "a", workstation: "pc-1" },
  })

  state.papers.insert(1, Papers("Problems", "Solutions"))
  state.work.insert((1, "zofia"), Work { revision: 2 })
  state
}

// The same, in a contest that runs from second 1000 to 1600.
fn running_state() -> State { seated_state().with_start(needed) }

// Returns the name of the first rule that the change breaks, or "" if it's allowed.
fn broken_rule(before: State, after: State, who: Str, second: Int, role: Int = 0) -> Text {
  var tx = saved_state.fake_tx(who, Moment.from_seconds(second), role)
  saved_state.run_rules(before, after, edit tx)
  tx.broken_rule.map(rule => "{rule.text()}") else ""
}

fn allows(before: State, after: State, who: Str, second: Int, role: Int = 0) -> Bool {
  broken_rule(before, after, who, second, role) == ""
}

fn may_save(who: Str, second: Int, work: Work) -> Bool {
  var after = running_state()
  after.work.put((1, "zofia"), work)
  allows(running_state(), after, who, second)
}

test "work comes from its contestant's workstation, while it's open" {
  work = Work { revision: 3 }
  expect may_save("pc-1", 1000, work) and may_save("pc-1", 1599, work)
  expect not may_save("pc-1", 999, work) and not may_save("pc-1", 1600, work)
  expect not may_save("pc-2", 1000, work)
}

test "saved work gives way only to a later revision" {
  expect not may_save("pc-1", 1000, Work { revision: 1 })
  expect not may_save("pc-1", 1000, Work { revision: 2, content: "other" })

  var after = running_state()
  after.work.remove((1, "zofia"))
  expect not allows(running_state(), after, "pc-1", 1000)
}

test "only a workstation's own request records its check-in, at the second that it asks" {
  var after = running_state()
  name = each("pc-1", "pc-new")
  after.hear_from(name, 1100)
  expect allows(running_state(), after, name, 1100)
  for (who, second) in [(name, 1099), (name, 1101), ("pc-2", 1100), ("coach:anna", 1100)] {
    expect broken_rule(running_state(), after, who, second).contains("records its check-in")
  }
}

test "only a judge moves a finish" {
  before = running_state()
  credit = Credit { span: Span { from: 1000, to: 1010 }, judge: "", reason: "Noise" }
  after = each(
    before.with_room_credit(credit, 1100),
    before.with_credit(credit, 1100),
    before.changed(it => it.pause_room(Pause { since: 1100, judge: "", reason: "Noise" })),
  )

  expect allows(before, after, "judge:piotr", 1100, judge_role)
  expect broken_rule(before, after, "coach:anna", 1100, 2) == "only a judge moves a finish"
  expect broken_rule(before, after, "pc-1", 1100) == "only a judge moves a finish"
}

fn may_move_to(spare: Workstation) -> Bool {
  var before = running_state()
  before.workstations.insert("pc-2", spare)
  after = before.with_seat(seat => seat.interrupt(smoke)).with_spare(second_desk)
  allows(before, after, "coach:anna", 1100, 2)
}

test "a contestant is moved only to a working spare that matches" {
  fit = Workstation { token_hash: "", last_contact: Contact { at: 1070, setup: needed } }
  other_setup = Setup { ..needed, keyboard: "us" }
  expect may_move_to(fit)
  expect not may_move_to(Workstation { ..fit, fault: "Smoke" })
  expect not may_move_to(Workstation { ..fit, last_contact: Contact { at: 1069, setup: needed } })
  expect not may_move_to(Workstation {
    ..fit,
    last_contact: Contact { at: 1070, setup: other_setup },
  })
}

test "nobody is moved without having their work restored" {
  var before = running_state()
  before.hear_from("pc-2", 1100)
  after = before.with_spare(second_desk)
  expect broken_rule(before, after, "coach:anna", 1100, 2).contains("is moved only")
}

fn heard_state(at: Second = 1600) -> State {
  var state = running_state()
  state.hear_from("pc-1", at)
  state
}

fn released_state(heard_at: Second = 1600) -> State {
  heard = heard_state(heard_at)
  heard.changed(contest => contest.release(heard.seats_in(1), 1600))
}

test "a release waits until nobody has or may be owed time" {
  expect allows(heard_state(), released_state(), "coach:anna", 1600, 2)
  expect broken_rule(heard_state(), released_state(), "coach:anna", 1599, 2).contains("owed time")

  owed = released_state().with_seat(seat => seat.interrupt(Interruption { ..smoke, from: 1599 }))
  expect broken_rule(heard_state(), owed, "coach:anna", 1600, 2).contains("owed time")
}

test "a release waits until each contestant's machine has checked in since their finish" {
  at = each(1599, 1601)
  expect broken_rule(heard_state(at), released_state(at), "coach:anna", 1600, 2)
    .contains("has checked in")
}

test "a released contest never changes" {
  expect broken_rule(released_state(), heard_state(), "judge:piotr", 1600, judge_role)
    == "a released contest never changes"
  expect broken_rule(
    released_state(),
    released_state().with_seat(seat => seat.interrupt(smoke)),
    "pc-1",
    1600,
  ) == "a released contest never changes"
}

fn may_add_contest(before: State, current_id: Int) -> Bool {
  var after = copy before
  after.current_id = current_id
  after.contests.insert(2, Contest("Day 2", 600))
  allows(before, after, "coach:anna", 1600, 2)
}

test "a contest begins only after the last one's release" {
  expect may_add_contest(released_state(), 2)
  expect not may_add_contest(running_state(), 2) and not may_add_contest(released_state(), 1)
}

test "the papers are fixed once the start is set" {
  var after = running_state()
  match each(0..3) {
    0 => after.papers.put(1, Papers("Other", "Solutions"))
    1 => after.papers.put(1, Papers("Problems", "Other"))
    else => after.papers.remove(1)
  }

  expect not allows(running_state(), after, "coach:anna", 999, 2)
}

const smoke = Interruption { workstation: "pc-1", reason: "Smoke", needs: needed, from: 1090 }

// Returns a copy of the state with its contest changed.
fn State.changed<E>(self, change: fn(edit Contest) fails E) -> State {
  var state = copy self
  _ = state.contests.update(1, change)
  state
}

// The same, with Zofia's seat changed.
fn State.with_seat<E>(self, change: fn(edit Seat) fails E) -> State {
  var state = copy self
  _ = state.seats.update((1, "zofia"), change)
  state
}

fn State.with_start(self, setup: Setup, at: Second = 1000) -> State {
  var state = @changed(contest => contest.start(at))
  for key in @seats.all().keys() { _ = state.seats.update(key, seat => seat.fix_needs(setup)) }
  state
}

fn State.with_spare(self, spare: Assignment) -> State {
  @with_seat(seat => { seat.assignment = spare })
}

fn State.with_rejection(self) -> State {
  @with_seat(seat => @contest(1).reject(edit seat, 0, "judge:piotr"))
}

fn State.with_credit(self, credit: Credit, now: Second) -> State {
  @with_seat(seat => @contest(1).credit_contestant(edit seat, credit, now))
}

fn State.with_room_credit(self, credit: Credit, now: Second) -> State {
  var state = copy self
  credits.credit_room(edit state, 1, credit, now)
  state
}

fn interrupted_state(interruption: Interruption = smoke) -> State {
  running_state().with_seat(seat => seat.interrupt(interruption))
}

test "an interruption begins no later than it's reported" {
  expect allows(running_state(), interrupted_state(), "coach:anna", 1090, 2)
  expect broken_rule(running_state(), interrupted_state(), "coach:anna", 1089, 2)
    == "an interruption begins no later than it's reported"
}

test "a check-in doesn't erase a silence for which its contestant was charged" {
  expect allows(running_state(), heard_state(1120), "pc-1", 1120)
  expect allows(heard_state(1600), heard_state(1700), "pc-1", 1700)
  for (from, to) in [(1090, 1121), (1599, 1700), (900, 1001)] {
    expect broken_rule(heard_state(from), heard_state(to), "pc-1", to).contains("a silence")
  }

  for from in [1090, 1091] {
    var after = interrupted_state(Interruption { ..smoke, from })
    after.hear_from("pc-1", 1121)
    expect allows(running_state(), after, "pc-1", 1121) == (from == 1090)
  }
}

const rescue = Setup { image: "rescue", keyboard: "us" }

test "setting the start fixes the setup that each contestant needs" {
  waiting =
    seated_state().with_seat(seat => seat.interrupt(Interruption { ..smoke, needs: rescue }))
  expect allows(waiting, waiting.with_start(needed), "coach:anna", 1090, 2)
  expect allows(seated_state(), running_state(), "coach:anna", 1090, 2)

  mismatched = seated_state().with_start(rescue)
  expect broken_rule(seated_state(), mismatched, "coach:anna", 1090, 2).contains("fixes the setup")
}

test "the start is set only while each contestant's machine has checked in lately" {
  expect allows(seated_state(), running_state(), "coach:anna", 1120, 2)
  expect broken_rule(seated_state(), running_state(), "coach:anna", each(1089, 1121), 2)
    .contains("has checked in lately")
}

test "a contestant needs the same setup for the whole contest" {
  after = each(
    seated_state().with_start(rescue),
    interrupted_state(Interruption { ..smoke, needs: rescue }),
  )

  expect broken_rule(running_state(), after, "judge:piotr", 1100, judge_role)
    .contains("the same setup")
}

test "only a judge rules on an interruption" {
  rejected = interrupted_state().with_rejection()
  expect allows(interrupted_state(), rejected, "judge:piotr", 1100, judge_role)
  for before in [interrupted_state(), running_state()] {
    expect broken_rule(before, rejected, "coach:anna", 1100, 2).contains("stays pending")
    expect broken_rule(before, rejected, "pc-1", 1100).contains("stays pending")
  }
}

test "only the contestant's spare ends an interruption, at the second that it asks" {
  spare = Assignment { id: "b", workstation: "pc-2" }
  before = interrupted_state().with_spare(spare)
  after = before.with_seat(seat => seat.end_interruption(1100))
  expect allows(before, after, "pc-2", 1100)
  expect broken_rule(before, after, "pc-2", 1101).contains("ends an interruption")
  expect broken_rule(before, after, "pc-1", 1100).contains("ends an interruption")
  expect not allows(before, after, "judge:piotr", 1100, judge_role)
}

test "not even a judge drops or shortens an interruption, or changes a ruling" {
  settled = Interruption { ..smoke, restored_at: 1095, ruling: :rejected("judge:piotr") }
  (before, after) = match each(0..5) {
    0 => (smoke, running_state())
    1 => (smoke, interrupted_state(Interruption { ..smoke, from: 1091 }))
    2 => (smoke, interrupted_state(Interruption { ..smoke, needs: Setup { ..needed, image: "x" } }))
    3 => (settled, interrupted_state(Interruption { ..settled, restored_at: 1094 }))
    else => (settled, interrupted_state(Interruption { ..settled, ruling: :pending }))
  }

  expect broken_rule(interrupted_state(before), after, "judge:piotr", 1100, judge_role)
    .contains("stays pending")
}

test "not even a judge changes a contest's details or contestants once its start is set" {
  change = each(0..7)
  var seated = seated_state()
  match change {
    0 => seated.contests.put(1, Contest("Day 2", 600))
    1 => seated.contests.put(1, Contest("Day 1", 599))
    2 => seated = seated.with_seat(seat => { seat.name = "Zosia" })
    3 => seated.add_seat(1, "jan", Seat { name: "Jan", assignment: second_desk })
    else => {}
  }

  var after = seated.with_start(needed, if change == 4 { 999 } else { 1000 })
  if change == 5 { after.contests.remove(1) }
  if change == 6 { after.remove_seat(1, "zofia") }
  expect not are_details_fixed(running_state(), after)
  expect not allows(running_state(), after, "judge:piotr", 1100, judge_role)
}

test "not even a judge takes back a pause or a credit" {
  credit = Credit { span: Span { from: 1000, to: 1010 }, judge: "", reason: "Noise" }
  paused =
    running_state().changed(it => it.pause_room(Pause { since: 1050, judge: "", reason: "Noise" }))
  credited = running_state().with_credit(credit, 1100)
  (before, after) = match each(0..5) {
    0 => (running_state().with_room_credit(credit, 1100), running_state())
    1 => (credited, running_state())
    2 => (running_state().with_credit(credit, 1700), credited)
    3 => (paused, running_state())
    else => (paused, paused.changed(it => it.resume_room(1699)))
  }

  expect broken_rule(before, after, "judge:piotr", 1700, judge_role)
    == "no pause or credit is taken back"
}

const second_desk = Assignment { id: "b", workstation: "pc-2" }

const leak = Placing {
  at: 1100,
  judge: "judge:piotr",
  workstation: "pc-2",
  reason: "Leak",
  setup: needed,
}

// Zofia has lost pc-1, and pc-2 is free.
fn waiting_state(setup: Setup = needed) -> State {
  var state = interrupted_state()
  state.workstations.put("pc-2", Workstation {
    token_hash: "",
    last_contact: Contact { at: 1100, setup },
  })

  state
}

fn State.placed(self, placing: Placing, assignment: Assignment = second_desk) -> State {
  @with_seat(seat => seat.place(assignment, placing))
}

fn State.with_latecomer(self, placing: Placing) -> State {
  var state = copy self
  state.add_seat(1, "ola", @contest(1).late_seat("Ola", second_desk, placing))
  state
}

fn broken_by_judge(before: State, after: State) -> Text {
  broken_rule(before, after, "judge:piotr", 1100, judge_role)
}

test "a placing records the machine that a judge has just given" {
  before = waiting_state()
  expect broken_by_judge(before, before.placed(leak)) == ""
  untrue = each(
    Placing { ..leak, at: 1099 },
    Placing { ..leak, judge: "judge:ewa" },
    Placing { ..leak, workstation: "pc-1" },
  )
  expect broken_by_judge(before, before.placed(untrue)).contains("a placing records")

  other = waiting_state(rescue)
  expect broken_by_judge(other, other.placed(leak)) != ""
  expect not are_new_placings_true(other, other.placed(leak), "judge:piotr", true, 1100)

  by_coach = before.placed(Placing { ..leak, judge: "coach:anna" })
  expect broken_rule(before, by_coach, "coach:anna", 1100, 2).contains("a placing records")
}

test "only a placing gives a machine to someone whose open interruption is rejected" {
  before = waiting_state().with_rejection()
  expect broken_by_judge(before, before.placed(leak)) == ""
  expect broken_by_judge(before, before.with_spare(second_desk)).contains("is rejected")
}

test "not even a judge changes or removes a placing" {
  after = each(waiting_state(), waiting_state().placed(Placing { ..leak, reason: "Noise" }))
  expect broken_by_judge(waiting_state().placed(leak), after) == "no placing is changed or removed"
}

test "a machine that doesn't match is given only with an acceptance of its setup, and a placing" {
  before = waiting_state(rescue)
  accepting = Assignment { ..second_desk, accepted: rescue }
  after = before.placed(Placing { ..leak, setup: rescue }, accepting)
  expect broken_by_judge(before, after) == ""

  other = Assignment { ..second_desk, accepted: Setup { ..rescue, keyboard: "de" } }
  expect broken_by_judge(before, before.placed(leak, other)).contains("is moved only")

  unrecorded = before.with_spare(accepting)
  expect broken_by_judge(before, unrecorded).contains("only with a placing")

  // The earlier placing doesn't cover a later assignment.
  again =
    after.with_seat(seat => seat.interrupt(smoke)).with_spare(Assignment { ..accepting, id: "c" })
  expect broken_by_judge(after, again).contains("only with a placing")
}

test "only a judge admits a latecomer, and only with a placing for their machine and its setup" {
  before = waiting_state()
  admitted = before.with_latecomer(leak)
  expect broken_by_judge(before, admitted) == ""

  by_coach = before.with_latecomer(Placing { ..leak, judge: "coach:anna" })
  expect broken_rule(before, by_coach, "coach:anna", 1100, 2).contains("a placing records")

  untrue = each(Placing { ..leak, workstation: "pc-1" }, Placing { ..leak, setup: rescue })
  expect broken_by_judge(before, before.with_latecomer(untrue)) != ""
}

test "a latecomer starts with a placing, its setup and one open interruption from the start" {
  contest = waiting_state().contest(1)
  ola = contest.late_seat("Ola", second_desk, leak)
  absence = ola.interruptions[0]
  wrong = each(
    Seat { ..ola, placings: [] },
    Seat { ..ola, needs: rescue },
    Seat { ..ola, interruptions: [] },
    Seat { ..ola, interruptions: [Interruption { ..absence, from: 1001 }] },
    Seat { ..ola, interruptions: [Interruption { ..absence, restored_at: 1100 }] },
  )

  expect is_newly_admitted(ola, contest) and not is_newly_admitted(wrong, contest)
}
