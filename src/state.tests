// Each test breaks a rule in `State.rules` on purpose, so that it's noticed if the rule is
// weakened.
import ./access { coach_role, workstation_role }
import ./clock { Span }
import ./contest { Pause }
import ./credits
import ./workstation as machine { Contact, Setup }
import ./seat { Assignment, Credit, Interruption, Placing }

const needed = Setup { image: "oi-2027", keyboard: "pl" }
const rescue = Setup { image: "rescue", keyboard: "us" }
const smoke = Interruption { workstation: "pc-1", reason: "Smoke", needs: needed, from: 1090 }
const second_desk = Assignment { id: "b", workstation: "pc-2" }
const noise = Credit { span: Span { from: 1000, to: 1010 }, judge: "", reason: "Noise" }

const leak = Placing {
  at: 1100,
  judge: "judge:piotr",
  workstation: "pc-2",
  reason: "Leak",
  setup: needed,
}

// Returns the name of the first rule that the change breaks, or "" if it's allowed.
fn broken_rule(before: State, after: State, who: Str, role: Int, second: Int) -> Text {
  var tx = saved_state.fake_tx(who, Moment.from_seconds(second), role)
  saved_state.run_rules(before, after, edit tx)
  tx.broken_rule.map(rule => "{rule.text()}") else ""
}

fn broken_by_judge(before: State, after: State, second: Int = 1100) -> Text {
  broken_rule(before, after, "judge:piotr", judge_role, second)
}

fn broken_by_coach(before: State, after: State, second: Int = 1100) -> Text {
  broken_rule(before, after, "coach:anna", coach_role, second)
}

fn broken_by_workstation(before: State, after: State, name: Str, second: Int = 1100) -> Text {
  broken_rule(before, after, name, workstation_role, second)
}

fn State.hear_from(edit self, name: Str, at: Second) {
  contact = Contact { at, setup: needed }
  @workstations.put(name, Workstation { token_hash: "hash of {name}", last_contact: contact })
}

// Returns a copy of the state with its contest changed.
fn State.with_contest<E>(self, change: fn(edit Contest) fails E) -> State {
  var state = copy self
  _ = state.contests.update(1, change)
  state
}

// The same, with Zofia's seat changed.
fn State.with_seat<E>(self, change: fn(edit Seat) fails E) -> State {
  var state = copy self
  _ = state.seats.update((1, "zofia"), change)
  state
}

fn State.with_start(self, setup: Setup, at: Second = 1000) -> State {
  var state = @with_contest(contest => contest.start(at))
  for key in @seats.all().keys() { _ = state.seats.update(key, seat => seat.fix_needs(setup)) }
  state
}

fn State.with_spare(self, spare: Assignment) -> State {
  @with_seat(seat => { seat.assignment = spare })
}

fn State.with_placing(self, placing: Placing, assignment: Assignment = second_desk) -> State {
  @with_seat(seat => seat.place(assignment, placing))
}

fn State.with_latecomer(self, placing: Placing) -> State {
  var state = copy self
  state.add_seat(1, "ola", @contest(1).late_seat("Ola", second_desk, placing))
  state
}

fn State.with_rejection(self) -> State {
  @with_seat(seat => @contest(1).reject(edit seat, 0, "judge:piotr"))
}

fn State.with_pause(self, since: Second) -> State {
  @with_contest(contest => contest.pause_room(Pause { since, judge: "", reason: "Noise" }))
}

fn State.with_credit(self, credit: Credit, now: Second) -> State {
  @with_seat(seat => @contest(1).credit_contestant(edit seat, credit, now))
}

fn State.with_room_credit(self, credit: Credit, now: Second) -> State {
  var state = copy self
  credits.credit_room(edit state, 1, credit, now)
  state
}

// Zofia is at pc-1, and has saved revision 2.
fn seated_state() -> State {
  var state = State { current_id: 1 }
  state.hear_from("pc-1", 1090)
  state.contests.insert(1, Contest("Day 1", 600))
  state.add_seat(1, "zofia", Seat {
    name: "Zofia",
    assignment: Assignment { id: "a", workstation: "pc-1" },
  })

  state.papers.insert(1, Papers("Problems", "Solutions"))
  state.work.insert((1, "zofia"), Work { revision: 2 })
  state
}

// The same, in a contest that runs from second 1000 to 1600.
fn running_state() -> State { seated_state().with_start(needed) }

fn interrupted_state(interruption: Interruption = smoke) -> State {
  running_state().with_seat(seat => seat.interrupt(interruption))
}

// Zofia has lost pc-1, and pc-2 is free.
fn waiting_state(setup: Setup = needed) -> State {
  var state = interrupted_state()
  state.workstations.put("pc-2", Workstation {
    token_hash: "",
    last_contact: Contact { at: 1100, setup },
  })

  state
}

fn heard_state(at: Second = 1600) -> State {
  var state = running_state()
  state.hear_from("pc-1", at)
  state
}

fn released_state(heard_at: Second = 1600) -> State {
  heard = heard_state(heard_at)
  heard.with_contest(contest => contest.release(heard.seats_in(1), 1600))
}

fn may_save(who: Str, second: Int, work: Work) -> Bool {
  var after = running_state()
  after.work.put((1, "zofia"), work)
  broken_by_workstation(running_state(), after, who, second) == ""
}

test "work comes from its contestant's workstation, while it's open" {
  work = Work { revision: 3 }
  expect may_save("pc-1", 1000, work) and may_save("pc-1", 1599, work)
  expect not may_save("pc-1", 999, work) and not may_save("pc-1", 1600, work)
  expect not may_save("pc-2", 1000, work)
}

test "saved work gives way only to a later revision" {
  expect not may_save("pc-1", 1000, Work { revision: 1 })
  expect not may_save("pc-1", 1000, Work { revision: 2, content: "other" })

  var after = running_state()
  after.work.remove((1, "zofia"))
  expect broken_by_workstation(running_state(), after, "pc-1", 1000) != ""
}

test "only a workstation's own request records its check-in, at the second that it asks" {
  var after = running_state()
  name = each("pc-1", "pc-new")
  after.hear_from(name, 1100)
  expect broken_by_workstation(running_state(), after, name) == ""
  expect broken_by_coach(running_state(), after).contains("records its check-in")
  for (who, second) in [(name, 1099), (name, 1101), ("pc-2", 1100)] {
    expect broken_by_workstation(running_state(), after, who, second)
      .contains("records its check-in")
  }
}

test "only a judge moves a finish" {
  before = running_state()
  after = each(
    before.with_room_credit(noise, 1100),
    before.with_credit(noise, 1100),
    before.with_pause(1100),
  )

  expect broken_by_judge(before, after) == ""
  expect broken_by_coach(before, after) == "only a judge moves a finish"
  expect broken_by_workstation(before, after, "pc-1") == "only a judge moves a finish"
}

fn may_move_to(spare: Workstation) -> Bool {
  var before = running_state()
  before.workstations.insert("pc-2", spare)
  after = before.with_seat(seat => seat.interrupt(smoke)).with_spare(second_desk)
  broken_by_coach(before, after) == ""
}

test "a contestant is moved only to a working spare that matches" {
  fit = Workstation { token_hash: "", last_contact: Contact { at: 1070, setup: needed } }
  other_setup = Setup { ..needed, keyboard: "us" }
  expect may_move_to(fit)
  expect not may_move_to(Workstation { ..fit, fault: "Smoke" })
  expect not may_move_to(Workstation { ..fit, last_contact: Contact { at: 1069, setup: needed } })
  expect not may_move_to(Workstation {
    ..fit,
    last_contact: Contact { at: 1070, setup: other_setup },
  })
}

test "nobody is moved without having their work restored" {
  var before = running_state()
  before.hear_from("pc-2", 1100)
  after = before.with_spare(second_desk)
  expect broken_by_coach(before, after).contains("is moved only")
}

test "a release waits until nobody has or may be owed time" {
  expect broken_by_coach(heard_state(), released_state(), 1600) == ""
  expect broken_by_coach(heard_state(), released_state(), 1599).contains("owed time")

  owed = released_state().with_seat(seat => seat.interrupt(Interruption { ..smoke, from: 1599 }))
  expect broken_by_coach(heard_state(), owed, 1600).contains("owed time")
}

test "a release waits until each contestant's machine has checked in since their finish" {
  at = each(1599, 1601)
  expect broken_by_coach(heard_state(at), released_state(at), 1600).contains("has checked in")
}

test "a released contest never changes" {
  rule = "a released contest never changes"
  expect broken_by_judge(released_state(), heard_state(), 1600) == rule

  interrupted = released_state().with_seat(seat => seat.interrupt(smoke))
  expect broken_by_workstation(released_state(), interrupted, "pc-1", 1600) == rule
}

fn may_add_contest(before: State, current_id: Int) -> Bool {
  var after = copy before
  after.current_id = current_id
  after.contests.insert(2, Contest("Day 2", 600))
  broken_by_coach(before, after, 1600) == ""
}

test "a contest begins only after the last one's release" {
  expect may_add_contest(released_state(), 2)
  expect not may_add_contest(running_state(), 2) and not may_add_contest(released_state(), 1)
}

test "the papers are fixed once the start is set" {
  var after = running_state()
  match each(some(Papers("Other", "Solutions")), some(Papers("Problems", "Other")), none) {
    some(papers) => after.papers.put(1, papers)
    none => after.papers.remove(1)
  }

  expect broken_by_coach(running_state(), after, 999) != ""
}

test "an interruption begins no later than it's reported" {
  expect broken_by_coach(running_state(), interrupted_state(), 1090) == ""
  expect broken_by_coach(running_state(), interrupted_state(), 1089)
    == "an interruption begins no later than it's reported"
}

test "a check-in doesn't erase a silence for which its contestant was charged" {
  expect broken_by_workstation(running_state(), heard_state(1120), "pc-1", 1120) == ""
  expect broken_by_workstation(heard_state(1600), heard_state(1700), "pc-1", 1700) == ""
  for (from, to) in [(1090, 1121), (1599, 1700), (900, 1001)] {
    expect broken_by_workstation(heard_state(from), heard_state(to), "pc-1", to)
      .contains("a silence")
  }

  for from in [1090, 1091] {
    var after = interrupted_state(Interruption { ..smoke, from })
    after.hear_from("pc-1", 1121)
    is_allowed = broken_by_workstation(running_state(), after, "pc-1", 1121) == ""
    expect is_allowed == (from == 1090)
  }
}

test "setting the start fixes the setup that each contestant needs" {
  waiting =
    seated_state().with_seat(seat => seat.interrupt(Interruption { ..smoke, needs: rescue }))
  expect broken_by_coach(waiting, waiting.with_start(needed), 1090) == ""
  expect broken_by_coach(seated_state(), running_state(), 1090) == ""

  mismatched = seated_state().with_start(rescue)
  expect broken_by_coach(seated_state(), mismatched, 1090).contains("fixes the setup")
}

test "the start is set only while each contestant's machine has checked in lately" {
  expect broken_by_coach(seated_state(), running_state(), 1120) == ""
  expect broken_by_coach(seated_state(), running_state(), each(1089, 1121))
    .contains("has checked in lately")
}

test "a contestant needs the same setup for the whole contest" {
  after = each(
    seated_state().with_start(rescue),
    interrupted_state(Interruption { ..smoke, needs: rescue }),
  )

  expect broken_by_judge(running_state(), after).contains("the same setup")
}

test "only a judge rules on an interruption" {
  rejected = interrupted_state().with_rejection()
  expect broken_by_judge(interrupted_state(), rejected) == ""
  for before in [interrupted_state(), running_state()] {
    expect broken_by_coach(before, rejected).contains("stays pending")
    expect broken_by_workstation(before, rejected, "pc-1").contains("stays pending")
  }
}

test "only the contestant's spare ends an interruption, at the second that it asks" {
  before = interrupted_state().with_spare(second_desk)
  after = before.with_seat(seat => seat.end_interruption(1100))
  expect broken_by_workstation(before, after, "pc-2") == ""
  expect broken_by_workstation(before, after, "pc-2", 1101).contains("ends an interruption")
  expect broken_by_workstation(before, after, "pc-1").contains("ends an interruption")
  expect broken_by_judge(before, after) != ""
}

test "not even a judge drops or shortens an interruption, or changes a ruling" {
  settled = Interruption { ..smoke, restored_at: 1095, ruling: :rejected("judge:piotr") }
  (before, after) = each(
    (smoke, running_state()),
    (smoke, interrupted_state(Interruption { ..smoke, from: 1091 })),
    (smoke, interrupted_state(Interruption { ..smoke, needs: Setup { ..needed, image: "x" } })),
    (settled, interrupted_state(Interruption { ..settled, restored_at: 1094 })),
    (settled, interrupted_state(Interruption { ..settled, ruling: :pending })),
  )

  expect broken_by_judge(interrupted_state(before), after).contains("stays pending")
}

type DetailChange =
  | new_title
  | new_length
  | new_start
  | contest_removed
  | contestant_renamed
  | contestant_added
  | contestant_removed

test "not even a judge changes a contest's details or contestants once its start is set" {
  change = each(DetailChange.all)
  var seated = seated_state(), start: Second = 1000
  match change {
    :new_title => seated.contests.put(1, Contest("Day 2", 600))
    :new_length => seated.contests.put(1, Contest("Day 1", 599))
    :new_start => start = 999
    :contestant_renamed => seated = seated.with_seat(seat => { seat.name = "Zosia" })
    :contestant_added => seated.add_seat(1, "jan", Seat { name: "Jan", assignment: second_desk })
    :contest_removed | :contestant_removed => {}
  }

  var after = seated.with_start(needed, start)
  if change is :contest_removed { after.contests.remove(1) }
  if change is :contestant_removed { after.remove_seat(1, "zofia") }
  expect not are_details_fixed(running_state(), after)
  expect broken_by_judge(running_state(), after) != ""
}

test "not even a judge takes back a pause or a credit" {
  paused = running_state().with_pause(1050)
  credited = running_state().with_credit(noise, 1100)
  (before, after) = each(
    (running_state().with_room_credit(noise, 1100), running_state()),
    (credited, running_state()),
    (running_state().with_credit(noise, 1700), credited),
    (paused, running_state()),
    (paused, paused.with_contest(it => it.resume_room(1699))),
  )

  expect broken_by_judge(before, after, 1700) == "no pause or credit is taken back"
}

test "a placing records the machine that a judge has just given" {
  before = waiting_state()
  expect broken_by_judge(before, before.with_placing(leak)) == ""
  untrue = each(
    Placing { ..leak, at: 1099 },
    Placing { ..leak, judge: "judge:ewa" },
    Placing { ..leak, workstation: "pc-1" },
  )
  expect broken_by_judge(before, before.with_placing(untrue)).contains("a placing records")

  other = waiting_state(rescue)
  expect broken_by_judge(other, other.with_placing(leak)) != ""
  expect not are_new_placings_true(other, other.with_placing(leak), "judge:piotr", true, 1100)

  by_coach = before.with_placing(Placing { ..leak, judge: "coach:anna" })
  expect broken_by_coach(before, by_coach).contains("a placing records")
}

test "only a placing gives a machine to someone whose open interruption is rejected" {
  before = waiting_state().with_rejection()
  expect broken_by_judge(before, before.with_placing(leak)) == ""
  expect broken_by_judge(before, before.with_spare(second_desk)).contains("is rejected")
}

test "not even a judge changes or removes a placing" {
  after = each(waiting_state(), waiting_state().with_placing(Placing { ..leak, reason: "Noise" }))
  expect broken_by_judge(waiting_state().with_placing(leak), after)
    == "no placing is changed or removed"
}

test "a machine that doesn't match is given only with an acceptance of its setup, and a placing" {
  before = waiting_state(rescue)
  accepting = Assignment { ..second_desk, accepted: rescue }
  after = before.with_placing(Placing { ..leak, setup: rescue }, accepting)
  expect broken_by_judge(before, after) == ""

  other = Assignment { ..second_desk, accepted: Setup { ..rescue, keyboard: "de" } }
  expect broken_by_judge(before, before.with_placing(leak, other)).contains("is moved only")

  unrecorded = before.with_spare(accepting)
  expect broken_by_judge(before, unrecorded).contains("only with a placing")

  // The earlier placing doesn't cover a later assignment.
  again =
    after.with_seat(seat => seat.interrupt(smoke)).with_spare(Assignment { ..accepting, id: "c" })
  expect broken_by_judge(after, again).contains("only with a placing")
}

test "only a judge admits a latecomer, and only with a placing for their machine and its setup" {
  before = waiting_state()
  admitted = before.with_latecomer(leak)
  expect broken_by_judge(before, admitted) == ""

  by_coach = before.with_latecomer(Placing { ..leak, judge: "coach:anna" })
  expect broken_by_coach(before, by_coach).contains("a placing records")

  untrue = each(Placing { ..leak, workstation: "pc-1" }, Placing { ..leak, setup: rescue })
  expect broken_by_judge(before, before.with_latecomer(untrue)) != ""
}

test "a latecomer starts with a placing, its setup and one open interruption from the start" {
  contest = waiting_state().contest(1)
  ola = contest.late_seat("Ola", second_desk, leak)
  absence = ola.interruptions[0]
  wrong = each(
    Seat { ..ola, placings: [] },
    Seat { ..ola, needs: rescue },
    Seat { ..ola, interruptions: [] },
    Seat { ..ola, interruptions: [Interruption { ..absence, from: 1001 }] },
    Seat { ..ola, interruptions: [Interruption { ..absence, restored_at: 1100 }] },
  )

  expect is_newly_admitted(ola, contest) and not is_newly_admitted(wrong, contest)
}
