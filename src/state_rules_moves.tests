import ./seat { Assignment, Placing }
import ./workstation { Contact, Setup }

fn may_move_to(spare: Workstation) -> Bool {
  var before = running_state()
  before.workstations.insert("pc-2", spare)
  after = before.with_seat(seat => seat.interrupt(smoke)).with_spare(second_desk)
  broken_by_coach(before, after) == ""
}

test "a contestant is moved only to a working spare that matches" {
  fit = Workstation { token_hash: "", last_contact: Contact { at: 1070, setup: needed } }
  other_setup = Setup { ..needed, keyboard: "us" }
  expect may_move_to(fit)
  expect not may_move_to(Workstation { ..fit, fault: "Smoke" })
  expect not may_move_to(Workstation { ..fit, last_contact: Contact { at: 1069, setup: needed } })
  expect not may_move_to(Workstation {
    ..fit,
    last_contact: Contact { at: 1070, setup: other_setup },
  })
}

test "nobody is moved without having their work restored" {
  var before = running_state()
  before.hear_from("pc-2", 1100)
  after = before.with_spare(second_desk)
  expect broken_by_coach(before, after).contains("is moved only")
}

test "only a placing gives a machine to someone whose open interruption is rejected" {
  before = waiting_state().with_rejection()
  expect broken_by_judge(before, before.with_placing(leak)) == ""
  expect broken_by_judge(before, before.with_spare(second_desk)).contains("is rejected")
}

test "a machine that doesn't match is given only with an acceptance of its setup, and a placing" {
  before = waiting_state(rescue)
  accepting = Assignment { ..second_desk, accepted: rescue }
  after = before.with_placing(Placing { ..leak, setup: rescue }, accepting)
  expect broken_by_judge(before, after) == ""

  other = Assignment { ..second_desk, accepted: Setup { ..rescue, keyboard: "de" } }
  expect broken_by_judge(before, before.with_placing(leak, other)).contains("is moved only")

  unrecorded = before.with_spare(accepting)
  expect broken_by_judge(before, unrecorded).contains("only with a placing")

  // The earlier placing doesn't cover a later assignment.
  again =
    after.with_seat(seat => seat.interrupt(smoke)).with_spare(Assignment { ..accepting, id: "c" })
  expect broken_by_judge(after, again).contains("only with a placing")
}

test "a placing records the machine that a judge has just given" {
  before = waiting_state()
  expect broken_by_judge(before, before.with_placing(leak)) == ""
  untrue = each(
    Placing { ..leak, at: 1099 },
    Placing { ..leak, judge: "judge:ewa" },
    Placing { ..leak, workstation: "pc-1" },
  )
  expect broken_by_judge(before, before.with_placing(untrue)).contains("a placing records")

  other = waiting_state(rescue)
  expect broken_by_judge(other, other.with_placing(leak)) != ""
  expect not are_new_placings_true(other, other.with_placing(leak), "judge:piotr", true, 1100)

  by_coach = before.with_placing(Placing { ..leak, judge: "coach:anna" })
  expect broken_by_coach(before, by_coach).contains("a placing records")
}

test "only a judge admits a latecomer, and only with a placing for their machine and its setup" {
  before = waiting_state()
  admitted = before.with_latecomer(leak)
  expect broken_by_judge(before, admitted) == ""

  by_coach = before.with_latecomer(Placing { ..leak, judge: "coach:anna" })
  expect broken_by_coach(before, by_coach).contains("a placing records")

  untrue = each(Placing { ..leak, workstation: "pc-1" }, Placing { ..leak, setup: rescue })
  expect broken_by_judge(before, before.with_latecomer(untrue)) != ""
}

test "not even a judge changes or removes a placing" {
  after = each(waiting_state(), waiting_state().with_placing(Placing { ..leak, reason: "Noise" }))
  expect broken_by_judge(waiting_state().with_placing(leak), after)
    == "no placing is changed or removed"
}
