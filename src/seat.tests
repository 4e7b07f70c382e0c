test "in a contest that fixed no setups, an accepted one doesn't become the one that's needed" {
  polish = Setup { image: "oi", keyboard: "pl" }
  american = Setup { ..polish, keyboard: "us" }
  lost = Interruption {
    workstation: "pc-1",
    reason: "Leak",
    needs: polish,
    from: 10,
    restored_at: 30,
  }

  assignment = Assignment { id: "b", workstation: "pc-2" }
  seat = Seat { name: "Ala", assignment, interruptions: [lost] }
  expect seat.needed_setup(american) == american

  accepted = Seat { ..seat, assignment: Assignment { ..assignment, accepted: american } }
  expect accepted.needed_setup(american) == polish
}
