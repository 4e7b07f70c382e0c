fn may_save(who: Str, second: Int, work: Work) -> Bool {
  var after = running_state()
  after.work.put((1, "zofia"), work)
  broken_by_workstation(running_state(), after, who, second) == ""
}

test "work comes from its contestant's workstation, while it's open" {
  work = Work { revision: 3 }
  expect may_save("pc-1", 1000, work) and may_save("pc-1", 1599, work)
  expect not may_save("pc-1", 999, work) and not may_save("pc-1", 1600, work)
  expect not may_save("pc-2", 1000, work)
}

test "saved work gives way only to a later revision" {
  expect not may_save("pc-1", 1000, Work { revision: 1 })
  expect not may_save("pc-1", 1000, Work { revision: 2, content: "other" })

  var after = running_state()
  after.work.remove((1, "zofia"))
  expect broken_by_workstation(running_state(), after, "pc-1", 1000) != ""
}

test "only a workstation's own request records its check-in, at the second that it asks" {
  var after = running_state()
  name = each("pc-1", "pc-new")
  after.hear_from(name, 1100)
  expect broken_by_workstation(running_state(), after, name) == ""
  expect broken_by_coach(running_state(), after).contains("records its check-in")
  for (who, second) in [(name, 1099), (name, 1101), ("pc-2", 1100)] {
    expect broken_by_workstation(running_state(), after, who, second)
      .contains("records its check-in")
  }
}

test "a check-in doesn't erase a silence for which its contestant was charged" {
  expect broken_by_workstation(running_state(), heard_state(1120), "pc-1", 1120) == ""
  expect broken_by_workstation(heard_state(1600), heard_state(1700), "pc-1", 1700) == ""
  for (from, to) in [(1090, 1121), (1599, 1700), (900, 1001)] {
    expect broken_by_workstation(heard_state(from), heard_state(to), "pc-1", to)
      .contains("a silence")
  }

  for from in [1090, 1091] {
    var after = interrupted_state(Interruption { ..smoke, from })
    after.hear_from("pc-1", 1121)
    is_allowed = broken_by_workstation(running_state(), after, "pc-1", 1121) == ""
    expect is_allowed == (from == 1090)
  }
}
