import ./helpers { day }

fn shown(stage: Stage, coordinate_with: List<Name> = []) -> Text {
  status =
    Status.new(Holding { priority: day("2020-01-01"), stage }, coordinate_with, day("2026-01-01"))
  "{status.standing}: {status.next}"
}

fn first_use(date: Str) -> Deadline { Deadline { duty: :first_use, last_day: day(date) } }
fn resumption(date: Str) -> Deadline { Deadline { duty: :resumption, last_day: day(date) } }

test "a slice is protected only when it's both in use and coordinated" {
  waiting = Stage.waiting(first_use("2027-01-01"))
  expect shown(waiting, ["B"]) == "pending: coordinate, and bring into use by 2027-01-01"
  expect shown(waiting) == "pending: bring into use by 2027-01-01"
  expect shown(:settling(first_use("2027-01-01"), day("2026-01-02")))
    == "pending: keep a satellite in place through 2026-01-02 (deadline 2027-01-01)"
  expect shown(:in_use, ["B"]) == "pending: coordinate"
  expect shown(:in_use) == "protected: none"
}

test "a slice is suspended until a satellite has been back long enough" {
  deadline = resumption("2026-01-01")
  expect shown(:waiting(deadline), ["B"]) == "suspended: resume use by 2026-01-01"
  expect shown(:settling(deadline, day("2026-01-02")))
    == "suspended: keep a satellite in place through 2026-01-02 (deadline 2026-01-01)"
  expect shown(:settling(deadline, day("2026-01-01"))) == "protected: none"
}

test "a stay is due on the earlier of its last day and its deadline" {
  (deadline, due) =
    each(("2027-04-03", "2027-04-03"), ("2027-04-04", "2027-04-04"), ("2027-04-05", "2027-04-04"))
  stay = Stay { through: day("2027-04-04"), deadline: day(deadline) }
  expect Action.keep_in_place(stay).due() == day(due)
}

test "a lapsed slice has to be filed again, and a withdrawn one needs nothing" {
  expect shown(:waiting(first_use("2025-12-31"))) == "lost 2026-01-01 (never used): file again"
  expect shown(:waiting(resumption("2024-12-31"))) == "lost 2025-01-01 (not resumed): file again"
  expect shown(:lost(Loss { on: day("2022-01-01"), cause: :withdrawn }))
    == "lost 2022-01-01 (withdrawn): none"
}
