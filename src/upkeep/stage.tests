import ./helpers { day, terms_on }

// It has to come into use by 2027-01-01.
fn filed() -> Stage { Stage.new(terms_on("2020-01-01")) }

fn Stage.arrive(self, date: Str) -> Stage { @after_moves(terms_on(date), true) }
fn Stage.leave(self, date: Str) -> Stage { @after_moves(terms_on(date), false) }

fn lost(date: Str, cause: Cause) -> Stage { :lost(Loss { on: day(date), cause }) }

fn suspended_until(date: Str) -> Stage {
  :waiting(Deadline { duty: :resumption, last_day: day(date) })
}

test "an unused frequency lapses on the day after its deadline" {
  expect filed().on(day("2027-01-01")) == filed()
  expect filed().on(day(each("2027-01-02", "9999-12-31"))) == lost("2027-01-02", :never_used)
}

test "a satellite may arrive on the last day, but not after it" {
  expect filed().arrive("2027-01-01").on(day("2030-01-01")) == :in_use
  expect filed().arrive("2027-01-02") == lost("2027-01-02", :never_used)
}

test "first use is complete on the ninetieth day" {
  settling = filed().arrive("2021-01-01")
  expect settling.on(day("2021-03-30")) is :settling(_, _)
  expect settling.on(day("2021-03-31")) == :in_use
  expect settling.leave("2021-03-31") == filed()
  expect settling.leave("2021-04-01") == suspended_until("2024-04-01")
}

test "a visit that's cut short after the deadline loses the frequency on the day it ends" {
  settling = filed().arrive("2026-12-20")
  expect settling.leave("2027-01-01") == filed()
  expect settling.leave("2027-02-10") == lost("2027-02-10", :never_used)
}

test "a suspended frequency has to resume in time, and a short visit buys none" {
  suspended = filed().arrive("2021-01-01").leave("2022-06-01")
  expect suspended == suspended_until("2025-06-01")
  expect suspended.arrive("2025-01-01").leave("2025-02-01") == suspended
  expect suspended.arrive("2025-06-01").on(day("2026-01-01")) == :in_use
  expect suspended.on(day("2025-06-02")) == lost("2025-06-02", :not_resumed)
}

test "withdrawing doesn't hide an earlier lapse" {
  expect filed().withdrawn(day("2027-01-01")) == lost("2027-01-01", :withdrawn)
  expect filed().withdrawn(day("2028-01-01")) == lost("2027-01-02", :never_used)
}

fn Stage.extend(self, date: Str, until: Str) -> Stage { @extended(day(date), day(until)) }

test "an extension moves a deadline, but only to a later day" {
  expect filed().extend("2027-01-01", "2028-06-30").lapses_on() == day("2028-07-01")
  expect filed().extend("2026-01-01", each("2026-01-01", "2027-01-01")) == filed()
  expect suspended_until("2025-06-01").extend("2025-01-01", "2026-01-01")
    == suspended_until("2026-01-01")
}

test "an extension moves the deadline behind a stay, even one that has passed" {
  extended = filed().arrive("2026-12-20").extend(each("2026-12-20", "2027-02-01"), "2027-06-30")
  expect extended.leave("2027-02-10").lapses_on() == day("2027-07-01")
  expect extended.on(day("2027-03-18")) is :settling(_, _)
  expect extended.on(day("2027-03-19")) == :in_use
}

test "an extension does nothing for a frequency that's in use or has lapsed" {
  used = filed().arrive("2021-01-01").extend("2021-03-31", "2035-01-01")
  expect used.leave("2021-04-01") == suspended_until("2024-04-01")
  expect filed().extend("2027-01-02", "2035-01-01") == lost("2027-01-02", :never_used)
}
