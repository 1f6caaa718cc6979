import ./helpers { agree, amend, arrive, day, file, leave, usual_rules }
import ./history { Event }
import ./register { replay }

// Lists each slice of the filing, and whom it has to coordinate with.
fn blockers(history: [Event], date: Str, name: Str) -> Text {
  report = replay(usual_rules(), history, day(date)).report(name) else panic("it was filed")
  report.slices.map(slice => "{slice.band}:{slice.value.coordinate_with.join(",")}").join(" ")
}

test "a slice splits by which earlier filings overlap it and are close enough" {
  history = [
    file("2020-01-01", "A", 10, "80-120"),
    file("2020-02-01", "far", 30, "0-200"),
    file("2020-03-01", "B", 18, "90-110"),
    file("2021-01-01", "C", 15, "70-130"),
  ]

  expect blockers(history, "2021-01-01", "A") == "80-120:"
  expect blockers(history, "2021-01-01", "C") == "70-80: 80-90:A 90-100:A,B 100-110:B 110-130:"
}

test "frequencies added by amendment queue behind a filing made in between" {
  history = [
    file("2020-01-01", "A", 10, "10-20"),
    file("2021-01-01", "B", 12, "10-30"),
    amend("2022-01-01", "A", add: "10-30"),
  ]
  expect blockers(history, "2022-01-01", "A") == "10-20: 20-30:B"
  expect blockers(history, "2022-01-01", "B") == "10-20:A 20-30:"
}

test "a slice blocks through its last day, even while suspended, and not on the day it lapses" {
  history = [
    file("2020-01-01", "A", 10, "10-30"),
    arrive("2021-01-01", "one", "A", "20-30"),
    file("2024-01-01", "B", 12, "10-30"),
    leave("2025-01-01", "one"),
  ]

  expect blockers(history, "2027-01-01", "B") == "10-30:A"
  expect blockers(history, "2027-01-02", "B") == "10-20: 20-30:A"
  expect blockers(history, "2028-01-01", "B") == "10-20: 20-30:A"
  expect blockers(history, "2028-01-02", "B") == "10-30:"
}

test "filings of the same date block each other until they agree" {
  history = [
    file("2020-01-01", "A", 10, "10-20"),
    file("2020-01-01", "B", 12, "10-20"),
    agree("2021-01-01", "A", "B", "10-15"),
  ]
  expect blockers(history, "2020-12-31", "A") == "10-20:B"
  expect blockers(history, "2021-01-01", "A") == "10-15: 15-20:B"
  expect blockers(history, "2021-01-01", "B") == "10-15: 15-20:A"
}

test "an agreement doesn't cover frequencies that are added, or filed again, after it" {
  history = [
    file("2020-01-01", "A", 10, "10-50"),
    file("2020-06-01", "B", 12, "10-30"),
    agree("2021-01-01", "B", "A"),
    amend("2021-01-01", "B", add: "30-40", withdraw: "10-20"),
    amend("2021-01-02", "B", add: "10-50"),
  ]

  expect blockers(history, "2022-01-01", "B") == "10-20:A 20-30: 30-40: 40-50:A"
}
