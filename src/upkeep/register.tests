import ./helpers { amend, arrive, day, extend, file, leave, summary, usual_rules }

fn slices(history: [Event], date: Str, name: Str = "A") -> List<Text> {
  summary(replay(usual_rules(), history, day(date)).filings[name], date)
}

test "events apply in order of date, and those after the day asked about don't" {
  history = [
    amend("2022-01-01", "A", add: "30-40"),
    amend("2021-01-01", "A", add: "20-35"),
    amend("2020-01-01", "A", withdraw: "10-12"),
    file("2020-01-01", "A", 10, "10-20"),
  ]

  expect replay(usual_rules(), history, day("2019-12-31")).filings.is_empty()
  expect slices(history, "2021-01-01") == [
    "10-12 2020-01-01 withdrawn 2020-01-01",
    "12-20 2020-01-01 first_use by 2027-01-01",
    "20-35 2021-01-01 first_use by 2028-01-01",
  ]
}

test "a slice is suspended only when its last satellite leaves" {
  history = [
    file("2020-01-01", "A", 10, "10-40"),
    arrive("2021-01-01", "one", "A", "10-30"),
    arrive("2022-01-01", "two", "A", "20-40"),
    leave("2023-01-01", "one"),
  ]

  expect slices(history, "2023-01-01")
    == ["10-20 2020-01-01 resumption by 2026-01-01", "20-40 2020-01-01 in use"]
}

test "a suspension's deadline replaces the one for first use, even if it's sooner" {
  history = [
    file("2020-01-01", "A", 10, "10-20"),
    arrive("2020-01-01", "one", "A", "10-20"),
    leave("2021-01-01", "one"),
  ]

  expect slices(history, "2024-01-02") == ["10-20 2020-01-01 not_resumed 2024-01-02"]
}

test "a handover on one day leaves no gap, whichever is listed first" {
  start = [file("2020-01-01", "A", 10, "10-20"), arrive("2021-01-01", "old", "A", "10-20")]
  handover = [leave("2021-02-01", "old"), arrive("2021-02-01", "new", "A", "10-20")]
  history = start + if each(true, false) { handover.reversed() } else { copy handover }
  expect slices(history, "2021-03-31") == ["10-20 2020-01-01 in use"]
}

test "a satellite may serve several filings in one place, and leaves them all at once" {
  history = [
    file("2020-01-01", "A", 180, "10-20"),
    file("2020-01-01", "B", -180, "30-40"),
    arrive("2021-01-01", "one", "A", "10-40"),
    arrive("2021-01-01", "one", "B", "10-40"),
    leave("2022-01-01", "one"),
  ]

  expect slices(history, "2022-01-01", "A") == ["10-20 2020-01-01 resumption by 2025-01-01"]
  expect slices(history, "2022-01-01", "B") == ["30-40 2020-01-01 resumption by 2025-01-01"]
}

test "a slice can be filed again on the day that a departure loses it" {
  history = [
    file("2020-01-01", "A", 10, "10-20"),
    arrive("2026-12-31", "one", "A", "10-20"),
    amend("2027-02-01", "A", add: "15-20"),
    leave("2027-02-01", "one"),
  ]

  expect slices(history, "2027-02-01")
    == ["10-15 2020-01-01 never_used 2027-02-01", "15-20 2027-02-01 first_use by 2034-02-01"]
}

test "an extension moves the deadlines of its own filing and bands, from its own day" {
  history = [
    file("2020-01-01", "A", 10, "10-40"),
    file("2020-01-01", "B", 10, "10-40"),
    extend("2026-01-01", "A", until: "2028-01-01", extended: "30-40 10-20"),
  ]

  unchanged: List<Text> = ["10-40 2020-01-01 first_use by 2027-01-01"]
  expect slices(history, "2025-12-31") == unchanged
  expect slices(history, "2026-01-01", "B") == unchanged
  expect slices(history, "2026-01-01") == [
    "10-20 2020-01-01 first_use by 2028-01-01",
    "20-30 2020-01-01 first_use by 2027-01-01",
    "30-40 2020-01-01 first_use by 2028-01-01",
  ]
}

test "an extension comes after the rest of its day, wherever it's listed" {
  history = [
    extend("2027-02-01", "A", until: "2040-01-01"),
    file("2020-01-01", "A", 10, "10-50"),
    arrive("2021-01-01", "old", "A", "10-20"),
    arrive("2026-12-31", "late", "A", "20-40"),
    leave("2027-02-01", "old"),
    leave("2027-02-01", "late"),
    amend("2027-02-01", "A", add: "30-40"),
  ]

  expect slices(history, "2027-02-01") == [
    "10-20 2020-01-01 resumption by 2040-01-01",
    "20-30 2020-01-01 never_used 2027-02-01",
    "30-40 2027-02-01 first_use by 2040-01-01",
    "40-50 2020-01-01 never_used 2027-01-02",
  ]
}

test "an extension ends once the frequency has been used, or is filed again" {
  history = [
    file("2020-01-01", "A", 10, "10-30"),
    extend("2020-01-01", "A", until: "2040-01-01"),
    arrive("2021-01-01", "one", "A", "10-20"),
    leave("2022-01-01", "one"),
    amend("2022-01-01", "A", withdraw: "20-30"),
    amend("2022-01-01", "A", add: "20-30"),
  ]

  expect slices(history, "2022-01-01")
    == ["10-20 2020-01-01 resumption by 2025-01-01", "20-30 2022-01-01 first_use by 2029-01-01"]
}
