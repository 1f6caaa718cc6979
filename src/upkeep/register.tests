import ./helpers { agree, amend, arrive, day, extend, file, leave, mhz, summary, usual_rules }

fn slices(history: [Event], date: Str, name: Str = "A") -> List<Text> {
  summary(replay(usual_rules(), history, day(date)).filings[name], date)
}

// Returns why an event is refused after A has filed 10-20.
fn problem_with(events: [Event]) -> Problem? {
  history = [file("2020-01-01", "A", 10, "10-20")] + events
  _ = replay(usual_rules(), history, day("9999-12-31")) catch refusal { return refusal.problem }
  none
}

test "events apply in order of date, and those after the day asked about don't" {
  history = [
    amend("2022-01-01", "A", add: "30-40"),
    amend("2021-01-01", "A", add: "20-35"),
    amend("2020-01-01", "A", withdraw: "10-12"),
    file("2020-01-01", "A", 10, "10-20"),
  ]

  expect replay(usual_rules(), history, day("2019-12-31")).filings.is_empty()
  expect slices(history, "2021-01-01") == [
    "10-12 2020-01-01 withdrawn 2020-01-01",
    "12-20 2020-01-01 first_use by 2027-01-01",
    "20-35 2021-01-01 first_use by 2028-01-01",
  ]
}

test "a refusal names the event by its place in the history as given" {
  history = [file("2020-01-01", "A", 10, "10-20"), amend("2019-12-31", "A", add: "20-30")]
  refusal = Refusal { index: 1, date: day("2019-12-31"), problem: :unknown_filing("A") }
  expect replay(usual_rules(), history, day("2020-01-01")) fails refusal
  expect "{refusal}" == "event [1] on 2019-12-31: A hasn't been filed by then"
}

test "filings and amendments that can't be right are refused" {
  date = "2021-01-01"
  expect problem_with([file(date, "A", 50, "30-40")]) == :already_filed("A")
  expect problem_with([file(date, "B", 50, "90-210")]) == :no_spacing_rule(mhz("200-210"))
  expect problem_with([amend(date, "A", add: "300-310")]) == :no_spacing_rule(mhz("300-310"))
  expect problem_with([amend(date, "A", withdraw: "15-25")]) == :never_filed(mhz("20-25"))
  expect problem_with([amend(date, "A", add: "15-30", withdraw: "10-18")])
    == :added_and_withdrawn(mhz("15-18"))
  expect problem_with([amend(date, "A", add: "18-30", withdraw: "10-18")]) is none
  expect problem_with([amend("9999-01-01", "A", add: "20-30")]) == :past_the_calendar
}

test "a slice is suspended only when its last satellite leaves" {
  history = [
    file("2020-01-01", "A", 10, "10-40"),
    arrive("2021-01-01", "one", "A", "10-30"),
    arrive("2022-01-01", "two", "A", "20-40"),
    leave("2023-01-01", "one"),
  ]

  expect slices(history, "2023-01-01")
    == ["10-20 2020-01-01 resumption by 2026-01-01", "20-40 2020-01-01 in use"]
}

test "a suspension's deadline replaces the one for first use, even if it's sooner" {
  history = [
    file("2020-01-01", "A", 10, "10-20"),
    arrive("2020-01-01", "one", "A", "10-20"),
    leave("2021-01-01", "one"),
  ]

  expect slices(history, "2024-01-02") == ["10-20 2020-01-01 not_resumed 2024-01-02"]
}

test "a handover on one day leaves no gap, whichever is listed first" {
  start = [file("2020-01-01", "A", 10, "10-20"), arrive("2021-01-01", "old", "A", "10-20")]
  handover = [leave("2021-02-01", "old"), arrive("2021-02-01", "new", "A", "10-20")]
  history = start + if each(true, false) { handover.reversed() } else { copy handover }
  expect slices(history, "2021-03-31") == ["10-20 2020-01-01 in use"]
}

test "a satellite may serve several filings in one place, and leaves them all at once" {
  history = [
    file("2020-01-01", "A", 180, "10-20"),
    file("2020-01-01", "B", -180, "30-40"),
    arrive("2021-01-01", "one", "A", "10-40"),
    arrive("2021-01-01", "one", "B", "10-40"),
    leave("2022-01-01", "one"),
  ]

  expect slices(history, "2022-01-01", "A") == ["10-20 2020-01-01 resumption by 2025-01-01"]
  expect slices(history, "2022-01-01", "B") == ["30-40 2020-01-01 resumption by 2025-01-01"]
}

test "a slice can be filed again on the day that a departure loses it" {
  history = [
    file("2020-01-01", "A", 10, "10-20"),
    arrive("2026-12-31", "one", "A", "10-20"),
    amend("2027-02-01", "A", add: "15-20"),
    leave("2027-02-01", "one"),
  ]

  expect slices(history, "2027-02-01")
    == ["10-15 2020-01-01 never_used 2027-02-01", "15-20 2027-02-01 first_use by 2034-02-01"]
}

test "a satellite can't be in two places, or leave where it isn't" {
  date = "2021-01-01"
  at_a = arrive(date, "one", "A", "10-20")
  at_b = arrive(date, "one", "B", "10-20")
  b = file(date, "B", 50, "10-20")
  expect problem_with([at_b]) == :unknown_filing("B")
  expect problem_with([at_a, at_a]) == :still_in_place("one", "A")
  expect problem_with([b, at_a, at_b]) == :still_in_place("one", "A")
  earlier_at_a = arrive("2020-12-31", "one", "A", "10-20")
  expect problem_with([b, earlier_at_a, leave(date, "one"), at_b]) is none
  expect problem_with([leave(date, "one")]) == :not_in_place("one")
}

test "a satellite can't leave after it has arrived that day, at any filing" {
  date = "2021-01-01"
  start = [file("2020-01-01", "B", 10, "10-20"), arrive("2020-06-01", "one", "A", "10-20")]
  at_b = arrive(date, "one", "B", "10-20")
  gone = leave(date, "one")
  expect problem_with(start + [at_b, gone]) == :left_after_arriving("one")
  expect problem_with(start + [gone, at_b, gone]) == :left_after_arriving("one")
  expect problem_with(start + [gone, at_b]) is none
  expect problem_with(start + [arrive(date, "two", "B", "10-20"), gone]) is none
}

test "an arrival has to carry something that its own filing has filed by the end of the day" {
  date = "2021-01-01"
  elsewhere = [file(date, "B", 10, "20-30"), amend(date, "B", add: "30-40")]
  arrival = arrive(date, "one", "A", "20-40")
  expect problem_with(elsewhere + [arrival]) == :carries_nothing_filed("one", "A")
  expect problem_with([arrival, amend(date, "A", add: "39-50")]) is none
  expect problem_with([
    amend("2020-06-01", "A", withdraw: "10-20"),
    arrive(date, "one", "A", "10-11"),
  ]) is none
}

test "an agreement needs two different filings that exist" {
  expect problem_with([agree("2021-01-01", "A", "B")]) == :unknown_filing("B")
  expect problem_with([agree("2021-01-01", "B", "A")]) == :unknown_filing("B")
  expect problem_with([agree("2021-01-01", "A", "A")]) == :agrees_with_itself("A")
}

test "an extension moves the deadlines of its own filing and bands, from its own day" {
  history = [
    file("2020-01-01", "A", 10, "10-40"),
    file("2020-01-01", "B", 10, "10-40"),
    extend("2026-01-01", "A", until: "2028-01-01", extended: "30-40 10-20"),
  ]

  unchanged: List<Text> = ["10-40 2020-01-01 first_use by 2027-01-01"]
  expect slices(history, "2025-12-31") == unchanged
  expect slices(history, "2026-01-01", "B") == unchanged
  expect slices(history, "2026-01-01") == [
    "10-20 2020-01-01 first_use by 2028-01-01",
    "20-30 2020-01-01 first_use by 2027-01-01",
    "30-40 2020-01-01 first_use by 2028-01-01",
  ]
}

test "an extension comes after the rest of its day, wherever it's listed" {
  history = [
    extend("2027-02-01", "A", until: "2040-01-01"),
    file("2020-01-01", "A", 10, "10-50"),
    arrive("2021-01-01", "old", "A", "10-20"),
    arrive("2026-12-31", "late", "A", "20-40"),
    leave("2027-02-01", "old"),
    leave("2027-02-01", "late"),
    amend("2027-02-01", "A", add: "30-40"),
  ]

  expect slices(history, "2027-02-01") == [
    "10-20 2020-01-01 resumption by 2040-01-01",
    "20-30 2020-01-01 never_used 2027-02-01",
    "30-40 2027-02-01 first_use by 2040-01-01",
    "40-50 2020-01-01 never_used 2027-01-02",
  ]
}

test "an extension ends once the frequency has been used, or is filed again" {
  history = [
    file("2020-01-01", "A", 10, "10-30"),
    extend("2020-01-01", "A", until: "2040-01-01"),
    arrive("2021-01-01", "one", "A", "10-20"),
    leave("2022-01-01", "one"),
    amend("2022-01-01", "A", withdraw: "20-30"),
    amend("2022-01-01", "A", add: "20-30"),
  ]

  expect slices(history, "2022-01-01")
    == ["10-20 2020-01-01 resumption by 2025-01-01", "20-30 2022-01-01 first_use by 2029-01-01"]
}

test "extensions that can't be right are refused" {
  date = "2021-01-01"
  expect problem_with([extend(date, "B", until: date)]) == :unknown_filing("B")
  expect problem_with([extend(date, "A", until: date, extended: "15-25")])
    == :extended_but_never_filed(mhz("20-25"))
  expect problem_with([extend(date, "A", until: "2020-12-31")])
    == :extended_into_the_past(day("2020-12-31"))
  expect problem_with([extend(date, "A", until: each(date, "9999-12-31"))]) is none
  expect problem_with([extend("2030-01-01", "A", until: "2031-01-01", extended: "12-18")])
    == :extended_too_late(mhz("12-18"), day("2027-01-02"))
}

test "an extension is too late for what's withdrawn, unless it also covers a deadline" {
  date = "2021-01-01"
  withdrawal = amend(date, "A", withdraw: "10-15")
  whole = extend(date, "A", until: date)
  too_late = Problem.extended_too_late(mhz("10-15"), day(date))
  expect problem_with([extend(date, "A", until: date, extended: "10-15"), withdrawal]) == too_late
  expect problem_with([whole, withdrawal]) is none

  // The first stay has its last day to go, and the second is complete at the end of today.
  expect problem_with([whole, withdrawal, arrive("2020-10-05", "one", "A", "10-20")]) is none
  expect problem_with([whole, withdrawal, arrive("2020-10-04", "one", "A", "10-20")]) == too_late
}
