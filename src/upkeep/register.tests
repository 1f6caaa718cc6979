import ./helpers { amend, day, file, mhz, summary, usual_rules }

fn slices(history: [Event], date: Str, name: Str = "A") -> List<Text> {
  summary(replay(usual_rules(), history, day(date)).filings[name], date)
}

// Returns why an event is refused after A has filed 10-20.
fn problem_with(events: [Event]) -> Problem? {
  history = [file("2020-01-01", "A", 10, "10-20")] + events
  _ = replay(usual_rules(), history, day("9999-12-31")) catch refusal { return refusal.problem }
  none
}

test "events apply in order of date, and those after the day asked about don't" {
  history = [
    amend("2022-01-01", "A", add: "30-40"),
    amend("2021-01-01", "A", add: "20-35"),
    amend("2020-01-01", "A", withdraw: "10-12"),
    file("2020-01-01", "A", 10, "10-20"),
  ]

  expect replay(usual_rules(), history, day("2019-12-31")).filings.is_empty()
  expect slices(history, "2021-01-01") == [
    "10-12 2020-01-01 withdrawn 2020-01-01",
    "12-20 2020-01-01 first_use by 2027-01-01",
    "20-35 2021-01-01 first_use by 2028-01-01",
  ]
}

test "a refusal names the event by its place in the history as given" {
  history = [file("2020-01-01", "A", 10, "10-20"), amend("2019-12-31", "A", add: "20-30")]
  refusal = Refusal { index: 1, date: day("2019-12-31"), problem: :unknown_filing("A") }
  expect replay(usual_rules(), history, day("2020-01-01")) fails refusal
  expect "{refusal}" == "event [1] on 2019-12-31: A hasn't been filed by then"
}

test "filings and amendments that can't be right are refused" {
  date = "2021-01-01"
  expect problem_with([file(date, "A", 50, "30-40")]) == :already_filed("A")
  expect problem_with([file(date, "B", 50, "90-210")]) == :no_spacing_rule(mhz("200-210"))
  expect problem_with([amend(date, "A", add: "300-310")]) == :no_spacing_rule(mhz("300-310"))
  expect problem_with([amend(date, "A", withdraw: "15-25")]) == :never_filed(mhz("20-25"))
  expect problem_with([amend(date, "A", add: "15-30", withdraw: "10-18")])
    == :added_and_withdrawn(mhz("15-18"))
  expect problem_with([amend(date, "A", add: "18-30", withdraw: "10-18")]) is none
  expect problem_with([amend("9999-01-01", "A", add: "20-30")]) == :past_the_calendar
}
