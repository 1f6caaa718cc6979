import ./helpers { day, terms_on, usual_deadlines }

test "a period that ends in a shorter month ends on its last day" {
  expect terms_on("2020-02-29") == Terms {
    today: day("2020-02-29"),
    first_use_by: day("2027-02-28"),
    resume_by: day("2023-02-28"),
    stay_through: day("2020-05-28"),
  }
}

test "a period can't run past the end of the calendar" {
  expect usual_deadlines.terms(day("9992-12-31")) is not none
  expect usual_deadlines.terms(day("9993-01-01")) is none

  endless = Deadlines { ..usual_deadlines, suspension_months: Int.max_value() }
  expect endless.terms(day("2020-01-01")) is none
}
