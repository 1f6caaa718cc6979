import ./helpers { day, mhz, summary, terms_on }

fn filed(band: Str) -> Filing {
  var filing = Filing.new(10)
  filing.add([mhz(band)], terms_on("2020-01-01"))
  filing
}

test "added frequencies take the amendment's date, and held ones keep theirs" {
  var filing = filed("10-20")
  filing.add([mhz("15-30"), mhz("5-12"), mhz("25-28")], terms_on("2021-06-01"))
  expect summary(filing, "2021-06-01") == [
    "5-10 2021-06-01 first_use by 2028-06-01",
    "10-20 2020-01-01 first_use by 2027-01-01",
    "20-30 2021-06-01 first_use by 2028-06-01",
  ]
}

test "a lapsed frequency that's filed again starts afresh" {
  var filing = filed("10-20")
  filing.add([mhz("15-20")], terms_on("2027-01-02"))
  expect summary(filing, "2027-01-02")
    == ["10-15 2020-01-01 never_used 2027-01-02", "15-20 2027-01-02 first_use by 2034-01-02"]
}

test "withdrawn frequencies stay in the filing as lost" {
  var filing = filed("10-20")
  filing.withdraw([mhz("10-12")], day("2022-01-01"))
  expect summary(filing, "2022-01-01")
    == ["10-12 2020-01-01 withdrawn 2022-01-01", "12-20 2020-01-01 first_use by 2027-01-01"]
}

test "a satellite serves only what it carries, and what's added counts from the amendment" {
  var filing = filed("10-20")
  filing.serve([mhz("15-25")], terms_on("2021-01-01"))
  filing.add([mhz("20-30")], terms_on("2022-01-01"))
  expect summary(filing, "2022-01-01") == [
    "10-15 2020-01-01 first_use by 2027-01-01",
    "15-20 2020-01-01 in use",
    "20-25 2022-01-01 stay through 2022-03-31",
    "25-30 2022-01-01 first_use by 2029-01-01",
  ]
}

test "an extension splits a slice, and one that catches up joins it again" {
  var filing = filed("10-20")
  filing.extend([mhz("12-15")], day("2026-01-01"), until: day("2028-01-01"))
  expect summary(filing, "2026-01-01") == [
    "10-12 2020-01-01 first_use by 2027-01-01",
    "12-15 2020-01-01 first_use by 2028-01-01",
    "15-20 2020-01-01 first_use by 2027-01-01",
  ]

  filing.extend([mhz("10-20")], day("2026-02-01"), until: day("2028-01-01"))
  expect summary(filing, "2026-02-01") == ["10-20 2020-01-01 first_use by 2028-01-01"]
}
