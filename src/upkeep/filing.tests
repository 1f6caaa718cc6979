import json
import ./helpers { day, mhz, summary, terms_on }
import ./upkeep

fn filed(band: Str) -> Filing {
  var filing = Filing.new(10)
  filing.add([mhz(band)], terms_on("2020-01-01"))
  filing
}

test "added frequencies take the amendment's date, and held ones keep theirs" {
  var filing = filed("10-20")
  filing.add([mhz("15-30"), mhz("5-12"), mhz("25-28")], terms_on("2021-06-01"))
  expect summary(filing, "2021-06-01") == [
    "5-10 2021-06-01 first_use by 2028-06-01",
    "10-20 2020-01-01 first_use by 2027-01-01",
    "20-30 2021-06-01 first_use by 2028-06-01",
  ]
}

test "a lapsed frequency that's filed again starts afresh" {
  var filing = filed("10-20")
  filing.add([mhz("15-20")], terms_on("2027-01-02"))
  expect summary(filing, "2027-01-02")
    == ["10-15 2020-01-01 never_used 2027-01-02", "15-20 2027-01-02 first_use by 2034-01-02"]
}

test "withdrawn frequencies stay in the filing as lost" {
  var filing = filed("10-20")
  filing.withdraw([mhz("10-12")], day("2022-01-01"))
  expect summary(filing, "2022-01-01")
    == ["10-12 2020-01-01 withdrawn 2022-01-01", "12-20 2020-01-01 first_use by 2027-01-01"]
}

test "a satellite serves only what it carries, and what's added counts from the amendment" {
  var filing = filed("10-20")
  filing.serve([mhz("15-25")], terms_on("2021-01-01"))
  filing.add([mhz("20-30")], terms_on("2022-01-01"))
  expect summary(filing, "2022-01-01") == [
    "10-15 2020-01-01 first_use by 2027-01-01",
    "15-20 2020-01-01 in use",
    "20-25 2022-01-01 stay through 2022-03-31",
    "25-30 2022-01-01 first_use by 2029-01-01",
  ]
}

test "an extension splits a slice, and one that catches up joins it again" {
  var filing = filed("10-20")
  filing.extend([mhz("12-15")], day("2026-01-01"), until: day("2028-01-01"))
  expect summary(filing, "2026-01-01") == [
    "10-12 2020-01-01 first_use by 2027-01-01",
    "12-15 2020-01-01 first_use by 2028-01-01",
    "15-20 2020-01-01 first_use by 2027-01-01",
  ]

  filing.extend([mhz("10-20")], day("2026-02-01"), until: day("2028-01-01"))
  expect summary(filing, "2026-02-01") == ["10-20 2020-01-01 first_use by 2028-01-01"]
}

// Every place in which a history has a name.
table NamedEvent | fields: Str {
  file           | `"event": "file", "filing": NAME, "position": 0, "bands": ["1-2"]`
  amend          | `"event": "amend", "filing": NAME`
  agree          | `"event": "agree", "filing": NAME, "neighbor": "A"`
  agree_with     | `"event": "agree", "filing": "A", "neighbor": NAME`
  arrive         | `"event": "arrive", "satellite": NAME, "filing": "A", "bands": ["1-2"]`
  arrive_at      | `"event": "arrive", "satellite": "S", "filing": NAME, "bands": ["1-2"]`
  leave          | `"event": "leave", "satellite": NAME`
  extend         | `"event": "extend", "filing": NAME, "until": "2030-01-01"`
}

fn NamedEvent.accepts(self, name: Text) -> Bool {
  history = `[{"date": "2020-01-01", ` + @fields.replace("NAME", json.encode(name)) + `}]`
  _ = upkeep.read_history(history) catch _ { return false }
  true
}

test "no name begins or ends with any blank, though one may have a blank inside" {
  for code in 0..=0xffff {
    char = Char.of(u32(code)) else continue
    if not "{char}".is_blank() { continue }
    for event in NamedEvent.all {
      for name in ["A", "é", "衛", "🛰"] {
        expect not event.accepts("{char}{name}") and not event.accepts("{name}{char}")
        expect event.accepts("{name}{char}{name}")
      }
    }
  }
}

test "a name may begin and end with anything else" (first: Char, middle: Text, last: Char) {
  is_tidy = not "{first}".is_blank() and not "{last}".is_blank()
  for event in NamedEvent.all { expect event.accepts("{first}{middle}{last}") == is_tidy }
}
