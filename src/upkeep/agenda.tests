import ./helpers { agree, amend, arrive, day, file, leave, usual_rules }
import ./history { Event }
import ./register { replay }

// Describes each row of the filing's agenda.
fn rows(history: [Event], date: Str, name: Str = "M") -> List<Text> {
  items = replay(usual_rules(), history, day(date)).agenda(name) else panic("it was filed")
  items.map(item => {
    dates = [item.due, item.they_lapse].map(when => when.map(known => "{known}") else "-")
    "{item.neighbor} {item.band} {item.asks} {dates.join(" ")}"
  })
}

test "only a filing that has been made has an agenda" {
  register = replay(usual_rules(), [file("2020-01-01", "M", 10, "10-20")], day("2020-01-01"))
  expect register.agenda("M") is some([])
  expect register.agenda("N") is none
}

test "each side of a pair has its own rows, until they agree" {
  history = [
    file("2020-01-01", "N", 12, "10-30"),
    file("2021-01-01", "M", 10, "20-40"),
    agree("2022-01-01", "M", "N"),
  ]

  expect rows(history, "2021-12-31", "M") == ["N 20-30 we 2028-01-01 2027-01-02"]
  expect rows(history, "2021-12-31", "N") == ["M 20-30 they - 2028-01-02"]
  expect rows(history, "2022-01-01", each("M", "N")).is_empty()
}

test "a neighbor that files a frequency again has to ask, whatever was agreed before" {
  history = [
    file("2020-01-01", "N", 12, "10-30"),
    file("2021-01-01", "M", 10, "10-30"),
    agree("2022-01-01", "M", "N"),
    amend("2023-01-01", "N", withdraw: "10-20"),
    amend("2023-02-01", "N", add: "10-15"),
  ]

  expect rows(history, "2023-02-01") == ["N 10-15 they - 2030-02-02"]
}

test "a neighbor only has rows in the bands where it's close enough" {
  history = [file("2020-01-01", "N", 15, "90-110"), file("2020-01-01", "M", 10, "90-110")]
  expect rows(history, "2020-01-01") == ["N 90-100 both 2027-01-01 2027-01-02"]
}

test "neighbors that are equally far come in the order that they were filed" {
  history = [
    file("2021-01-01", "B", 12, "10-20"),
    file("2021-01-01", "A", 8, "10-20"),
    file("2020-01-01", "C", 8, "10-20"),
    file("2022-01-01", "M", 10, "10-20"),
    file("2023-01-01", "near", 11, "10-20"),
  ]

  expect rows(history, "2023-01-01").map(row => "{row.cut(' ').0}") == ["near", "C", "B", "A"]
}

test "their lapse is given even if our slice would lapse sooner" {
  history = [
    file("2020-01-01", "N", 12, "10-20"),
    file("2020-06-01", "M", 10, "10-20"),
    arrive("2020-06-01", "S", "M", "10-20"),
    leave("2021-01-01", "S"),
  ]

  expect rows(history, "2024-01-01") == ["N 10-20 we 2024-01-01 2027-01-02"]
  expect rows(history, "2024-01-02", each("M", "N")).is_empty()
}

test "a lapse after the year 9999 has no date" {
  history = [file("9992-12-30", "N", 12, "10-20"), file("9992-12-31", "M", 10, "10-20")]
  expect rows(history, "9999-12-30", "M") == ["N 10-20 we 9999-12-31 9999-12-31"]
  expect rows(history, "9999-12-30", "N") == ["M 10-20 they - -"]
}
