// Tests which arrivals and departures are accepted.
import server/scenarios
import ../main { expect_refusal, rows, slices, with_tool, write_after_n }
import ./events { amend, arrive, file, leave }

test "an arrival that carries nothing filed is refused, from its own day" with scenarios {
  band = each("370-420", "4200-4300")
  with_tool(() => {
    write_after_n([arrive("2026-02-01", "S", "N", band)])
    expect rows(on: "2026-01-31") == ["N 3700-4200 2020-01-10 pending bring into use by 2027-01-10"]
    for on in ["2026-02-01", "2027-01-11"] {
      expect_refusal(on, "event [1] on 2026-02-01: S carries no frequency that N has filed")
    }
  })
}

test "an arrival needs only one frequency that's filed" with scenarios {
  with_tool(() => {
    write_after_n([arrive("2026-02-01", "S", "N", "370-420 4100-4300")])
    expect rows(on: "2026-05-01") == [
      "N 3700-4100 2020-01-10 pending bring into use by 2027-01-10",
      "N 4100-4200 2020-01-10 protected none",
    ]
  })
}

test "an arrival may carry just what's added on its own day, but not on the next" with scenarios {
  with_tool(() => {
    arrival = arrive("2026-02-01", "S", "N", "11700-11900")
    write_after_n([arrival, amend("2026-02-01", "N", add: "11700-11900")])
    action = "keep a satellite in place through 2026-05-01 (deadline 2033-02-01)"
    expect rows(on: "2026-02-01")[1] == "N 11700-11900 2026-02-01 pending {action}"

    write_after_n([arrival, amend("2026-02-02", "N", add: "11700-11900")])
    for on in ["2026-02-01", "2026-02-02"] {
      expect_refusal(on, "event [1] on 2026-02-01: S carries no frequency that N has filed")
    }
  })
}

test "an arrival may carry just what's lost, and doesn't bring it back" with scenarios {
  with_tool(() => {
    write_after_n([arrive("2027-02-01", "S", "N")])
    expect rows(on: "2027-02-01")
      == ["N 3700-4200 2020-01-10 lost 2027-01-11 (never used) file again"]
  })
}

const departure_first = "S can't leave after arriving on the same day, so list the departure first"

test "a move on one day is refused unless its departure is listed first" with scenarios {
  with_tool(() => {
    start = [file("2020-02-01", "M", 12), arrive("2021-01-01", "S", "N")]
    arrival = arrive("2022-01-01", "S", "M")
    departure = leave("2022-01-01", "S")
    write_after_n(start + [arrival, departure])
    expect slices(on: "2021-12-31") == ["N 3700-4200", "M 3700-4200"]
    for on in ["2022-01-01", "2027-02-02"] {
      expect_refusal(on, "event [4] on 2022-01-01: {departure_first}")
    }

    write_after_n(start + [departure, arrival])
    staying = "keep a satellite in place through 2022-03-31 (deadline 2027-02-01)"
    expect rows(on: "2022-01-01") == [
      "N 3700-4200 2020-01-10 suspended resume use by 2025-01-01",
      "M 3700-4200 2020-02-01 pending {staying} N",
    ]
  })
}

test "a satellite can't arrive and then leave on one day, but can leave on the next"
    with scenarios {
  with_tool(() => {
    write_after_n([arrive("2026-02-01", "S", "N"), leave("2026-02-01", "S")])
    expect_refusal("2026-02-01", "event [2] on 2026-02-01: {departure_first}")

    write_after_n([arrive("2026-02-01", "S", "N"), leave("2026-02-02", "S")])
    expect rows(on: "2026-02-02") == ["N 3700-4200 2020-01-10 pending bring into use by 2027-01-10"]
  })
}

test "a satellite that hasn't left is named before any other mistake in its arrival"
    with scenarios {
  date = "2022-01-01"
  move: List<Text> =
    each([arrive(date, "S", "M", "370-420")], [arrive(date, "S", "M"), leave(date, "S")])

  with_tool(() => {
    write_after_n([file("2020-02-01", "M", 40), arrive("2021-01-01", "S", "N")] + move)
    expect_refusal(date, "event [3] on {date}: S hasn't left N")
  })
}

test "a satellite changes what it carries by leaving and arriving on one day" with scenarios {
  with_tool(() => {
    write_after_n([
      arrive("2021-01-01", "S", "N", "3700-4000"),
      leave("2024-03-01", "S"),
      arrive("2024-03-01", "S", "N", "3900-4200"),
    ])

    staying = "keep a satellite in place through 2024-05-29 (deadline 2027-01-10)"
    expect rows(on: "2024-03-01") == [
      "N 3700-3900 2020-01-10 suspended resume use by 2027-03-01",
      "N 3900-4000 2020-01-10 protected none",
      "N 4000-4200 2020-01-10 pending {staying}",
    ]
  })
}
