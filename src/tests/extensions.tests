// Tests what an extension does, and when it comes too late.
import server/scenarios { CommandResult, run_command }
import ../main {
  add_to_example, example_report, expect_refusal, rows, slices, with_tool, write_after_n,
  write_history,
}
import ./events { amend, arrive, extend, file, leave }

test "an extended band has its new deadline from the day of the decision" with scenarios {
  with_tool(() => {
    eve = rows(on: "2027-01-07")
    add_to_example([extend("2027-01-08", "AURORA", until: "2028-06-30", bands: "4000-4100")])
    extended = "AURORA 4000-4100 2020-09-15 pending bring into use by 2028-06-30"
    expect rows(on: "2027-01-07") == eve
    expect rows(on: "2027-01-08")[3..5]
      == [extended, "AURORA 4100-4200 2020-09-15 pending bring into use by 2027-09-15"]
    expect rows(on: "2028-06-30")[3] == extended
    expect rows(on: "2028-07-01")[3]
      == "AURORA 4000-4100 2020-09-15 lost 2028-07-01 (never used) file again"
  })
}

test "an extension with no bands moves each of the filing's deadlines that's sooner"
    with scenarios {
  with_tool(() => {
    var expected = rows(on: "2027-01-08")
    expected[2] = "AURORA 3700-4000 2020-09-15 suspended resume use by 2028-12-31"
    expected[3] = "AURORA 4000-4200 2020-09-15 pending bring into use by 2028-12-31"
    add_to_example([extend("2027-01-08", "AURORA", until: "2028-12-31")])
    expect rows(on: "2027-01-08") == expected
    expect slices("--due-by 2028-12-30") == ["MERIDIAN 11700-12200"]
  })
}

test "an extension until its own day is accepted" with scenarios {
  with_tool(() => {
    add_to_example([extend("2027-01-08", "AURORA", until: "2027-01-08")])
    expect run_command("rules history --on 2027-01-08") == CommandResult { stdout: example_report }
  })
}

test "an extended neighbor stays in the agenda until its new deadline has passed" with scenarios {
  with_tool(() => {
    add_to_example([extend("2028-02-01", "MERIDIAN", until: "2029-01-31")])
    for on in ["2028-02-02", "2029-01-31"] {
      expect rows("--agenda --filing AURORA --with MERIDIAN", on)
        == ["AURORA MERIDIAN 4.3 11700-11900 we 2029-04-20 2029-02-01"]
    }

    expect rows("--agenda --filing AURORA --with MERIDIAN", on: "2029-02-01").is_empty()
  })
}

test "an extension moves the deadline behind a stay, and not the stay's last day" with scenarios {
  with_tool(() => {
    write_history([
      file("2020-01-10", "N", 12),
      arrive("2027-01-05", "S", "N"),
      leave("2027-02-01", "S"),
      extend("2027-01-08", "N", until: "2027-06-30"),
    ])

    action = "keep a satellite in place through 2027-04-04 (deadline 2027-06-30)"
    expect rows(on: "2027-01-08") == ["N 3700-4200 2020-01-10 pending {action}"]
    expect rows(on: "2027-02-01") == ["N 3700-4200 2020-01-10 pending bring into use by 2027-06-30"]
  })
}

test "a band that's extended while it's in use is later suspended for the usual period"
    with scenarios {
  with_tool(() => {
    add_to_example([
      extend("2027-01-08", "AURORA", until: "2035-01-01", bands: "10950-11700"),
      leave("2027-03-01", "Aurora K"),
    ])

    expect run_command("rules history --on 2027-01-08") == CommandResult { stdout: example_report }
    expect rows(on: "2027-03-01")[4..7] == [
      "AURORA 10950-11100 2020-09-15 suspended resume use by 2030-03-01",
      "AURORA 11100-11200 2020-09-15 suspended resume use by 2030-03-01 NORDSAT",
      "AURORA 11200-11700 2020-09-15 suspended resume use by 2030-03-01",
    ]
  })
}

test "an extension covers what's added on its own day, but not later" with scenarios {
  with_tool(() => {
    add_to_example([
      extend("2027-01-08", "MERIDIAN", until: "2035-01-01"),
      amend("2027-01-08", "MERIDIAN", add: "12200-12300"),
      extend("2027-02-01", "MERIDIAN", until: "2030-01-01"),
      amend("2027-03-01", "MERIDIAN", add: "12300-12400"),
    ])

    expect rows(on: "2027-03-01")[8..] == [
      "MERIDIAN 11700-12200 2021-02-01 pending bring into use by 2035-01-01",
      "MERIDIAN 12200-12300 2027-01-08 pending bring into use by 2035-01-01",
      "MERIDIAN 12300-12400 2027-03-01 pending bring into use by 2034-03-01",
    ]
  })
}

test "an extension can keep a slice held, so that adding it again gives it no new dates"
    with scenarios {
  with_tool(() => {
    again = amend("2027-03-01", "N", add: "3700-4200")
    write_after_n([again])
    expect rows(on: "2027-03-01") == ["N 3700-4200 2027-03-01 pending bring into use by 2034-03-01"]

    write_after_n([again, extend("2027-01-08", "N", until: "2027-06-30")])
    expect rows(on: "2027-03-01") == ["N 3700-4200 2020-01-10 pending bring into use by 2027-06-30"]
  })
}

fn too_late(band: Str, lost_on: Str) -> Text {
  "{band} MHz can't be extended, as it was lost on {lost_on}"
}

test "an extension that comes a day late is refused, from its own day" with scenarios {
  with_tool(() => {
    write_after_n([extend("2027-01-11", "N", until: "2028-06-30")])
    expect rows(on: "2027-01-10") == ["N 3700-4200 2020-01-10 pending bring into use by 2027-01-10"]
    for on in ["2027-01-11", "2030-01-01"] {
      expect_refusal(on, "event [1] on 2027-01-11: {too_late("3700-4200", "2027-01-11")}")
    }

    write_after_n([extend("2027-01-10", "N", until: "2028-06-30")])
    expect rows(on: "2027-01-11") == ["N 3700-4200 2020-01-10 pending bring into use by 2028-06-30"]
  })
}

test "an extension that comes after a lapse doesn't bring the slice back" with scenarios {
  with_tool(() => {
    late = extend("2028-02-02", "MERIDIAN", until: "2029-01-31")
    add_to_example([late])
    expect_refusal("2028-02-02", "event [9] on 2028-02-02: {too_late("11700-12200", "2028-02-02")}")

    // With a deadline in another band, it's accepted.
    other_band = amend("2027-01-08", "MERIDIAN", add: "12200-12300")
    add_to_example([other_band])
    lapsed = rows(on: "2028-02-02")
    add_to_example([other_band, late])
    expect rows(on: "2028-02-02") == lapsed
    expect lapsed.has("MERIDIAN 11700-12200 2021-02-01 lost 2028-02-02 (never used) file again")
  })
}

test "an extension is in time for a lost band that's added again on its day" with scenarios {
  with_tool(() => {
    write_after_n([
      extend("2027-01-11", "N", until: "2035-06-30"),
      amend("2027-01-11", "N", add: "3700-4200"),
    ])
    expect rows(on: "2027-01-11") == ["N 3700-4200 2027-01-11 pending bring into use by 2035-06-30"]
  })
}

test "an extension is in time during a stay, until the day that it's cut short" with scenarios {
  with_tool(() => {
    stay = [arrive("2027-01-05", "S", "N"), leave("2027-02-01", "S")]
    write_after_n(stay + [extend("2027-02-01", "N", until: "2028-06-30")])
    expect_refusal("2027-02-01", "event [3] on 2027-02-01: {too_late("3700-4200", "2027-02-01")}")

    write_after_n(stay + [extend("2027-01-31", "N", until: "2028-06-30")])
    expect rows(on: "2027-02-01") == ["N 3700-4200 2020-01-10 pending bring into use by 2028-06-30"]
  })
}

test "an extension of a partly lost filing needs a deadline, or has to leave out what's lost"
    with scenarios {
  with_tool(() => {
    arrival = arrive("2021-01-01", "S", "N", "3700-4000")
    whole = extend("2027-02-01", "N", until: "2030-01-01")
    lost = "N 4000-4200 2020-01-10 lost 2027-01-11 (never used) file again"
    write_after_n([arrival, whole])
    expect_refusal("2027-02-01", "event [2] on 2027-02-01: {too_late("4000-4200", "2027-01-11")}")

    write_after_n([arrival, extend("2027-02-01", "N", until: "2030-01-01", bands: "3700-4000")])
    expect rows(on: "2027-02-01") == ["N 3700-4000 2020-01-10 protected none", lost]

    write_after_n([arrival, leave("2026-06-01", "S"), whole])
    expect rows(on: "2027-02-01")
      == ["N 3700-4000 2020-01-10 suspended resume use by 2030-01-01", lost]
  })
}

test "an extension's until is checked first, and then its bands, before it's found to be late"
    with scenarios {
  (until, message) = each(
    ("2027-12-31", "it can't extend until 2027-12-31, which is before its date"),
    ("2029-01-01", "3600-3700 MHz can't be extended, as it was never filed"),
  )

  with_tool(() => {
    write_after_n([extend("2028-01-01", "N", until, bands: "3600-3800")])
    expect_refusal("2028-01-01", "event [1] on 2028-01-01: {message}")
  })
}

test "a late extension is refused with its lowest lost band, as far as that was lost on one day"
    with scenarios {
  with_tool(() => {
    withdrawal = amend("2022-01-01", "N", withdraw: "3900-4000")
    write_after_n([withdrawal, extend("2028-01-01", "N", until: "2029-01-01")])
    expect_refusal("2028-01-01", "event [2] on 2028-01-01: {too_late("3700-3900", "2027-01-11")}")

    write_after_n([
      withdrawal,
      extend("2028-01-01", "N", until: "2029-01-01", bands: "4100-4200 3950-4050"),
    ])
    expect_refusal("2028-01-01", "event [2] on 2028-01-01: {too_late("3950-4000", "2022-01-01")}")
  })
}

test "an extension that's dated in the wrong year is ignored until that day" with scenarios {
  with_tool(() => {
    write_after_n([extend("2072-01-08", "N", until: "2028-06-30")])
    expect rows(on: "2027-01-11")
      == ["N 3700-4200 2020-01-10 lost 2027-01-11 (never used) file again"]
    message = "it can't extend until 2028-06-30, which is before its date"
    expect_refusal("2072-01-08", "event [1] on 2072-01-08: {message}")
  })
}

test "an until that's too late isn't put right by another extension" with scenarios {
  with_tool(() => {
    write_after_n([
      extend("2027-01-08", "N", until: "2082-06-30"),
      extend("2027-01-09", "N", until: "2028-06-30"),
    ])
    expect rows(on: "2028-07-01") == ["N 3700-4200 2020-01-10 pending bring into use by 2082-06-30"]
  })
}
