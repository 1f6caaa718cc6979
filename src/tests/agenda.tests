// Tests the agenda, as a table and as JSON, and the options that narrow it.
import json
import server/scenarios { CommandResult, run_command }
import ../main { add_to_example, late_arrival, refused, rows, slices, with_tool, write_history }
import ./events { agree, amend, arrive, file, leave }

// M's neighbors are on both sides of the 180th meridian, and U is just too far.
fn around_the_meridian() -> List<Text> {
  [
    file("2020-03-01", "P", -175),
    file("2020-03-01", "U", 171.999),
    file("2021-06-01", "Q", -177.5),
    file("2022-05-10", "M", 179),
    file("2022-05-10", "R", 175.5),
    file("2023-01-01", "T", 179),
  ]
}

// N is ahead of M below 4000 MHz, and behind it from there up.
fn ahead_and_behind() -> List<Text> {
  [
    file("2021-01-10", "N", 12, "3700-4000"),
    file("2021-06-01", "K", 11, "3700-3800"),
    file("2022-05-10", "M"),
    amend("2023-02-01", "N", add: "3700-4200"),
  ]
}

test "the example's agenda" with scenarios {
  with_tool(() => {
    expected = """
      Filing  Neighbor  Apart  MHz          Asks  Due         They lapse
      AURORA  NORDSAT   3.2    11100-11200  we    -           -
      AURORA  MERIDIAN  4.3    11700-11900  we    2029-04-20  2028-02-02
      """
    expect run_command("rules history --on 2027-01-08 --agenda --filing AURORA")
      == CommandResult { stdout: "{expected}\n" }
    expect rows("--agenda") == [
      "NORDSAT AURORA 3.2 11100-11200 they - -",
      "AURORA NORDSAT 3.2 11100-11200 we - -",
      "AURORA MERIDIAN 4.3 11700-11900 we 2029-04-20 2028-02-02",
      "MERIDIAN AURORA 4.3 11700-11900 they - 2029-04-21",
    ]
  })
}

test "the agenda as JSON" with scenarios {
  with_tool(() => {
    expected = `[{"filing":"AURORA","neighbor":"NORDSAT","apart":3.2,"band":"11100-11200",`
      + `"asks":"we","due":null,"they_lapse":null},`
      + `{"filing":"AURORA","neighbor":"MERIDIAN","apart":4.3,"band":"11700-11900",`
      + `"asks":"we","due":"2029-04-20","they_lapse":"2028-02-02"}]`
    expect run_command("rules history --on 2027-01-08 --agenda --filing AURORA --json")
      == CommandResult { stdout: "{expected}\n" }
  })
}

test "an empty agenda is the heading alone, or an empty list" with scenarios {
  with_tool(() => {
    expect run_command("rules history --on 2018-01-01 --agenda")
      == CommandResult { stdout: "Filing  Neighbor  Apart  MHz  Asks  Due  They lapse\n" }
    expect run_command("rules history --on 2018-01-01 --agenda --json")
      == CommandResult { stdout: "[]\n" }
  })
}

test "neighbors come nearest first, the short way round" with scenarios {
  with_tool(() => {
    write_history(around_the_meridian())
    expect rows("--agenda --filing M") == [
      "M T 0 3700-4200 they - 2030-01-02",
      "M Q 3.5 3700-4200 we 2029-05-10 2028-06-02",
      "M R 3.5 3700-4200 both 2029-05-10 2029-05-11",
      "M P 6 3700-4200 we 2029-05-10 2027-03-02",
    ]

    listing =
      json.parse(run_command("rules history --on 2027-01-08 --agenda --filing M --json").stdout)
    expect listing.root().items().map(row => "{row.at("apart").json()} {row.at("asks").json()}")
      == [`0 "they"`, `3.5 "we"`, `3.5 "both"`, `6 "we"`]
  })
}

test "one slice has several rows if its neighbor's slices would lapse on different days"
    with scenarios {
  with_tool(() => {
    write_history([
      file("2020-01-10", "N", 12),
      file("2022-05-10", "M"),
      arrive("2021-01-01", "S1", "N", "3700-3900"),
      leave("2025-08-01", "S1"),
      arrive("2027-01-05", "S2", "N", "4100-4200"),
      leave("2027-01-20", "S2"),
    ])

    suspended = "M N 2 3700-3900 we 2029-05-10 2028-08-02"
    unused = "M N 2 3900-4100 we 2029-05-10 2027-01-11"
    staying = "M N 2 4100-4200 we 2029-05-10 -"
    expect slices("--filing M") == ["M 3700-4200"]
    expect rows("--agenda --filing M") == [suspended, unused, staying]
    expect rows("--agenda --filing M", on: "2027-01-11") == [suspended, staying]
    expect rows("--agenda --filing M", on: "2027-01-20") == [suspended]
  })
}

test "bands whose rows would be the same are one row, though the report splits them"
    with scenarios {
  with_tool(() => {
    write_history(ahead_and_behind())
    expect slices("--filing M") == ["M 3700-3800", "M 3800-4000", "M 4000-4200"]
    expect rows("--agenda --filing M") == [
      "M K 1 3700-3800 we 2029-05-10 2028-06-02",
      "M N 2 3700-4000 we 2029-05-10 2028-01-11",
      "M N 2 4000-4200 they - 2030-02-02",
    ]
  })
}

test "an agreement about the middle of a band leaves a row on each side" with scenarios {
  with_tool(() => {
    add_to_example([agree("2027-01-08", "MERIDIAN", "AURORA", "11750-11800")])
    expect rows("--agenda --filing AURORA --with MERIDIAN") == [
      "AURORA MERIDIAN 4.3 11700-11750 we 2029-04-20 2028-02-02",
      "AURORA MERIDIAN 4.3 11800-11900 we 2029-04-20 2028-02-02",
    ]
  })
}

test "a neighbor leaves the agenda on the day that it lapses" with scenarios {
  with_tool(() => {
    expect rows("--agenda --filing AURORA", on: "2028-02-01") == rows("--agenda --filing AURORA")
    expect rows("--agenda --filing AURORA", on: "2028-02-02")
      == ["AURORA NORDSAT 3.2 11100-11200 we - -"]
  })
}

test "--filing chooses whose agenda is listed, in the order that it names them" with scenarios {
  with_tool(() => {
    expect rows("--agenda --filing MERIDIAN --filing NORDSAT --filing MERIDIAN") == [
      "MERIDIAN AURORA 4.3 11700-11900 they - 2029-04-21",
      "NORDSAT AURORA 3.2 11100-11200 they - -",
    ]
    expect run_command("rules history --on 2020-01-01 --agenda --filing AURORA")
      == refused(1, "AURORA hasn't been filed by 2020-01-01")
  })
}

test "--with lists only the rows with those neighbors, in the same order" with scenarios {
  with_tool(() => {
    expect rows("--agenda --with AURORA") == [
      "NORDSAT AURORA 3.2 11100-11200 they - -",
      "MERIDIAN AURORA 4.3 11700-11900 they - 2029-04-21",
    ]
    expect run_command("rules history --on 2027-01-08 --agenda --filing NORDSAT --with MERIDIAN")
      == CommandResult { stdout: "Filing  Neighbor  Apart  MHz  Asks  Due  They lapse\n" }

    write_history(around_the_meridian())
    for options in ["--with P --with T", "--with T --with P --with T"] {
      expect rows("--agenda --filing M {options}")
        == ["M T 0 3700-4200 they - 2030-01-02", "M P 6 3700-4200 we 2029-05-10 2027-03-02"]
    }
  })
}

test "--with refuses a name that hasn't been filed by the report's day" with scenarios {
  with_tool(() => {
    expect run_command("rules history --on 2027-01-08 --agenda --with AURORA --with NOBODY")
      == refused(1, "NOBODY hasn't been filed by 2027-01-08")
    expect run_command("rules history --on 2000-01-01 --agenda --with MERIDIAN")
      == refused(1, "MERIDIAN hasn't been filed by 2000-01-01")
  })
}

test "--with is a wrong option without --agenda, whatever the files hold" with scenarios {
  with_tool(() => {
    for files in ["rules history", "rules rules", "rules missing"] {
      outcome = run_command("{files} --on 2027-01-08 --with MERIDIAN")
      expect outcome.exit_code == 2 and outcome.stdout == ""
      expect outcome.stderr.contains("--with needs --agenda")
    }
  })
}

test "--due-by lists the agenda's rows that are due by then, soonest first" with scenarios {
  with_tool(() => {
    write_history(ahead_and_behind() + [arrive("2027-01-05", "S", "M", "3900-4200")])
    staying = "M N 2 3900-4000 we 2027-04-04 2028-01-11"
    with_k = "M K 1 3700-3800 we 2029-05-10 2028-06-02"
    with_n = "M N 2 3700-3900 we 2029-05-10 2028-01-11"
    expect rows("--agenda --filing M --due-by 2029-05-10") == [staying, with_k, with_n]
    expect rows("--agenda --filing M --due-by 2027-04-04") == [staying]
    expect rows("--agenda --filing M --due-by 2027-04-03").is_empty()
    expect rows("--agenda --filing M --due-by 9999-12-31 --with N") == [staying, with_n]
  })
}

test "--due-by sorts across filings, and rows that are due together keep their order"
    with scenarios {
  with_tool(() => {
    write_history(around_the_meridian())
    expect rows("--agenda --filing T --filing R --filing M --with Q --with M --due-by 2030-01-01")
      == [
        "R M 3.5 3700-4200 both 2029-05-10 2029-05-11",
        "R Q 7 3700-4200 we 2029-05-10 2028-06-02",
        "M Q 3.5 3700-4200 we 2029-05-10 2028-06-02",
        "T M 0 3700-4200 we 2030-01-01 2029-05-11",
        "T Q 3.5 3700-4200 we 2030-01-01 2028-06-02",
      ]
  })
}

test "an agenda's row for an unfinished stay is due by its deadline, even once it has passed"
    with scenarios {
  with_tool(() => {
    write_history(late_arrival() + [file("2020-01-09", "N"), arrive("2021-01-01", "S2", "N")])
    expect rows("--agenda --due-by 2027-01-10", on: "2027-02-01")
      == ["A N 0 3700-4200 we 2027-01-10 -"]
  })
}
