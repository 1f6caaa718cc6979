// Tests the report, as a table and as JSON, and the options that narrow it.
import json
import server/scenarios { CommandResult, run_command, write_file }
import ../main {
  example_history, example_report, example_rules, refused, rows, slices, with_tool, write_history,
}
import ./events { arrive, file, leave }

// At the end of 2020, the slices of C need each of the next actions, and two have to coordinate
// with both A and B.
const busy_history: Str = embed "../../examples/every_action.json"

test "the example's report" with scenarios {
  with_tool(() => {
    expect run_command("rules history --on 2027-01-08") == CommandResult { stdout: example_report }
  })
}

test "the report as JSON" with scenarios {
  with_tool(() => {
    expected = `[{"filing":"NORDSAT","band":"10950-11450","priority":"2017-03-01",`
      + `"standing":"pending","coordinate_with":[],"next":{"bring_into_use":"2024-03-01"}}]`
    expect run_command("rules history --on 2018-01-01 --json")
      == CommandResult { stdout: "{expected}\n" }
    expect run_command("rules history --on 2000-01-01 --json") == CommandResult { stdout: "[]\n" }
  })
}

test "the table shows every action, and every filing to coordinate with" with scenarios {
  with_tool(() => {
    write_file("history", busy_history)
    expected = """
      Filing  MHz        Priority    Standing                      Next action                                                         Coordinate with
      C       3400-3500  2013-01-01  lost 2020-01-02 (never used)  file again
      C       3500-3600  2013-01-01  lost 2014-01-01 (withdrawn)   none
      C       3600-3700  2013-01-01  suspended                     resume use by 2022-03-01
      C       3700-3800  2013-01-01  protected                     none
      C       3800-3900  2018-01-01  pending                       coordinate                                                          B, A
      C       3900-4000  2018-01-01  pending                       coordinate, and bring into use by 2025-01-01                        B, A
      C       4000-4100  2018-01-01  pending                       bring into use by 2025-01-01
      C       4100-4200  2018-01-01  pending                       keep a satellite in place through 2021-02-28 (deadline 2025-01-01)
      """
    expect run_command("rules history --on 2020-12-31 --filing C")
      == CommandResult { stdout: "{expected}\n" }
  })
}

test "JSON has a name for every standing, cause and action" with scenarios {
  with_tool(() => {
    write_file("history", busy_history)
    listing = json.parse(run_command("rules history --on 2020-12-31 --filing C --json").stdout)
    expect listing.root().items().map(row => "{row.at("standing").json()} {row.at("next").json()}")
      == [
        `{"lost":{"on":"2020-01-02","cause":"never_used"}} "file_again"`,
        `{"lost":{"on":"2014-01-01","cause":"withdrawn"}} "nothing"`,
        `"suspended" {"resume_use":"2022-03-01"}`,
        `"protected" "nothing"`,
        `"pending" "coordinate"`,
        `"pending" {"coordinate_and_use":"2025-01-01"}`,
        `"pending" {"bring_into_use":"2025-01-01"}`,
        `"pending" {"keep_in_place":{"through":"2021-02-28","deadline":"2025-01-01"}}`,
      ]

    expect run_command("rules history --on 2022-03-02 --filing C --json").stdout
      .contains(`{"lost":{"on":"2022-03-02","cause":"not_resumed"}}`)
  })
}

test "JSON has every filing to coordinate with, and follows the same options" with scenarios {
  with_tool(() => {
    write_file("history", busy_history)
    expected = `[{"filing":"C","band":"3900-4000","priority":"2018-01-01","standing":"pending",`
      + `"coordinate_with":["B","A"],"next":{"coordinate_and_use":"2025-01-01"}},`
    report = run_command("rules history --on 2022-12-31 --filing C --due-by 2025-01-01 --json")
    expect report.stdout.starts_with(expected)
  })
}

test "an agreement with no bands covers all that the two share" with scenarios {
  with_tool(() => {
    write_file("history", example_history.replace(`, "bands": ["10950-11100"]`, ""))
    expect slices("--filing AURORA")
      == ["AURORA 3700-4000", "AURORA 4000-4200", "AURORA 10950-11700", "AURORA 11700-11900"]
  })
}

test "--filing lists only the filings that it names" with scenarios {
  with_tool(() => {
    expect slices("--filing MERIDIAN --filing NORDSAT --filing MERIDIAN")
      == ["MERIDIAN 11700-12200", "NORDSAT 10950-11200", "NORDSAT 11200-11450"]
    expect run_command("rules history --on 2020-01-01 --filing AURORA")
      == refused(1, "AURORA hasn't been filed by 2020-01-01")
  })
}

test "--due-by lists what has to be done by then, soonest first" with scenarios {
  with_tool(() => {
    expect slices("--due-by 2028-08-01")
      == ["AURORA 4000-4200", "MERIDIAN 11700-12200", "AURORA 3700-4000"]
    expect slices("--due-by 2028-07-31 --filing AURORA") == ["AURORA 4000-4200"]
    expect slices("--due-by 2027-09-14").is_empty()
  })
}

test "--due-by lists every kind of action that has a date, and no other" with scenarios {
  with_tool(() => {
    write_file("history", busy_history)
    expect slices("--filing C --due-by 9999-12-31", on: "2020-12-31")
      == ["C 4100-4200", "C 3600-3700", "C 3900-4000", "C 4000-4100"]
    expect slices("--due-by 2021-02-28", on: "2020-12-31") == ["C 4100-4200"]
    expect slices("--due-by 2021-02-27", on: "2020-12-31").is_empty()
  })
}

test "a period that's changed applies to the past too" with scenarios {
  with_tool(() => {
    write_history([
      file("2005-01-10", "P", 12),
      arrive("2006-01-01", "S", "P"),
      leave("2010-01-01", "S"),
      arrive("2012-07-01", "T", "P"),
    ])
    expect rows() == ["P 3700-4200 2005-01-10 protected none"]

    write_file("rules", example_rules.replace(`"suspension_months": 36`, `"suspension_months": 24`))
    expect rows() == ["P 3700-4200 2005-01-10 lost 2012-01-02 (not resumed) file again"]
  })
}
