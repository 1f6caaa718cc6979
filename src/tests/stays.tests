// Tests how an unfinished stay is reported, and when it's due.
import json
import server/scenarios { run_command }
import ../main { late_arrival, rows, slices, with_tool, write_history }
import ./events { arrive, file, leave }

test "an unfinished stay shows its deadline, and is due by it even once it has passed"
    with scenarios {
  on = each("2027-01-08", "2027-04-03")
  with_tool(() => {
    write_history(late_arrival())
    action = "keep a satellite in place through 2027-04-04 (deadline 2027-01-10)"
    expect rows(on: on) == ["A 3700-4200 2020-01-10 pending {action}"]
    expect json.parse(run_command("rules history --on {on} --json").stdout)
        .root()
        .item(0)
        .at("next")
        .json()
      == `{"keep_in_place":{"through":"2027-04-04","deadline":"2027-01-10"}}`
    expect slices("--due-by 2027-01-10", on) == ["A 3700-4200"]
    expect slices("--due-by 2027-04-03", on) == ["A 3700-4200"]
    expect slices("--due-by 2027-01-09", on).is_empty()
  })
}

test "a stay whose deadline is years away shows it, and is due on its last day" with scenarios {
  with_tool(() => {
    write_history([file("2026-06-01", "B"), arrive("2027-01-05", "S", "B")])
    action = "keep a satellite in place through 2027-04-04 (deadline 2033-06-01)"
    expect rows(on: "2027-01-08") == ["B 3700-4200 2026-06-01 pending {action}"]
    expect slices("--due-by 2027-04-04") == ["B 3700-4200"]
    expect slices("--due-by 2027-04-03").is_empty()
  })
}

test "a finished stay leaves nothing due" with scenarios {
  with_tool(() => {
    write_history(late_arrival())
    expect rows(on: "2027-04-04") == ["A 3700-4200 2020-01-10 protected none"]
    expect slices("--due-by 9999-12-31", on: "2027-04-04").is_empty()
  })
}

test "a stay that's cut short in time goes back to the deadline that it showed" with scenarios {
  with_tool(() => {
    write_history(late_arrival() + [leave("2027-01-09", "S")])
    expect rows(on: "2027-01-09") == ["A 3700-4200 2020-01-10 pending bring into use by 2027-01-10"]
  })
}

test "slices whose stays have different deadlines are apart until the stay is over" with scenarios {
  with_tool(() => {
    write_history([
      file("2020-01-10", "C"),
      arrive("2021-01-01", "S1", "C", "3700-4000"),
      arrive("2021-01-01", "S2", "C", "4000-4200"),
      leave("2024-01-06", "S2"),
      leave("2024-02-29", "S1"),
      arrive("2027-01-05", "S3", "C"),
    ])

    staying = "2020-01-10 suspended keep a satellite in place through 2027-04-04"
    expect rows(on: "2027-01-08") == [
      "C 3700-4000 {staying} (deadline 2027-02-28)",
      "C 4000-4200 {staying} (deadline 2027-01-06)",
    ]
    expect slices("--due-by 2027-03-01") == ["C 4000-4200", "C 3700-4000"]
    expect rows(on: "2027-04-04") == ["C 3700-4200 2020-01-10 protected none"]
  })
}

test "--due-by lists a slice that cutting a stay short would lose" with scenarios {
  with_tool(() => {
    write_history(late_arrival() + [leave("2027-01-20", "S")])
    expect run_command("rules history --on 2027-01-20").stdout
      .contains("lost 2027-01-20 (never used)")
    expect slices("--due-by 2027-03-01") == ["A 3700-4200"]
    expect slices("--due-by 2027-01-19", on: "2027-01-19") == ["A 3700-4200"]
  })
}

test "--due-by sorts a stay among other actions, and keeps the order of a tie" with scenarios {
  with_tool(() => {
    others = [
      file("2020-01-09", "D", 100),
      file("2020-01-10", "E", 120),
      file("2020-02-01", "F", 140),
    ]
    write_history(late_arrival() + others)
    expect slices("--due-by 2027-03-01")
      == ["D 3700-4200", "A 3700-4200", "E 3700-4200", "F 3700-4200"]
    expect slices("--due-by 2027-03-01 --filing F --filing E --filing A")
      == ["E 3700-4200", "A 3700-4200", "F 3700-4200"]
  })
}
