// Runs the real main on a simulated machine. This file has the helpers that do that, and tests what
// holds of the whole command. Each subject has a file of its own in tests/.
import time
import server/scenarios { CommandResult, run_command, start_command, write_file }
import ./tests/events { add, agree, arrive, file, leave }

pub const example_rules: Str = embed "../examples/rules.json"
pub const example_history: Str = embed "../examples/history.json"
pub const example_report: Str = embed "../examples/report.txt"

pub fn with_tool(scene: fn()) {
  scenarios.run(
    main,
    autostart: false,
    files: [("rules", example_rules), ("history", example_history)],
    scene,
  )
}

pub fn write_history(events: [Text]) { write_file("history", "[{events.join(",")}]") }

// Begins the history with N, whose first use is due by 2027-01-10.
pub fn write_after_n(events: [Text]) { write_history([file("2020-01-10", "N", 12)] + events) }

pub fn add_to_example(events: [Text]) {
  write_file("history", "{example_history.trim().trim_suffix("]")}, {events.join(",")}]")
}

// A's first use is due by 2027-01-10, and its satellite comes just in time.
pub fn late_arrival() -> List<Text> { [file("2020-01-10", "A"), arrive("2027-01-05", "S", "A")] }

// Returns each row of the table that the command prints, with one space between its cells.
pub fn rows(options: Str = "", on: Str = "2027-01-08") -> List<Text> {
  outcome = run_command("rules history --on {on} {options}")
  expect outcome.exit_code == 0 and outcome.stderr == ""
  outcome.stdout.lines()[1..].map(row => row.words().list().join(" "))
}

// Returns just the filing and the band of each of the report's rows.
pub fn slices(options: Str = "", on: Str = "2027-01-08") -> List<Text> {
  rows(options, on).map(row => row.words().list()[..2].join(" "))
}

pub fn refused(exit_code: u8, message: Str) -> CommandResult {
  CommandResult { exit_code, stderr: "upkeep: {message}\n" }
}

pub fn expect_refusal(on: Str, message: Str) {
  for listing in ["", "--agenda", "--json"] {
    expect run_command("rules history --on {on} {listing}")
      == refused(1, "in the history: {message}")
  }
}

test "with no date, the report is for today" with scenarios {
  with_tool(() => {
    today = time.date(Clock.now())
    tomorrow = today.plus_days(1) else panic("the clock is far from the year 9999")
    write_history([file("{today}", "NOW"), file("{tomorrow}", "SOON")])
    report = run_command("rules history").stdout
    expect report.contains("NOW") and not report.contains("SOON")
  })
}

table Mistake | file: Str | right: Str        | wrong: Str   | message: Str {
  no_period   | "rules"   | "90"              | "0"          | `"deadlines.continuous_use_days": must be at least 1`
  too_wide    | "rules"   | ": 7}"            | ": 181}"     | `"spacing[0].within_degrees": must be 0 to 180`
  misspelled  | "history" | `"add"`           | `"ad"`       | `"[4]": line 6: ad isn't allowed here. Did you mean add?`
  backwards   | "history" | "3700-4200"       | "4200-3700"  | `"[2].bands[0]": must be a rising range in MHz, such as 3700-4200`
  no_bands    | "history" | `["11700-12200"]` | "[]"         | `"[3].bands": needs at least one band`
  off_orbit   | "history" | "23.5"            | "181"        | `"[3].position": must be -180 to 180`
  no_such_day | "history" | "2021-02-01"      | "2021-02-29" | `"[3].date": must be a date, such as 2026-01-02`
  blank_name  | "history" | "MERIDIAN"        | " "          | `"[3].filing": can't be blank`
  unruled     | "history" | "3700-4200"       | "3700-4300"  | `event [2] on 2020-09-15: no spacing rule covers 4200-4300 MHz`
}

test "a mistake in the input is named, and nothing is reported" with scenarios {
  mistake = each(Mistake.all)
  with_tool(() => {
    text = if mistake.file == "rules" { example_rules } else { example_history }
    write_file(mistake.file, text.replace(mistake.right, mistake.wrong))
    for listing in ["", "--agenda"] {
      expect run_command("rules history --on 2027-01-08 {listing}")
        == refused(1, "in the {mistake.file}: {mistake.message}")
    }
  })
}

test "an unknown field is refused wherever it's put" with scenarios {
  (file, text) = each(("rules", example_rules), ("history", example_history))
  parts = text.split('{').list()
  after = each(1..parts.size)
  with_tool(() => {
    write_file(file, parts[..after].join(`{`) + `{"note": 1, ` + parts[after..].join(`{`))
    outcome = run_command("rules history --on 2027-01-08")
    expect outcome.exit_code == 1 and outcome.stdout == ""
    expect outcome.stderr.starts_with("upkeep: in the {file}: ")
    expect outcome.stderr.contains("isn't allowed here")
  })
}

test "a missing file or a wrong option exits with 2" with scenarios {
  with_tool(() => {
    expect run_command("rules x") == refused(2, `"x": no such file or folder`)
    expect run_command("rules history --on soon").exit_code == 2
  })
}

test "a reader that goes away ends the command with 141" with scenarios {
  with_tool(() => {
    process = start_command("rules history")
    process.close_output()
    expect process.wait_for_exit(1m) == 141
  })
}

test "a damaged history is refused or reported on, and never crashes" (position: u16, byte: u8) {
  var damaged = copy example_history.bytes
  damaged[Int(position) % damaged.size] = byte
  rules = upkeep.read_rules(example_rules)
  on = Date { year: 9999, month: 12, day: 31 }
  register = upkeep.replay(rules, upkeep.read_history(damaged), on) catch _ { return }
  expect output.as_table(report_rows(register, register.names())).lines().size > 3
  expect output.agenda_as_json(agenda_rows(register, register.names())).ends_with("]\n")
}

table WrongExtension | fields: Str                                 | message: Str {
  unknown_filing     | `"filing": "NOBODY", "until": "2030-01-01"` | "event [9] on 2027-01-08: NOBODY hasn't been filed by then"
  never_filed        | `"filing": "AURORA", "until": "2030-01-01", "bands": ["3600-3800"]` | "event [9] on 2027-01-08: 3600-3700 MHz can't be extended, as it was never filed"
  in_the_past        | `"filing": "AURORA", "until": "2027-01-07"` | "event [9] on 2027-01-08: it can't extend until 2027-01-07, which is before its date"
  no_until           | `"filing": "AURORA"`                        | `"[9].until": is needed`
  no_bands           | `"filing": "AURORA", "until": "2030-01-01", "bands": []` | `"[9].bands": needs at least one band`
  null_bands         | `"filing": "AURORA", "until": "2030-01-01", "bands": null` | `"[9].bands": is null`
  misspelled         | `"filing": "AURORA", "until": "2030-01-01", "band": ["3700-3800"]` | `"[9]": line 11: band isn't allowed here. Did you mean bands?`
}

test "a mistake in an extension is named, and nothing is reported" with scenarios {
  mistake = each(WrongExtension.all)
  with_tool(() => {
    add_to_example([`{"date": "2027-01-08", "event": "extend", ` + mistake.fields + `}`])
    expect run_command("rules history --on 2027-01-08")
      == refused(1, "in the history: {mistake.message}")
  })
}

test "an arrival that carries nothing filed is refused, from its own day" with scenarios {
  band = each("370-420", "4200-4300")
  with_tool(() => {
    write_after_n([arrive("2026-02-01", "S", "N", band)])
    expect rows(on: "2026-01-31") == ["N 3700-4200 2020-01-10 pending bring into use by 2027-01-10"]
    for on in ["2026-02-01", "2027-01-11"] {
      expect_refusal(on, "event [1] on 2026-02-01: S carries no frequency that N has filed")
    }
  })
}

test "an arrival needs only one frequency that's filed" with scenarios {
  with_tool(() => {
    write_after_n([arrive("2026-02-01", "S", "N", "370-420 4100-4300")])
    expect rows(on: "2026-05-01") == [
      "N 3700-4100 2020-01-10 pending bring into use by 2027-01-10",
      "N 4100-4200 2020-01-10 protected none",
    ]
  })
}

test "an arrival may carry just what's added on its own day, but not on the next" with scenarios {
  with_tool(() => {
    arrival = arrive("2026-02-01", "S", "N", "11700-11900")
    write_after_n([arrival, add("2026-02-01", "N", "11700-11900")])
    action = "keep a satellite in place through 2026-05-01 (deadline 2033-02-01)"
    expect rows(on: "2026-02-01")[1] == "N 11700-11900 2026-02-01 pending {action}"

    write_after_n([arrival, add("2026-02-02", "N", "11700-11900")])
    for on in ["2026-02-01", "2026-02-02"] {
      expect_refusal(on, "event [1] on 2026-02-01: S carries no frequency that N has filed")
    }
  })
}

test "an arrival may carry just what's lost, and doesn't bring it back" with scenarios {
  with_tool(() => {
    write_after_n([arrive("2027-02-01", "S", "N")])
    expect rows(on: "2027-02-01")
      == ["N 3700-4200 2020-01-10 lost 2027-01-11 (never used) file again"]
  })
}

test "an agreement that covers nothing filed is accepted, and changes nothing" with scenarios {
  with_tool(() => {
    add_to_example([agree("2027-01-08", "MERIDIAN", "AURORA", "1170-1190")])
    expect run_command("rules history --on 2027-01-08") == CommandResult { stdout: example_report }
  })
}

test "a move on one day is refused unless its departure is listed first" with scenarios {
  with_tool(() => {
    start = [file("2020-02-01", "M", 12), arrive("2021-01-01", "S", "N")]
    arrival = arrive("2022-01-01", "S", "M")
    departure = leave("2022-01-01", "S")
    write_after_n(start + [arrival, departure])
    expect slices(on: "2021-12-31") == ["N 3700-4200", "M 3700-4200"]
    for on in ["2022-01-01", "2027-02-02"] {
      expect_refusal(on, "event [4] on 2022-01-01: {departure_first}")
    }

    write_after_n(start + [departure, arrival])
    staying = "keep a satellite in place through 2022-03-31 (deadline 2027-02-01)"
    expect rows(on: "2022-01-01") == [
      "N 3700-4200 2020-01-10 suspended resume use by 2025-01-01",
      "M 3700-4200 2020-02-01 pending {staying} N",
    ]
  })
}

const departure_first = "S can't leave after arriving on the same day, so list the departure first"

test "a satellite can't arrive and then leave on one day, but can leave on the next"
    with scenarios {
  with_tool(() => {
    write_after_n([arrive("2026-02-01", "S", "N"), leave("2026-02-01", "S")])
    expect_refusal("2026-02-01", "event [2] on 2026-02-01: {departure_first}")

    write_after_n([arrive("2026-02-01", "S", "N"), leave("2026-02-02", "S")])
    expect rows(on: "2026-02-02") == ["N 3700-4200 2020-01-10 pending bring into use by 2027-01-10"]
  })
}

const stray_blank = "can't begin or end with a blank"

test "a name with a stray space is refused, even on a day before its event" with scenarios {
  (event, field) = each(
    (arrive("2026-01-01", "S ", "N"), "satellite"),
    (file("2026-01-01", " A"), "filing"),
    (agree("2026-01-01", "N", "M\t"), "neighbor"),
    (agree("2026-01-01", "N", "M\u{a0}"), "neighbor"),
  )

  with_tool(() => {
    write_after_n([event])
    for on in ["2025-01-01", "2026-01-01"] { expect_refusal(on, "\"[1].{field}\": {stray_blank}") }
  })
}

test "a name with a stray space is a wrong option, as a blank one is" with scenarios {
  option = each("--filing", "--with")
  with_tool(() => {
    write_after_n([])
    for (name, message) in [("N ", stray_blank), (" ", "can't be blank")] {
      outcome = run_command("rules history --on 2026-01-01 --agenda {option} \"{name}\"")
      expect outcome.exit_code == 2 and outcome.stdout == ""
      expect outcome.stderr.contains(message)
    }
  })
}
