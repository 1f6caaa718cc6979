// Tests which mistakes in the rules and the history are noticed, and how they're named.
import server/scenarios { CommandResult, run_command, write_file }
import ../main {
  add_to_example, example_history, example_report, example_rules, expect_refusal, refused, rows,
  with_tool, write_after_n,
}
import ./events { agree, amend, arrive, file }

table Mistake | file: Str | right: Str        | wrong: Str   | message: Str {
  no_period   | "rules"   | "90"              | "0"          | `"deadlines.continuous_use_days": must be at least 1`
  too_wide    | "rules"   | ": 7}"            | ": 181}"     | `"spacing[0].within_degrees": must be 0 to 180`
  misspelled  | "history" | `"add"`           | `"ad"`       | `"[4]": line 6: ad isn't allowed here. Did you mean add?`
  backwards   | "history" | "3700-4200"       | "4200-3700"  | `"[2].bands[0]": must be a rising range in MHz, such as 3700-4200`
  no_bands    | "history" | `["11700-12200"]` | "[]"         | `"[3].bands": needs at least one band`
  off_orbit   | "history" | "23.5"            | "181"        | `"[3].position": must be -180 to 180`
  no_such_day | "history" | "2021-02-01"      | "2021-02-29" | `"[3].date": must be a date, such as 2026-01-02`
  blank_name  | "history" | "MERIDIAN"        | " "          | `"[3].filing": can't be blank`
  unruled     | "history" | "3700-4200"       | "3700-4300"  | `event [2] on 2020-09-15: no spacing rule covers 4200-4300 MHz`
}

test "a mistake in the input is named, and nothing is reported" with scenarios {
  mistake = each(Mistake.all)
  with_tool(() => {
    text = if mistake.file == "rules" { example_rules } else { example_history }
    write_file(mistake.file, text.replace(mistake.right, mistake.wrong))
    for listing in ["", "--agenda"] {
      expect run_command("rules history --on 2027-01-08 {listing}")
        == refused(1, "in the {mistake.file}: {mistake.message}")
    }
  })
}

table WrongExtension | fields: Str                                 | message: Str {
  unknown_filing     | `"filing": "NOBODY", "until": "2030-01-01"` | "event [9] on 2027-01-08: NOBODY hasn't been filed by then"
  never_filed        | `"filing": "AURORA", "until": "2030-01-01", "bands": ["3600-3800"]` | "event [9] on 2027-01-08: 3600-3700 MHz can't be extended, as it was never filed"
  in_the_past        | `"filing": "AURORA", "until": "2027-01-07"` | "event [9] on 2027-01-08: it can't extend until 2027-01-07, which is before its date"
  no_until           | `"filing": "AURORA"`                        | `"[9].until": is needed`
  no_bands           | `"filing": "AURORA", "until": "2030-01-01", "bands": []` | `"[9].bands": needs at least one band`
  null_bands         | `"filing": "AURORA", "until": "2030-01-01", "bands": null` | `"[9].bands": is null`
  misspelled         | `"filing": "AURORA", "until": "2030-01-01", "band": ["3700-3800"]` | `"[9]": line 11: band isn't allowed here. Did you mean bands?`
}

test "a mistake in an extension is named, and nothing is reported" with scenarios {
  mistake = each(WrongExtension.all)
  with_tool(() => {
    add_to_example([`{"date": "2027-01-08", "event": "extend", ` + mistake.fields + `}`])
    expect run_command("rules history --on 2027-01-08")
      == refused(1, "in the history: {mistake.message}")
  })
}

test "an unknown field is refused wherever it's put" with scenarios {
  (file, text) = each(("rules", example_rules), ("history", example_history))
  parts = text.split('{').list()
  after = each(1..parts.size)
  with_tool(() => {
    write_file(file, parts[..after].join(`{`) + `{"note": 1, ` + parts[after..].join(`{`))
    outcome = run_command("rules history --on 2027-01-08")
    expect outcome.exit_code == 1 and outcome.stdout == ""
    expect outcome.stderr.starts_with("upkeep: in the {file}: ")
    expect outcome.stderr.contains("isn't allowed here")
  })
}

test "an agreement that covers nothing filed is accepted, and changes nothing" with scenarios {
  with_tool(() => {
    add_to_example([agree("2027-01-08", "MERIDIAN", "AURORA", "1170-1190")])
    expect run_command("rules history --on 2027-01-08") == CommandResult { stdout: example_report }
  })
}

const stray_blank = "can't begin or end with a blank"

test "a name with a stray space is refused, even on a day before its event" with scenarios {
  (event, field) = each(
    (arrive("2026-01-01", "S ", "N"), "satellite"),
    (file("2026-01-01", " A"), "filing"),
    (agree("2026-01-01", "N", "M\t"), "neighbor"),
    (agree("2026-01-01", "N", "M\u{a0}"), "neighbor"),
  )

  with_tool(() => {
    write_after_n([event])
    for on in ["2025-01-01", "2026-01-01"] { expect_refusal(on, "\"[1].{field}\": {stray_blank}") }
  })
}

test "a name with a stray space is a wrong option, as a blank one is" with scenarios {
  option = each("--filing", "--with")
  with_tool(() => {
    write_after_n([])
    for (name, message) in [("N ", stray_blank), (" ", "can't be blank")] {
      outcome = run_command("rules history --on 2026-01-01 --agenda {option} \"{name}\"")
      expect outcome.exit_code == 2 and outcome.stdout == ""
      expect outcome.stderr.contains(message)
    }
  })
}

test "names that differ only in case are different names" with scenarios {
  with_tool(() => {
    write_after_n([
      file("2020-02-01", "M", 40),
      arrive("2021-01-01", "Nord 1", "N"),
      arrive("2021-01-01", "NORD 1", "M"),
    ])

    expect rows(on: "2021-03-31")
      == ["N 3700-4200 2020-01-10 protected none", "M 3700-4200 2020-02-01 protected none"]
    expect run_command("rules history --on 2021-03-31 --filing n")
      == refused(1, "n hasn't been filed by 2021-03-31")
  })
}

test "of two mistakes in a filing or an amendment, the same one is always named" with scenarios {
  date = "2022-01-01"
  (event, message) = each(
    (file(date, "N", 12, "4200-4300"), "N has already been filed"),
    (
      amend(date, "N", add: "4200-4300", withdraw: "3600-3700"),
      "no spacing rule covers 4200-4300 MHz",
    ),
    (
      amend(date, "N", add: "3600-3800", withdraw: "3600-3800"),
      "3600-3700 MHz can't be withdrawn, as it was never filed",
    ),
  )

  with_tool(() => {
    write_after_n([event])
    expect_refusal(date, "event [1] on {date}: {message}")
  })
}
