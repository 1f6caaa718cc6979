// Runs the real main on a simulated machine. This file has the helpers that do that, and tests what
// holds of the whole command. Each subject has a file of its own in tests/.
import time
import server/scenarios { CommandResult, run_command, start_command, write_file }
import ./tests/events { arrive, file }

pub const example_rules: Str = embed "../examples/rules.json"
pub const example_history: Str = embed "../examples/history.json"
pub const example_report: Str = embed "../examples/report.txt"

pub fn with_tool(scene: fn()) {
  scenarios.run(
    main,
    autostart: false,
    files: [("rules", example_rules), ("history", example_history)],
    scene,
  )
}

pub fn write_history(events: [Text]) { write_file("history", "[{events.join(",")}]") }

// Begins the history with N, whose first use is due by 2027-01-10.
pub fn write_after_n(events: [Text]) { write_history([file("2020-01-10", "N", 12)] + events) }

pub fn add_to_example(events: [Text]) {
  write_file("history", "{example_history.trim().trim_suffix("]")}, {events.join(",")}]")
}

// A's first use is due by 2027-01-10, and its satellite comes just in time.
pub fn late_arrival() -> List<Text> { [file("2020-01-10", "A"), arrive("2027-01-05", "S", "A")] }

// Returns each row of the table that the command prints, with one space between its cells.
pub fn rows(options: Str = "", on: Str = "2027-01-08") -> List<Text> {
  outcome = run_command("rules history --on {on} {options}")
  expect outcome.exit_code == 0 and outcome.stderr == ""
  outcome.stdout.lines()[1..].map(row => row.words().list().join(" "))
}

// Returns just the filing and the band of each of the report's rows.
pub fn slices(options: Str = "", on: Str = "2027-01-08") -> List<Text> {
  rows(options, on).map(row => row.words().list()[..2].join(" "))
}

pub fn refused(exit_code: u8, message: Str) -> CommandResult {
  CommandResult { exit_code, stderr: "upkeep: {message}\n" }
}

pub fn expect_refusal(on: Str, message: Str) {
  for listing in ["", "--agenda", "--json"] {
    expect run_command("rules history --on {on} {listing}")
      == refused(1, "in the history: {message}")
  }
}

test "with no date, the report is for today" with scenarios {
  with_tool(() => {
    today = time.date(Clock.now())
    tomorrow = today.plus_days(1) else panic("the clock is far from the year 9999")
    write_history([file("{today}", "NOW"), file("{tomorrow}", "SOON")])
    report = run_command("rules history").stdout
    expect report.contains("NOW") and not report.contains("SOON")
  })
}

test "a missing file or a wrong option exits with 2" with scenarios {
  with_tool(() => {
    expect run_command("rules x") == refused(2, `"x": no such file or folder`)
    expect run_command("rules history --on soon").exit_code == 2
  })
}

test "a missing file is named before wrong rules, and those before a wrong history" with scenarios {
  with_tool(() => {
    write_file("empty", `{}`)
    expect run_command("empty x") == refused(2, `"x": no such file or folder`)
    expect run_command("empty empty") == refused(1, `in the rules: "deadlines": is needed`)
  })
}

test "an unknown --with is named before an unknown --filing" with scenarios {
  with_tool(() => {
    write_after_n([])
    expect run_command("rules history --on 2027-01-01 --agenda --filing X --with Y")
      == refused(1, "Y hasn't been filed by 2027-01-01")
  })
}

test "a reader that goes away ends the command with 141" with scenarios {
  with_tool(() => {
    process = start_command("rules history")
    process.close_output()
    expect process.wait_for_exit(1m) == 141
  })
}

test "a damaged history is refused or reported on, and never crashes" (position: u16, byte: u8) {
  var damaged = copy example_history.bytes
  damaged[Int(position) % damaged.size] = byte
  rules = upkeep.read_rules(example_rules)
  on = Date { year: 9999, month: 12, day: 31 }
  register = upkeep.replay(rules, upkeep.read_history(damaged), on) catch _ { return }
  expect output.as_table(report_rows(register, register.names())).lines().size > 3
  expect output.as_json(agenda_rows(register, register.names())).ends_with("]\n")
}
