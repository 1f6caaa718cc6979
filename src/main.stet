// The command that drives the library in upkeep/.
import cli
import format
import io
import system
import time { Date }
import ./output { AgendaRow, ReportRow, Row }
import ./upkeep/upkeep { Name, Register }

// Reports how each slice of each satellite filing stands, and what it needs next.
data Options {
  rules: cli.File,        // the deadlines and orbital spacing rules, as JSON
  history: cli.File,      // the filings, amendments, agreements, moves and extensions, as JSON
  on: Date?,              // report on the end of this day, and not today in UTC
  filings: List<Name>,    // list only this filing, or each of these
  due_by: Date?,          // list only what's due by this day, soonest first
  agenda: Bool,           // list what's left to coordinate with each neighbor, and not the slices
  neighbors: List<Name>,  // list only the agenda's rows with this neighbor, or each of these
  json: Bool,             // print JSON, and not a table
}

Options is cli.Cli {
  rules as "RULES",
  history as "HISTORY",
  on as "--on DATE",
  filings as "--filing NAME",
  due_by as "--due-by DATE",
  neighbors as "--with NAME"
}

type Failure = unreadable(Text) | invalid(Text) | output_lost(Text)

fn read_file(file: cli.File) -> List<u8> {
  io.read(file.path()) catch e { fail Failure.unreadable("{e}") }
}

fn load(options: Options) -> Register {
  rules_json = read_file(options.rules)
  history_json = read_file(options.history)
  rules = upkeep.read_rules(rules_json) catch e { fail Failure.invalid("in the rules: {e}") }
  on = options.on else time.date(Clock.now())
  upkeep.replay(rules, upkeep.read_history(history_json), on) catch e {
    fail Failure.invalid("in the history: {e}")
  }
}

fn not_filed(register: Register, name: Name) -> Failure {
  :invalid("{name} hasn't been filed by {register.on}")
}

fn report_rows(register: Register, names: [Name]) -> List<ReportRow> {
  var rows = List<ReportRow>()
  for name in names {
    report = register.report(name) else fail not_filed(register, name)
    for slice in report.slices {
      rows.push(ReportRow { filing: name, band: slice.band, status: format.Flat(slice.value) })
    }
  }

  rows
}

// With no `neighbors`, every neighbor is listed.
fn agenda_rows(register: Register, names: [Name], neighbors: [Name] = []) -> List<AgendaRow> {
  filed = Set.of(register.names())
  for neighbor in neighbors {
    if not filed.has(neighbor) { fail not_filed(register, neighbor) }
  }

  wanted = if neighbors.is_empty() { filed } else { Set.of(neighbors) }
  var rows = List<AgendaRow>()
  for name in names {
    agenda = register.agenda(name) else fail not_filed(register, name)
    for item in agenda {
      if wanted.has(item.neighbor) { rows.push(AgendaRow.new(item)) }
    }
  }

  rows
}

fn keep_due<T: Row + Equal + Owned>(edit rows: List<T>, last_day: Date) {
  // Just the rows that are due by then are kept, soonest first.
  claim every row: T {
    rows.has(row) == ((old rows).has(row) and row.due_date() is some(date) and date <= last_day)
  }

  claim every i in 1..rows.size {
    rows[i - 1].due_date() is some(first) and rows[i].due_date() is some(second) and first <= second
  }

  rows.retain(row => row.due_date() is some(date) and date <= last_day)
  rows.sort_by(row => row.due_date() else panic("each row that's kept has a date"))
}

fn listing<T: Row + Equal + Owned>(take rows: List<T>, options: Options) -> Text {
  if options.due_by is some(last_day) { keep_due(edit rows, last_day) }
  if options.json { output.as_json(rows) } else { output.as_table(rows) }
}

fn run(options: Options) {
  register = load(options)
  names = if options.filings.is_empty() { register.names() } else { Set.of(options.filings).keys() }
  text = if options.agenda {
    listing(agenda_rows(register, names, options.neighbors), options)
  } else {
    listing(report_rows(register, names), options)
  }

  io.with_stdout(print => print(text)) catch e {
    fail Failure.output_lost("the report is incomplete: {e}")
  }
}

fn report_error(exit_code: u8, message: Str) -> u8 {
  io.report(exit_code, "upkeep: {system.unquoted_line(message)}")
}

fn main() -> u8 {
  options = cli.read<Options>("upkeep") catch e { return cli.report(e) }
  if not options.agenda and not options.neighbors.is_empty() {
    return cli.report(cli.invalid("upkeep", "--with needs --agenda"))
  }

  run(options) catch failure {
    return match failure {
      :invalid(message) => report_error(1, message)
      :unreadable(message) => report_error(2, message)
      :output_lost(message) => report_error(3, message)
    }
  }

  0
}
