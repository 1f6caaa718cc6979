// Lays out the command's two listings, the report and the agenda, for people or as JSON.
import format
import json { Json }
import time { Date }
import unicode
import ./upkeep/upkeep { AgendaItem, Asks, Band, Name, Status }

// A row of either listing.
pub trait Row: Json {
  headings() -> List<Text> uses nothing
  cells(self) -> List<Text> uses nothing
  due_date(self) -> Date? uses nothing  // what --due-by goes by
}

pub fn as_table<T: Row>(rows: [T]) -> Text {
  var cells: List<List<Text>> = [T.headings()]
  for row in rows { cells.push(row.cells()) }
  unicode.format_table(cells, [])
}

pub fn as_json<T: Row>(rows: [T]) -> Text { json.encode(rows) + "\n" }

pub data ReportRow is Json { filing: Name, band: Band, status: format.Flat<Status> }

pub ReportRow is Row {
  fn headings() -> List<Text> {
    ["Filing", "MHz", "Priority", "Standing", "Next action", "Coordinate with"]
  }

  fn cells(self) -> List<Text> {
    status = @status.value
    [
      @filing,
      "{@band}",
      "{status.priority}",
      "{status.standing}",
      "{status.next}",
      status.coordinate_with.join(", "),
    ]
  }

  fn due_date(self) -> Date? { @status.value.next.due() }
}

pub data AgendaRow {
  filing: Name,
  neighbor: Name,
  apart: json.Number,  // A Decimal would be written with its trailing zeros.
  band: Band,
  asks: Asks,
  due: Date?,
  they_lapse: Date?,
}

AgendaRow is Json { writes_null = true }

pub fn AgendaRow.new(item: AgendaItem) -> AgendaRow {
  degrees = item.apart.text().without_trailing_zeros()
  AgendaRow {
    filing: item.filing,
    neighbor: item.neighbor,
    apart: json.Number.of(degrees) else panic("a Decimal's text is a JSON number"),
    band: item.band,
    asks: item.asks,
    due: item.due,
    they_lapse: item.they_lapse,
  }
}

pub AgendaRow is Row {
  fn headings() -> List<Text> {
    ["Filing", "Neighbor", "Apart", "MHz", "Asks", "Due", "They lapse"]
  }

  fn cells(self) -> List<Text> {
    [
      @filing,
      @neighbor,
      @apart.source,
      "{@band}",
      @asks.name,
      date_or_dash(@due),
      date_or_dash(@they_lapse),
    ]
  }

  fn due_date(self) -> Date? { @due }
}

fn date_or_dash(date: Date?) -> Text {
  if date is some(known) { "{known}" } else { "-" }
}
