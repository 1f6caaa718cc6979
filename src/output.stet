// Lays out the command's report and its agenda, for people or as JSON.
import format
import json { Json }
import time { Date }
import unicode
import ./upkeep/upkeep { AgendaItem, Asks, Band, Name, Status }

pub data Row is Json { filing: Name, band: Band, status: format.Flat<Status> }

pub fn as_table(rows: [Row]) -> Text {
  var cells: List<List<Text>> = [
    ["Filing", "MHz", "Priority", "Standing", "Next action", "Coordinate with"],
  ]
  for row in rows {
    status = row.status.value
    cells.push([
      row.filing,
      "{row.band}",
      "{status.priority}",
      "{status.standing}",
      "{status.next}",
      status.coordinate_with.join(", "),
    ])
  }

  unicode.format_table(cells, [])
}

pub fn as_json(rows: [Row]) -> Text { json.encode(rows) + "\n" }

pub data AgendaRow {
  filing: Name,
  neighbor: Name,
  apart: json.Number,  // A Decimal would be written with its trailing zeros.
  band: Band,
  asks: Asks,
  due: Date?,
  they_lapse: Date?,
}

AgendaRow is Json { writes_null = true }

pub fn AgendaRow.new(item: AgendaItem) -> AgendaRow {
  degrees = item.apart.text().without_trailing_zeros()
  AgendaRow {
    filing: item.filing,
    neighbor: item.neighbor,
    apart: json.Number.of(degrees) else panic("a Decimal's text is a JSON number"),
    band: item.band,
    asks: item.asks,
    due: item.due,
    they_lapse: item.they_lapse,
  }
}

pub fn agenda_as_table(rows: [AgendaRow]) -> Text {
  var cells: List<List<Text>> = [
    ["Filing", "Neighbor", "Apart", "MHz", "Asks", "Due", "They lapse"],
  ]
  for row in rows {
    cells.push([
      row.filing,
      row.neighbor,
      row.apart.source,
      "{row.band}",
      row.asks.name,
      date_or_dash(row.due),
      date_or_dash(row.they_lapse),
    ])
  }

  unicode.format_table(cells, [])
}

pub fn agenda_as_json(rows: [AgendaRow]) -> Text { json.encode(rows) + "\n" }

fn date_or_dash(date: Date?) -> Text {
  if date is some(known) { "{known}" } else { "-" }
}
