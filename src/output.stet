// Lays out the command's report and its agenda, for people or as JSON.
import format
import json { Json }
import time { Date }
import unicode
import ./upkeep/upkeep { AgendaItem, Asks, Band, Name, Separation, Status }

pub data Row is Json { filing: Name, band: Band, status: format.Flat<Status> }

pub fn as_table(rows: [Row]) -> Text {
  var cells: List<List<Text>> = [
    ["Filing", "MHz", "Priority", "Standing", "Next action", "Coordinate with"],
  ]
  for row in rows {
    status = row.status.value
    cells.push([
      row.filing,
      "{row.band}",
      "{status.priority}",
      "{status.standing}",
      "{status.next}",
      status.coordinate_with.join(", "),
    ])
  }

  unicode.format_table(cells, [])
}

pub fn as_json(rows: [Row]) -> Text { json.encode(rows) + "\n" }

pub fn agenda_as_table(items: [AgendaItem]) -> Text {
  var cells: List<List<Text>> = [
    ["Filing", "Neighbor", "Apart", "MHz", "Asks", "Due", "They lapse"],
  ]
  for item in items {
    cells.push([
      item.filing,
      item.neighbor,
      degrees(item.apart),
      "{item.band}",
      item.asks.name,
      date_or_dash(item.due),
      date_or_dash(item.they_lapse),
    ])
  }

  unicode.format_table(cells, [])
}

// `apart` is raw because a Decimal would be written with all of its places.
data JsonItem {
  filing: Name,
  neighbor: Name,
  apart: json.RawJson,
  band: Band,
  asks: Asks,
  due: Date?,
  they_lapse: Date?,
}

JsonItem is Json { writes_null = true }

pub fn agenda_as_json(items: [AgendaItem]) -> Text {
  rows = items.map(item => JsonItem {
    filing: item.filing,
    neighbor: item.neighbor,
    apart: json.RawJson.read_json(degrees(item.apart)) else panic("a number is valid JSON"),
    band: item.band,
    asks: item.asks,
    due: item.due,
    they_lapse: item.they_lapse,
  })

  json.encode(rows) + "\n"
}

fn degrees(apart: Separation) -> Text { apart.text().without_trailing_zeros() }

fn date_or_dash(date: Date?) -> Text {
  if date is some(known) { "{known}" } else { "-" }
}
