// Lays out the command's report, for people or as JSON.
import format
import json { Json }
import unicode
import ./upkeep/upkeep { Band, Name, Status }

pub data Row is Json { filing: Name, band: Band, status: format.Flat<Status> }

pub fn as_table(rows: [Row]) -> Text {
  var cells: List<List<Text>> = [
    ["Filing", "MHz", "Priority", "Standing", "Next action", "Coordinate with"],
  ]
  for row in rows {
    status = row.status.value
    cells.push([
      row.filing,
      "{row.band}",
      "{status.priority}",
      "{status.standing}",
      "{status.next}",
      status.coordinate_with.join(", "),
    ])
  }

  unicode.format_table(cells, [])
}

pub fn as_json(rows: [Row]) -> Text { json.encode(rows) + "\n" }
