// Writes events as the JSON that a user would give the command. Several bands go in one string,
// with spaces between them.
import json
import ../upkeep/upkeep { Longitude }

const usual_band = "3700-4200"

pub fn file(date: Str, filing: Str, position: Longitude = 10, bands: Str = usual_band) -> Text {
  event(date, "file", bands).put("filing", filing).put("position", position).finish()
}

pub fn amend(date: Str, filing: Str, add: Str? = none, withdraw: Str? = none) -> Text {
  writer = event(date, "amend").put("filing", filing)
  with_bands(with_bands(writer, "add", add), "withdraw", withdraw).finish()
}

pub fn agree(date: Str, filing: Str, neighbor: Str, bands: Str? = none) -> Text {
  event(date, "agree", bands).put("filing", filing).put("neighbor", neighbor).finish()
}

pub fn arrive(date: Str, satellite: Str, filing: Str, bands: Str = usual_band) -> Text {
  event(date, "arrive", bands).put("satellite", satellite).put("filing", filing).finish()
}

pub fn leave(date: Str, satellite: Str) -> Text {
  event(date, "leave").put("satellite", satellite).finish()
}

pub fn extend(date: Str, filing: Str, until: Str, bands: Str? = none) -> Text {
  event(date, "extend", bands).put("filing", filing).put("until", until).finish()
}

fn event(date: Str, kind: Str, bands: Str? = none) -> json.Writer {
  with_bands(json.object().put("date", date).put("event", kind), "bands", bands)
}

fn with_bands(take writer: json.Writer, field: Str, bands: Str?) -> json.Writer {
  if bands is some(named) { writer.put(field, named.words().list()) } else { writer }
}
