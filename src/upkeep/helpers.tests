// Short ways for tests to write values, and to read the library's answers.
import time { Date }
import ./band { Band }
import ./deadlines { Deadlines, Terms }
import ./filing { Filing }
import ./history { Agreement, Amendment, Arrival, Departure, Event, Extension, Submission }
import ./orbit { Longitude, Spacing }
import ./refusal { Refusal }
import ./register { replay }
import ./rules { Rules }

pub const usual_deadlines = Deadlines {
  first_use_months: 84,
  suspension_months: 36,
  continuous_use_days: 90,
}

pub fn mhz(text: Str) -> Band { Band.read(text) else panic("a test's band is valid") }

pub fn day(text: Str) -> Date { Date.read(text) else panic("a test's date is valid") }

pub fn terms_on(text: Str) -> Terms {
  usual_deadlines.terms(day(text)) else panic("a test's deadlines are in the calendar")
}

// Filings are neighbors within 7 degrees below 100 MHz, and within 3 from there up to 200 MHz.
pub fn usual_rules() -> Rules {
  Rules {
    deadlines: usual_deadlines,
    spacing: [
      Spacing { band: mhz("0-100"), within_degrees: 7 },
      Spacing { band: mhz("100-200"), within_degrees: 3 },
    ],
  }
}

// Reads bands with spaces between them.
pub fn bands(text: Str) -> List<Band> { text.words().map(word => mhz(word)) }

pub fn file(date: Str, filing: Str, position: Longitude, filed: Str) -> Event {
  :file(Submission { date: day(date), filing, position, bands: bands(filed) })
}

pub fn amend(date: Str, filing: Str, add: Str = "", withdraw: Str = "") -> Event {
  :amend(Amendment { date: day(date), filing, add: bands(add), withdraw: bands(withdraw) })
}

pub fn agree(date: Str, filing: Str, neighbor: Str, agreed: Str? = none) -> Event {
  agreement = Agreement { date: day(date), filing, neighbor }
  :agree(
    if agreed is some(text) { Agreement { ..agreement, bands: bands(text) } } else { agreement }
  )
}

pub fn arrive(date: Str, satellite: Str, filing: Str, carried: Str) -> Event {
  :arrive(Arrival { date: day(date), satellite, filing, bands: bands(carried) })
}

pub fn leave(date: Str, satellite: Str) -> Event {
  :leave(Departure { date: day(date), satellite })
}

pub fn extend(date: Str, filing: Str, until: Str, extended: Str? = none) -> Event {
  extension = Extension { date: day(date), filing, until: day(until) }
  :extend(
    if extended is some(text) { Extension { ..extension, bands: bands(text) } } else { extension }
  )
}

// Describes each slice of a filing as it stands on that day.
pub fn summary(filing: Filing, date: Str) -> List<Text> {
  filing.holdings.slices.map(slice => {
    stage = match slice.value.stage.on(day(date)) {
      :waiting(deadline) => "{deadline.duty} by {deadline.last_day}"
      :settling(_, through) => "stay through {through}"
      :in_use => "in use"
      :lost(loss) => "{loss.cause} {loss.on}"
    }

    "{slice.band} {slice.value.priority} {stage}"
  })
}

pub fn refusal_of(history: [Event], on: Date, rules: Rules = usual_rules()) -> Refusal? {
  _ = replay(rules, history, on) catch refusal { return refusal }
  none
}
