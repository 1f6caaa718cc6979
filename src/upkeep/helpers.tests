// Short ways for tests to write values.
import time { Date }
import ./band { Band }
import ./deadlines { Deadlines, Terms }

pub const usual_deadlines = Deadlines {
  first_use_months: 84,
  suspension_months: 36,
  continuous_use_days: 90,
}

pub fn mhz(text: Str) -> Band { Band.read(text) else panic("a test's band is valid") }

pub fn day(text: Str) -> Date { Date.read(text) else panic("a test's date is valid") }

pub fn terms_on(text: Str) -> Terms {
  usual_deadlines.terms(day(text)) else panic("a test's deadlines are in the calendar")
}
