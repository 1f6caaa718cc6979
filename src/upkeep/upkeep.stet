// Follows satellite frequency filings, slice by slice. Callers only need to import this module:
//
//     register = upkeep.replay(upkeep.read_rules(rules), upkeep.read_history(history), today)
//     for name in register.names() { … register.report(name) … register.agenda(name) … }
pub module

import json
import time { Date }
import ./agenda
import ./band
import ./deadlines
import ./filing
import ./history
import ./orbit
import ./refusal
import ./register
import ./rules
import ./spectrum
import ./stage
import ./status

// Frequencies, positions and names.
pub type SixPlaces = band.SixPlaces
pub type Mhz = band.Mhz
pub type Band = band.Band
pub type Degrees = orbit.Degrees
pub type Longitude = orbit.Longitude
pub type Separation = orbit.Separation
pub type Name = filing.Name

// What the office supplies.
pub type Rules = rules.Rules
pub type Deadlines = deadlines.Deadlines
pub type Period = deadlines.Period
pub type Spacing = orbit.Spacing
pub type Event = history.Event
pub type Bands = history.Bands
pub type Submission = history.Submission
pub type Amendment = history.Amendment
pub type Agreement = history.Agreement
pub type Arrival = history.Arrival
pub type Departure = history.Departure
pub type Extension = history.Extension

// What it gets back.
pub type Register = register.Register
pub type Report = spectrum.Spectrum<Status>
pub type Slice<Value> = spectrum.Slice<Value>
pub type Status = status.Status
pub type Standing = status.Standing
pub type Action = status.Action
pub type Stay = status.Stay
pub type Loss = stage.Loss
pub type Cause = stage.Cause
pub type AgendaItem = agenda.Item
pub type Asks = agenda.Asks
pub type Refusal = refusal.Refusal
pub type Problem = refusal.Problem

// Both readers refuse unknown fields, since a misspelled one would silently change a report.
pub fn read_rules(source: [u8]) -> Rules fails json.Error { json.decode_strict<Rules>(source) }

pub fn read_history(source: [u8]) -> List<Event> fails json.Error {
  json.decode_strict<List<Event>>(source)
}

// Returns how the filings stand at the end of the day `on`. The events may be in any order of date,
// and later ones are ignored. Fails with a Refusal at the first event that can't have happened.
pub fn replay(office_rules: Rules, events: [Event], on: Date) -> Register fails Refusal {
  claim never panics
  claim if succeeds { identical(result, register.replay(office_rules, events, on)) }

  register.replay(office_rules, events, on)
}
