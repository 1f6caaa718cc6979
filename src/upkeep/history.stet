// The events that the office supplies, and the order in which they take effect.
import json { Json }
import time { Date }
import ./band { Band, Mhz, covers, every_frequency }
import ./filing { Name }
import ./orbit { Longitude }

pub type Bands = List<Band> where not it.is_empty(), "needs at least one band"

pub type Event =
  | file(Submission)
  | amend(Amendment)
  | agree(Agreement)
  | arrive(Arrival)
  | leave(Departure)
  | extend(Extension)

pub Event is Json { tag = :member("event") }

pub data Submission { date: Date, filing: Name, position: Longitude, bands: Bands }
pub data Amendment { date: Date, filing: Name, add: List<Band> = [], withdraw: List<Band> = [] }
pub data Arrival { date: Date, satellite: Name, filing: Name, bands: Bands }

// An agreement may name frequencies that were never filed, so "no bands" can simply be all of them.
pub data Agreement { date: Date, filing: Name, neighbor: Name, bands: Bands = [every_frequency] }

// `date` is the first day on which the satellite is gone.
pub data Departure { date: Date, satellite: Name }

// `date` is the day of the regulator's decision, and `until` is the new last day to act. With no
// `bands`, it's about the whole filing. That can't be written as `every_frequency`, as it is in an
// agreement, because an extension that names an unfiled frequency is refused.
pub data Extension { date: Date, filing: Name, bands: Bands? = none, until: Date }

// As in an agreement, a null doesn't stand for every band.
pub Extension is Json { null_is_none = false }

// Within one day, events take effect in this order, however the history lists them. Satellites
// move before amendments, so that a slice can be filed again on the day that a departure loses it.
type Phase = submissions | moves | amendments | agreements | extensions

pub fn Event.date(self) -> Date {
  match self {
    :file(submission) => submission.date
    :amend(amendment) => amendment.date
    :agree(agreement) => agreement.date
    :arrive(arrival) => arrival.date
    :leave(departure) => departure.date
    :extend(extension) => extension.date
  }
}

fn Event.phase(self) -> Phase {
  match self {
    :file(_) => :submissions
    :arrive(_) | :leave(_) => :moves
    :amend(_) => :amendments
    :agree(_) => :agreements
    :extend(_) => :extensions
  }
}

// Events take effect in the order of their turns, and those that share one in the order given.
pub fn Event.turn(self) -> (Date, Int) { (@date(), Int(@phase())) }

// Says whether the event files this frequency for the named filing.
pub spec fn Event.files(self, name: Name, frequency: Mhz) -> Bool {
  (self is :file(submission) and submission.filing == name and covers(submission.bands, frequency))
    or (self is :amend(amendment) and amendment.filing == name and covers(amendment.add, frequency))
}

pub spec fn Event.withdraws(self, name: Name, frequency: Mhz) -> Bool {
  self is :amend(amendment) and amendment.filing == name and covers(amendment.withdraw, frequency)
}

// Returns the event's `until`, if it's an extension of this frequency for the named filing.
pub spec fn Event.extends(self, name: Name, frequency: Mhz) -> Date? {
  :extend(extension) = self else return none
  is_named = if extension.bands is some(bands) { covers(bands, frequency) } else { true }
  if extension.filing == name and is_named { some(extension.until) } else { none }
}

// Says whether the event makes the named filing, at this position.
pub spec fn Event.places(self, name: Name, position: Longitude) -> Bool {
  self is :file(submission) and submission.filing == name and submission.position == position
}

// Says whether the event is an agreement between the two filings about this frequency.
pub spec fn Event.agrees(self, a: Name, b: Name, frequency: Mhz) -> Bool {
  self is :agree(agreement)
    and covers(agreement.bands, frequency)
    and ((agreement.filing == a and agreement.neighbor == b)
      or (agreement.filing == b and agreement.neighbor == a))
}

pub spec fn Event.is_move(self) -> Bool { self is :arrive(_) | :leave(_) }

pub spec fn Arrival.brings(self, satellite: Name, name: Name, frequency: Mhz) -> Bool {
  @satellite == satellite and @filing == name and covers(@bands, frequency)
}

// Says whether, at the end of the day, a satellite that carries the frequency has arrived at the
// named filing and hasn't left since.
pub spec fn is_served(history: [Event], name: Name, frequency: Mhz, day: Date) -> Bool {
  any came, event in history {
    event is :arrive(arrival)
      and arrival.brings(arrival.satellite, name, frequency)
      and arrival.date <= day
      and not any went, other in history {
        other is :leave(departure)
          and departure.satellite == arrival.satellite
          and departure.date <= day
          and (arrival.date < departure.date or (arrival.date == departure.date and came < went))
      }
  }
}
