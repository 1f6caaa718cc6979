// Why an event may be refused, and the checks that decide it.
import time { Date }
import ./band { Band, Mhz, covers, edges_of, every_frequency }
import ./filing { Filing, Name, has_deadline, is_lost }
import ./history { Amendment, Arrival, Event, Extension }
import ./rules { Rules }
import ./spectrum { tabulate }

pub type Problem =
  | unknown_filing(Name)
  | already_filed(Name)
  | no_spacing_rule(Band)
  | never_filed(Band)
  | added_and_withdrawn(Band)
  | agrees_with_itself(Name)
  | extended_but_never_filed(Band)
  | extended_into_the_past(until: Date)
  | extended_too_late(band: Band, lost_on: Date)
  | carries_nothing_filed(satellite: Name, filing: Name)
  | still_in_place(satellite: Name, filing: Name)
  | not_in_place(Name)
  | left_after_arriving(Name)
  | past_the_calendar

// `index` is the event's position in the history as it was given, counting from 0.
pub data Refusal { index: Int, date: Date, problem: Problem }

Refusal is Shown {
  fn text(self) -> Text {
    reason = match @problem {
      :unknown_filing(name) => "{name} hasn't been filed by then"
      :already_filed(name) => "{name} has already been filed"
      :no_spacing_rule(band) => "no spacing rule covers {band} MHz"
      :never_filed(band) => "{band} MHz can't be withdrawn, as it was never filed"
      :added_and_withdrawn(band) => "{band} MHz is both added and withdrawn"
      :agrees_with_itself(name) => "{name} can't agree with itself"
      :extended_but_never_filed(band) => "{band} MHz can't be extended, as it was never filed"
      :extended_into_the_past(until) => "it can't extend until {until}, which is before its date"
      :extended_too_late(band, day) => "{band} MHz can't be extended, as it was lost on {day}"
      :carries_nothing_filed(satellite, filing) =>
        "{satellite} carries no frequency that {filing} has filed"
      :still_in_place(satellite, filing) => "{satellite} hasn't left {filing}"
      :not_in_place(satellite) => "{satellite} can't leave, as it isn't in place"
      :left_after_arriving(satellite) =>
        "{satellite} can't leave after arriving on the same day, so list the departure first"
      :past_the_calendar => "its deadlines would fall after the year 9999"
    }

    "event [{@index}] on {@date}: {reason}"
  }
}

// With no rule, a frequency would have no neighbors, and could be wrongly reported as protected.
internal fn check_spacing_covers(rules: Rules, bands: [Band]) {
  claim succeeds == every frequency: Mhz { rules.cover(frequency) or not covers(bands, frequency) }
  claim if fails Problem.no_spacing_rule(gap) {
    covers(bands, gap.low) and not rules.cover(gap.low)
  }

  ruled = rules.spacing.map(rule => rule.band)
  gaps = tabulate(edges_of(bands) + edges_of(ruled), frequency => {
    if covers(bands, frequency) and not covers(ruled, frequency) { some(true) } else { none }
  })

  if gaps.slices.first() is some(gap) { fail Problem.no_spacing_rule(gap.band) }
}

// Either mistake could cost the office a priority date that it meant to keep.
internal fn check_withdrawal(filing: Filing, amendment: Amendment) {
  claim if succeeds {
    every frequency: Mhz {
      not (covers(amendment.add, frequency) and covers(amendment.withdraw, frequency))
    }
  }

  if filing.first_unfiled(amendment.withdraw) is some(gap) { fail Problem.never_filed(gap) }
  for withdrawn in amendment.withdraw {
    for added in amendment.add {
      if added.overlap(withdrawn) is some(both) { fail Problem.added_and_withdrawn(both) }
    }
  }
}

// A mistyped band would leave the filing to lapse. The day's amendments apply after its moves, so
// the filing doesn't have `added_today` yet.
internal fn check_arrival(filing: Filing, arrival: Arrival, added_today: [Band]) {
  claim succeeds == any frequency: Mhz {
    covers(arrival.bands, frequency) and (filing.has(frequency) or covers(added_today, frequency))
  }

  if filing.has_any(arrival.bands) { return }
  for band in arrival.bands {
    if added_today.any(added => added.overlap(band) is not none) { return }
  }

  fail Problem.carries_nothing_filed(arrival.satellite, arrival.filing)
}

// Returns the bands that the extension covers, if it's accepted.
internal fn check_extension(filing: Filing, extension: Extension, today: Date) -> [Band] {
  from extension

  if extension.until < extension.date { fail Problem.extended_into_the_past(extension.until) }
  bands = covered_bands(filing, extension)
  check_in_time(filing, bands, today)
  bands
}

const whole_filing = [every_frequency]

// Any bands that it names have to be filed, since a mistyped one would leave the real one to lapse.
fn covered_bands(filing: Filing, extension: Extension) -> [Band] {
  from extension

  named = extension.bands else return whole_filing
  if filing.first_unfiled(named) is some(gap) { fail Problem.extended_but_never_filed(gap) }
  named
}

// An extension never brings back what's lost, so with no deadline to move, it would be ignored.
// Extensions come last in a day, so the filing is as it will be at the end of today.
fn check_in_time(filing: Filing, bands: [Band], today: Date) {
  spec covers_a_loss = any frequency: Mhz {
    covers(bands, frequency) and is_lost(filing.holdings.at(frequency), today)
  }

  spec covers_a_deadline = any frequency: Mhz {
    covers(bands, frequency) and has_deadline(filing.holdings.at(frequency), today)
  }

  claim fails == (covers_a_loss and not covers_a_deadline)

  if filing.any_stage(bands, today, stage => stage.has_deadline()) { return }
  if filing.first_loss(bands, today) is some(lost) {
    fail Problem.extended_too_late(lost.band, lost.value)
  }
}

// The bands that a history's amendments add, by filing and day.
pub type Additions { bands: Map<(Name, Date), List<Band>> }

pub fn Additions.new(history: [Event]) -> Additions {
  claim result.are_those_of(history)

  var additions = Additions { bands: Map() }
  for at, event in history {
    invariant additions.are_those_of(history[..at])

    :amend(amendment) = event else continue
    additions.bands.get_or_insert((amendment.filing, amendment.date), []).extend(amendment.add)
  }

  additions
}

pub fn Additions.on(self, name: Name, day: Date) -> [Band] { @bands.get((name, day)) else [] }

pub spec fn Additions.are_those_of(self, history: [Event]) -> Bool {
  every name: Name, day: Date, frequency: Mhz {
    covers(@on(name, day), frequency) == any event in history {
      event is :amend(_) and event.files(name, frequency) and event.date() == day
    }
  }
}
