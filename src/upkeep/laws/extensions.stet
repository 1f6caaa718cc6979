// What an extension may and may not do to a report. Nothing here runs.
part of register

// Adding an extension to a history changes no date outside its own filing and bands, on any day,
// and no date at all before its own day.
pub proof fn extensions_leave_the_rest_alone(
  office_rules: Rules,
  events: [Event],
  extension: Extension,
  with_it: [Event],
  on: Date,
  name: Name,
  frequency: Mhz,
) {
  require with_it == events + [Event.extend(extension)]
  require on < extension.date
    or name != extension.filing
    or (extension.bands is some(bands) and not covers(bands, frequency))
  claim if replay(office_rules, events, on) returns first
      and replay(office_rules, with_it, on) returns second {
    dates_of(second.report(name)?.at(frequency)) == dates_of(first.report(name)?.at(frequency))
  }

  spec track = Track { deadlines: office_rules.deadlines, history: events, name, frequency }
  if replay(office_rules, events, on) returns first
      and replay(office_rules, with_it, on) returns second {
    report_has_tracks_dates(first, events, name, frequency)
    report_has_tracks_dates(second, with_it, name, frequency)
    track_ignores_extension(track, Track { ..track, history: with_it }, extension, on)
  }
}

// In its own filing and bands, and on its own day, an extension moves each deadline that's before
// `until` to that day. It changes no other deadline, priority date, stay's last day or loss.
pub proof fn extensions_only_put_off_deadlines(
  office_rules: Rules,
  events: [Event],
  extension: Extension,
  with_it: [Event],
  frequency: Mhz,
) {
  require with_it == events + [Event.extend(extension)]
  require if extension.bands is some(bands) { covers(bands, frequency) }

  spec name = extension.filing
  spec on = extension.date
  claim if replay(office_rules, events, on) returns first
      and replay(office_rules, with_it, on) returns second {
    was = dates_of(first.report(name)?.at(frequency))
    dates_of(second.report(name)?.at(frequency))
      == if was is some(dates) and dates.deadline is some(deadline) and deadline < extension.until {
        some(Dates { ..dates, deadline: extension.until })
      } else {
        was
      }
  }

  spec track = Track { deadlines: office_rules.deadlines, history: events, name, frequency }
  if replay(office_rules, events, on) returns first
      and replay(office_rules, with_it, on) returns second {
    report_has_tracks_dates(first, events, name, frequency)
    report_has_tracks_dates(second, with_it, name, frequency)
    track_takes_extension(track, Track { ..track, history: with_it }, extension)
    extension_moves_only_the_deadline(track.on(on), on, extension.until)
  }
}

// Whatever happens on a day, a slice that keeps its priority date never has an earlier deadline
// than it was given the day before.
pub proof fn deadlines_never_come_forward(
  office_rules: Rules,
  events: [Event],
  eve: Date,
  day: Date,
  name: Name,
  frequency: Mhz,
) {
  require eve.plus_days(1) == day
  claim if replay(office_rules, events, eve) returns first
      and replay(office_rules, events, day) returns second {
    does_not_come_forward(
      dates_of(first.report(name)?.at(frequency)),
      dates_of(second.report(name)?.at(frequency)),
    )
  }

  spec track = Track { deadlines: office_rules.deadlines, history: events, name, frequency }
  if replay(office_rules, events, eve) returns first
      and replay(office_rules, events, day) returns second {
    report_has_tracks_dates(first, events, name, frequency)
    report_has_tracks_dates(second, events, name, frequency)
    tracks_deadline_never_comes_forward(track, eve, day)
  }
}

spec fn does_not_come_forward(was: Dates?, now: Dates?) -> Bool {
  earlier = was?.deadline else return true
  later = now?.deadline else return true
  earlier <= later or was?.priority != now?.priority
}
