// Lemmas that several laws share: what a report shows of a Track, and what one day does to it.
// Nothing here runs.
part of register

proof fn report_follows_track(register: Register, events: [Event], name: Name, frequency: Mhz) {
  require register.has_holdings_of(events)

  spec tracked = register.track(events, name, frequency).on(register.on)
  claim shows(register.report(name)?.at(frequency), tracked, register.on)

  prove tracked == aged(register.holding(name, frequency), register.on)
  if register.report(name)?.at(frequency) is some(status) and status.coordinate_with.size > 0 {
    prove register.must_coordinate(name, status.coordinate_with[0], frequency)
  }
}

proof fn report_has_tracks_dates(register: Register, events: [Event], name: Name, frequency: Mhz) {
  require register.has_holdings_of(events)

  spec tracked = register.track(events, name, frequency).on(register.on)
  claim dates_of(register.report(name)?.at(frequency)) == tracked_dates(tracked)
  claim aged(tracked, register.on) == tracked

  report_follows_track(register, events, name, frequency)
}

proof fn one_day_on(track: Track, eve: Date, day: Date) {
  require eve.plus_days(1) == day
  claim track.on(day) == track.fully_extended(track.before_extensions(track.on(eve), day), day)
  claim eve < day and every other: Date { (other < day) == (other <= eve) }

  prove day.plus_days(-1) == eve
}

proof fn nothing_moves_without_terms(track: Track, eve: Date, day: Date) {
  require eve.plus_days(1) == day and has_terms(track.deadlines, track.history, day)
  claim if track.deadlines.terms(day) is none { track.is_served(day) == track.is_served(eve) }

  prove day.day_number() == eve.day_number() + 1 and eve < day

  if track.deadlines.terms(day) is none {
    prove every event in track.history { (event.date() <= day) == (event.date() <= eve) }
  }
}

// Restates a day's step in terms of the events themselves.
proof fn amended_by_events(track: Track, before: Holding?, day: Date) {
  require has_terms(track.deadlines, track.history, day)

  spec after = track.amended(before, day, track.all_events())
  spec is_filed = track.is_filed_on(day)
  spec is_withdrawn = track.is_withdrawn_on(day)
  claim if track.deadlines.terms(day) is some(terms) {
    afresh = some(fresh(terms, track.is_served(day)))
    if not is_withdrawn {
      after == if is_filed and not is_held(before, day) { afresh } else { before }
    } else if not is_filed {
      after == withdrawn(before, day)
    } else {
      after == afresh
        or after == withdrawn(afresh, day)
        or (is_held(before, day) and after == withdrawn(before, day))
    }
  } else {
    after == before and not is_filed and not is_withdrawn
  }

  spec all = track.all_events()
  prove every index, event in track.history {
    all.has(index)
      and track.files(index, day)
        == (event.files(track.name, track.frequency) and event.date() == day)
      and track.withdraws(index, day)
        == (event.withdraws(track.name, track.frequency) and event.date() == day)
  }

  prove (track.is_filed_again(day, all) or track.ends_withdrawn(day, all)) == is_withdrawn
}

proof fn granted_by_events(track: Track, day: Date) {
  spec today = day.day_number()
  claim if track.granted_on(day) is some(latest) { track.was_extended_until(latest, today, today) }
  claim every until: Date {
    if track.was_extended_until(until, today, today) {
      track.granted_on(day) is some(latest) and until <= latest
    }
  }
}

// This is why a register can skip the filings whose satellites haven't moved.
proof fn only_time_passes(track: Track, holding: Holding?, day: Date) {
  require fits(holding, track.is_served(day))
  claim track.moved(holding, day) == aged(holding, day)
}
