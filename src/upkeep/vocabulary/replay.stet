// What `replay` and each of its steps do to a register. Nothing here runs.
part of register

// Says that the register has just what the history gives it by its day.
spec fn Register.is_replay_of(self, history: [Event]) -> Bool {
  @has_positions_of(history)
    and @has_agreements_of(history)
    and @has_holdings_of(history)
    and every name: Name, frequency: Mhz { @matches_history(history, name, frequency) }
}

// Says that each event up to that day has deadlines in the calendar, files nothing without a
// spacing rule, and is none of the mistakes that would lose a slice in silence.
spec fn is_acceptable(rules: Rules, history: [Event], on: Date) -> Bool {
  has_terms(rules.deadlines, history, on)
    and (every event in history { on < event.date() or rules.allow(event) })
    and every index, event in history {
      on < event.date() or not is_mistake(rules.deadlines, history, index)
    }
}

// Says that the filing has the frequency just if an event has filed it, and under such an event's
// date.
spec fn Register.matches_history(self, history: [Event], name: Name, frequency: Mhz) -> Bool {
  if @priority(name, frequency) is some(date) {
    date <= @on and any event in history { event.files(name, frequency) and event.date() == date }
  } else {
    not any event in history { event.files(name, frequency) and event.date() <= @on }
  }
}

// Says that the register has the filings that had been made by its day, each where it was filed.
spec fn Register.has_positions_of(self, history: [Event]) -> Bool {
  every name: Name, position: Longitude {
    (@position(name) == position)
      == any event in history { event.places(name, position) and event.date() <= @on }
  }
}

// Says that the register has the agreements that had been made by its day, and no others.
spec fn Register.has_agreements_of(self, history: [Event]) -> Bool {
  every a: Name, b: Name, frequency: Mhz, since: Date {
    @have_agreed(a, b, frequency, since) == any event in history {
      event.agrees(a, b, frequency) and since <= event.date() <= @on
    }
  }
}

// Says that each frequency has the date and stage that following it a day at a time would give it.
spec fn Register.has_holdings_of(self, history: [Event]) -> Bool {
  every name: Name, frequency: Mhz {
    aged(@holding(name, frequency), @on) == @track(history, name, frequency).on(@on)
  }
}

// Says all that `record` does with an event that it accepts.
spec fn Register.has_recorded(
  self,
  before: Register,
  event: Event,
  terms: Terms,
  additions: Additions,
) -> Bool {
  @is_placed_by(before, event)
    and @is_bound_by(before, event)
    and @is_dated_by(before, event, terms.today)
    and @is_amended_by(before, event, terms)
    and @is_moved_by(before, event)
    and @has_noted_arrivals(before, event)
    and (@is_up_to_date() or not before.is_up_to_date())
    and @rules.allow(event)
    and match event {
      :arrive(arrival) => before.has_use_for(arrival, additions)
      :extend(extension) => not before.is_too_late(extension, terms.today)
      :file(_) | :amend(_) | :agree(_) | :leave(_) => true
    }
}

// Says that the filings are those that there were, and any that the event makes.
spec fn Register.is_placed_by(self, before: Register, event: Event) -> Bool {
  every name: Name, position: Longitude {
    (@position(name) == position)
      == (before.position(name) == position or event.places(name, position))
  }
}

// Says that the agreements are those that there were, and any that the event makes.
spec fn Register.is_bound_by(self, before: Register, event: Event) -> Bool {
  every a: Name, b: Name, frequency: Mhz, since: Date {
    @have_agreed(a, b, frequency, since)
      == (before.have_agreed(a, b, frequency, since)
        or (event.agrees(a, b, frequency) and since <= event.date()))
  }
}

// Says that each filing knows what its satellites carry, unless they've just moved.
spec fn Register.is_up_to_date(self) -> Bool {
  every name: Name, frequency: Mhz {
    (@moved.has(name) and @filings.has(name))
      or @is_served(name, frequency) == @fleet.serves(name, frequency)
  }
}

// Says that the fleet is as it was before, apart from what the event brings or takes away.
spec fn Register.is_moved_by(self, before: Register, event: Event) -> Bool {
  every satellite: Name, name: Name, frequency: Mhz {
    was_carried = before.fleet.carries(satellite, name, frequency)
    @fleet.carries(satellite, name, frequency) == match event {
      :arrive(arrival) => was_carried or arrival.brings(satellite, name, frequency)
      :leave(departure) => was_carried and departure.satellite != satellite
      :file(_) | :amend(_) | :agree(_) | :extend(_) => was_carried
    }
  }
}

// Says that the event has filed, withdrawn or extended what it names, and changed no other holding.
spec fn Register.is_amended_by(self, before: Register, event: Event, terms: Terms) -> Bool {
  every name: Name, frequency: Mhz {
    was = before.holding(name, frequency)
    @holding(name, frequency)
        == after_event(was, event, name, frequency, terms, before.is_served(name, frequency))
      and not (event.files(name, frequency) and event.withdraws(name, frequency))
      and if event is :file(made) { not before.filings.has(made.filing) } else { true }
  }
}

// Says that whatever the event files takes today's date unless it was still held, and that no other
// priority date changes.
spec fn Register.is_dated_by(self, before: Register, event: Event, today: Date) -> Bool {
  every name: Name, frequency: Mhz {
    was_held =
      before.filings.get(name) is some(filing) and filing.held(frequency, today) is not none
    is_new = event.files(name, frequency) and not was_held
    @priority(name, frequency)
      == if is_new { some(today) } else { before.priority(name, frequency) }
  }
}

// Says that the fleet has noted the day of an arrival, and that a departure isn't on that day.
spec fn Register.has_noted_arrivals(self, before: Register, event: Event) -> Bool {
  every satellite: Name {
    was = before.fleet.last_arrival(satellite)
    match event {
      :arrive(arrival) if arrival.satellite == satellite =>
        @fleet.last_arrival(satellite) == arrival.date
      :leave(departure) if departure.satellite == satellite => was != departure.date
      else => @fleet.last_arrival(satellite) == was
    }
  }
}

// Says that the satellite carries a frequency that's been filed, or will be added on its day.
spec fn Register.has_use_for(self, arrival: Arrival, additions: Additions) -> Bool {
  any frequency: Mhz {
    covers(arrival.bands, frequency)
      and (@priority(arrival.filing, frequency) is not none
        or covers(additions.on(arrival.filing, arrival.date), frequency))
  }
}

// Says that the extension covers a frequency that's lost by that day, and none that has a deadline.
spec fn Register.is_too_late(self, extension: Extension, day: Date) -> Bool {
  name = extension.filing
  event = Event.extend(extension)
  (any frequency: Mhz {
    event.extends(name, frequency) is not none and is_lost(@holding(name, frequency), day)
  })
    and not any frequency: Mhz {
      event.extends(name, frequency) is not none and has_deadline(@holding(name, frequency), day)
    }
}

// Says all that `finish_moves` does.
spec fn Register.has_finished_moves(self, before: Register, terms: Terms) -> Bool {
  @on == before.on
    and @rules == before.rules
    and identical(@agreements, before.agreements)
    and identical(@fleet, before.fleet)
    and @moved.is_empty()
    and @shows_moves_of(before, terms)
    and (@is_up_to_date() or not before.is_up_to_date())
    and (every name: Name { @position(name) == before.position(name) })
    and every name: Name, frequency: Mhz {
      @priority(name, frequency) == before.priority(name, frequency)
    }
}

// Says that the filings whose satellites had moved now show that, and no other holding has changed.
spec fn Register.shows_moves_of(self, before: Register, terms: Terms) -> Bool {
  every name: Name, frequency: Mhz {
    was = before.holding(name, frequency)
    @holding(name, frequency)
      == if before.moved.has(name) {
        served(was, terms, before.fleet.serves(name, frequency))
      } else {
        was
      }
  }
}

// Says that the fleet is as the events in `done` leave it.
spec fn Register.has_satellites_of(self, history: [Event], done: [Int]) -> Bool {
  every satellite: Name, name: Name, frequency: Mhz {
    @fleet.carries(satellite, name, frequency)
      == is_carried(history, done, satellite, name, frequency)
  }
}

spec fn is_carried(
  history: [Event],
  done: [Int],
  satellite: Name,
  name: Name,
  frequency: Mhz,
) -> Bool {
  any came in done {
    history.get(came) is some(:arrive(arrival))
      and arrival.brings(satellite, name, frequency)
      and not any went in done {
        history.get(went) is some(:leave(departure))
          and departure.satellite == satellite
          and precedes(history, came, went)
      }
  }
}

// Says that the fleet knows of each satellite that the events in `done` have brought on this day.
spec fn Register.has_arrivals_of(self, history: [Event], done: [Int], day: Date) -> Bool {
  every came in done {
    if history.get(came) is some(:arrive(arrival)) {
      arrival.date < day or (arrival.date == day and @fleet.last_arrival(arrival.satellite) == day)
    }
  }
}

spec fn Register.is_on_track(self, history: [Event], day: Date, done: [Int]) -> Bool {
  every name: Name, frequency: Mhz {
    @track(history, name, frequency).is_at(@holding(name, frequency), day, done)
  }
}
