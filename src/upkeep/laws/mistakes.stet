// Mistakes that would lose a slice in silence, and that no accepted history has. Nothing here runs.
part of register

spec fn is_mistake(deadlines: Deadlines, history: [Event], index: Int) -> Bool {
  opaque

  event = history.get(index) else return false
  match event {
    :arrive(arrival) => not carries_something_filed(history, arrival)
    :leave(departure) => has_arrived_that_day(history[..index], departure)
    :extend(extension) => comes_too_late(deadlines, history, extension)
    :file(_) | :amend(_) | :agree(_) => false
  }
}

// No arrival is in vain for want of a filed band. Each one up to the report's day carries a
// frequency that its filing had filed or added by the end of the day that it came.
pub proof fn arrivals_carry_something_filed(
  office_rules: Rules,
  events: [Event],
  on: Date,
  arrival: Arrival,
) {
  require events.has(:arrive(arrival)) and arrival.date <= on
  claim if replay(office_rules, events, on) returns _ { carries_something_filed(events, arrival) }
}

spec fn carries_something_filed(history: [Event], arrival: Arrival) -> Bool {
  any frequency: Mhz {
    covers(arrival.bands, frequency) and any event in history {
      event.files(arrival.filing, frequency) and event.date() <= arrival.date
    }
  }
}

// No arrival is undone on its own day. The satellite has no departure listed after it for that day,
// so at the end of it the filing is served on every frequency that the satellite brought.
pub proof fn arrivals_last_their_day(
  office_rules: Rules,
  events: [Event],
  on: Date,
  came: Int,
  arrival: Arrival,
) {
  require events.get(came) == :arrive(arrival) and arrival.date <= on
  claim if replay(office_rules, events, on) returns _ {
    every went, event in events {
      if event is :leave(departure) and departure.satellite == arrival.satellite {
        departure.date != arrival.date or went < came
      }
    }
  }

  claim if replay(office_rules, events, on) returns _ {
    every frequency: Mhz {
      if covers(arrival.bands, frequency) {
        is_served(events, arrival.filing, frequency, arrival.date)
      }
    }
  }
}

spec fn has_arrived_that_day(listed_before: [Event], departure: Departure) -> Bool {
  any event in listed_before {
    event is :arrive(arrival)
      and arrival.satellite == departure.satellite
      and arrival.date == departure.date
  }
}

// No extension is ignored for being late. If the report for its day shows a frequency that it
// covers as lost, that report also shows one that it covers with a deadline, on or after `until`.
pub proof fn extensions_are_in_time(
  office_rules: Rules,
  events: [Event],
  event: Event,
  name: Name,
  frequency: Mhz,
) {
  require events.has(event)
  claim if replay(office_rules, events, event.date()) returns register
      and event.extends(name, frequency) is some(until)
      and register.report(name) is some(report)
      and report.at(frequency)?.standing is some(:lost(_)) {
    any other: Mhz {
      event.extends(name, other) is not none
        and dates_of(report.at(other))?.deadline is some(deadline)
        and until <= deadline
    }
  }

  if replay(office_rules, events, event.date()) returns register and event is :extend(extension) {
    prove not comes_too_late(office_rules.deadlines, events, extension)
    report_shows_a_deadline(register, events, extension, frequency)
  }
}

spec fn comes_too_late(deadlines: Deadlines, history: [Event], extension: Extension) -> Bool {
  name = extension.filing
  day = extension.date
  event = Event.extend(extension)
  (any frequency: Mhz {
    event.extends(name, frequency) is not none
      and is_lost(Track { deadlines, history, name, frequency }.on(day), day)
  })
    and not any frequency: Mhz {
      event.extends(name, frequency) is not none
        and has_deadline(Track { deadlines, history, name, frequency }.on(day), day)
    }
}
