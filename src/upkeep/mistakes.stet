// Mistakes that would lose a slice in silence, and that no accepted history has. Nothing here runs.
part of register

spec fn is_mistake(history: [Event], index: Int) -> Bool {
  opaque

  event = history.get(index) else return false
  match event {
    :arrive(arrival) => not carries_something_filed(history, arrival)
    :leave(departure) => has_arrived_that_day(history[..index], departure)
    :file(_) | :amend(_) | :agree(_) | :extend(_) => false
  }
}

// No arrival is in vain for want of a filed band. Each one up to the report's day carries a
// frequency that its filing had filed or added by the end of the day that it came.
pub proof fn arrivals_carry_something_filed(
  office_rules: Rules,
  events: [Event],
  on: Date,
  arrival: Arrival,
) {
  require events.has(:arrive(arrival)) and arrival.date <= on
  claim if replay(office_rules, events, on) returns _ { carries_something_filed(events, arrival) }
}

spec fn carries_something_filed(history: [Event], arrival: Arrival) -> Bool {
  any frequency: Mhz {
    covers(arrival.bands, frequency) and any event in history {
      event.files(arrival.filing, frequency) and event.date() <= arrival.date
    }
  }
}

// No arrival is undone on its own day. The satellite has no departure listed after it for that day,
// so at the end of it the filing is served on every frequency that the satellite brought.
pub proof fn arrivals_last_their_day(
  office_rules: Rules,
  events: [Event],
  on: Date,
  came: Int,
  arrival: Arrival,
) {
  require events.get(came) == :arrive(arrival) and arrival.date <= on
  claim if replay(office_rules, events, on) returns _ {
    every went, event in events {
      if event is :leave(departure) and departure.satellite == arrival.satellite {
        departure.date != arrival.date or went < came
      }
    }
  }

  claim if replay(office_rules, events, on) returns _ {
    every frequency: Mhz {
      if covers(arrival.bands, frequency) {
        is_served(events, arrival.filing, frequency, arrival.date)
      }
    }
  }
}

spec fn has_arrived_that_day(listed_before: [Event], departure: Departure) -> Bool {
  any event in listed_before {
    event is :arrive(arrival)
      and arrival.satellite == departure.satellite
      and arrival.date == departure.date
  }
}
