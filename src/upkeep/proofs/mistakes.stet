// Shows that an event that `record` accepts is none of those in mistakes.stet. Nothing here runs.
part of register

proof fn arrival_is_no_mistake(
  before: Register,
  history: [Event],
  additions: Additions,
  done: [Int],
  index: Int,
) {
  require is_next(history, done, index) and additions.are_those_of(history)
  require every name: Name, frequency: Mhz {
    if before.priority(name, frequency) is not none {
      any other in done {
        history.get(other) is some(event) and event.files(name, frequency)
      }
    }
  }

  require if history[index] is :arrive(arrival) { before.has_use_for(arrival, additions) }
  claim if history[index] is :arrive(_) { not is_mistake(history, index) }
}

// Says that the fleet knows of each satellite that the events in `done` have brought on this day.
spec fn Register.has_arrivals_of(self, history: [Event], done: [Int], day: Date) -> Bool {
  every came in done {
    if history.get(came) is some(:arrive(arrival)) {
      arrival.date < day or (arrival.date == day and @fleet.last_arrival(arrival.satellite) == day)
    }
  }
}

proof fn departure_is_no_mistake(
  before: Register,
  after: Register,
  history: [Event],
  done: [Int],
  index: Int,
) {
  require is_next(history, done, index)

  spec event = history[index]

  require before.has_arrivals_of(history, done, event.date())
  require after.has_noted_arrivals(before, event)

  claim after.has_arrivals_of(history, done + [index], event.date())
  claim if event is :leave(_) { not is_mistake(history, index) }
}
