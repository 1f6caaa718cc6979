// Steps toward the claims in register.stet and laws.stet. Nothing here runs.
part of register

proof fn neighbors_are_as_filed(
  register: Register,
  events: [Event],
  a: Name,
  b: Name,
  frequency: Mhz,
) {
  require register.has_positions_of(events)
  claim register.are_close(a, b, frequency)
    == were_filed_as_neighbors(register.rules, events, register.on, a, b, frequency)

  prove every event in events {
    if event is :file(made) and made.date <= register.on {
      event.places(made.filing, made.position) and register.position(made.filing) == made.position
    }
  }
}

proof fn report_lists_blockers(register: Register, name: Name, other: Name, frequency: Mhz) {
  claim if register.report(name)?.at(frequency) is some(ours) {
    ours.coordinate_with.has(other)
      == (register.are_close(name, other, frequency)
        and ours.standing is not :lost(_)
        and register.report(other)?.at(frequency) is some(theirs)
        and theirs.standing is not :lost(_)
        and theirs.priority <= ours.priority
        and not register.have_agreed(name, other, frequency, ours.priority))
  }
}

proof fn protected_neighbors_have_agreed(register: Register, a: Name, b: Name, frequency: Mhz) {
  require register.are_close(a, b, frequency)
  claim if register.report(a)?.at(frequency) is some(first)
      and first.standing is :protected
      and register.report(b)?.at(frequency) is some(second)
      and second.standing is :protected {
    later = if first.priority < second.priority { second.priority } else { first.priority }
    register.have_agreed(a, b, frequency, later)
  }

  report_lists_blockers(register, a, b, frequency)
  report_lists_blockers(register, b, a, frequency)
}

// Says that `done` has the indexes of just those events that take effect before this one.
spec fn is_next(history: [Event], done: [Int], index: Int) -> Bool {
  0 <= index < history.size
    and every other: Int { done.has(other) == precedes(history, other, index) }
}

proof fn next_in_order(history: [Event], on: Date, order: [Int], at: Int) {
  require is_in_order_of_effect(history, on, order) and 0 <= at < order.size
  claim is_next(history, order[..at], order[at])
}

// Says that the fleet is as the events in `done` leave it.
spec fn Register.has_satellites_of(self, history: [Event], done: [Int]) -> Bool {
  every satellite: Name, name: Name, frequency: Mhz {
    @fleet.carries(satellite, name, frequency)
      == is_carried(history, done, satellite, name, frequency)
  }
}

spec fn is_carried(
  history: [Event],
  done: [Int],
  satellite: Name,
  name: Name,
  frequency: Mhz,
) -> Bool {
  any came in done {
    history.get(came) is some(:arrive(arrival))
      and arrival.brings(satellite, name, frequency)
      and not any went in done {
        history.get(went) is some(:leave(departure))
          and departure.satellite == satellite
          and precedes(history, came, went)
      }
  }
}

proof fn satellites_follow(
  before: Register,
  after: Register,
  history: [Event],
  done: [Int],
  index: Int,
) {
  require is_next(history, done, index)
  require before.has_satellites_of(history, done) and after.is_moved_by(before, history[index])
  claim after.has_satellites_of(history, done + [index])
}

proof fn fleet_serves_as_in_history(
  register: Register,
  history: [Event],
  done: [Int],
  name: Name,
  frequency: Mhz,
  day: Date,
) {
  require register.has_satellites_of(history, done)
  require are_moves_done(history, done, day)
  claim register.fleet.serves(name, frequency) == is_served(history, name, frequency, day)
}
