// Shows that `replay` keeps the fleet in step with the history's moves. Nothing here runs.
part of register

// Says that the fleet is as the events in `done` leave it.
spec fn Register.has_satellites_of(self, history: [Event], done: [Int]) -> Bool {
  every satellite: Name, name: Name, frequency: Mhz {
    @fleet.carries(satellite, name, frequency)
      == is_carried(history, done, satellite, name, frequency)
  }
}

spec fn is_carried(
  history: [Event],
  done: [Int],
  satellite: Name,
  name: Name,
  frequency: Mhz,
) -> Bool {
  any came in done {
    history.get(came) is some(:arrive(arrival))
      and arrival.brings(satellite, name, frequency)
      and not any went in done {
        history.get(went) is some(:leave(departure))
          and departure.satellite == satellite
          and precedes(history, came, went)
      }
  }
}

proof fn satellites_follow(
  before: Register,
  after: Register,
  history: [Event],
  done: [Int],
  index: Int,
) {
  require is_next(history, done, index)
  require before.has_satellites_of(history, done) and after.is_moved_by(before, history[index])
  claim after.has_satellites_of(history, done + [index])
}

proof fn fleet_serves_as_in_history(
  register: Register,
  history: [Event],
  done: [Int],
  name: Name,
  frequency: Mhz,
  day: Date,
) {
  require register.has_satellites_of(history, done)
  require are_moves_done(history, done, day)
  claim register.fleet.serves(name, frequency) == is_served(history, name, frequency, day)

  // Taking one satellite at a time saves the prover a long search.
  prove every satellite: Name {
    if is_carried(history, done, satellite, name, frequency) {
      is_served(history, name, frequency, day)
    }
  }
}
