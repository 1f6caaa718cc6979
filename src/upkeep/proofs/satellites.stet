// Shows that `replay` keeps the fleet in step with the history's moves. Nothing here runs.
part of register

proof fn satellites_follow(
  before: Register,
  after: Register,
  history: [Event],
  done: [Int],
  index: Int,
) {
  require is_next(history, done, index)
  require before.has_satellites_of(history, done) and after.is_moved_by(before, history[index])
  claim after.has_satellites_of(history, done + [index])
}

proof fn fleet_serves_as_in_history(
  register: Register,
  history: [Event],
  done: [Int],
  name: Name,
  frequency: Mhz,
  day: Date,
) {
  require register.has_satellites_of(history, done)
  require are_moves_done(history, done, day)
  claim register.fleet.serves(name, frequency) == is_served(history, name, frequency, day)

  // Taking one satellite at a time saves the prover a long search.
  prove every satellite: Name {
    if is_carried(history, done, satellite, name, frequency) {
      is_served(history, name, frequency, day)
    }
  }
}
