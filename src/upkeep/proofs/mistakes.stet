// Shows that an event that `record` accepts is none of those in mistakes.stet. Nothing here runs.
part of register

proof fn arrival_is_no_mistake(
  before: Register,
  history: [Event],
  additions: Additions,
  done: [Int],
  index: Int,
) {
  require is_next(history, done, index) and additions.are_those_of(history)
  require every name: Name, frequency: Mhz {
    if before.priority(name, frequency) is not none {
      any other in done {
        history.get(other) is some(event) and event.files(name, frequency)
      }
    }
  }

  require if history[index] is :arrive(arrival) { before.has_use_for(arrival, additions) }
  claim not is_mistake(history, index)
}
