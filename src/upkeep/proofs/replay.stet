// Shows the claims of `replay`, one event at a time. Nothing here runs.
part of register

// Says that the register is as the first `at` events of the order leave it.
spec fn Register.has_replayed(self, history: [Event], order: [Int], at: Int) -> Bool {
  if not (0 <= at <= order.size) { return false }
  done = order[..at]
  day = next_date(history, order, at, @on)
  @has_filed(history, done)
    and @has_placed(history, done)
    and @has_bound(history, done)
    and are_accepted(@rules, history, done)
    // The fleet is as those events leave it, and knows which satellites have arrived so far today.
    and @has_satellites_of(history, done)
    and @has_arrivals_of(history, done, day)
    // Each frequency is where following it a day at a time would have it by now.
    and @is_on_track(history, day, done)
    // Moves are only left unfinished in the middle of their turn.
    and @is_up_to_date()
    and (@moved.is_empty() or is_amid_moves(history, order, at))
}

spec fn Register.has_filed(self, history: [Event], done: [Int]) -> Bool {
  every name: Name, frequency: Mhz {
    if @priority(name, frequency) is some(date) {
      any index in done {
        history.get(index) is some(event) and event.files(name, frequency) and event.date() == date
      }
    } else {
      not any index in done {
        history.get(index) is some(event) and event.files(name, frequency)
      }
    }
  }
}

spec fn Register.has_placed(self, history: [Event], done: [Int]) -> Bool {
  every name: Name, position: Longitude {
    (@position(name) == position) == any index in done {
      history.get(index) is some(event) and event.places(name, position)
    }
  }
}

spec fn Register.has_bound(self, history: [Event], done: [Int]) -> Bool {
  every a: Name, b: Name, frequency: Mhz, since: Date {
    @have_agreed(a, b, frequency, since) == any index in done {
      history.get(index) is some(event) and event.agrees(a, b, frequency) and since <= event.date()
    }
  }
}

spec fn are_accepted(rules: Rules, history: [Event], done: [Int]) -> Bool {
  every index in done {
    history.get(index) is some(event)
      and rules.deadlines.terms(event.date()) is not none
      and rules.allow(event)
      and not is_mistake(rules.deadlines, history, index)
  }
}

spec fn is_amid_moves(history: [Event], order: [Int], at: Int) -> Bool {
  0 < at < order.size
    and history.get(order[at - 1]) is some(last)
    and history.get(order[at]) is some(next)
    and next.is_move()
    and next.date() == last.date()
}

proof fn replay_begins(register: Register, history: [Event], order: [Int]) {
  require identical(register, Register { rules: register.rules, on: register.on })
  require is_in_order_of_effect(history, register.on, order)
  claim register.has_replayed(history, order, 0)

  starts_on_track(register, history, order)
}

// `recorded` is the register once the event is recorded, and `after` once any moves are finished.
proof fn replay_continues(
  before: Register,
  recorded: Register,
  after: Register,
  history: [Event],
  additions: Additions,
  order: [Int],
  at: Int,
  terms: Terms,
) {
  require is_in_order_of_effect(history, before.on, order) and 0 <= at < order.size
  require additions.are_those_of(history) and history.size <= Int.max_value()

  spec on = before.on
  spec index = order[at]
  spec event = history[index]
  spec is_turn_over = at + 1 == order.size or history[order[at + 1]].turn() != event.turn()

  require before.has_replayed(history, order, at)
  require before.rules.deadlines.terms(event.date()) == terms
  require recorded.on == on and recorded.rules == before.rules
  require event.is_move() or identical(recorded.moved, before.moved)
  require recorded.has_recorded(before, event, terms, additions)
  require if is_turn_over {
    after.has_finished_moves(recorded, terms)
  } else {
    identical(after, recorded)
  }

  claim after.has_replayed(history, order, at + 1)

  next_in_order(history, on, order, at)
  arrival_is_no_mistake(before, history, additions, order[..at], index)
  departure_is_no_mistake(before, recorded, history, order[..at], index)
  extension_is_no_mistake(before, history, order[..at], index)
  satellites_follow(before, recorded, history, order[..at], index)
  record_stays_on_track(before, recorded, history, order[..at], index, terms)
  prove order[..at + 1] == order[..at] + [index]
  if is_turn_over {
    moves_are_done(history, on, order, at)
    moves_stay_on_track(recorded, after, history, order[..at + 1], terms)
  }

  days_between(history, on, order, at)
  spec next_day = next_date(history, order, at + 1, on)
  time_stays_on_track(after, history, order[..at + 1], event.date(), next_day)
}

proof fn replay_ends(register: Register, history: [Event], order: [Int]) {
  require is_in_order_of_effect(history, register.on, order)
  require register.has_replayed(history, order, order.size)
  claim register.is_replay_of(history) and is_acceptable(register.rules, history, register.on)

  ends_on_track(register, history, order)
}

proof fn next_in_order(history: [Event], on: Date, order: [Int], at: Int) {
  require is_in_order_of_effect(history, on, order) and 0 <= at < order.size
  claim is_next(history, order[..at], order[at])
}
