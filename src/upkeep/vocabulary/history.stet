// What a history says, and the order in which its events take effect. Nothing here runs.
part of register

// Says that no event up to that day has a deadline past the end of the calendar.
spec fn has_terms(deadlines: Deadlines, history: [Event], on: Date) -> Bool {
  every event in history {
    if event.date() <= on { deadlines.terms(event.date()) is not none }
  }
}

spec fn Track.is_filed_on(self, day: Date) -> Bool {
  any event in @history { event.files(@name, @frequency) and event.date() == day }
}

spec fn Track.is_filed_between(self, after: Date, through: Date) -> Bool {
  any event in @history {
    event.files(@name, @frequency) and after < event.date() <= through
  }
}

spec fn Track.is_withdrawn_on(self, day: Date) -> Bool {
  any event in @history { event.withdraws(@name, @frequency) and event.date() == day }
}

spec fn Track.was_extended_until(self, until: Date, first: Int, last: Int) -> Bool {
  any event in @history {
    event.extends(@name, @frequency) == until and first <= event.date().day_number() <= last
  }
}

// Says whether the event with the first index takes effect before the one with the second.
spec fn precedes(history: [Event], first: Int, second: Int) -> Bool {
  history.get(first) is some(a)
    and history.get(second) is some(b)
    and (a.turn() < b.turn() or (a.turn() == b.turn() and first < second))
}

spec fn is_in_order_of_effect(history: [Event], on: Date, order: [Int]) -> Bool {
  (every index in order { 0 <= index < history.size and history[index].date() <= on })
    and (every index, event in history { on < event.date() or order.has(index) })
    and every j in 0..order.size {
      every i in 0..j { precedes(history, order[i], order[j]) }
    }
}

// Says that `done` has the indexes of just those events that take effect before this one.
spec fn is_next(history: [Event], done: [Int], index: Int) -> Bool {
  0 <= index < history.size
    and every other: Int { done.has(other) == precedes(history, other, index) }
}

// Returns the date of the event at this place in the order, or the report's day after the last one.
spec fn next_date(history: [Event], order: [Int], at: Int, on: Date) -> Date {
  index = order.get(at) else return on
  history.get(index)?.date() else on
}

// Says that `done` has the indexes of just the events up to the end of the day.
spec fn is_through(history: [Event], done: [Int], day: Date) -> Bool {
  every index, event in history { done.has(index) == (event.date() <= day) }
}

// Says that `done` has every arrival and departure up to the end of the day, and no later one.
spec fn are_moves_done(history: [Event], done: [Int], day: Date) -> Bool {
  every index, event in history {
    if event.is_move() { done.has(index) == (event.date() <= day) }
  }
}
