// Shows that each step of `replay` keeps the register in step with every Track. Nothing here runs.
part of register

proof fn nothing_before_the_first_event(track: Track, day: Date) {
  decreases day.day_number() - first_day.day_number()
  require every event in track.history { day < event.date() }
  claim track.on(day) is none

  if day.plus_days(-1) is some(eve) { nothing_before_the_first_event(track, eve) }
}

proof fn starts_on_track(register: Register, history: [Event], order: [Int]) {
  require register.filings.is_empty() and is_in_order_of_effect(history, register.on, order)

  spec day = next_date(history, order, 0, register.on)
  claim register.is_on_track(history, day, [])

  prove every event in history { day <= event.date() }
  prove every name: Name, frequency: Mhz {
    register.track(history, name, frequency).is_at(none, day, [])
  } by {
    if day.plus_days(-1) is some(eve) {
      nothing_before_the_first_event(register.track(history, name, frequency), eve)
    }
  }
}

// A track describes a day's amendments as a whole, which comes to the same as applying each in
// turn.
proof fn amended_by_one_more(track: Track, start: Holding?, terms: Terms, done: [Int], index: Int) {
  require is_next(track.history, done, index)

  spec event = track.history[index]
  spec day = terms.today

  require event.date() == day and track.deadlines.terms(day) == terms
  require not (event.files(track.name, track.frequency)
    and event.withdraws(track.name, track.frequency))

  spec so_far = track.amended(start, day, done)
  claim track.amended(start, day, done + [index])
    == if event is :extend(_) {
      so_far
    } else {
      after_event(so_far, event, track.name, track.frequency, terms, track.is_served(day))
    }

  spec more = done + [index]
  spec files = track.files(index, day)
  prove track.is_filed(day, more) == (track.is_filed(day, done) or files)
  prove track.is_filed_again(day, more)
    == (track.is_filed_again(day, done) or (files and track.ends_withdrawn(day, done)))
  prove track.ends_withdrawn(day, more)
    == (track.withdraws(index, day) or (track.ends_withdrawn(day, done) and not files))
}

// So does applying the latest of its extensions, which come after all its other events.
proof fn extended_by_one_more(track: Track, start: Holding?, day: Date, done: [Int], index: Int) {
  require is_next(track.history, done, index)

  spec event = track.history[index]

  require event.date() == day

  spec so_far = track.extended(start, day, done)
  claim track.extended(start, day, done + [index])
    == if event.extends(track.name, track.frequency) is some(until) {
      extended(so_far, day, until)
    } else {
      so_far
    }

  claim event is :extend(_)
    or (track.granted(day, done) is none and track.granted(day, done + [index]) is none)

  // An extension that came earlier in the day would make this event one too.
  prove every other in done {
    if track.extends(other, day) is not none {
      precedes(track.history, other, index) and event is :extend(_)
    }
  }
}

proof fn moves_count_once(holding: Holding?, terms: Terms, has_satellite: Bool) {
  claim served(served(holding, terms, has_satellite), terms, has_satellite)
    == served(holding, terms, has_satellite)
}

proof fn event_stays_on_track(
  track: Track,
  holding: Holding?,
  terms: Terms,
  has_satellite: Bool,
  done: [Int],
  index: Int,
) {
  require is_next(track.history, done, index)

  spec event = track.history[index]
  spec day = terms.today

  require event.date() == day and track.deadlines.terms(day) == terms
  require not (event.files(track.name, track.frequency)
    and event.withdraws(track.name, track.frequency))
  require if event is :file(_) and event.files(track.name, track.frequency) {
    holding is none and not has_satellite
  }

  require if event is :amend(_) | :extend(_) {
    has_satellite == track.is_served(day) and fits(holding, has_satellite)
  }

  require track.is_at(holding, day, done)

  spec after = after_event(holding, event, track.name, track.frequency, terms, has_satellite)
  claim track.is_at(after, day, done + [index])

  spec start = track.moved(track.before(day), day)
  amended_by_one_more(track, start, terms, done, index)
  extended_by_one_more(track, track.amended(start, day, done), day, done, index)
  spec moved = track.moved(holding, day)
  prove track.moved(after, day)
    == after_event(moved, event, track.name, track.frequency, terms, track.is_served(day))
}

proof fn amendments_are_done(track: Track, start: Holding?, day: Date, done: [Int]) {
  require every index in 0..track.history.size {
    if track.files(index, day) or track.withdraws(index, day) { done.has(index) }
  }

  spec all = track.all_events()
  claim track.amended(start, day, done) == track.amended(start, day, all)

  prove every index: Int {
    if track.files(index, day) or track.withdraws(index, day) { all.has(index) }
  }

  prove track.is_filed_again(day, done) == track.is_filed_again(day, all)
  prove track.ends_withdrawn(day, done) == track.ends_withdrawn(day, all)
}

proof fn day_ends_on_track(track: Track, holding: Holding?, day: Date, done: [Int]) {
  require is_through(track.history, done, day) and track.is_at(holding, day, done)
  require fits(holding, track.is_served(day))
  claim track.on(day) == aged(holding, day)

  spec all = track.all_events()
  prove every index: Int {
    if track.files(index, day)
        or track.withdraws(index, day)
        or track.extends(index, day) is not none {
      done.has(index) and all.has(index)
    }
  }

  amendments_are_done(track, track.moved(track.before(day), day), day, done)
  prove track.granted(day, done) == track.granted(day, all)
  only_time_passes(track, holding, day)
}

proof fn aging_changes_nothing(track: Track, holding: Holding?, eve: Date, day: Date) {
  require eve < day
  claim track.moved(aged(holding, eve), day) == track.moved(holding, day)
}

// This is why it can skip the days that have no events.
proof fn quiet_days_stay_on_track(
  track: Track,
  holding: Holding?,
  day: Date,
  later: Date,
  done: [Int],
) {
  decreases later.day_number() - day.day_number()
  require is_through(track.history, done, day) and track.is_at(holding, day, done)
  require fits(holding, track.is_served(day))
  require day < later and every event in track.history { not (day < event.date() < later) }
  claim track.is_at(holding, later, done)

  if later.plus_days(-1) is some(eve) {
    if day < eve { quiet_days_stay_on_track(track, holding, day, eve, done) }
    prove track.is_served(eve) == track.is_served(day)
    day_ends_on_track(track, holding, eve, done)
    aging_changes_nothing(track, holding, eve, later)
    prove every index in done {
      not track.files(index, later) and not track.withdraws(index, later)
    }

    prove track.granted(later, done) is none
  }
}

proof fn moves_are_done(history: [Event], on: Date, order: [Int], at: Int) {
  require is_in_order_of_effect(history, on, order) and 0 <= at < order.size
  require at + 1 == order.size or history[order[at + 1]].turn() != history[order[at]].turn()
  claim if history[order[at]].is_move() {
    are_moves_done(history, order[..at + 1], history[order[at]].date())
  }
}

// If the next event is on a later day, this day is over, and nothing happens in between.
proof fn days_between(history: [Event], on: Date, order: [Int], at: Int) {
  require is_in_order_of_effect(history, on, order) and 0 <= at < order.size

  spec day = history[order[at]].date()
  spec later = next_date(history, order, at + 1, on)
  claim day <= later
  claim if day < later {
    is_through(history, order[..at + 1], day)
      and every event in history { not (day < event.date() < later) }
  }
}

proof fn filing_is_served_as_in_history(
  register: Register,
  history: [Event],
  done: [Int],
  name: Name,
  frequency: Mhz,
  day: Date,
) {
  require register.has_satellites_of(history, done) and are_moves_done(history, done, day)
  require register.is_up_to_date() and register.moved.is_empty()
  claim register.is_served(name, frequency) == is_served(history, name, frequency, day)
  claim fits(register.holding(name, frequency), is_served(history, name, frequency, day))

  fleet_serves_as_in_history(register, history, done, name, frequency, day)
}

proof fn record_stays_on_track(
  before: Register,
  after: Register,
  history: [Event],
  done: [Int],
  index: Int,
  terms: Terms,
) {
  require is_next(history, done, index)

  spec event = history[index]
  spec day = terms.today

  require event.date() == day and before.rules.deadlines.terms(day) == terms
  require before.has_satellites_of(history, done) and before.is_up_to_date()
  require before.moved.is_empty() or event.is_move()
  require after.rules == before.rules and after.is_amended_by(before, event, terms)
  require before.is_on_track(history, day, done)

  claim after.is_on_track(history, day, done + [index])

  prove if event is :amend(_) | :extend(_) { are_moves_done(history, done, day) }
  prove every name: Name, frequency: Mhz {
    before.track(history, name, frequency)
      .is_at(after.holding(name, frequency), day, done + [index])
  } by {
    if event is :amend(_) | :extend(_) {
      filing_is_served_as_in_history(before, history, done, name, frequency, day)
    }

    track = before.track(history, name, frequency)
    holding = before.holding(name, frequency)
    event_stays_on_track(track, holding, terms, before.is_served(name, frequency), done, index)
  }
}

proof fn moves_stay_on_track(
  before: Register,
  after: Register,
  history: [Event],
  done: [Int],
  terms: Terms,
) {
  spec day = terms.today

  require before.rules.deadlines.terms(day) == terms and before.has_satellites_of(history, done)
  require before.moved.is_empty() or are_moves_done(history, done, day)
  require after.rules == before.rules and after.shows_moves_of(before, terms)
  require before.is_on_track(history, day, done)

  claim after.is_on_track(history, day, done)

  prove every name: Name, frequency: Mhz {
    before.track(history, name, frequency).is_at(after.holding(name, frequency), day, done)
  } by {
    if before.moved.has(name) {
      fleet_serves_as_in_history(before, history, done, name, frequency, day)
      moves_count_once(before.holding(name, frequency), terms, before.fleet.serves(name, frequency))
    }
  }
}

proof fn time_stays_on_track(
  register: Register,
  history: [Event],
  done: [Int],
  day: Date,
  later: Date,
) {
  require register.has_satellites_of(history, done) and register.is_up_to_date()
  require day == later
    or (day < later and register.moved.is_empty() and is_through(history, done, day))
  require every event in history { not (day < event.date() < later) }
  require register.is_on_track(history, day, done)
  claim register.is_on_track(history, later, done)

  if day < later {
    prove every name: Name, frequency: Mhz {
      register.track(history, name, frequency).is_at(register.holding(name, frequency), later, done)
    } by {
      filing_is_served_as_in_history(register, history, done, name, frequency, day)
      track = register.track(history, name, frequency)
      quiet_days_stay_on_track(track, register.holding(name, frequency), day, later, done)
    }
  }
}

proof fn ends_on_track(register: Register, history: [Event], done: [Int]) {
  require register.has_satellites_of(history, done) and is_through(history, done, register.on)
  require register.is_up_to_date() and register.moved.is_empty()
  require register.is_on_track(history, register.on, done)
  claim register.has_holdings_of(history)

  prove every name: Name, frequency: Mhz {
    aged(register.holding(name, frequency), register.on)
      == register.track(history, name, frequency).on(register.on)
  } by {
    filing_is_served_as_in_history(register, history, done, name, frequency, register.on)
    track = register.track(history, name, frequency)
    day_ends_on_track(track, register.holding(name, frequency), register.on, done)
  }
}
