// Shows that `record` accepts none of the mistakes in laws/mistakes.stet. Nothing here runs.
part of register

proof fn arrival_is_no_mistake(
  before: Register,
  history: [Event],
  additions: Additions,
  done: [Int],
  index: Int,
) {
  require is_next(history, done, index) and additions.are_those_of(history)
  require every name: Name, frequency: Mhz {
    if before.priority(name, frequency) is not none {
      any other in done {
        history.get(other) is some(event) and event.files(name, frequency)
      }
    }
  }

  require if history[index] is :arrive(arrival) { before.has_use_for(arrival, additions) }
  claim if history[index] is :arrive(_) { not is_mistake(before.rules.deadlines, history, index) }
}

proof fn departure_is_no_mistake(
  before: Register,
  after: Register,
  history: [Event],
  done: [Int],
  index: Int,
) {
  require is_next(history, done, index)

  spec event = history[index]

  require before.has_arrivals_of(history, done, event.date())
  require after.has_noted_arrivals(before, event)

  claim after.has_arrivals_of(history, done + [index], event.date())
  claim if event is :leave(_) { not is_mistake(before.rules.deadlines, history, index) }
}

// Only extensions are left of the day, and those neither lose a frequency nor give it a deadline.
proof fn extension_sees_the_days_end(
  track: Track,
  holding: Holding?,
  day: Date,
  done: [Int],
  index: Int,
) {
  require is_next(track.history, done, index) and track.history.size <= Int.max_value()
  require track.history[index] is :extend(extension) and extension.date == day
  require track.is_at(holding, day, done) and fits(holding, track.is_served(day))
  claim is_lost(track.on(day), day) == is_lost(holding, day)
  claim has_deadline(track.on(day), day) == has_deadline(holding, day)

  amendments_are_done(track, track.moved(track.before(day), day), day, done)
  only_time_passes(track, holding, day)
}

proof fn extension_is_no_mistake(before: Register, history: [Event], done: [Int], index: Int) {
  require is_next(history, done, index) and history.size <= Int.max_value()

  spec event = history[index]
  spec day = event.date()

  require before.has_satellites_of(history, done) and before.is_up_to_date()
  require before.moved.is_empty() or event.is_move()
  require before.is_on_track(history, day, done)
  require if event is :extend(extension) { not before.is_too_late(extension, day) }

  claim if event is :extend(_) { not is_mistake(before.rules.deadlines, history, index) }

  if event is :extend(extension) {
    spec name = extension.filing
    prove are_moves_done(history, done, day)
    prove every frequency: Mhz {
      tracked = before.track(history, name, frequency).on(day)
      is_lost(tracked, day) == is_lost(before.holding(name, frequency), day)
        and has_deadline(tracked, day) == has_deadline(before.holding(name, frequency), day)
    } by {
      filing_is_served_as_in_history(before, history, done, name, frequency, day)
      track = before.track(history, name, frequency)
      extension_sees_the_days_end(track, before.holding(name, frequency), day, done, index)
    }

    prove not comes_too_late(before.rules.deadlines, history, extension)
  }
}

proof fn extension_is_honored(track: Track, event: Event, until: Date) {
  require track.history.has(event) and event.extends(track.name, track.frequency) == until
  claim if tracked_dates(track.on(event.date()))?.deadline is some(deadline) { until <= deadline }

  granted_by_events(track, event.date())
  prove track.was_extended_until(until, event.date().day_number(), event.date().day_number())
}

proof fn report_shows_a_deadline(
  register: Register,
  events: [Event],
  extension: Extension,
  frequency: Mhz,
) {
  spec event = Event.extend(extension)
  spec name = extension.filing
  spec day = extension.date

  require events.has(event) and register.on == day and register.has_holdings_of(events)
  require not comes_too_late(register.rules.deadlines, events, extension)

  claim if event.extends(name, frequency) is not none
      and dates_of(register.report(name)?.at(frequency))?.loss is not none {
    any other: Mhz {
      event.extends(name, other) is not none
        and dates_of(register.report(name)?.at(other))?.deadline is some(deadline)
        and extension.until <= deadline
    }
  }

  if event.extends(name, frequency) is not none
      and dates_of(register.report(name)?.at(frequency))?.loss is not none {
    report_has_tracks_dates(register, events, name, frequency)
    prove is_lost(register.track(events, name, frequency).on(day), day)
    prove any other: Mhz {
      event.extends(name, other) is not none
        and has_deadline(register.track(events, name, other).on(day), day)
    }

    prove every other: Mhz {
      if event.extends(name, other) is not none
          and has_deadline(register.track(events, name, other).on(day), day) {
        dates_of(register.report(name)?.at(other))?.deadline is some(deadline)
          and extension.until <= deadline
      }
    } by {
      report_has_tracks_dates(register, events, name, other)
      extension_is_honored(register.track(events, name, other), event, extension.until)
    }
  }
}
