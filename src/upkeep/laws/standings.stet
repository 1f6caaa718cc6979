// What a slice's standing and dates say about the history behind them. Nothing here runs. Days that
// are Ints are day numbers, and as in lifetime.stet, a Track only names the frequency.
part of register

// A held slice is protected just if nobody is left to coordinate with, and it has had a satellite
// on each day of a full stay that ends on the report's day. No day before its priority date counts.
pub proof fn protection_needs_a_full_stay(
  office_rules: Rules,
  events: [Event],
  on: Date,
  name: Name,
  frequency: Mhz,
) {
  spec track = Track { deadlines: office_rules.deadlines, history: events, name, frequency }
  claim if replay(office_rules, events, on) returns register
      and register.report(name)?.at(frequency) is some(status)
      and status.standing is not :lost(_) {
    (status.standing is :protected)
      == (status.coordinate_with.is_empty() and track.has_stayed(status.priority, on.day_number()))
  }

  if replay(office_rules, events, on) returns register {
    report_follows_track(register, events, name, frequency)
    track_is_explained(track, on)
  }
}

// Says that a stay was complete on this day, and began no sooner than the priority date.
spec fn Track.has_stayed(self, priority: Date, last: Int) -> Bool {
  first = last - @deadlines.continuous_use_days + 1
  priority.day_number() <= first and @is_served_throughout(first, last)
}

spec fn Track.is_served_throughout(self, first: Int, last: Int) -> Bool {
  every day: Date {
    if first <= day.day_number() <= last { @is_served(day) }
  }
}

spec fn Track.was_used_between(self, priority: Date, first: Int, last: Int) -> Bool {
  any day: Date {
    first <= day.day_number() <= last and @has_stayed(priority, day.day_number())
  }
}

// Says that this was the slice's deadline as of a day. It runs from the priority date until a
// stay is complete, and after that from the first day without a satellite since the latest one.
spec fn Track.is_deadline(self, priority: Date, deadline: Deadline, as_of: Int) -> Bool {
  match deadline.duty {
    :first_use => @is_last_day(deadline.last_day, priority, @deadlines.first_use_months, as_of)
      and not @was_used_between(priority, priority.day_number(), as_of)
    :resumption => any left: Date {
      @is_last_day(deadline.last_day, left, @deadlines.suspension_months, as_of)
        and left.day_number() <= as_of
        and @has_stayed(priority, left.day_number() - 1)
        and not @was_used_between(priority, left.day_number(), as_of)
    }
  }
}

// Says that a period that began on `start` has this last day, as of a day. That's the latest of its
// usual end and the `until` of each extension since it began.
spec fn Track.is_last_day(self, last_day: Date, start: Date, months: Period, as_of: Int) -> Bool {
  opaque

  usual = start.plus_months(months) else return false
  usual <= last_day
    and (last_day == usual or @was_extended_until(last_day, start.day_number(), as_of))
    and every until: Date {
      if @was_extended_until(until, start.day_number(), as_of) { until <= last_day }
    }
}

spec fn Track.was_extended_until(self, until: Date, first: Int, last: Int) -> Bool {
  any event in @history {
    event.extends(@name, @frequency) == until and first <= event.date().day_number() <= last
  }
}

// Says that a stay that began by the deadline is under way, and will be complete on `through`.
spec fn Track.is_staying(
  self,
  priority: Date,
  deadline: Deadline,
  through: Date,
  day: Date,
) -> Bool {
  first = through.day_number() - @deadlines.continuous_use_days + 1
  day < through
    and priority.day_number() <= first <= min(day.day_number(), deadline.last_day.day_number())
    and @is_served_throughout(first, day.day_number())
    and (first == priority.day_number() or not @is_served_throughout(first - 1, first - 1))
}

// Says that the slice was withdrawn on the day of the loss, or else lapsed then: on the day after
// a deadline at which it had no satellite, or on the day that one left before its stay was
// complete.
spec fn Track.explains_loss(self, priority: Date, loss: Loss) -> Bool {
  if loss.cause is :withdrawn { return @is_withdrawn_on(loss.on) }
  last_held = loss.on.day_number() - 1
  any deadline: Deadline {
    due = deadline.last_day.day_number()
    (deadline.duty is :first_use) == (loss.cause is :never_used)
      and @is_deadline(priority, deadline, last_held)
      and if @is_served(deadline.last_day) {
        due <= last_held and @is_served_throughout(due, last_held) and not @is_served(loss.on)
      } else {
        due == last_held
      }
  }
}

// Each deadline that a report gives is the one that the rules and the extensions set, and hasn't
// passed. Its next action is the one that the history calls for, and so is the choice of pending or
// suspended.
pub proof fn next_actions_follow_the_history(
  office_rules: Rules,
  events: [Event],
  on: Date,
  name: Name,
  frequency: Mhz,
) {
  spec track = Track { deadlines: office_rules.deadlines, history: events, name, frequency }
  claim if replay(office_rules, events, on) returns register
      and register.report(name)?.at(frequency) is some(status)
      and status.standing is not :lost(_) {
    track.calls_for(status, on)
  }

  if replay(office_rules, events, on) returns register {
    report_follows_track(register, events, name, frequency)
    track_is_explained(track, on)
    if register.report(name)?.at(frequency) is some(status) and track.on(on) is some(holding) {
      status_is_called_for(track, holding, status, on)
    }
  }
}

spec fn Track.calls_for(self, status: Status, on: Date) -> Bool {
  is_coordinated = status.coordinate_with.is_empty()
  is_in_use = @has_stayed(status.priority, on.day_number())
  match status.next {
    :bring_into_use(by) => is_coordinated and @is_waiting(status, :first_use, by, on)
    :coordinate_and_use(by) => not is_coordinated and @is_waiting(status, :first_use, by, on)
    :resume_use(by) => @is_waiting(status, :resumption, by, on)
    :keep_in_place(stay) => any deadline: Deadline {
      deadline.last_day == stay.deadline
        and @is_under(status, deadline, on)
        and @is_staying(status.priority, deadline, stay.through, on)
    }
    :coordinate => is_in_use and not is_coordinated and status.standing is :pending
    :nothing => is_in_use and is_coordinated
    :file_again => false
  }
}

spec fn Track.is_waiting(self, status: Status, duty: Duty, last_day: Date, on: Date) -> Bool {
  on <= last_day and not @is_served(on) and @is_under(status, Deadline { duty, last_day }, on)
}

spec fn Track.is_under(self, status: Status, deadline: Deadline, on: Date) -> Bool {
  @is_deadline(status.priority, deadline, on.day_number()) and match deadline.duty {
    :first_use => status.standing is :pending
    :resumption => status.standing is :suspended
  }
}

// If the history leaves a held slice with a deadline, its action is due by then, whatever that
// action is and even if the deadline has passed.
pub proof fn no_deadline_is_hidden(
  office_rules: Rules,
  events: [Event],
  on: Date,
  name: Name,
  frequency: Mhz,
  deadline: Deadline,
) {
  spec track = Track { deadlines: office_rules.deadlines, history: events, name, frequency }
  claim if replay(office_rules, events, on) returns register
      and register.report(name)?.at(frequency) is some(status)
      and status.standing is not :lost(_)
      and track.is_deadline(status.priority, deadline, on.day_number()) {
    status.next.due() is some(due) and due <= deadline.last_day
  }

  if replay(office_rules, events, on) returns register {
    report_follows_track(register, events, name, frequency)
    track_is_explained(track, on)
    if track.on(on) is some(holding) { deadline_is_the_stages(track, holding, deadline, on) }
  }
}

// A lost slice has the date and the cause that the history gives it, and needs filing again unless
// it was withdrawn.
pub proof fn losses_follow_the_history(
  office_rules: Rules,
  events: [Event],
  on: Date,
  name: Name,
  frequency: Mhz,
) {
  spec track = Track { deadlines: office_rules.deadlines, history: events, name, frequency }
  claim if replay(office_rules, events, on) returns register
      and register.report(name)?.at(frequency) is some(status)
      and status.standing is :lost(loss) {
    status.priority <= loss.on <= on
      and track.explains_loss(status.priority, loss)
      and status.next == if loss.cause is :withdrawn { Action.nothing } else { :file_again }
  }

  if replay(office_rules, events, on) returns register {
    report_follows_track(register, events, name, frequency)
    track_is_explained(track, on)
  }
}
