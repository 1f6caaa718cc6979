// What a slice's standing and dates say about the history behind them. Nothing here runs. As in
// lifetime.stet, a Track only names the frequency.
part of register

// A held slice is protected just if nobody is left to coordinate with, and it has had a satellite
// on each day of a full stay that ends on the report's day. No day before its priority date counts.
pub proof fn protection_needs_a_full_stay(
  office_rules: Rules,
  events: [Event],
  on: Date,
  name: Name,
  frequency: Mhz,
) {
  spec track = Track { deadlines: office_rules.deadlines, history: events, name, frequency }
  claim if replay(office_rules, events, on) returns register
      and register.report(name)?.at(frequency) is some(status)
      and status.standing is not :lost(_) {
    (status.standing is :protected)
      == (status.coordinate_with.is_empty() and track.has_stayed(status.priority, on.day_number()))
  }

  if replay(office_rules, events, on) returns register {
    report_follows_track(register, events, name, frequency)
    track_is_explained(track, on)
  }
}

// Each deadline that a report gives is the one that the rules and the extensions set, and hasn't
// passed. Its next action is the one that the history calls for, and so is the choice of pending or
// suspended.
pub proof fn next_actions_follow_the_history(
  office_rules: Rules,
  events: [Event],
  on: Date,
  name: Name,
  frequency: Mhz,
) {
  spec track = Track { deadlines: office_rules.deadlines, history: events, name, frequency }
  claim if replay(office_rules, events, on) returns register
      and register.report(name)?.at(frequency) is some(status)
      and status.standing is not :lost(_) {
    track.calls_for(status, on)
  }

  if replay(office_rules, events, on) returns register {
    report_follows_track(register, events, name, frequency)
    track_is_explained(track, on)
    if register.report(name)?.at(frequency) is some(status) and track.on(on) is some(holding) {
      status_is_called_for(track, holding, status, on)
    }
  }
}

spec fn Track.calls_for(self, status: Status, on: Date) -> Bool {
  is_coordinated = status.coordinate_with.is_empty()
  is_in_use = @has_stayed(status.priority, on.day_number())
  match status.next {
    :bring_into_use(by) => is_coordinated and @is_waiting(status, :first_use, by, on)
    :coordinate_and_use(by) => not is_coordinated and @is_waiting(status, :first_use, by, on)
    :resume_use(by) => @is_waiting(status, :resumption, by, on)
    :keep_in_place(stay) => any deadline: Deadline {
      deadline.last_day == stay.deadline
        and @is_under(status, deadline, on)
        and @is_staying(status.priority, deadline, stay.through, on)
    }
    :coordinate => is_in_use and not is_coordinated and status.standing is :pending
    :nothing => is_in_use and is_coordinated
    :file_again => false
  }
}

spec fn Track.is_waiting(self, status: Status, duty: Duty, last_day: Date, on: Date) -> Bool {
  on <= last_day and not @is_served(on) and @is_under(status, Deadline { duty, last_day }, on)
}

spec fn Track.is_under(self, status: Status, deadline: Deadline, on: Date) -> Bool {
  @is_deadline(status.priority, deadline, on.day_number()) and match deadline.duty {
    :first_use => status.standing is :pending
    :resumption => status.standing is :suspended
  }
}

// If the history leaves a held slice with a deadline, its action is due by then, whatever that
// action is and even if the deadline has passed.
pub proof fn no_deadline_is_hidden(
  office_rules: Rules,
  events: [Event],
  on: Date,
  name: Name,
  frequency: Mhz,
  deadline: Deadline,
) {
  spec track = Track { deadlines: office_rules.deadlines, history: events, name, frequency }
  claim if replay(office_rules, events, on) returns register
      and register.report(name)?.at(frequency) is some(status)
      and status.standing is not :lost(_)
      and track.is_deadline(status.priority, deadline, on.day_number()) {
    status.next.due() is some(due) and due <= deadline.last_day
  }

  if replay(office_rules, events, on) returns register {
    report_follows_track(register, events, name, frequency)
    track_is_explained(track, on)
    if track.on(on) is some(holding) { deadline_is_the_stages(track, holding, deadline, on) }
  }
}

// A lost slice has the date and the cause that the history gives it, and needs filing again unless
// it was withdrawn.
pub proof fn losses_follow_the_history(
  office_rules: Rules,
  events: [Event],
  on: Date,
  name: Name,
  frequency: Mhz,
) {
  spec track = Track { deadlines: office_rules.deadlines, history: events, name, frequency }
  claim if replay(office_rules, events, on) returns register
      and register.report(name)?.at(frequency) is some(status)
      and status.standing is :lost(loss) {
    status.priority <= loss.on <= on
      and track.explains_loss(status.priority, loss)
      and status.next == if loss.cause is :withdrawn { Action.nothing } else { :file_again }
  }

  if replay(office_rules, events, on) returns register {
    report_follows_track(register, events, name, frequency)
    track_is_explained(track, on)
  }
}
