// Shows the laws in laws/standings.stet, by going through a Track's days. Nothing here runs.
part of register

// Says that it will, once the day's extensions have applied.
spec fn Track.will_explain(self, tracked: Holding?, day: Date) -> Bool {
  @explains(@fully_extended(tracked, day), day)
}

proof fn track_is_explained(track: Track, day: Date) {
  decreases day.day_number() - first_day.day_number()
  require has_terms(track.deadlines, track.history, day)
  claim track.explains(track.on(day), day)
  claim if track.on(day) is some(holding) and holding.stage is :waiting(_) | :settling(_, _) {
    not track.has_stayed(holding.priority, day.day_number())
  }

  if day.plus_days(-1) is some(eve) {
    track_is_explained(track, eve)
    if track.on(eve) is some(holding) { moves_are_explained(track, holding, eve, day) }
    amendments_are_explained(track, track.moved(track.on(eve), day), day)
  } else {
    amendments_are_explained(track, none, day)
  }
}

proof fn amendments_are_explained(track: Track, before: Holding?, day: Date) {
  require has_terms(track.deadlines, track.history, day) and track.will_explain(before, day)
  claim track.will_explain(track.amended(before, day, track.all_events()), day)

  // The holding is left as it was, filed afresh or withdrawn.
  amended_by_events(track, before, day)
  if track.deadlines.terms(day) is some(terms) {
    fresh_is_explained(track, terms)
    if track.is_withdrawn_on(day) { withdrawal_is_explained(track, before, day) }
  }
}

proof fn fresh_is_explained(track: Track, terms: Terms) {
  spec day = terms.today

  require track.deadlines.terms(day) == terms

  claim track.will_explain(fresh(terms, track.is_served(day)), day)

  period_begins(track, terms.first_use_by, track.deadlines.first_use_months, day)
}

proof fn withdrawal_is_explained(track: Track, before: Holding?, day: Date) {
  require track.is_withdrawn_on(day) and track.will_explain(before, day)
  claim track.will_explain(withdrawn(before, day), day)
}

proof fn only_day(track: Track, day: Date) {
  claim track.is_served_throughout(day.day_number(), day.day_number()) == track.is_served(day)
  claim every other: Date { (other.day_number() == day.day_number()) == (other == day) }
}

proof fn period_begins(track: Track, usual: Date, months: Period, day: Date) {
  require day.plus_months(months) == usual
  claim track.is_last_day(track.put_off(usual, day), day, months, day.day_number())

  granted_by_events(track, day)
}

proof fn period_lasts(track: Track, last_day: Date, start: Date, months: Period, day: Date) {
  spec today = day.day_number()

  require start <= day and track.is_last_day(last_day, start, months, today - 1)

  claim track.is_last_day(track.put_off(last_day, day), start, months, today)

  granted_by_events(track, day)
}

proof fn deadline_lasts(track: Track, priority: Date, deadline: Deadline, day: Date) {
  spec today = day.day_number()

  require priority <= day
  require track.is_deadline(priority, deadline, today - 1) and not track.has_stayed(priority, today)

  spec last_day = track.put_off(deadline.last_day, day)
  claim track.is_deadline(priority, Deadline { ..deadline, last_day }, today)

  prove every start: Date, months: Period {
    if start <= day and track.is_last_day(deadline.last_day, start, months, today - 1) {
      track.is_last_day(last_day, start, months, today)
    }
  } by {
    period_lasts(track, deadline.last_day, start, months, day)
  }
}

proof fn moves_are_explained(track: Track, holding: Holding, eve: Date, day: Date) {
  require eve.plus_days(1) == day and has_terms(track.deadlines, track.history, day)
  require track.explains(holding, eve)
  claim track.will_explain(track.moved(holding, day), day)

  nothing_moves_without_terms(track, eve, day)

  match holding.stage {
    :waiting(deadline) => waiting_is_explained(track, holding.priority, deadline, eve, day)
    :settling(deadline, through) =>
      settling_is_explained(track, holding.priority, deadline, through, eve, day)
    :in_use => use_is_explained(track, holding.priority, eve, day)
    :lost(_) => {}
  }
}

// Says that `day` follows `eve`, and that nothing moves on it if it's too late to have terms.
spec fn Track.steps(self, eve: Date, day: Date) -> Bool {
  day.day_number() == eve.day_number() + 1
    and (@deadlines.terms(day) is not none or @is_served(day) == @is_served(eve))
}

proof fn waiting_is_explained(
  track: Track,
  priority: Date,
  deadline: Deadline,
  eve: Date,
  day: Date,
) {
  spec holding = Holding { priority, stage: :waiting(deadline) }

  require track.steps(eve, day) and track.explains(holding, eve)

  claim track.will_explain(track.moved(holding, day), day)

  only_day(track, eve)
  only_day(track, day)
  if deadline.last_day < day {
    prove deadline.last_day == eve and eve.plus_days(1) == day
    lapse_is_explained(track, priority, deadline, day)
  } else if not track.is_served(day) or track.deadlines.continuous_use_days > 1 {
    deadline_lasts(track, priority, deadline, day)
  }
}

proof fn settling_is_explained(
  track: Track,
  priority: Date,
  deadline: Deadline,
  through: Date,
  eve: Date,
  day: Date,
) {
  spec holding = Holding { priority, stage: :settling(deadline, through) }

  require track.steps(eve, day) and track.explains(holding, eve)

  claim track.will_explain(track.moved(holding, day), day)

  only_day(track, day)
  prove track.is_served(eve) and day <= through
  if not track.is_served(day) and deadline.last_day < day {
    prove track.is_served(deadline.last_day)
    lapse_is_explained(track, priority, deadline, day)
  } else if not track.is_served(day) or day < through {
    deadline_lasts(track, priority, deadline, day)
  }
}

proof fn lapse_is_explained(track: Track, priority: Date, deadline: Deadline, day: Date) {
  spec due = deadline.last_day.day_number()
  spec last_held = day.day_number() - 1

  require track.is_deadline(priority, deadline, last_held)
  require if track.is_served(deadline.last_day) {
    due <= last_held and track.is_served_throughout(due, last_held) and not track.is_served(day)
  } else {
    due == last_held
  }

  spec cause = if deadline.duty is :first_use { Cause.never_used } else { :not_resumed }
  claim track.explains_loss(priority, Loss { on: day, cause })
}

proof fn use_is_explained(track: Track, priority: Date, eve: Date, day: Date) {
  spec holding = Holding { priority, stage: :in_use }

  require track.steps(eve, day) and track.explains(holding, eve)

  claim track.will_explain(track.moved(holding, day), day)

  if track.deadlines.terms(day) is some(terms) {
    period_begins(track, terms.resume_by, track.deadlines.suspension_months, day)
  }
}

proof fn status_is_called_for(track: Track, holding: Holding, status: Status, day: Date) {
  require shows(status, holding, day) and track.explains(holding, day)
  claim status.standing is :lost(_) or track.calls_for(status, day)
}

// The history gives a held slice no deadline but the one in its stage.
proof fn deadline_is_the_stages(track: Track, holding: Holding, deadline: Deadline, day: Date) {
  require track.explains(holding, day)
  claim if track.is_deadline(holding.priority, deadline, day.day_number()) {
    match holding.stage {
      :waiting(own) | :settling(own, _) => own == deadline
      :in_use => false
      :lost(_) => true
    }
  }

  prove every left: Date {
    if track.has_stayed(holding.priority, left.day_number() - 1) {
      left.plus_days(-1) is some(last) and last.day_number() == left.day_number() - 1
    }
  }
}
