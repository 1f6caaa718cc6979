// The stays, deadlines and losses that a history gives one frequency. Nothing here runs. Days that
// are Ints are day numbers, and a Track only names the frequency.
part of register

// Says that a stay was complete on this day, and began no sooner than the priority date.
spec fn Track.has_stayed(self, priority: Date, last: Int) -> Bool {
  first = last - @deadlines.continuous_use_days + 1
  priority.day_number() <= first and @is_served_throughout(first, last)
}

spec fn Track.is_served_throughout(self, first: Int, last: Int) -> Bool {
  every day: Date {
    if first <= day.day_number() <= last { @is_served(day) }
  }
}

spec fn Track.was_used_between(self, priority: Date, first: Int, last: Int) -> Bool {
  any day: Date {
    first <= day.day_number() <= last and @has_stayed(priority, day.day_number())
  }
}

// Says that this was the slice's deadline as of a day. It runs from the priority date until a
// stay is complete, and after that from the first day without a satellite since the latest one.
spec fn Track.is_deadline(self, priority: Date, deadline: Deadline, as_of: Int) -> Bool {
  match deadline.duty {
    :first_use => @is_last_day(deadline.last_day, priority, @deadlines.first_use_months, as_of)
      and not @was_used_between(priority, priority.day_number(), as_of)
    :resumption => any left: Date {
      @is_last_day(deadline.last_day, left, @deadlines.suspension_months, as_of)
        and left.day_number() <= as_of
        and @has_stayed(priority, left.day_number() - 1)
        and not @was_used_between(priority, left.day_number(), as_of)
    }
  }
}

// Says that a period that began on `start` has this last day, as of a day. That's the latest of its
// usual end and the `until` of each extension since it began.
spec fn Track.is_last_day(self, last_day: Date, start: Date, months: Period, as_of: Int) -> Bool {
  opaque

  usual = start.plus_months(months) else return false
  usual <= last_day
    and (last_day == usual or @was_extended_until(last_day, start.day_number(), as_of))
    and every until: Date {
      if @was_extended_until(until, start.day_number(), as_of) { until <= last_day }
    }
}

// Says that a stay that began by the deadline is under way, and will be complete on `through`.
spec fn Track.is_staying(
  self,
  priority: Date,
  deadline: Deadline,
  through: Date,
  day: Date,
) -> Bool {
  first = through.day_number() - @deadlines.continuous_use_days + 1
  day < through
    and priority.day_number() <= first <= min(day.day_number(), deadline.last_day.day_number())
    and @is_served_throughout(first, day.day_number())
    and (first == priority.day_number() or not @is_served_throughout(first - 1, first - 1))
}

// Says that the slice was withdrawn on the day of the loss, or else lapsed then: on the day after
// a deadline at which it had no satellite, or on the day that one left before its stay was
// complete.
spec fn Track.explains_loss(self, priority: Date, loss: Loss) -> Bool {
  if loss.cause is :withdrawn { return @is_withdrawn_on(loss.on) }
  last_held = loss.on.day_number() - 1
  any deadline: Deadline {
    due = deadline.last_day.day_number()
    (deadline.duty is :first_use) == (loss.cause is :never_used)
      and @is_deadline(priority, deadline, last_held)
      and if @is_served(deadline.last_day) {
        due <= last_held and @is_served_throughout(due, last_held) and not @is_served(loss.on)
      } else {
        due == last_held
      }
  }
}

// Says that the history accounts for the holding at the end of the day.
spec fn Track.explains(self, tracked: Holding?, day: Date) -> Bool {
  holding = tracked else return true
  priority = holding.priority
  priority <= day and match holding.stage {
    :waiting(deadline) => day <= deadline.last_day
      and not @is_served(day)
      and @is_deadline(priority, deadline, day.day_number())
    :settling(deadline, through) => @is_staying(priority, deadline, through, day)
      and @is_deadline(priority, deadline, day.day_number())
    :in_use => @has_stayed(priority, day.day_number())
    :lost(loss) => priority <= loss.on <= day and @explains_loss(priority, loss)
  }
}
