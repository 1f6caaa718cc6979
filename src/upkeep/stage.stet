// The life of one frequency of a filing, through first use and suspension until it's lost.
import time { Date }
import ./deadlines { Terms }

pub type Duty = first_use | resumption

// A satellite has to arrive by the end of `last_day`.
pub data Deadline { duty: Duty, last_day: Date }

pub type Cause = never_used | not_resumed | withdrawn

// `on` is the first day on which the frequency is no longer held.
pub data Loss { on: Date, cause: Cause }

pub type Stage =
  | waiting(Deadline)
  | settling(Deadline, through: Date)  // A satellite came in time, and has yet to stay long enough.
  | in_use
  | lost(Loss)

// Returns the stage of a frequency that's filed today.
pub fn Stage.new(terms: Terms) -> Stage {
  :waiting(Deadline { duty: :first_use, last_day: terms.first_use_by })
}

// Returns the stage on a later day, if no satellite comes or goes until the end of that day.
pub fn Stage.on(self, day: Date) -> Stage {
  claim never panics

  // Time alone loses a frequency only if it was waiting, and then on the day after its deadline.
  claim (result is :lost(_)) == (self is :lost(_) or (self is :waiting(due) and due.last_day < day))
  claim if self is :waiting(due) and result is :lost(loss) { loss.on == due.last_day.plus_days(1) }
  claim if self is :lost(_) { result == self }

  match self {
    :waiting(deadline) if deadline.last_day < day => {
      deadline.lapse(deadline.last_day.plus_days(1) else panic("a later day exists"))
    }
    :settling(_, through) if through <= day => :in_use
    :waiting(_) | :settling(_, _) | :in_use | :lost(_) => self
  }
}

// Returns the day from which time alone would lose the frequency, if it's waiting for a satellite
// and the calendar has such a day.
pub fn Stage.lapses_on(self) -> Date? {
  :waiting(deadline) = self else return none
  deadline.last_day.plus_days(1)
}

// Says whether an extension has anything to move. The deadline behind an unfinished stay counts.
pub fn Stage.has_deadline(self) -> Bool {
  match self {
    :waiting(_) | :settling(_, _) => true
    :in_use | :lost(_) => false
  }
}

// Returns the stage once all of today's satellites have come and gone. `is_served` says whether
// one that carries the frequency is then in place.
pub fn Stage.after_moves(self, terms: Terms, is_served: Bool) -> Stage {
  claim never panics
  claim if self is :lost(_) { result == self }

  // A frequency is lost only if no satellite came by the deadline, or the one that came left early.
  claim (result is :lost(_)) == match self {
    :waiting(due) => due.last_day < terms.today
    :settling(due, through) => not is_served and due.last_day < terms.today <= through
    :in_use => false
    :lost(_) => true
  }

  // One whose satellite left early is lost from that day, and not from its deadline.
  claim if self is :settling(_, _) and result is :lost(loss) { loss.on == terms.today }

  // Nothing counts as in use without a satellite, and nothing waits for one that's there.
  claim result.fits(is_served)

  today = terms.today
  suspended = Stage.waiting(Deadline { duty: :resumption, last_day: terms.resume_by })
  next: Stage = match self {
    :waiting(deadline) if is_served and today <= deadline.last_day => {
      :settling(deadline, terms.stay_through)
    }
    :settling(deadline, through) if not is_served => {
      if through < today {
        suspended
      } else if today <= deadline.last_day {
        :waiting(deadline)  // A short visit buys no time.
      } else {
        deadline.lapse(today)
      }
    }
    :in_use if not is_served => suspended
    :waiting(_) | :settling(_, _) | :in_use | :lost(_) => self
  }

  next.on(today)
}

// Returns the stage once the frequency is given up. One that's already lost keeps its date and
// cause.
pub fn Stage.withdrawn(self, today: Date) -> Stage {
  claim never panics
  claim result is :lost(_)
  claim if self is :lost(_) { result == self }
  claim if @on(today) is not :lost(_) { result == :lost(Loss { on: today, cause: :withdrawn }) }

  current = @on(today)
  if current is :lost(_) { current } else { :lost(Loss { on: today, cause: :withdrawn }) }
}

// Returns the stage once today's extension has given it until that day. One that's in use or lost
// by the end of today has no deadline to move.
pub fn Stage.extended(self, today: Date, until: Date) -> Stage {
  claim never panics

  current = @on(today)
  match current {
    :waiting(deadline) => :waiting(deadline.extended(until))
    :settling(deadline, through) => :settling(deadline.extended(until), through)
    :in_use | :lost(_) => current
  }
}

// Says that the stage is one that a frequency can be in, given whether it has a satellite.
pub spec fn Stage.fits(self, is_served: Bool) -> Bool {
  match self {
    :waiting(_) => not is_served
    :settling(_, _) | :in_use => is_served
    :lost(_) => true
  }
}

fn Deadline.extended(self, until: Date) -> Deadline {
  Deadline { ..self, last_day: max(@last_day, until) }
}

fn Deadline.lapse(self, on: Date) -> Stage {
  cause: Cause = match @duty {
    :first_use => :never_used
    :resumption => :not_resumed
  }

  :lost(Loss { on, cause })
}
