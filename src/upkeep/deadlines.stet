// How long the office's rules allow for each step, and the dates that this comes to.
import time { Date }

pub type Period = Int where it >= 1

pub data Deadlines {
  first_use_months: Period,  // from a slice's priority date until a satellite has to arrive
  suspension_months: Period,  // from the day that its last satellite leaves until one has to return
  continuous_use_days: Period,  // how long a satellite has to stay before its arrival counts
}

// The last day of each period that could begin today.
pub data Terms { today: Date, first_use_by: Date, resume_by: Date, stay_through: Date }
  where today < first_use_by and today < resume_by

// Returns none if a period would run past the end of the calendar.
internal fn Deadlines.terms(self, today: Date) -> Terms? {
  claim never panics
  claim if result is some(terms) {
    terms.today == today
      and terms.first_use_by == today.plus_months(@first_use_months)
      and terms.resume_by == today.plus_months(@suspension_months)
      and terms.stay_through.day_number() - today.day_number() + 1 == @continuous_use_days
  }

  Terms {
    today,
    first_use_by: try today.plus_months(@first_use_months),
    resume_by: try today.plus_months(@suspension_months),
    stay_through: try today.plus_days(@continuous_use_days - 1),  // The day of arrival counts.
  }
}
