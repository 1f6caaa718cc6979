// What a report shows of one frequency. Nothing here runs.
part of register

// Says that the status is the one that a report gives for this holding on that day.
spec fn shows(reported: Status?, tracked: Holding?, day: Date) -> Bool {
  holding = tracked else return reported is none
  status = reported else return false
  status == Status.new(holding, status.coordinate_with, day)
    and holding.stage.on(day) == holding.stage
    and (holding.stage is not :lost(_) or status.coordinate_with.is_empty())
}

// Every date that a report gives for a slice.
spec data Dates { priority: Date, deadline: Date?, stay_through: Date?, loss: Loss? }

spec fn dates_of(reported: Status?) -> Dates? {
  status = try reported
  deadline: Date? = match status.next {
    :coordinate_and_use(by) | :bring_into_use(by) | :resume_use(by) => by
    :keep_in_place(stay) => stay.deadline
    :coordinate | :file_again | :nothing => none
  }

  Dates {
    priority: status.priority,
    deadline,
    stay_through: if status.next is :keep_in_place(stay) { some(stay.through) } else { none },
    loss: if status.standing is :lost(loss) { some(loss) } else { none },
  }
}

spec fn tracked_dates(tracked: Holding?) -> Dates? {
  holding = try tracked
  dates = Dates { priority: holding.priority, deadline: none, stay_through: none, loss: none }
  match holding.stage {
    :waiting(deadline) => Dates { ..dates, deadline: deadline.last_day }
    :settling(deadline, through) => Dates {
      ..dates,
      deadline: deadline.last_day,
      stay_through: through,
    }
    :in_use => dates
    :lost(loss) => Dates { ..dates, loss }
  }
}
