// What's reported of a slice: how it stands, and what it needs next.
import json { Json }
import time { Date }
import ./filing { Holding, Name }
import ./stage { Deadline, Loss, Stage }

pub type Standing =
  | pending  // It's held, but its first use or its coordination isn't complete.
  | protected
  | suspended
  | lost(Loss)

// A satellite's unfinished stay. If it's cut short, `deadline` applies again, and may have passed.
pub data Stay { through: Date, deadline: Date }

pub type Action =
  | coordinate_and_use(by: Date)
  | bring_into_use(by: Date)
  | keep_in_place(Stay)
  | coordinate
  | resume_use(by: Date)
  | file_again
  | nothing

pub data Status is Json {
  priority: Date,
  standing: Standing,
  coordinate_with: List<Name>,  // in the order that they were filed
  next: Action,
}

internal fn Status.new(holding: Holding, take coordinate_with: List<Name>, day: Date) -> Status {
  claim result.priority == holding.priority and result.coordinate_with == old coordinate_with
  claim (result.standing is :lost(_)) == (holding.stage.on(day) is :lost(_))
  claim (result.standing is :protected)
    == (holding.stage.on(day) is :in_use and result.coordinate_with.is_empty())

  // A deadline that's running is always the next action's, whoever is left to coordinate with.
  claim if holding.stage.on(day) is :waiting(deadline) { result.next.due() == deadline.last_day }

  stage = holding.stage.on(day)
  is_coordinated = coordinate_with.is_empty()
  Status {
    priority: holding.priority,
    standing: standing(stage, is_coordinated),
    coordinate_with,
    next: next_action(stage, is_coordinated),
  }
}

fn standing(stage: Stage, is_coordinated: Bool) -> Standing {
  match stage {
    :waiting(deadline) | :settling(deadline, _) => match deadline.duty {
      :first_use => :pending
      :resumption => :suspended
    }
    :in_use => if is_coordinated { :protected } else { :pending }
    :lost(loss) => :lost(loss)
  }
}

// Coordination has no deadline, so it never takes the place of an action that prevents a lapse.
fn next_action(stage: Stage, is_coordinated: Bool) -> Action {
  match stage {
    :waiting(Deadline { duty: :first_use, last_day }) => {
      if is_coordinated { :bring_into_use(last_day) } else { :coordinate_and_use(last_day) }
    }
    :waiting(Deadline { duty: :resumption, last_day }) => :resume_use(last_day)
    :settling(deadline, through) => :keep_in_place(Stay { through, deadline: deadline.last_day })
    :in_use => if is_coordinated { :nothing } else { :coordinate }
    :lost(loss) => if loss.cause is :withdrawn { :nothing } else { :file_again }
  }
}

// Returns the day on which the action is due, if it has one. A stay is due on the earlier of its
// two dates, which may be before the report's day.
pub fn Action.due(self) -> Date? {
  claim if self is :keep_in_place(stay) {
    result is some(due)
      and due <= stay.through
      and due <= stay.deadline
      and (due == stay.through or due == stay.deadline)
  }

  match self {
    :coordinate_and_use(date) | :bring_into_use(date) | :resume_use(date) => date
    :keep_in_place(stay) => min(stay.through, stay.deadline)
    :coordinate | :file_again | :nothing => none
  }
}

// Returns the day on which a slice's next action is due, which is the same whoever is left to
// coordinate with.
internal fn due_date(holding: Holding, day: Date) -> Date? {
  next_action(holding.stage.on(day), is_coordinated: false).due()
}

pub Standing is Json
pub Action is Json

Standing is Shown {
  fn text(self) -> Text {
    match self {
      :pending => "pending"
      :protected => "protected"
      :suspended => "suspended"
      :lost(Loss { on, cause }) => "lost {on} ({cause.name.replace("_", " ")})"
    }
  }
}

Action is Shown {
  fn text(self) -> Text {
    match self {
      :coordinate_and_use(date) => "coordinate, and bring into use by {date}"
      :bring_into_use(date) => "bring into use by {date}"
      :keep_in_place(Stay { through, deadline }) =>
        "keep a satellite in place through {through} (deadline {deadline})"
      :coordinate => "coordinate"
      :resume_use(date) => "resume use by {date}"
      :file_again => "file again"
      :nothing => "none"
    }
  }
}
