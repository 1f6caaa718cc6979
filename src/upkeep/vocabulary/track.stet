// Follows one frequency of one filing through a history, a day at a time. `replay` is proved to
// agree with this, which lets the laws compare the reports of different days. Nothing here runs.
part of register

spec data Track { deadlines: Deadlines, history: List<Event>, name: Name, frequency: Mhz }

spec fn Register.track(self, history: [Event], name: Name, frequency: Mhz) -> Track {
  Track { deadlines: @rules.deadlines, history, name, frequency }
}

// Returns the indexes of all the events, for a step whose `done` leaves none out.
spec fn Track.all_events(self) -> [Int] { range_list(0, @history.size) }

// Returns the holding at the end of the day.
spec fn Track.on(self, day: Date) -> Holding? {
  decreases day.day_number() - first_day.day_number()

  before = if day.plus_days(-1) is some(eve) { @on(eve) } else { none }
  @fully_extended(@before_extensions(before, day), day)
}

const first_day = Date { year: 0, month: 1, day: 1 }

// Returns the holding at the end of the day before.
spec fn Track.before(self, day: Date) -> Holding? { @on(try day.plus_days(-1)) }

// Returns the holding once all of the day's other events have applied.
spec fn Track.before_extensions(self, before: Holding?, day: Date) -> Holding? {
  @amended(@moved(before, day), day, @all_events())
}

// Returns the holding once all of the day's extensions have applied.
spec fn Track.fully_extended(self, before: Holding?, day: Date) -> Holding? {
  @extended(before, day, @all_events())
}

// Says that the holding is the track's partway through the day, with the events in `done` applied.
// A register leaves a stage as it is until something happens, so it's first brought up to the day.
spec fn Track.is_at(self, holding: Holding?, day: Date, done: [Int]) -> Bool {
  @moved(holding, day) == @extended(@amended(@moved(@before(day), day), day, done), day, done)
}

spec fn Track.is_served(self, day: Date) -> Bool { is_served(@history, @name, @frequency, day) }

// Returns the holding once the day's satellites have come and gone. On a day that's too late to
// have terms, nothing moves, since a history with such an event is refused.
spec fn Track.moved(self, before: Holding?, day: Date) -> Holding? {
  terms = @deadlines.terms(day) else return aged(before, day)
  served(before, terms, @is_served(day))
}

// Returns the holding once it's been filed or withdrawn by those of the day's events that are
// in `done`.
spec fn Track.amended(self, before: Holding?, day: Date, done: [Int]) -> Holding? {
  terms = @deadlines.terms(day) else return before
  is_afresh = @is_filed_again(day, done) or (@is_filed(day, done) and not is_held(before, day))
  filed = if is_afresh { some(fresh(terms, @is_served(day))) } else { before }
  if @ends_withdrawn(day, done) { withdrawn(filed, day) } else { filed }
}

spec fn Track.is_filed(self, day: Date, done: [Int]) -> Bool {
  any index in done { @files(index, day) }
}

// Says that it's withdrawn and then filed again, on the one day.
spec fn Track.is_filed_again(self, day: Date, done: [Int]) -> Bool {
  any first in done {
    @withdraws(first, day)
      and any second in done { @files(second, day) and precedes(@history, first, second) }
  }
}

spec fn Track.ends_withdrawn(self, day: Date, done: [Int]) -> Bool {
  any first in done {
    @withdraws(first, day)
      and not any second in done { @files(second, day) and precedes(@history, first, second) }
  }
}

spec fn Track.files(self, index: Int, day: Date) -> Bool {
  @history.get(index) is some(event) and event.date() == day and event.files(@name, @frequency)
}

spec fn Track.withdraws(self, index: Int, day: Date) -> Bool {
  @history.get(index) is some(event) and event.date() == day and event.withdraws(@name, @frequency)
}

// Returns the holding once it's been extended by those of the day's events that are in `done`.
spec fn Track.extended(self, before: Holding?, day: Date, done: [Int]) -> Holding? {
  until = @granted(day, done) else return before
  extended(before, day, until)
}

// Returns the latest day that any of those extensions gives it.
spec fn Track.granted(self, day: Date, done: [Int]) -> Date? {
  claim if result is some(latest) {
    any index in done { @extends(index, day) == latest }
  }

  claim every index in done {
    if @extends(index, day) is some(until) { result is some(latest) and until <= latest }
  }

  last = try done.last()
  rest = @granted(day, done[..done.size - 1])
  until = @extends(last, day) else return rest
  if rest is some(latest) and until < latest { rest } else { some(until) }
}

// Returns the latest day that any of the day's extensions gives.
spec fn Track.granted_on(self, day: Date) -> Date? { @granted(day, @all_events()) }

// Returns a period's last day once the day's extensions have applied.
spec fn Track.put_off(self, last_day: Date, day: Date) -> Date {
  if @granted_on(day) is some(until) and last_day < until { until } else { last_day }
}

spec fn Track.extends(self, index: Int, day: Date) -> Date? {
  event = try @history.get(index)
  if event.date() == day { event.extends(@name, @frequency) } else { none }
}

// Returns the holding once the event has filed, withdrawn or extended it, if it does any of those.
spec fn after_event(
  before: Holding?,
  event: Event,
  name: Name,
  frequency: Mhz,
  terms: Terms,
  has_satellite: Bool,
) -> Holding? {
  if event.extends(name, frequency) is some(until) { return extended(before, terms.today, until) }
  if event.withdraws(name, frequency) { return withdrawn(before, terms.today) }
  if event.files(name, frequency) and not is_held(before, terms.today) {
    return fresh(terms, has_satellite)
  }

  before
}

spec fn fits(holding: Holding?, has_satellite: Bool) -> Bool {
  if holding is some(filed) { filed.stage.fits(has_satellite) } else { true }
}

spec fn fresh(terms: Terms, has_satellite: Bool) -> Holding {
  Holding { priority: terms.today, stage: Stage.new(terms).after_moves(terms, has_satellite) }
}

// Returns the holding on a later day, if nothing happens to it until then.
spec fn aged(before: Holding?, day: Date) -> Holding? {
  holding = try before
  Holding { ..holding, stage: holding.stage.on(day) }
}

spec fn served(before: Holding?, terms: Terms, has_satellite: Bool) -> Holding? {
  holding = try before
  Holding { ..holding, stage: holding.stage.after_moves(terms, has_satellite) }
}

spec fn withdrawn(before: Holding?, day: Date) -> Holding? {
  holding = try before
  Holding { ..holding, stage: holding.stage.withdrawn(day) }
}

spec fn extended(before: Holding?, day: Date, until: Date) -> Holding? {
  holding = try before
  Holding { ..holding, stage: holding.stage.extended(day, until) }
}
