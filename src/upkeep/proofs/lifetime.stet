// Shows the laws in laws/lifetime.stet, by going through a Track's days. Nothing here runs.
part of register

proof fn track_stays_lost(track: Track, earlier: Date, later: Date) {
  decreases later.day_number() - earlier.day_number()
  require earlier <= later and has_terms(track.deadlines, track.history, later)
  claim if track.on(earlier) is some(was) and was.stage is :lost(_) {
    track.on(later) is some(now)
      and if track.is_filed_between(earlier, later) { earlier < now.priority } else { now == was }
  }

  if earlier < later and later.plus_days(-1) is some(eve) {
    one_day_on(track, eve, later)
    track_stays_lost(track, earlier, eve)
    amended_by_events(track, track.moved(track.on(eve), later), later)
    prove track.is_filed_between(earlier, later)
      == (track.is_filed_between(earlier, eve) or track.is_filed_on(later))
  }
}

proof fn status_lasts_a_day(track: Track, eve: Date, day: Date, was: Status, now: Status?) {
  require eve.plus_days(1) == day and has_terms(track.deadlines, track.history, day)
  require shows(was, track.on(eve), eve) and shows(now, track.on(day), day)
  require was.standing is not :lost(_) and was.priority <= eve
  claim now is some(status) and track.may_follow(was, status, day)

  one_day_on(track, eve, day)
  track_is_explained(track, eve)
  if track.on(eve) is some(held) { moves_end_what_is_missed(track, held, eve, day, was) }
  if track.moved(track.on(eve), day) is some(moved) {
    amendments_may_follow(track, moved, day, was)
  }

  if track.before_extensions(track.on(eve), day) is some(amended) {
    extensions_end_nothing(track, amended, day, was, now)
  }
}

// Says that the holding has the date that it had the day before, and is lost, from this very day,
// just if its action was missed.
spec fn Track.outlasts_moves(self, was: Status, moved: Holding, day: Date) -> Bool {
  moved.priority == was.priority
    and moved.stage.on(day) == moved.stage
    and if moved.stage is :lost(loss) {
      @is_missed(was, day) and loss.on == day
    } else {
      not @is_missed(was, day)
    }
}

proof fn moves_end_what_is_missed(track: Track, held: Holding, eve: Date, day: Date, was: Status) {
  require eve.plus_days(1) == day and has_terms(track.deadlines, track.history, day)
  require shows(was, held, eve) and track.explains(held, eve) and was.standing is not :lost(_)
  claim track.moved(held, day) is some(moved) and track.outlasts_moves(was, moved, day)

  one_day_on(track, eve, day)
  nothing_moves_without_terms(track, eve, day)
}

proof fn amendments_may_follow(track: Track, moved: Holding, day: Date, was: Status) {
  require has_terms(track.deadlines, track.history, day)
  require track.outlasts_moves(was, moved, day) and was.priority < day
  claim track.amended(moved, day, track.all_events()) is some(amended)
    and track.may_follow(was, Status.new(amended, [], day), day)

  amended_by_events(track, moved, day)
}

proof fn extensions_end_nothing(
  track: Track,
  holding: Holding,
  day: Date,
  was: Status,
  now: Status?,
) {
  require shows(now, track.fully_extended(holding, day), day)
  require track.may_follow(was, Status.new(holding, [], day), day)
  claim now is some(status) and track.may_follow(was, status, day)
}

// A slice that lapses today was under a deadline yesterday, and that deadline has passed.
proof fn lapse_had_a_deadline(track: Track, eve: Date, day: Date) {
  require eve.plus_days(1) == day and has_terms(track.deadlines, track.history, day)
  claim if track.on(day)?.stage is some(:lost(loss))
      and loss.on == day
      and loss.cause is not :withdrawn {
    track.on(eve) is some(was) and match was.stage {
      :waiting(deadline) | :settling(deadline, _) => deadline.last_day < day
      :in_use | :lost(_) => false
    }
  }

  one_day_on(track, eve, day)
  track_is_explained(track, eve)
  amended_by_events(track, track.moved(track.on(eve), day), day)
}
