// Shows the laws in laws/extensions.stet, by following a frequency with and without an extension.
// Nothing here runs.
part of register

proof fn extension_moves_only_the_deadline(tracked: Holding?, day: Date, until: Date) {
  require aged(tracked, day) == tracked

  spec was = tracked_dates(tracked)
  claim tracked_dates(extended(tracked, day, until))
    == if was is some(dates) and dates.deadline is some(deadline) and deadline < until {
      some(Dates { ..dates, deadline: until })
    } else {
      was
    }
}

// Says that the tracks are the same, except that the other's history ends with the extension.
spec fn Track.lacks_only(self, other: Track, extension: Extension) -> Bool {
  other.deadlines == @deadlines
    and other.name == @name
    and other.frequency == @frequency
    and other.history == @history + [Event.extend(extension)]
}

proof fn extension_moves_no_satellite(track: Track, other: Track, extension: Extension, day: Date) {
  require track.lacks_only(other, extension)
  claim other.is_served(day) == track.is_served(day)
}

proof fn extension_amends_nothing(
  track: Track,
  other: Track,
  extension: Extension,
  before: Holding?,
  day: Date,
) {
  require track.lacks_only(other, extension)
  claim other.before_extensions(before, day) == track.before_extensions(before, day)

  extension_moves_no_satellite(track, other, extension, day)
  spec all = track.all_events()
  spec more = other.all_events()
  prove every index: Int {
    other.files(index, day) == track.files(index, day)
      and other.withdraws(index, day) == track.withdraws(index, day)
      and if track.files(index, day) or track.withdraws(index, day) {
        all.has(index) and more.has(index)
      }
  }

  prove every first: Int, second: Int {
    if track.withdraws(first, day) and track.files(second, day) {
      precedes(other.history, first, second) == precedes(track.history, first, second)
    }
  }

  prove other.is_filed(day, more) == track.is_filed(day, all)
  prove other.is_filed_again(day, more) == track.is_filed_again(day, all)
  prove other.ends_withdrawn(day, more) == track.ends_withdrawn(day, all)
}

proof fn extension_is_granted(track: Track, other: Track, extension: Extension, day: Date) {
  require track.lacks_only(other, extension)
  claim other.granted_on(day)
    == if extension.date == day
        and Event.extend(extension).extends(track.name, track.frequency) is some(until) {
          some(track.put_off(until, day))
        } else {
          track.granted_on(day)
        }

  spec today = day.day_number()
  granted_by_events(track, day)
  granted_by_events(other, day)
  prove every until: Date {
    other.was_extended_until(until, today, today)
      == (track.was_extended_until(until, today, today)
        or (extension.date == day
          and Event.extend(extension).extends(track.name, track.frequency) == until))
  }
}

proof fn track_ignores_extension(track: Track, other: Track, extension: Extension, day: Date) {
  decreases day.day_number() - first_day.day_number()
  require track.lacks_only(other, extension)
  require day < extension.date
    or Event.extend(extension).extends(track.name, track.frequency) is none
  claim other.on(day) == track.on(day)

  if day.plus_days(-1) is some(eve) { track_ignores_extension(track, other, extension, eve) }
  extension_amends_nothing(track, other, extension, track.before(day), day)
  extension_is_granted(track, other, extension, day)
}

proof fn track_takes_extension(track: Track, other: Track, extension: Extension) {
  require track.lacks_only(other, extension)
  require Event.extend(extension).extends(track.name, track.frequency) is not none

  spec day = extension.date
  claim other.on(day) == extended(track.on(day), day, extension.until)

  if day.plus_days(-1) is some(eve) { track_ignores_extension(track, other, extension, eve) }
  extension_amends_nothing(track, other, extension, track.before(day), day)
  extension_is_granted(track, other, extension, day)
}

proof fn tracks_deadline_never_comes_forward(track: Track, eve: Date, day: Date) {
  require eve.plus_days(1) == day and has_terms(track.deadlines, track.history, day)
  claim does_not_come_forward(tracked_dates(track.on(eve)), tracked_dates(track.on(day)))

  one_day_on(track, eve, day)
  track_is_explained(track, eve)
  amended_by_events(track, track.moved(track.on(eve), day), day)
}
