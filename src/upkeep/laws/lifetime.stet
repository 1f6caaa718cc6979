// How a slice can change from one report to another, over any history that's accepted. Nothing here
// runs. A Track only names the frequency here: no law relies on how it's followed.
part of register

// A lost slice stays lost, with the same dates and cause, unless it's filed again. It then has a
// newer priority date.
pub proof fn lost_slices_stay_lost(
  office_rules: Rules,
  events: [Event],
  earlier: Date,
  later: Date,
  name: Name,
  frequency: Mhz,
) {
  require earlier <= later

  spec track = Track { deadlines: office_rules.deadlines, history: events, name, frequency }
  claim if replay(office_rules, events, earlier) returns first
      and replay(office_rules, events, later) returns second
      and first.report(name)?.at(frequency) is some(was)
      and was.standing is :lost(_) {
    second.report(name)?.at(frequency) is some(now)
      and if track.is_filed_between(earlier, later) { earlier < now.priority } else { now == was }
  }

  if replay(office_rules, events, earlier) returns first
      and replay(office_rules, events, later) returns second {
    report_follows_track(first, events, name, frequency)
    report_follows_track(second, events, name, frequency)
    track_stays_lost(track, earlier, later)
  }
}

// From one day to the next, a held slice stays held under the same priority date, unless it's
// withdrawn or the action that the report gave is missed. `may_follow` has the details.
pub proof fn held_slices_keep_their_dates(
  office_rules: Rules,
  events: [Event],
  eve: Date,
  day: Date,
  name: Name,
  frequency: Mhz,
) {
  require eve.plus_days(1) == day

  spec track = Track { deadlines: office_rules.deadlines, history: events, name, frequency }
  claim if replay(office_rules, events, eve) returns first
      and replay(office_rules, events, day) returns second
      and first.report(name)?.at(frequency) is some(was)
      and was.standing is not :lost(_) {
    second.report(name)?.at(frequency) is some(now) and track.may_follow(was, now, day)
  }

  if replay(office_rules, events, eve) returns first
      and replay(office_rules, events, day) returns second
      and first.report(name)?.at(frequency) is some(was)
      and was.standing is not :lost(_) {
    report_follows_track(first, events, name, frequency)
    report_follows_track(second, events, name, frequency)
    slices_cover_what_was_filed(office_rules, events, eve, name, frequency)
    status_lasts_a_day(track, eve, day, was, second.report(name)?.at(frequency))
  }
}

// No lapse comes without warning. The day before, the slice was reported with an action that was
// due on that day or sooner.
pub proof fn lapses_follow_a_due_date(
  office_rules: Rules,
  events: [Event],
  eve: Date,
  day: Date,
  name: Name,
  frequency: Mhz,
) {
  require eve.plus_days(1) == day

  claim if replay(office_rules, events, eve) returns first
      and replay(office_rules, events, day) returns second
      and second.report(name)?.at(frequency) is some(now)
      and now.standing is :lost(loss)
      and loss.on == day
      and loss.cause is not :withdrawn {
    first.report(name)?.at(frequency) is some(was) and was.next.due() is some(due) and due < day
  }

  spec track = Track { deadlines: office_rules.deadlines, history: events, name, frequency }
  if replay(office_rules, events, eve) returns first
      and replay(office_rules, events, day) returns second {
    report_follows_track(first, events, name, frequency)
    report_follows_track(second, events, name, frequency)
    lapse_had_a_deadline(track, eve, day)
  }
}

// Says that by this day, it's too late for the action that was reported the day before.
spec fn Track.is_missed(self, was: Status, day: Date) -> Bool {
  is_overdue = match was.next {
    :coordinate_and_use(last) | :bring_into_use(last) | :resume_use(last) => last < day
    :keep_in_place(_) | :coordinate | :file_again | :nothing => false
  }

  is_cut_short_too_late =
    was.next is :keep_in_place(stay) and stay.deadline < day <= stay.through and not @is_served(day)
  is_overdue or is_cut_short_too_late
}

// Says that `now` can be the day's status of a slice that was held the day before.
spec fn Track.may_follow(self, was: Status, now: Status, day: Date) -> Bool {
  is_missed = @is_missed(was, day)
  is_withdrawn = @is_withdrawn_on(day)
  is_filed = @is_filed_on(day)

  if now.priority == was.priority and now.standing is not :lost(_) {
    return not is_withdrawn and not is_missed
  }

  // It has ended, so it's lost from this very day, or else filed again under this day's date.
  (is_withdrawn or is_missed)
    and if now.standing is :lost(loss) {
      loss.on == day
        and if is_filed { is_withdrawn } else { now.priority == was.priority }
        and (now.priority == was.priority or now.priority == day)
    } else {
      is_filed and now.priority == day
    }
}
