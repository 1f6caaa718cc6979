// Shows the laws in laws/agendas.stet. Nothing here runs.
part of register

// After the last event, only time passes.
proof fn track_only_ages(track: Track, earlier: Date, later: Date) {
  decreases later.day_number() - earlier.day_number()
  require earlier <= later and has_terms(track.deadlines, track.history, later)
  require every event in track.history { event.date() <= earlier }
  claim track.on(later) == aged(track.on(earlier), later)

  track_is_explained(track, earlier)
  if earlier < later and later.plus_days(-1) is some(eve) {
    one_day_on(track, eve, later)
    track_only_ages(track, earlier, eve)
    track_is_explained(track, eve)
    prove track.is_served(later) == track.is_served(eve)
    only_time_passes(track, track.on(eve), later)
    prove track.granted_on(later) is none
    amended_by_events(track, track.moved(track.on(eve), later), later)
  }
}

proof fn item_follows_track(
  register: Register,
  events: [Event],
  name: Name,
  item: Item,
  frequency: Mhz,
) {
  require register.has_holdings_of(events)
  claim if register.agenda(name) is some(items) and items.has(item) and item.band.has(frequency) {
    register.track(events, item.neighbor, frequency).on(register.on) is some(theirs)
      and theirs.stage.on(register.on) is not :lost(_)
      and item.they_lapse == theirs.stage.lapses_on()
  }

  if register.agenda(name) is some(items) and items.has(item) and item.band.has(frequency) {
    prove register.is_true_item(item, name, frequency)
    prove register.track(events, item.neighbor, frequency).on(register.on)
      == aged(register.holding(item.neighbor, frequency), register.on)
  }
}

proof fn stage_lapses_on_its_day(stage: Stage, on: Date, later: Date) {
  require stage.on(on) is not :lost(_)
  claim if stage.lapses_on() is some(lapse) and lapse <= later {
    on < lapse and stage.on(later) is :lost(loss) and loss.on == lapse
  } else {
    stage.on(later) is not :lost(_)
  }
}
