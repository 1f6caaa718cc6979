// How an agenda agrees with the reports, of its own day and of later ones. Nothing here runs.
part of register

// The agenda and the report agree. An agenda shows one filing asking another on a frequency just if
// the first one's report lists the second there, whichever side's agenda it is.
pub proof fn agendas_agree_with_reports(
  register: Register,
  name: Name,
  other: Name,
  frequency: Mhz,
) {
  claim (register.agenda(name) is not none) == (register.report(name) is not none)
  claim if register.agenda(name) is some(items) {
    (register.report(name)?.at(frequency) is some(ours) and ours.coordinate_with.has(other))
      == any item in items {
        item.neighbor == other and item.band.has(frequency) and item.asks is :we | :both
      }
  }

  claim if register.agenda(name) is some(items) {
    (register.report(other)?.at(frequency) is some(theirs) and theirs.coordinate_with.has(name))
      == any item in items {
        item.neighbor == other and item.band.has(frequency) and item.asks is :they | :both
      }
  }
}

// No frequency appears twice in an agenda for one neighbor.
pub proof fn agendas_repeat_no_frequency(register: Register, name: Name, i: Int, j: Int) {
  claim if register.agenda(name) is some(items)
      and 0 <= i < j < items.size
      and items[i].neighbor == items[j].neighbor {
    items[i].band.overlap(items[j].band) is none
  }
}

// Where we ask, an agenda's row is due on the same day as the report's action for that frequency.
pub proof fn agendas_are_due_as_reported(
  register: Register,
  name: Name,
  item: Item,
  frequency: Mhz,
) {
  claim if register.agenda(name) is some(items) and items.has(item) and item.band.has(frequency) {
    register.report(name)?.at(frequency) is some(ours)
      and item.due == if item.asks is :they { none } else { ours.next.due() }
  }
}

// "They lapse" comes true. If the history has no later event, the neighbor holds the frequency
// until the day before, and it's lost from that very day. Where no day is given, it's never lost.
pub proof fn their_lapses_come_true(
  office_rules: Rules,
  events: [Event],
  on: Date,
  later: Date,
  name: Name,
  item: Item,
  frequency: Mhz,
) {
  require on <= later and every event in events { event.date() <= on }
  claim if replay(office_rules, events, on) returns first
      and replay(office_rules, events, later) returns second
      and first.agenda(name) is some(items)
      and items.has(item)
      and item.band.has(frequency) {
    second.report(item.neighbor)?.at(frequency) is some(theirs)
      and if item.they_lapse is some(lapse) and lapse <= later {
        on < lapse and theirs.standing is :lost(loss) and loss.on == lapse
      } else {
        theirs.standing is not :lost(_)
      }
  }

  spec track = Track {
    deadlines: office_rules.deadlines,
    history: events,
    name: item.neighbor,
    frequency,
  }

  if replay(office_rules, events, on) returns first
      and replay(office_rules, events, later) returns second {
    item_follows_track(first, events, name, item, frequency)
    report_follows_track(second, events, item.neighbor, frequency)
    track_only_ages(track, on, later)
    if track.on(on) is some(held) and is_held(held, on) {
      stage_lapses_on_its_day(held.stage, on, later)

      // Naming the later stage saves the prover a long search.
      prove track.on(later)?.stage == held.stage.on(later)
    }
  }
}
