// What a reader of reports can rely on. Nothing here runs.
part of register

// The register names just the filings that had been made by its day, and has a report on each.
pub proof fn every_filing_is_listed(office_rules: Rules, events: [Event], on: Date, name: Name) {
  claim if replay(office_rules, events, on) returns register {
    register.names().has(name) == (register.report(name) is not none)
      and register.names().has(name) == any event in events {
        event is :file(made) and made.filing == name and made.date <= on
      }
  }
}

// A filing's slices cover exactly the frequencies that it had filed or added by the report's day,
// and each has the date of an event that filed it. A Spectrum's slices never overlap.
pub proof fn slices_cover_what_was_filed(
  office_rules: Rules,
  events: [Event],
  on: Date,
  name: Name,
  frequency: Mhz,
) {
  claim if replay(office_rules, events, on) returns register {
    if register.report(name)?.at(frequency) is some(status) {
      status.priority <= on and any event in events {
        event.files(name, frequency) and event.date() == status.priority
      }
    } else {
      not any event in events { event.files(name, frequency) and event.date() <= on }
    }
  }
}

// No frequency is reported on without a spacing rule, so none is protected for lack of one.
pub proof fn every_slice_has_a_spacing_rule(
  office_rules: Rules,
  events: [Event],
  on: Date,
  name: Name,
  frequency: Mhz,
) {
  claim if replay(office_rules, events, on) returns register
      and register.report(name)?.at(frequency) is not none {
    office_rules.cover(frequency)
  }

  slices_cover_what_was_filed(office_rules, events, on, name, frequency)
}

// A slice that's reported as lost blocks nobody in that day's reports.
pub proof fn lost_slices_block_nobody(register: Register, lost: Name, other: Name, frequency: Mhz) {
  claim if register.report(lost)?.at(frequency) is some(gone)
      and gone.standing is :lost(_)
      and register.report(other)?.at(frequency) is some(status) {
    not status.coordinate_with.has(lost)
  }
}

// A slice lists exactly the neighbors that it's still to coordinate with: those that hold the
// frequency from the same date or earlier, unless the history has an agreement about it from the
// slice's own priority date or later.
pub proof fn lists_who_is_left_to_coordinate_with(
  office_rules: Rules,
  events: [Event],
  on: Date,
  name: Name,
  other: Name,
  frequency: Mhz,
) {
  claim if replay(office_rules, events, on) returns register
      and register.report(name)?.at(frequency) is some(ours) {
    ours.coordinate_with.has(other)
      == (were_filed_as_neighbors(office_rules, events, on, name, other, frequency)
        and ours.standing is not :lost(_)
        and register.report(other)?.at(frequency) is some(theirs)
        and theirs.standing is not :lost(_)
        and theirs.priority <= ours.priority
        and not any event in events {
          event.agrees(name, other, frequency) and ours.priority <= event.date() <= on
        })
  }

  if replay(office_rules, events, on) returns register {
    neighbors_are_as_filed(register, events, name, other, frequency)
    report_lists_blockers(register, name, other, frequency)
  }
}

// A spacing rule only affects the frequencies that have been filed in its band. So one for a band
// that nobody has filed changes no slice's dates, standing, action or neighbors.
pub proof fn unfiled_bands_change_no_report(
  office_rules: Rules,
  with_it: Rules,
  rule: Spacing,
  events: [Event],
  on: Date,
  name: Name,
  frequency: Mhz,
) {
  require with_it.deadlines == office_rules.deadlines
  require every other: Spacing {
    with_it.spacing.has(other) == (office_rules.spacing.has(other) or other == rule)
  }

  require not (rule.band.has(frequency)
    and any event in events { event.files(name, frequency) and event.date() <= on })
  claim if replay(office_rules, events, on) returns first
      and replay(with_it, events, on) returns second {
    are_alike(first.report(name)?.at(frequency), second.report(name)?.at(frequency))
  }

  if replay(office_rules, events, on) returns first and replay(with_it, events, on) returns second {
    slices_cover_what_was_filed(office_rules, events, on, name, frequency)
    if not rule.band.has(frequency) {
      prove every other: Name {
        first.must_coordinate(name, other, frequency)
          == second.must_coordinate(name, other, frequency)
      } by {
        same_spacing_same_duties(first, second, events, name, other, frequency)
      }

      same_duties_same_status(first, second, name, frequency)
    }
  }
}

// Says that the statuses are the same, leaving aside the order of the neighbors.
spec fn are_alike(one: Status?, another: Status?) -> Bool {
  a = one else return another is none
  b = another else return false
  a.priority == b.priority
    and a.standing == b.standing
    and a.next == b.next
    and every name: Name { a.coordinate_with.has(name) == b.coordinate_with.has(name) }
}

// An agreement that names no bands is about every frequency that can be filed.
pub proof fn agreements_cover_all_by_default(date: Date, a: Name, b: Name, filed: Band) {
  claim every frequency: Mhz {
    if filed.has(frequency) {
      Event.agree(Agreement { date, filing: a, neighbor: b }).agrees(a, b, frequency)
    }
  }
}

// Two neighbors are never both protected on one frequency, unless the history has an agreement
// about it that they made once both had their priority dates, and by the report's day.
pub proof fn protection_is_exclusive(
  office_rules: Rules,
  events: [Event],
  on: Date,
  a: Name,
  b: Name,
  frequency: Mhz,
) {
  require were_filed_as_neighbors(office_rules, events, on, a, b, frequency)
  claim if replay(office_rules, events, on) returns register
      and register.report(a)?.at(frequency) is some(first)
      and first.standing is :protected
      and register.report(b)?.at(frequency) is some(second)
      and second.standing is :protected {
    any event in events {
      event.agrees(a, b, frequency)
        and first.priority <= event.date()
        and second.priority <= event.date()
        and event.date() <= on
    }
  }

  if replay(office_rules, events, on) returns register {
    neighbors_are_as_filed(register, events, a, b, frequency)
    protected_neighbors_have_agreed(register, a, b, frequency)

    // Naming the later priority date saves the prover a long search.
    if register.report(a)?.at(frequency) is some(first)
        and register.report(b)?.at(frequency) is some(second) {
      later = if first.priority < second.priority { second.priority } else { first.priority }
      prove register.have_agreed(a, b, frequency, later) == any event in events {
        event.agrees(a, b, frequency) and later <= event.date() <= on
      }
    }
  }
}

// The agenda and the report agree. An agenda shows one filing asking another on a frequency just if
// the first one's report lists the second there, whichever side's agenda it is.
pub proof fn agendas_agree_with_reports(
  register: Register,
  name: Name,
  other: Name,
  frequency: Mhz,
) {
  claim (register.agenda(name) is not none) == (register.report(name) is not none)
  claim if register.agenda(name) is some(items) {
    (register.report(name)?.at(frequency) is some(ours) and ours.coordinate_with.has(other))
      == any item in items {
        item.neighbor == other and item.band.has(frequency) and item.asks is :we | :both
      }
  }

  claim if register.agenda(name) is some(items) {
    (register.report(other)?.at(frequency) is some(theirs) and theirs.coordinate_with.has(name))
      == any item in items {
        item.neighbor == other and item.band.has(frequency) and item.asks is :they | :both
      }
  }
}

// No frequency appears twice in an agenda for one neighbor.
pub proof fn agendas_repeat_no_frequency(register: Register, name: Name, i: Int, j: Int) {
  claim if register.agenda(name) is some(items)
      and 0 <= i < j < items.size
      and items[i].neighbor == items[j].neighbor {
    items[i].band.overlap(items[j].band) is none
  }
}

// Where we ask, an agenda's row is due on the same day as the report's action for that frequency.
pub proof fn agendas_are_due_as_reported(
  register: Register,
  name: Name,
  item: Item,
  frequency: Mhz,
) {
  claim if register.agenda(name) is some(items) and items.has(item) and item.band.has(frequency) {
    register.report(name)?.at(frequency) is some(ours)
      and item.due == if item.asks is :they { none } else { ours.next.due() }
  }
}

// Says that two filings had been made by that day, at positions that interfere on this frequency.
spec fn were_filed_as_neighbors(
  office_rules: Rules,
  events: [Event],
  on: Date,
  a: Name,
  b: Name,
  frequency: Mhz,
) -> Bool {
  a != b and any one in events {
    one is :file(first) and first.filing == a and first.date <= on and any another in events {
      another is :file(second)
        and second.filing == b
        and second.date <= on
        and are_neighbors(office_rules.spacing, first.position, second.position, frequency)
    }
  }
}
