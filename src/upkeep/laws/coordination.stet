// Whom a slice has to coordinate with. Nothing here runs.
part of register

// A slice that's reported as lost blocks nobody in that day's reports.
pub proof fn lost_slices_block_nobody(register: Register, lost: Name, other: Name, frequency: Mhz) {
  claim if register.report(lost)?.at(frequency) is some(gone)
      and gone.standing is :lost(_)
      and register.report(other)?.at(frequency) is some(status) {
    not status.coordinate_with.has(lost)
  }
}

// A slice lists exactly the neighbors that it's still to coordinate with: those that hold the
// frequency from the same date or earlier, unless the history has an agreement about it from the
// slice's own priority date or later.
pub proof fn lists_who_is_left_to_coordinate_with(
  office_rules: Rules,
  events: [Event],
  on: Date,
  name: Name,
  other: Name,
  frequency: Mhz,
) {
  claim if replay(office_rules, events, on) returns register
      and register.report(name)?.at(frequency) is some(ours) {
    ours.coordinate_with.has(other)
      == (were_filed_as_neighbors(office_rules, events, on, name, other, frequency)
        and ours.standing is not :lost(_)
        and register.report(other)?.at(frequency) is some(theirs)
        and theirs.standing is not :lost(_)
        and theirs.priority <= ours.priority
        and not any event in events {
          event.agrees(name, other, frequency) and ours.priority <= event.date() <= on
        })
  }

  if replay(office_rules, events, on) returns register {
    neighbors_are_as_filed(register, events, name, other, frequency)
    report_lists_blockers(register, name, other, frequency)
  }
}

// A spacing rule only affects the frequencies that have been filed in its band. So one for a band
// that nobody has filed changes no slice's dates, standing, action or neighbors.
pub proof fn unfiled_bands_change_no_report(
  office_rules: Rules,
  with_it: Rules,
  rule: Spacing,
  events: [Event],
  on: Date,
  name: Name,
  frequency: Mhz,
) {
  require with_it.deadlines == office_rules.deadlines
  require every other: Spacing {
    with_it.spacing.has(other) == (office_rules.spacing.has(other) or other == rule)
  }

  require not (rule.band.has(frequency)
    and any event in events { event.files(name, frequency) and event.date() <= on })
  claim if replay(office_rules, events, on) returns first
      and replay(with_it, events, on) returns second {
    are_alike(first.report(name)?.at(frequency), second.report(name)?.at(frequency))
  }

  if replay(office_rules, events, on) returns first and replay(with_it, events, on) returns second {
    slices_cover_what_was_filed(office_rules, events, on, name, frequency)
    if not rule.band.has(frequency) {
      prove every other: Name {
        first.must_coordinate(name, other, frequency)
          == second.must_coordinate(name, other, frequency)
      } by {
        same_spacing_same_duties(first, second, events, name, other, frequency)
      }

      same_duties_same_status(first, second, name, frequency)
    }
  }
}

// Says that the statuses are the same, leaving aside the order of the neighbors.
spec fn are_alike(one: Status?, another: Status?) -> Bool {
  a = one else return another is none
  b = another else return false
  a.priority == b.priority
    and a.standing == b.standing
    and a.next == b.next
    and every name: Name { a.coordinate_with.has(name) == b.coordinate_with.has(name) }
}

// An agreement that names no bands is about every frequency that can be filed.
pub proof fn agreements_cover_all_by_default(date: Date, a: Name, b: Name, filed: Band) {
  claim every frequency: Mhz {
    if filed.has(frequency) {
      Event.agree(Agreement { date, filing: a, neighbor: b }).agrees(a, b, frequency)
    }
  }
}

// Two neighbors are never both protected on one frequency, unless the history has an agreement
// about it that they made once both had their priority dates, and by the report's day.
pub proof fn protection_is_exclusive(
  office_rules: Rules,
  events: [Event],
  on: Date,
  a: Name,
  b: Name,
  frequency: Mhz,
) {
  require were_filed_as_neighbors(office_rules, events, on, a, b, frequency)
  claim if replay(office_rules, events, on) returns register
      and register.report(a)?.at(frequency) is some(first)
      and first.standing is :protected
      and register.report(b)?.at(frequency) is some(second)
      and second.standing is :protected {
    any event in events {
      event.agrees(a, b, frequency)
        and first.priority <= event.date()
        and second.priority <= event.date()
        and event.date() <= on
    }
  }

  if replay(office_rules, events, on) returns register {
    neighbors_are_as_filed(register, events, a, b, frequency)
    protected_neighbors_have_agreed(register, a, b, frequency)

    // Naming the later priority date saves the prover a long search.
    if register.report(a)?.at(frequency) is some(first)
        and register.report(b)?.at(frequency) is some(second) {
      later = if first.priority < second.priority { second.priority } else { first.priority }
      prove register.have_agreed(a, b, frequency, later) == any event in events {
        event.agrees(a, b, frequency) and later <= event.date() <= on
      }
    }
  }
}

// Says that two filings had been made by that day, at positions that interfere on this frequency.
spec fn were_filed_as_neighbors(
  office_rules: Rules,
  events: [Event],
  on: Date,
  a: Name,
  b: Name,
  frequency: Mhz,
) -> Bool {
  a != b and any one in events {
    one is :file(first) and first.filing == a and first.date <= on and any another in events {
      another is :file(second)
        and second.filing == b
        and second.date <= on
        and are_neighbors(office_rules.spacing, first.position, second.position, frequency)
    }
  }
}
