// What a reader of reports can rely on. Nothing here runs.
part of register

// A filing's slices cover exactly the frequencies that it had filed or added by the report's day,
// and each has the date of an event that filed it. A Spectrum's slices never overlap.
pub proof fn slices_cover_what_was_filed(
  office_rules: Rules,
  events: [Event],
  on: Date,
  name: Name,
  frequency: Mhz,
) {
  claim if replay(office_rules, events, on) returns register {
    if register.report(name)?.at(frequency) is some(status) {
      status.priority <= on and any event in events {
        event.files(name, frequency) and event.date() == status.priority
      }
    } else {
      not any event in events { event.files(name, frequency) and event.date() <= on }
    }
  }
}

// A slice that's reported as lost blocks nobody in that day's reports.
pub proof fn lost_slices_block_nobody(register: Register, lost: Name, other: Name, frequency: Mhz) {
  claim if register.report(lost)?.at(frequency) is some(gone)
      and gone.standing is :lost(_)
      and register.report(other)?.at(frequency) is some(status) {
    not status.coordinate_with.has(lost)
  }
}

// Two neighbors are never both protected on one frequency, unless they have an agreement about it.
pub proof fn protection_is_exclusive(register: Register, a: Name, b: Name, frequency: Mhz) {
  require a != b and register.filings.has(a) and register.filings.has(b)
  require are_neighbors(
    register.rules.spacing,
    register.filings[a].position,
    register.filings[b].position,
    frequency,
  )
  claim if register.report(a)?.at(frequency) is some(first)
      and first.standing is :protected
      and register.report(b)?.at(frequency) is some(second)
      and second.standing is :protected {
    any agreement in register.agreements_between(a, b) { covers(agreement.bands, frequency) }
  }
}
