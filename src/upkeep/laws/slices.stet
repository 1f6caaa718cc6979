// Which filings and frequencies are reported on. Nothing here runs.
part of register

// The register names just the filings that had been made by its day, and has a report on each.
pub proof fn every_filing_is_listed(office_rules: Rules, events: [Event], on: Date, name: Name) {
  claim if replay(office_rules, events, on) returns register {
    register.names().has(name) == (register.report(name) is not none)
      and register.names().has(name) == any event in events {
        event is :file(made) and made.filing == name and made.date <= on
      }
  }
}

// A filing's slices cover exactly the frequencies that it had filed or added by the report's day,
// and each has the date of an event that filed it. A Spectrum's slices never overlap.
pub proof fn slices_cover_what_was_filed(
  office_rules: Rules,
  events: [Event],
  on: Date,
  name: Name,
  frequency: Mhz,
) {
  claim if replay(office_rules, events, on) returns register {
    if register.report(name)?.at(frequency) is some(status) {
      status.priority <= on and any event in events {
        event.files(name, frequency) and event.date() == status.priority
      }
    } else {
      not any event in events { event.files(name, frequency) and event.date() <= on }
    }
  }
}

// No frequency is reported on without a spacing rule, so none is protected for lack of one.
pub proof fn every_slice_has_a_spacing_rule(
  office_rules: Rules,
  events: [Event],
  on: Date,
  name: Name,
  frequency: Mhz,
) {
  claim if replay(office_rules, events, on) returns register
      and register.report(name)?.at(frequency) is not none {
    office_rules.cover(frequency)
  }

  slices_cover_what_was_filed(office_rules, events, on, name, frequency)
}
