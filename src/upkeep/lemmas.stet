// Steps toward the claims in register.stet and laws.stet. Nothing here runs.
part of register

proof fn neighbors_are_as_filed(
  register: Register,
  events: [Event],
  a: Name,
  b: Name,
  frequency: Mhz,
) {
  require register.has_positions_of(events)
  claim register.are_close(a, b, frequency)
    == were_filed_as_neighbors(register.rules, events, register.on, a, b, frequency)

  prove every event in events {
    if event is :file(made) and made.date <= register.on {
      event.places(made.filing, made.position) and register.position(made.filing) == made.position
    }
  }
}

proof fn report_lists_blockers(register: Register, name: Name, other: Name, frequency: Mhz) {
  claim if register.report(name)?.at(frequency) is some(ours) {
    ours.coordinate_with.has(other)
      == (register.are_close(name, other, frequency)
        and ours.standing is not :lost(_)
        and register.report(other)?.at(frequency) is some(theirs)
        and theirs.standing is not :lost(_)
        and theirs.priority <= ours.priority
        and not register.have_agreed(name, other, frequency, ours.priority))
  }
}

proof fn protected_neighbors_have_agreed(register: Register, a: Name, b: Name, frequency: Mhz) {
  require register.are_close(a, b, frequency)
  claim if register.report(a)?.at(frequency) is some(first)
      and first.standing is :protected
      and register.report(b)?.at(frequency) is some(second)
      and second.standing is :protected {
    later = if first.priority < second.priority { second.priority } else { first.priority }
    register.have_agreed(a, b, frequency, later)
  }

  report_lists_blockers(register, a, b, frequency)
  report_lists_blockers(register, b, a, frequency)
}
