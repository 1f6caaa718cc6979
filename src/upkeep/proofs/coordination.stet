// Shows the laws in laws/coordination.stet. Nothing here runs.
part of register

proof fn neighbors_are_as_filed(
  register: Register,
  events: [Event],
  a: Name,
  b: Name,
  frequency: Mhz,
) {
  require register.has_positions_of(events)
  claim register.are_close(a, b, frequency)
    == were_filed_as_neighbors(register.rules, events, register.on, a, b, frequency)

  prove every event in events {
    if event is :file(made) and made.date <= register.on {
      event.places(made.filing, made.position) and register.position(made.filing) == made.position
    }
  }
}

proof fn report_lists_blockers(register: Register, name: Name, other: Name, frequency: Mhz) {
  claim if register.report(name)?.at(frequency) is some(ours) {
    ours.coordinate_with.has(other)
      == (register.are_close(name, other, frequency)
        and ours.standing is not :lost(_)
        and register.report(other)?.at(frequency) is some(theirs)
        and theirs.standing is not :lost(_)
        and theirs.priority <= ours.priority
        and not register.have_agreed(name, other, frequency, ours.priority))
  }
}

proof fn protected_neighbors_have_agreed(register: Register, a: Name, b: Name, frequency: Mhz) {
  require register.are_close(a, b, frequency)
  claim if register.report(a)?.at(frequency) is some(first)
      and first.standing is :protected
      and register.report(b)?.at(frequency) is some(second)
      and second.standing is :protected {
    later = if first.priority < second.priority { second.priority } else { first.priority }
    register.have_agreed(a, b, frequency, later)
  }

  report_lists_blockers(register, a, b, frequency)
  report_lists_blockers(register, b, a, frequency)
}

proof fn same_spacing_same_duties(
  first: Register,
  second: Register,
  events: [Event],
  name: Name,
  other: Name,
  frequency: Mhz,
) {
  require first.on == second.on and first.rules.deadlines == second.rules.deadlines
  require first.has_positions_of(events) and second.has_positions_of(events)
  require first.has_agreements_of(events) and second.has_agreements_of(events)
  require first.has_holdings_of(events) and second.has_holdings_of(events)
  require every rule: Spacing {
    if rule.band.has(frequency) {
      first.rules.spacing.has(rule) == second.rules.spacing.has(rule)
    }
  }

  claim first.must_coordinate(name, other, frequency)
    == second.must_coordinate(name, other, frequency)

  prove first.position(name) == second.position(name)
  prove first.position(other) == second.position(other)
  prove first.are_close(name, other, frequency) == second.are_close(name, other, frequency)
  prove first.held(name, frequency)?.priority == second.held(name, frequency)?.priority
  prove first.held(other, frequency)?.priority == second.held(other, frequency)?.priority
}

proof fn same_duties_same_status(first: Register, second: Register, name: Name, frequency: Mhz) {
  require first.on == second.on
  require aged(first.holding(name, frequency), first.on)
    == aged(second.holding(name, frequency), first.on)
  require every other: Name {
    first.must_coordinate(name, other, frequency) == second.must_coordinate(name, other, frequency)
  }

  claim are_alike(first.report(name)?.at(frequency), second.report(name)?.at(frequency))

  if first.report(name)?.at(frequency) is some(a)
      and second.report(name)?.at(frequency) is some(b) {
    prove every other: Name { a.coordinate_with.has(other) == b.coordinate_with.has(other) }
    if a.coordinate_with.first() is some(other) { prove b.coordinate_with.has(other) }
    if b.coordinate_with.first() is some(other) { prove a.coordinate_with.has(other) }
    prove a.coordinate_with.is_empty() == b.coordinate_with.is_empty()
  }
}
