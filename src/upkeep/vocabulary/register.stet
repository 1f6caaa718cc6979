// What a register holds, and what its answers should be. Nothing here runs.
part of register

spec fn Register.holding(self, name: Name, frequency: Mhz) -> Holding? {
  (try @filings.get(name)).holdings.at(frequency)
}

spec fn Register.held(self, name: Name, frequency: Mhz) -> Holding? {
  (try @filings.get(name)).held(frequency, @on)
}

spec fn Register.priority(self, name: Name, frequency: Mhz) -> Date? {
  @holding(name, frequency)?.priority
}

spec fn Register.position(self, name: Name) -> Longitude? { @filings.get(name)?.position }

spec fn Register.is_served(self, name: Name, frequency: Mhz) -> Bool {
  @filings.get(name) is some(filing) and covers(filing.served, frequency)
}

spec fn Register.are_close(self, a: Name, b: Name, frequency: Mhz) -> Bool {
  a != b
    and @position(a) is some(first)
    and @position(b) is some(second)
    and are_neighbors(@rules.spacing, first, second, frequency)
}

spec fn Register.could_interfere(self, one: Filing, other: Filing) -> Bool {
  any frequency: Mhz {
    are_neighbors(@rules.spacing, one.position, other.position, frequency)
      and one.held(frequency, @on) is not none
      and other.held(frequency, @on) is not none
  }
}

spec fn Register.have_agreed(self, a: Name, b: Name, frequency: Mhz, since: Date) -> Bool {
  any agreement in @agreements_between(a, b) {
    since <= agreement.date and covers(agreement.bands, frequency)
  }
}

// Says whether the filing `name` still has to coordinate this frequency with `other`.
spec fn Register.must_coordinate(self, name: Name, other: Name, frequency: Mhz) -> Bool {
  @are_close(name, other, frequency)
    and @held(name, frequency) is some(ours)
    and @held(other, frequency) is some(theirs)
    and theirs.priority <= ours.priority
    and not @have_agreed(name, other, frequency, ours.priority)
}

// Says that the status is that of the holding, and names just those that it has to coordinate with.
spec fn Register.is_true_status(self, reported: Status?, name: Name, frequency: Mhz) -> Bool {
  holding = @holding(name, frequency) else return reported is none
  status = reported else return false
  status == Status.new(holding, status.coordinate_with, @on) and every other: Name {
    status.coordinate_with.has(other) == @must_coordinate(name, other, frequency)
  }
}

// Says that the item gives who has to coordinate this frequency with whom, and the two sides'
// dates.
spec fn Register.is_true_item(self, item: Item, name: Name, frequency: Mhz) -> Bool {
  ours = @held(name, frequency) else return false
  theirs = @held(item.neighbor, frequency) else return false
  item.filing == name
    and @position(name) is some(here)
    and @position(item.neighbor) is some(there)
    and item.apart == separation(here, there)
    and (item.asks is not :they) == @must_coordinate(name, item.neighbor, frequency)
    and (item.asks is not :we) == @must_coordinate(item.neighbor, name, frequency)
    and item.due == (if item.asks is :they { none } else { due_date(ours, @on) })
    and item.they_lapse == theirs.stage.lapses_on()
}
