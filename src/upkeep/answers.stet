// What a register can be asked: its filings' names, and each one's report and agenda.
part of register

// Returns the names of the filings, in the order that they were filed.
pub fn Register.names(self) -> List<Name> { @filings.keys() }

// Returns the status of each slice of the filing, or none if it hasn't been filed.
pub fn Register.report(self, name: Name) -> Spectrum<Status>? {
  claim never panics
  claim (result is not none) == @filings.has(name)
  claim if result is some(report) {
    every frequency: Mhz { @is_true_status(report.at(frequency), name, frequency) }
  }

  filing = try @filings.get(name)
  neighbors = @neighbors(name, filing)
  assess(filing, neighbors, @on)
}

// Returns the coordination that's outstanding between the filing and each of its neighbors, or none
// if it hasn't been filed. The nearest neighbor comes first, and each one's bands rise.
pub fn Register.agenda(self, name: Name) -> List<Item>? {
  claim never panics
  claim (result is not none) == @filings.has(name)
  claim if result is some(items) {
    every item in items {
      every frequency: Mhz {
        if item.band.has(frequency) { @is_true_item(item, name, frequency) }
      }
    }
  }

  claim if result is some(items) {
    every other: Name, frequency: Mhz {
      if @must_coordinate(name, other, frequency) or @must_coordinate(other, name, frequency) {
        lists(items, other, frequency)
      }
    }
  }

  claim if result is some(items) {
    do_bands_rise(items) and every i in 1..items.size { items[i - 1].apart <= items[i].apart }
  }

  filing = try @filings.get(name)
  list_items(name, filing, @neighbors(name, filing), @on)
}

// Returns the other filings that are close enough to interfere, under a rule in whose band both
// hold something. A neighbor is costly to compare with, and a wide rule alone would make one of
// everybody.
fn Register.neighbors(self, name: Name, own: Filing) -> List<Neighbor> {
  claim are_distinct(result)
  claim every neighbor in result {
    neighbor.name != name
      and @filings.get(neighbor.name) == neighbor.filing
      and neighbor.agreements == @agreements_between(name, neighbor.name)
      and every frequency: Mhz {
        if own.held(frequency, @on) is not none {
          covers(neighbor.contested, frequency)
            == are_neighbors(@rules.spacing, own.position, neighbor.filing.position, frequency)
        }
      }
  }

  claim every other, filing in @filings {
    other == name
      or not @could_interfere(own, filing)
      or any neighbor in result { neighbor.name == other }
  }

  spacing = @rules.spacing.filter(rule => own.holds_any([rule.band], @on))
  prove every position: Longitude, frequency: Mhz {
    if own.held(frequency, @on) is not none {
      are_neighbors(spacing, own.position, position, frequency)
        == are_neighbors(@rules.spacing, own.position, position, frequency)
    }
  }

  var neighbors = List<Neighbor>()
  for other, filing in @filings {
    invariant are_distinct(neighbors) and every done in neighbors { not _rest.has(done.name) }
    invariant every done, theirs in @filings {
      _rest.has(done)
        or done == name
        or not @could_interfere(own, theirs)
        or any neighbor in neighbors { neighbor.name == done }
    }

    contested = contested_bands(spacing, own.position, filing.position)
    prove if @could_interfere(own, filing) {
      not contested.is_empty() and filing.holds_any(contested, @on)
    }

    if contested.is_empty() or other == name or not filing.holds_any(contested, @on) { continue }
    neighbors.push(Neighbor {
      name: other,
      filing,
      contested,
      agreements: @agreements_between(name, other),
    })
  }

  neighbors
}
