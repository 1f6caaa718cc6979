// Decides whether one filing still has to coordinate a frequency with another.
import time { Date }
import ./band { Band, Mhz, covers, edges_of }
import ./filing { Filing, Name }
import ./history { Agreement }
import ./spectrum { Spectrum, are_together, is_within, tabulate }
import ./status { Status }

// Another filing, as the one that's being reported on sees it.
pub data Neighbor {
  name: Name,
  filing: read Filing,
  contested: List<Band>,    // the bands in which the two are close enough to interfere
  agreements: [Agreement],  // those between the two
}

// Says whether a frequency that's held with this priority date has to be coordinated on that day.
pub fn Neighbor.blocks(self, frequency: Mhz, priority: Date, day: Date) -> Bool {
  if not covers(@contested, frequency) { return false }
  theirs = @filing.held(frequency, day) else return false

  // On a tie, each blocks the other. An agreement is only about what both had filed by its date.
  theirs.priority <= priority
    and not @agreements.any(
      agreement => priority <= agreement.date and covers(agreement.bands, frequency)
    )
}

// Returns the frequencies at which `blocks` may change its answer.
pub fn Neighbor.edges(self) -> List<Mhz> {
  claim every a: Mhz, b: Mhz {
    if are_together(result, a, b) { @treats_alike(a, b) }
  }

  var edges = @filing.holdings.edges() + edges_of(@contested)
  for at, agreement in @agreements {
    invariant every a: Mhz, b: Mhz {
      if are_together(edges, a, b) {
        @filing.holdings.at(a) == @filing.holdings.at(b)
          and covers(@contested, a) == covers(@contested, b)
          and every done in @agreements[..at] { covers(done.bands, a) == covers(done.bands, b) }
      }
    }

    edges += edges_of(agreement.bands)
  }

  edges
}

pub spec fn Neighbor.treats_alike(self, a: Mhz, b: Mhz) -> Bool {
  every priority: Date, day: Date { @blocks(a, priority, day) == @blocks(b, priority, day) }
}

// Splits the filing wherever its own history differs, or the neighbors that block it do.
pub fn assess(filing: Filing, neighbors: [Neighbor], day: Date) -> Spectrum<Status> {
  claim every frequency: Mhz {
    result.at(frequency) == status_at(filing, neighbors, frequency, day)
  }

  var edges = filing.holdings.edges()
  for at, neighbor in neighbors {
    invariant every a: Mhz, b: Mhz {
      if are_together(edges, a, b) {
        filing.holdings.at(a) == filing.holdings.at(b)
          and every done in neighbors[..at] { done.treats_alike(a, b) }
      }
    }

    edges += neighbor.edges()
  }

  prove every a: Mhz, b: Mhz {
    if are_together(edges, a, b) {
      status_at(filing, neighbors, a, day) == status_at(filing, neighbors, b, day)
    }
  } by {
    same_status(filing, neighbors, a, b, day)
  }

  tabulate(edges, frequency => status_at(filing, neighbors, frequency, day))
}

// Returns none for a frequency that was never filed. A lost one has nobody to coordinate with.
pub fn status_at(filing: Filing, neighbors: [Neighbor], frequency: Mhz, day: Date) -> Status? {
  holding = try filing.holdings.at(frequency)
  if filing.held(frequency, day) is none { return Status.new(holding, [], day) }
  Status.new(holding, find_blockers(neighbors, frequency, holding.priority, day), day)
}

// This is a loop because `filter` would copy each Neighbor that it keeps.
fn find_blockers(neighbors: [Neighbor], frequency: Mhz, priority: Date, day: Date) -> List<Name> {
  claim result == blocking_names(neighbors, frequency, priority, day)

  var names = List<Name>()
  for neighbor in neighbors {
    if neighbor.blocks(frequency, priority, day) { names.push(neighbor.name) }
  }

  names
}

spec fn blocking_names(neighbors: [Neighbor], frequency: Mhz, priority: Date, day: Date) -> [Name] {
  claim every name: Name {
    result.has(name) == any neighbor in neighbors {
      neighbor.name == name and neighbor.blocks(frequency, priority, day)
    }
  }

  last = neighbors.last() else return []
  rest = blocking_names(neighbors[..neighbors.size - 1], frequency, priority, day)
  if last.blocks(frequency, priority, day) { rest + [last.name] } else { rest }
}

proof fn same_blockers(neighbors: [Neighbor], a: Mhz, b: Mhz, priority: Date, day: Date) {
  require every neighbor in neighbors { neighbor.treats_alike(a, b) }
  claim blocking_names(neighbors, a, priority, day) == blocking_names(neighbors, b, priority, day)

  if neighbors.size > 0 {
    same_blockers(neighbors[..neighbors.size - 1], a, b, priority, day)
  }
}

proof fn same_status(filing: Filing, neighbors: [Neighbor], a: Mhz, b: Mhz, day: Date) {
  require filing.holdings.at(a) == filing.holdings.at(b)
  require every neighbor in neighbors { neighbor.treats_alike(a, b) }
  claim status_at(filing, neighbors, a, day) == status_at(filing, neighbors, b, day)

  if filing.holdings.at(a) is some(holding) {
    same_blockers(neighbors, a, b, holding.priority, day)
  }
}
