// Decides whether one filing still has to coordinate a frequency with another.
import time { Date }
import ./band { Band, Mhz, covers, edges_of }
import ./filing { Filing, Name }
import ./history { Agreement }
import ./spectrum { Spectrum, are_together, tabulate }
import ./status { Status }

// Another filing, as the one that's being reported on sees it.
pub data Neighbor {
  name: Name,
  filing: read Filing,
  contested: List<Band>,    // the bands in which the two are close enough to interfere
  agreements: [Agreement],  // those between the two
}

pub spec fn are_distinct(neighbors: [Neighbor]) -> Bool {
  every j in 0..neighbors.size {
    every i in 0..j { neighbors[i].name != neighbors[j].name }
  }
}

// Says whether a frequency that's held with this priority date has to be coordinated on that day.
pub fn Neighbor.blocks(self, frequency: Mhz, priority: Date, day: Date) -> Bool {
  if not covers(@contested, frequency) { return false }
  theirs = @filing.held(frequency, day) else return false
  @must_ask(frequency, asker: priority, asked: theirs.priority)
}

// Says whether the neighbor has to coordinate with a frequency that's held with this priority date.
pub fn Neighbor.is_blocked(self, frequency: Mhz, priority: Date, day: Date) -> Bool {
  if not covers(@contested, frequency) { return false }
  theirs = @filing.held(frequency, day) else return false
  @must_ask(frequency, asker: theirs.priority, asked: priority)
}

// Says whether one of the pair has to go to the other, given their priority dates. On a tie, each
// does. An agreement is only about what both had filed by its date.
fn Neighbor.must_ask(self, frequency: Mhz, asker: Date, asked: Date) -> Bool {
  asked <= asker
    and not @agreements.any(
      agreement => asker <= agreement.date and covers(agreement.bands, frequency)
    )
}

// Returns the frequencies at which `blocks` or `is_blocked` may change its answer.
pub fn Neighbor.edges(self) -> List<Mhz> {
  claim every a: Mhz, b: Mhz {
    if are_together(result, a, b) { @treats_alike(a, b) }
  }

  var edges = @filing.holdings.edges() + edges_of(@contested)
  for at, agreement in @agreements {
    invariant every a: Mhz, b: Mhz {
      if are_together(edges, a, b) {
        @filing.holdings.at(a) == @filing.holdings.at(b)
          and covers(@contested, a) == covers(@contested, b)
          and every done in @agreements[..at] { covers(done.bands, a) == covers(done.bands, b) }
      }
    }

    edges += edges_of(agreement.bands)
  }

  edges
}

pub spec fn Neighbor.treats_alike(self, a: Mhz, b: Mhz) -> Bool {
  @filing.holdings.at(a) == @filing.holdings.at(b) and every priority: Date, day: Date {
    @blocks(a, priority, day) == @blocks(b, priority, day)
      and @is_blocked(a, priority, day) == @is_blocked(b, priority, day)
  }
}

// Returns the parts of a filing that the neighbor blocks, given the dates of what the filing holds.
fn Neighbor.blocked_parts(self, priorities: Spectrum<Date>, day: Date) -> Spectrum<Bool> {
  claim every frequency: Mhz {
    (result.at(frequency) is not none)
      == (priorities.at(frequency) is some(priority) and @blocks(frequency, priority, day))
  }

  tabulate(priorities.edges() + @edges(), frequency => {
    if @blocks(frequency, try priorities.at(frequency), day) { some(true) } else { none }
  })
}

// A neighbor that's still to be coordinated with, on the frequencies that `parts` has.
type Blocker { name: Name, parts: Spectrum<Bool> }

// Splits the filing wherever its own history differs, or the neighbors that block it do.
pub fn assess(filing: Filing, neighbors: [Neighbor], day: Date) -> Spectrum<Status> {
  claim every frequency: Mhz {
    if filing.holdings.at(frequency) is some(holding) {
      result.at(frequency) is some(status)
        and status.coordinate_with == blocking_names(filing, neighbors, frequency, day)
        and status == Status.new(holding, status.coordinate_with, day)
    } else {
      result.at(frequency) is none
    }
  }

  // Every blocker is asked about every edge, so only those at which the report changes are used. A
  // crowded arc may have thousands of others.
  blockers = find_blockers(filing, neighbors, day)
  var edges = filing.holdings.edges()
  for at, blocker in blockers {
    invariant every a: Mhz, b: Mhz {
      if are_together(edges, a, b) {
        filing.holdings.at(a) == filing.holdings.at(b)
          and every done in blockers[..at] { done.parts.at(a) == done.parts.at(b) }
      }
    }

    edges += blocker.parts.edges()
  }

  prove every a: Mhz, b: Mhz {
    if are_together(edges, a, b) { names_at(blockers, a) == names_at(blockers, b) }
  } by {
    same_names(blockers, a, b)
  }

  tabulate(edges, frequency => {
    Status.new(try filing.holdings.at(frequency), list_names(blockers, frequency), day)
  })
}

fn find_blockers(filing: Filing, neighbors: [Neighbor], day: Date) -> List<Blocker> {
  claim every frequency: Mhz {
    names_at(result, frequency) == blocking_names(filing, neighbors, frequency, day)
  }

  priorities = filing.priorities(day)
  var blockers = List<Blocker>()
  for at, neighbor in neighbors {
    invariant every frequency: Mhz {
      names_at(blockers, frequency) == blocking_names(filing, neighbors[..at], frequency, day)
    }

    parts = neighbor.blocked_parts(priorities, day)
    if not parts.slices.is_empty() { blockers.push(Blocker { name: neighbor.name, parts }) }
  }

  blockers
}

fn list_names(blockers: [Blocker], frequency: Mhz) -> List<Name> {
  claim result == names_at(blockers, frequency)

  var names = List<Name>()
  for blocker in blockers {
    if blocker.parts.at(frequency) is not none { names.push(blocker.name) }
  }

  names
}

// A frequency that's lost has nobody to coordinate with.
spec fn blocking_names(filing: Filing, neighbors: [Neighbor], frequency: Mhz, day: Date) -> [Name] {
  claim every name: Name {
    result.has(name)
      == (filing.held(frequency, day) is some(ours) and any neighbor in neighbors {
        neighbor.name == name and neighbor.blocks(frequency, ours.priority, day)
      })
  }

  ours = filing.held(frequency, day) else return []
  last = neighbors.last() else return []
  rest = blocking_names(filing, neighbors[..neighbors.size - 1], frequency, day)
  if last.blocks(frequency, ours.priority, day) { rest + [last.name] } else { rest }
}

spec fn names_at(blockers: [Blocker], frequency: Mhz) -> [Name] {
  last = blockers.last() else return []
  rest = names_at(blockers[..blockers.size - 1], frequency)
  if last.parts.at(frequency) is not none { rest + [last.name] } else { rest }
}

proof fn same_names(blockers: [Blocker], a: Mhz, b: Mhz) {
  require every blocker in blockers { blocker.parts.at(a) == blocker.parts.at(b) }
  claim names_at(blockers, a) == names_at(blockers, b)

  if blockers.size > 0 { same_names(blockers[..blockers.size - 1], a, b) }
}
