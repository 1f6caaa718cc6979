// Decides whether one filing still has to coordinate a frequency with another.
import time { Date }
import ./band { Band, Mhz, covers, edges_of }
import ./filing { Filing, Name }
import ./history { Agreement }

// Another filing, as the one that's being reported on sees it.
pub data Neighbor {
  name: Name,
  filing: read Filing,
  contested: List<Band>,    // the bands in which the two are close enough to interfere
  agreements: [Agreement],  // those between the two
}

// Says whether a frequency that's held with this priority date has to be coordinated on that day.
pub fn Neighbor.blocks(self, frequency: Mhz, priority: Date, day: Date) -> Bool {
  if not covers(@contested, frequency) { return false }
  theirs = @filing.held(frequency, day) else return false

  // On a tie, each blocks the other. An agreement is only about what both had filed by its date.
  theirs.priority <= priority
    and not @agreements.any(
      agreement => priority <= agreement.date and covers(agreement.bands, frequency)
    )
}

// Returns the frequencies at which `blocks` may change its answer.
pub fn Neighbor.edges(self) -> List<Mhz> {
  var edges = @filing.holdings.edges() + edges_of(@contested)
  for agreement in @agreements { edges += edges_of(agreement.bands) }
  edges
}
