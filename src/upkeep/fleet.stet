// Where each satellite is, and which filings it serves there.
import time { Date }
import ./band { Band, Mhz, covers }
import ./filing { Name }
import ./history { Arrival, Departure }
import ./orbit { Longitude, separation }
import ./refusal { Problem }

type Station { position: Longitude, filings: List<Name>, last_arrival: Date }
type Payload { satellite: Name, bands: List<Band> }

pub type Fleet { by_satellite: Map<Name, Station>, by_filing: Map<Name, List<Payload>> }
  // A satellite's station lists every filing that it serves, so leaving misses none.
  claim every filing, payloads in @by_filing {
    every payload in payloads {
      @by_satellite.get(payload.satellite) is some(station) and station.filings.has(filing)
    }
  }

  // It lists at least one, and only filings at which a satellite has arrived.
  claim every _, station in @by_satellite {
    not station.filings.is_empty() and every filing in station.filings { @has_visited(filing) }
  }

pub fn Fleet.new() -> Fleet {
  claim every filing: Name { not result.has_visited(filing) }

  Fleet { by_satellite: Map(), by_filing: Map() }
}

// Says whether any satellite has ever arrived at the filing.
pub spec fn Fleet.has_visited(self, filing: Name) -> Bool { @by_filing.has(filing) }

// Says whether the satellite is in place at the filing, and carries the frequency for it.
pub spec fn Fleet.carries(self, satellite: Name, filing: Name, frequency: Mhz) -> Bool {
  @by_filing.get(filing) is some(payloads) and any payload in payloads {
    payload.satellite == satellite and covers(payload.bands, frequency)
  }
}

pub spec fn Fleet.serves(self, filing: Name, frequency: Mhz) -> Bool {
  any satellite: Name { @carries(satellite, filing, frequency) }
}

// Returns the day on which the satellite last arrived at any filing, unless it has left since.
pub spec fn Fleet.last_arrival(self, satellite: Name) -> Date? {
  @by_satellite.get(satellite)?.last_arrival
}

// `position` is that of the filing. A satellite may serve several, if they're all in one place.
pub fn Fleet.arrive(edit self, arrival: Arrival, position: Longitude) {
  claim every filing: Name {
    if @has_visited(filing) { (old self).has_visited(filing) or filing == arrival.filing }
  }

  claim if succeeds {
    every name: Name, filing: Name, frequency: Mhz {
      @carries(name, filing, frequency)
        == ((old self).carries(name, filing, frequency) or arrival.brings(name, filing, frequency))
    }
  }

  claim if succeeds {
    every name: Name {
      @last_arrival(name)
        == if name == arrival.satellite {
          some(arrival.date)
        } else {
          (old self).last_arrival(name)
        }
    }
  }

  satellite = arrival.satellite
  vacant = Station { position, filings: [], last_arrival: arrival.date }
  edit station = @by_satellite.get_or_insert(satellite, vacant)
  if station.filings.has(arrival.filing) or separation(station.position, position) != 0 {
    fail Problem.still_in_place(satellite, station.filings[0])
  }

  station.filings.push(arrival.filing)
  station.last_arrival = arrival.date
  @by_filing.get_or_insert(arrival.filing, []).push(Payload { satellite, bands: arrival.bands })
}

// Returns the filings that the satellite was serving.
pub fn Fleet.leave(edit self, departure: Departure) -> List<Name> {
  claim every filing: Name { @has_visited(filing) == (old self).has_visited(filing) }
  claim if succeeds {
    every filing in result { @has_visited(filing) }
  }

  claim if succeeds {
    every name: Name, filing: Name, frequency: Mhz {
      @carries(name, filing, frequency)
        == ((old self).carries(name, filing, frequency) and name != departure.satellite)
    }
  }

  claim if succeeds {
    every filing: Name, frequency: Mhz {
      if (old self).carries(departure.satellite, filing, frequency) { result.has(filing) }
    }
  }

  claim succeeds
    == ((old self).last_arrival(departure.satellite) is some(day) and day != departure.date)
  claim every name: Name {
    name == departure.satellite or @last_arrival(name) == (old self).last_arrival(name)
  }

  // It leaves every filing at once, so a move that's listed arrival first would leave it at none.
  satellite = departure.satellite
  if @by_satellite.get(satellite)?.last_arrival == departure.date {
    fail Problem.left_after_arriving(satellite)
  }

  station = @by_satellite.swap_remove(satellite) else fail Problem.not_in_place(satellite)
  for at, filing in station.filings {
    invariant every other: Name { @by_filing.has(other) == (old @by_filing).has(other) }
    invariant every other, payloads in @by_filing {
      every payload: Payload {
        payloads.has(payload)
          == ((old @by_filing)[other].has(payload)
            and not (payload.satellite == satellite and station.filings[..at].has(other)))
      }
    }

    @by_filing[filing].retain(payload => payload.satellite != satellite)
  }

  station.filings
}

// Returns the bands that satellites in place carry for the filing.
pub fn Fleet.bands_for(self, filing: Name) -> List<Band> {
  claim every frequency: Mhz { covers(result, frequency) == @serves(filing, frequency) }

  payloads = @by_filing.get(filing) else return []
  payloads.flat_map(payload => payload.bands)
}
