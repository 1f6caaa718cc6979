// Where each satellite is, and which filings it serves there.
import ./band { Band }
import ./filing { Name }
import ./history { Arrival, Problem }
import ./orbit { Longitude, separation }

type Station { position: Longitude, filings: List<Name> }
type Payload { satellite: Name, bands: List<Band> }

pub type Fleet { by_satellite: Map<Name, Station>, by_filing: Map<Name, List<Payload>> }

pub fn Fleet.new() -> Fleet { Fleet { by_satellite: Map(), by_filing: Map() } }

// `position` is that of the filing. A satellite may serve several, if they're all in one place.
pub fn Fleet.arrive(edit self, arrival: Arrival, position: Longitude) {
  satellite = arrival.satellite
  edit station = @by_satellite.get_or_insert(satellite, Station { position, filings: [] })
  if station.filings.has(arrival.filing) or separation(station.position, position) != 0 {
    fail Problem.still_in_place(satellite, station.filings[0])
  }

  station.filings.push(arrival.filing)
  @by_filing.get_or_insert(arrival.filing, []).push(Payload { satellite, bands: arrival.bands })
}

// Returns the filings that the satellite was serving.
pub fn Fleet.leave(edit self, satellite: Name) -> List<Name> {
  station = @by_satellite.swap_remove(satellite) else fail Problem.not_in_place(satellite)
  for filing in station.filings {
    @by_filing[filing].retain(payload => payload.satellite != satellite)
  }

  station.filings
}

// Returns the bands that satellites in place carry for the filing.
pub fn Fleet.bands_for(self, filing: Name) -> List<Band> {
  payloads = @by_filing.get(filing) else return []
  payloads.flat_map(payload => payload.bands)
}
