// Positions in the geostationary orbit, and how close two can be before they have to coordinate.
import ./band { Band, Mhz, covers }

pub type Degrees = Decimal(3)

// East is positive. -180 and 180 are the same place.
pub type Longitude = Degrees where -180 <= it <= 180
pub type Separation = Degrees where 0 <= it <= 180

// Filings that are this far apart, or closer, have to coordinate the frequencies in the band.
pub data Spacing { band: Band, within_degrees: Separation }

// Returns the angle between two positions, the short way around the orbit.
pub fn separation(a: Longitude, b: Longitude) -> Separation {
  claim (a + result - b).units % 360_000 == 0 or (b + result - a).units % 360_000 == 0

  angle: Degrees = if a < b { b - a } else { a - b }
  if angle <= 180 { angle } else { 360 - angle }
}

// Returns the bands in which filings at these two positions are neighbors.
pub fn contested_bands(spacing: [Spacing], a: Longitude, b: Longitude) -> List<Band> {
  claim every frequency: Mhz {
    covers(result, frequency) == are_neighbors(spacing, a, b, frequency)
  }

  apart = separation(a, b)
  spacing.filter(rule => apart <= rule.within_degrees).map(rule => rule.band)
}

// Where rules overlap, it's enough that one of them applies.
pub spec fn are_neighbors(spacing: [Spacing], a: Longitude, b: Longitude, frequency: Mhz) -> Bool {
  any rule in spacing {
    rule.band.has(frequency) and separation(a, b) <= rule.within_degrees
  }
}
