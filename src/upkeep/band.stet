// Frequencies, and ranges of them.

pub type SixPlaces = Decimal(6)

// A frequency in megahertz, exact to the hertz.
pub type Mhz = SixPlaces where it >= 0

// The frequencies from `low` up to but not including `high`, so bands that touch don't overlap.
pub data Band { low: Mhz, high: Mhz } where low < high

pub const every_frequency = Band { low: 0, high: SixPlaces.units(Int.max_value()) }

pub fn Band.has(self, frequency: Mhz) -> Bool { @low <= frequency < @high }

// Returns the frequencies that both bands have, if there are any.
pub fn Band.overlap(self, other: Band) -> Band? {
  low = max(@low, other.low)
  high = min(@high, other.high)
  if low < high { Band { low, high } } else { none }
}

pub fn covers(bands: [Band], frequency: Mhz) -> Bool { bands.any(band => band.has(frequency)) }

// Returns the frequencies at which any of the bands starts or ends.
pub fn edges_of(bands: [Band]) -> List<Mhz> {
  claim every band in bands { result.has(band.low) and result.has(band.high) }

  bands.map(band => band.low) + bands.map(band => band.high)
}

Band is Shown {
  fn text(self) -> Text {
    "{@low.text().without_trailing_zeros()}-{@high.text().without_trailing_zeros()}"
  }
}

pub Band is FromText {
  misfit = "must be a rising range in MHz, such as 3700-4200"

  fn read(text: Str) -> Band? {
    (start, end) = text.cut('-')
    low = try read_mhz(start)
    high = try read_mhz(try end)
    if low < high { Band { low, high } } else { none }
  }
}

fn read_mhz(text: Str) -> Mhz? { Mhz.of(try SixPlaces.read(text.trim())) }
