import ./helpers { mhz }

fn Spectrum.marked<Value: Equal + Copy + Owned>(self, band: Band, mark: Value?) -> Spectrum<Value> {
  tabulate(@edges() + edges_of([band]), frequency => {
    if band.has(frequency) { mark } else { @at(frequency) }
  })
}

fn shown(spectrum: Spectrum<Int>) -> Text {
  spectrum.slices.map(slice => "{slice.band}={slice.value}").join(" ")
}

test "a slice splits where its values differ, and joins up when they're equal again" {
  whole = Spectrum<Int>.new().marked(mhz("10-40"), 1)
  split = whole.marked(mhz("20-30"), 2)
  expect shown(split) == "10-20=1 20-30=2 30-40=1"
  expect split.marked(mhz("15-35"), 1) == whole
}

test "equal values aren't joined across a gap" {
  spectrum = Spectrum<Int>.new().marked(mhz("10-40"), 1).marked(mhz("20-30"), none)
  expect shown(spectrum) == "10-20=1 30-40=1"
  expect spectrum.at(each(9, 20, 29.999999, 40)) is none
}

test "any_in looks at just the slices that overlap the band" {
  spectrum = Spectrum<Int>.new().marked(mhz("10-20"), 1).marked(mhz("30-40"), 2)
  expect spectrum.any_in(mhz(each("0-50", "39.999999-50", "20-30.000001")), value => value == 2)
  expect not spectrum.any_in(mhz("0-30"), value => value == 2)
  expect not spectrum.any_in(mhz(each("0-10", "20-30", "40-50")), _ => true)
}
