import ./helpers { mhz }

test "separation is measured the short way around" {
  expect separation(19.2, 13) == 6.2
  expect separation(-1, 1) == 2
  expect separation(178, -177.5) == 4.5
  expect separation(-180, 180) == 0
  expect separation(-90, 90) == 180
}

test "filings are neighbors in each band whose rule reaches that far" {
  spacing = [
    Spacing { band: mhz("3400-4200"), within_degrees: 7 },
    Spacing { band: mhz("4000-5000"), within_degrees: 6 },
  ]

  expect contested_bands(spacing, 10, 16) == [mhz("3400-4200"), mhz("4000-5000")]
  expect contested_bands(spacing, 10, 3) == [mhz("3400-4200")]
  expect contested_bands(spacing, 10, 17.001).is_empty()
}
