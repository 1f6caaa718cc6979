import ./helpers { mhz }

test "a band reads back from its text" (band: Band) { expect Band.read("{band}") == band }

test "a band is written in MHz, with no needless zeros" {
  expect "{mhz("3700.500 - 4200")}" == "3700.5-4200"
  expect "{mhz("0-0.000001")}" == "0-0.000001"
}

test "a band has to be a rising range of exact frequencies" {
  text =
    each("", "5", "5-", "-5-9", "5-5", "9-5", "1-2-3", "a-b", "1.0000001-2", "1-99999999999999")
  expect Band.read(text) is none
}

test "a band has its low edge, and not its high one" {
  expect mhz("10-20").has(10)
  expect mhz("10-20").has(19.999999)
  expect not mhz("10-20").has(20)
  expect not mhz("10-20").has(9.999999)
}
