// Gives a value to each of some frequencies, and keeps those with equal values together as slices.
import ./band { Band, Mhz, edges_of }

pub data Slice<Value> { band: Band, value: Value }

pub type Spectrum<Value> { pub readonly slices: List<Slice<Value>> }
  claim are_in_order(@slices)

// Says that the slices rise in frequency, and that no two overlap.
pub spec fn are_in_order<Value>(slices: [Slice<Value>]) -> Bool {
  every j in 0..slices.size {
    every i in 0..j { slices[i].band.high <= slices[j].band.low }
  }
}

pub fn Spectrum.new<Value: Copy>() -> Spectrum<Value> {
  claim every frequency: Mhz { result.at(frequency) is none }

  Spectrum { slices: [] }
}

// Returns the value of the slice that has this frequency, if there is one.
pub fn Spectrum.at<Value: Copy>(self, frequency: Mhz) -> Value? {
  claim (result is none) == every slice in @slices { not slice.band.has(frequency) }
  claim every slice in @slices {
    if slice.band.has(frequency) { identical(result, some(slice.value)) }
  }

  slice = try @slices.get(@slices.partition_point(below => below.band.high <= frequency))
  if slice.band.low <= frequency { slice.value } else { none }
}

// Says whether any frequency in the band has a value.
internal fn Spectrum.overlaps<Value: Copy>(self, band: Band) -> Bool {
  claim result == any frequency: Mhz { band.has(frequency) and @at(frequency) is not none }

  first = @slices.partition_point(below => below.band.high <= band.low)
  @slices.get(first) is some(slice) and slice.band.low < band.high
}

// Says whether any frequency in the band has a value that passes the test.
pub fn Spectrum.any_in<Value: Copy>(self, band: Band, passes: pure fn(Value) -> Bool) -> Bool {
  claim result == any frequency: Mhz {
    band.has(frequency) and @at(frequency) is some(value) and passes(value)
  }

  first = @slices.partition_point(below => below.band.high <= band.low)
  for at in first..@slices.size {
    invariant every done in first..at { not passes(@slices[done].value) }

    slice = @slices[at]
    if band.high <= slice.band.low { break }
    if passes(slice.value) { return true }
  }

  false
}

// Returns the frequencies at which the value may change.
pub fn Spectrum.edges<Value: Copy>(self) -> List<Mhz> {
  claim every a: Mhz, b: Mhz {
    if are_together(result, a, b) { identical(@at(a), @at(b)) }
  }

  claim every frequency: Mhz {
    if @at(frequency) is not none { is_within(result, frequency) }
  }

  edges_of(@slices.map(slice => slice.band))
}

// Says that none of the edges parts the two frequencies.
pub spec fn are_together(edges: [Mhz], a: Mhz, b: Mhz) -> Bool {
  every edge in edges { (edge <= a) == (edge <= b) }
}

// Says that the frequency lies between the lowest edge and the highest.
pub spec fn is_within(edges: [Mhz], frequency: Mhz) -> Bool {
  (any edge in edges { edge <= frequency }) and (any edge in edges { frequency < edge })
}

// Builds the spectrum that has `value_at(frequency)` at each frequency, in as few slices as it can.
// `edges` lists, in any order, every frequency at which that value may change. All splitting and
// joining happens here, so the rest of the library only has to reason about one frequency.
pub fn tabulate<Value: Equal + Copy + Owned>(
  edges: [Mhz],
  value_at: pure fn(Mhz) -> Value?,
) -> Spectrum<Value> {
  proved require every a: Mhz, b: Mhz {
    if are_together(edges, a, b) { value_at(a) == value_at(b) }
  }

  proved require every frequency: Mhz {
    if value_at(frequency) is not none { is_within(edges, frequency) }
  }

  claim every frequency: Mhz { result.at(frequency) == value_at(frequency) }

  var cuts = edges.sorted()
  cuts.dedup()
  var slices = List<Slice<Value>>()
  for i in 1..cuts.size {
    // Each piece starts at or above the end of the slices so far, which is why none overlap.
    invariant are_in_order(slices)
    invariant every slice in slices { slice.band.high <= cuts[i - 1] }
    invariant every slice in slices {
      every frequency: Mhz {
        if slice.band.has(frequency) { value_at(frequency) == slice.value }
      }
    }

    invariant every frequency: Mhz {
      if value_at(frequency) is not none {
        cuts.size > 0
          and (cuts[i - 1] <= frequency or any slice in slices { slice.band.has(frequency) })
      }
    }

    piece = Band { low: cuts[i - 1], high: cuts[i] }
    prove every frequency: Mhz {
      if piece.has(frequency) { are_together(edges, piece.low, frequency) }
    }

    value = value_at(piece.low) else continue
    if edit slices.last() is some(last) and last.band.high == piece.low and last.value == value {
      last.band.high = piece.high
    } else {
      slices.push(Slice { band: piece, value })
    }
  }

  Spectrum { slices }
}
