// One filing, with a priority date and a stage for each slice of its spectrum.
import time { Date }
import unicode
import ./band { Band, Mhz, covers, edges_of }
import ./deadlines { Terms }
import ./orbit { Longitude }
import ./spectrum { Slice, Spectrum, tabulate }
import ./stage { Stage }

// Names are compared exactly, so a blank at either end would make another that looks the same.
pub type Name = Text
  where not it.is_blank(), "can't be blank",
    unicode.trim_where(it, is_blank).size == it.size, "can't begin or end with a blank"

// These are the characters that `Str.is_blank` counts, which are more than `unicode.trim` removes.
fn is_blank(char: Char) -> Bool {
  claim result == is_blank_char(Int(char))

  char.is_space() or char is '\u{200b}'..='\u{200d}' | '\u{2060}' | '\u{feff}'
}

pub data Holding { priority: Date, stage: Stage }

internal spec fn is_held(holding: Holding?, day: Date) -> Bool {
  holding is some(filed) and filed.stage.on(day) is not :lost(_)
}

internal spec fn is_lost(holding: Holding?, day: Date) -> Bool {
  holding is some(filed) and filed.stage.on(day) is :lost(_)
}

internal spec fn has_deadline(holding: Holding?, day: Date) -> Bool {
  holding is some(filed) and filed.stage.on(day) is :waiting(_) | :settling(_, _)
}

pub type Filing {
  pub readonly position: Longitude,
  pub readonly holdings: Spectrum<Holding>,
  // The frequencies that satellites in place carry, filed or not.
  pub readonly served: List<Band>,
}
  // Each slice's stage has kept up with the satellites.
  claim every frequency: Mhz {
    if @holdings.at(frequency) is some(holding) { holding.stage.fits(covers(@served, frequency)) }
  }

pub fn Filing.new(position: Longitude) -> Filing {
  claim result.position == position and result.served.is_empty()
  claim every frequency: Mhz { not result.has(frequency) }

  Filing { position, holdings: Spectrum.new(), served: [] }
}

// Says whether the frequency was ever filed, even if it has been lost since.
pub fn Filing.has(self, frequency: Mhz) -> Bool { @holdings.at(frequency) is not none }

// Says whether any frequency of the bands was ever filed.
pub fn Filing.has_any(self, bands: [Band]) -> Bool {
  claim result == any frequency: Mhz { covers(bands, frequency) and @has(frequency) }

  bands.any(band => @holdings.overlaps(band))
}

// Returns the lowest part of the bands that was never filed.
pub fn Filing.first_unfiled(self, bands: [Band]) -> Band? {
  claim if result is some(gap) {
    covers(bands, gap.low) and not @has(gap.low)
  } else {
    every frequency: Mhz { @has(frequency) or not covers(bands, frequency) }
  }

  gaps = tabulate(@holdings.edges() + edges_of(bands), frequency => {
    if covers(bands, frequency) and not @has(frequency) { some(true) } else { none }
  })

  gaps.slices.first()?.band
}

// Returns the lowest part of the bands that's lost by that day, as far as it was lost on one date,
// and that date.
pub fn Filing.first_loss(self, bands: [Band], day: Date) -> Slice<Date>? {
  claim (result is not none) == any frequency: Mhz {
    covers(bands, frequency) and is_lost(@holdings.at(frequency), day)
  }

  lost = @holdings.slices.filter(slice => {
    bands.any(band => band.overlap(slice.band) is not none)
      and slice.value.stage.on(day) is :lost(_)
  })

  // Every extension of frequencies in use comes this way, and shouldn't pay for `tabulate`.
  if lost.is_empty() { return none }
  losses = tabulate(edges_of(lost.map(slice => slice.band)) + edges_of(bands), frequency => {
    :lost(loss) = (try @holdings.at(frequency)).stage.on(day) else return none
    if covers(bands, frequency) { some(loss.on) } else { none }
  })

  losses.slices.first()
}

// Says whether any frequency of the bands has been filed, and passes the test on that day.
pub fn Filing.any_stage(self, bands: [Band], day: Date, passes: pure fn(Stage) -> Bool) -> Bool {
  claim result == any frequency: Mhz {
    covers(bands, frequency)
      and @holdings.at(frequency) is some(holding)
      and passes(holding.stage.on(day))
  }

  bands.any(band => @holdings.any_in(band, holding => passes(holding.stage.on(day))))
}

// Returns the filing's holding of a frequency, unless it was never filed or is lost by that day.
pub fn Filing.held(self, frequency: Mhz, day: Date) -> Holding? {
  claim if result is not none { result == @holdings.at(frequency) }
  claim if @holdings.at(frequency) is some(filed) {
    (result is none)
      == (filed.stage is :lost(_) or (filed.stage is :waiting(due) and due.last_day < day))
  }

  holding = try @holdings.at(frequency)
  if holding.stage.on(day) is :lost(_) { none } else { holding }
}

// Says whether any frequency of the bands is held on that day.
pub fn Filing.holds_any(self, bands: [Band], day: Date) -> Bool {
  claim result == any frequency: Mhz {
    covers(bands, frequency) and @held(frequency, day) is not none
  }

  @any_stage(bands, day, stage => stage is not :lost(_))
}

// Returns the priority dates of what's held on that day.
pub fn Filing.priorities(self, day: Date) -> Spectrum<Date> {
  claim every frequency: Mhz { result.at(frequency) == @held(frequency, day)?.priority }

  tabulate(@holdings.edges(), frequency => @held(frequency, day)?.priority)
}

// Files the bands today. Whatever is still held keeps its date, and the rest starts afresh.
pub fn Filing.add(edit self, bands: [Band], terms: Terms) {
  claim @position == old @position and @served == old @served
  claim every frequency: Mhz {
    @has(frequency) == ((old self).has(frequency) or covers(bands, frequency))
  }

  claim every frequency: Mhz {
    if covers(bands, frequency) and (old self).held(frequency, terms.today) is none {
      @held(frequency, terms.today) is some(added)
        and added.priority == terms.today
        and added.stage == Stage.new(terms).after_moves(terms, covers(@served, frequency))
    } else {
      @holdings.at(frequency) == (old @holdings).at(frequency)
    }
  }

  @holdings = tabulate(@holdings.edges() + edges_of(bands) + edges_of(@served), frequency => {
    if covers(bands, frequency) and @held(frequency, terms.today) is none {
      stage = Stage.new(terms).after_moves(terms, covers(@served, frequency))
      Holding { priority: terms.today, stage }
    } else {
      @holdings.at(frequency)
    }
  })
}

// Gives up the bands today. They stay in the filing, as lost slices.
pub fn Filing.withdraw(edit self, bands: [Band], today: Date) {
  claim @position == old @position and @served == old @served
  claim every frequency: Mhz {
    @holdings.at(frequency)?.priority == (old @holdings).at(frequency)?.priority
  }

  claim every frequency: Mhz {
    if covers(bands, frequency) {
      @held(frequency, today) is none
        and if (old @holdings).at(frequency) is some(before) {
          @holdings.at(frequency)?.stage == before.stage.withdrawn(today)
        }
    } else {
      @holdings.at(frequency) == (old @holdings).at(frequency)
    }
  }

  @holdings = tabulate(@holdings.edges() + edges_of(bands), frequency => {
    holding = try @holdings.at(frequency)
    if not covers(bands, frequency) { return holding }
    Holding { ..holding, stage: holding.stage.withdrawn(today) }
  })
}

// Gives the bands until that day, wherever they have a deadline that's sooner.
pub fn Filing.extend(edit self, bands: [Band], today: Date, until: Date) {
  claim @position == old @position and @served == old @served
  claim every frequency: Mhz {
    if covers(bands, frequency) and (old @holdings).at(frequency) is some(before) {
      @holdings.at(frequency) is some(after)
        and after.priority == before.priority
        and after.stage == before.stage.extended(today, until)
    } else {
      @holdings.at(frequency) == (old @holdings).at(frequency)
    }
  }

  @holdings = tabulate(@holdings.edges() + edges_of(bands), frequency => {
    holding = try @holdings.at(frequency)
    if not covers(bands, frequency) { return holding }
    Holding { ..holding, stage: holding.stage.extended(today, until) }
  })
}

// Records what satellites carry once all of today's have come and gone.
pub fn Filing.serve(edit self, take served: List<Band>, terms: Terms) {
  claim @position == old @position and @served == old served
  claim every frequency: Mhz { @has(frequency) == (old self).has(frequency) }
  claim every frequency: Mhz {
    if (old @holdings).at(frequency) is some(before) {
      @holdings.at(frequency) is some(after)
        and after.priority == before.priority
        and after.stage == before.stage.after_moves(terms, covers(old served, frequency))
    }
  }

  @holdings = tabulate(@holdings.edges() + edges_of(served), frequency => {
    holding = try @holdings.at(frequency)
    Holding { ..holding, stage: holding.stage.after_moves(terms, covers(served, frequency)) }
  })

  @served = served
}
