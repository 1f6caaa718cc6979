// How every filing stands on a given day. replay.stet builds a register, and answers.stet reads it.
part answers, replay

// The other parts don't run. laws/ says what users can rely on, vocabulary/ defines the terms that
// the claims share, and proofs/ has the lemmas.
part laws/agendas, laws/coordination, laws/extensions, laws/lifetime, laws/mistakes, laws/slices
part laws/standings
part vocabulary/history, vocabulary/register, vocabulary/replay, vocabulary/reports
part vocabulary/standings, vocabulary/track
part proofs/agendas, proofs/coordination, proofs/days, proofs/extensions, proofs/lifetime
part proofs/mistakes, proofs/replay, proofs/satellites, proofs/standings, proofs/track

import time { Date }
import ./agenda { Item, do_bands_rise, list_items, lists }
import ./band { Band, Mhz, covers }
import ./deadlines { Deadlines, Period, Terms }
import ./filing { Filing, Holding, Name, has_deadline, is_held, is_lost }
import ./fleet { Fleet }
import ./history {
  Agreement, Amendment, Arrival, Departure, Event, Extension, Submission, is_served,
}
import ./neighbor { Neighbor, are_distinct, assess }
import ./orbit { Longitude, Spacing, are_neighbors, contested_bands, separation }
import ./refusal {
  Additions, Problem, Refusal, check_arrival, check_extension, check_spacing_covers,
  check_withdrawal,
}
import ./rules { Rules }
import ./spectrum { Spectrum }
import ./stage { Cause, Deadline, Duty, Loss, Stage }
import ./status { Action, Status, due_date }

pub type Register {
  pub readonly rules: Rules,
  pub readonly on: Date,
  // These are in the order that they were filed.
  filings: Map<Name, Filing> = Map(),
  agreements: Map<(Name, Name), List<Agreement>> = Map(),
  fleet: Fleet = Fleet.new(),
  // The filings whose satellites have moved today, and whose slices don't show that yet.
  moved: Set<Name> = Set(),
}
  // Satellites only come and go at filings that exist.
  claim every name: Name {
    if @moved.has(name) or @fleet.has_visited(name) { @filings.has(name) }
  }

fn Register.agreements_between(self, a: Name, b: Name) -> [Agreement] {
  @agreements.get(pair(a, b)) else []
}

// An agreement binds both filings, whichever it names first.
fn pair(a: Name, b: Name) -> (Name, Name) {
  if a < b { (a, b) } else { (b, a) }
}
