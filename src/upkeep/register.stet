// Replays a history, to find how every filing stands on a given day.
import time { Date }
import ./band { Band, Mhz, covers, edges_of }
import ./deadlines { Terms }
import ./filing { Filing, Name }
import ./fleet { Fleet }
import ./history { Agreement, Amendment, Arrival, Event, Problem, Refusal, Submission }
import ./neighbor { Neighbor }
import ./orbit { contested_bands }
import ./rules { Rules }
import ./spectrum { Spectrum, tabulate }
import ./status { Status }

pub type Register {
  pub readonly rules: Rules,
  pub readonly on: Date,
  // These are in the order that they were filed.
  filings: Map<Text, Filing> = Map(),
  agreements: Map<(Text, Text), List<Agreement>> = Map(),
  fleet: Fleet = Fleet.new(),
  // The filings whose satellites have moved today, and whose slices don't show that yet.
  moved: Set<Name> = Set(),
}

// Applies the events up to the end of the day `on`, and ignores later ones.
pub fn replay(rules: Rules, history: [Event], on: Date) -> Register {
  var register = Register { rules, on }
  for batch in in_order_of_effect(history, on).chunks_by(index => history[index].turn()) {
    date = history[batch[0]].date()
    terms = rules.deadlines.terms(date)
      else fail Refusal { index: batch[0], date, problem: :past_the_calendar }
    for index in batch {
      register.record(history[index], terms) catch problem { fail Refusal { index, date, problem } }
    }

    register.finish_moves(terms)
  }

  register
}

// Returns the names of the filings, in the order that they were filed.
pub fn Register.names(self) -> List<Text> { @filings.keys() }

// Returns the status of each slice of the filing, or none if it hasn't been filed.
pub fn Register.report(self, name: Str) -> Spectrum<Status>? {
  filing = try @filings.get(name)
  neighbors = @neighbors(name, filing)
  var edges = filing.holdings.edges()
  for neighbor in neighbors { edges += neighbor.edges() }
  tabulate(edges, frequency => status_at(filing, neighbors, frequency, @on))
}

fn status_at(filing: Filing, neighbors: [Neighbor], frequency: Mhz, day: Date) -> Status? {
  holding = try filing.holdings.at(frequency)
  if filing.held(frequency, day) is none { return Status.new(holding, [], day) }

  var coordinate_with = List<Name>()
  for neighbor in neighbors {
    if neighbor.blocks(frequency, holding.priority, day) { coordinate_with.push(neighbor.name) }
  }

  Status.new(holding, coordinate_with, day)
}

// Returns the other filings that are close enough to interfere in some band.
fn Register.neighbors(self, name: Str, own: Filing) -> List<Neighbor> {
  var neighbors = List<Neighbor>()
  for other, filing in @filings {
    contested = contested_bands(@rules.spacing, own.position, filing.position)
    if contested.is_empty() or other == name { continue }
    neighbors.push(Neighbor {
      name: other,
      filing,
      contested,
      agreements: @agreements_between(name, other),
    })
  }

  neighbors
}

fn Register.agreements_between(self, a: Str, b: Str) -> [Agreement] {
  @agreements.get(pair(a, b)) else []
}

// Returns the indexes of the events up to that day.
fn in_order_of_effect(history: [Event], on: Date) -> List<Int> {
  var indexes = List.filled_by(history.size, index => index)
  indexes.retain(index => history[index].date() <= on)
  indexes.sort_by(index => history[index].turn())
  indexes
}

fn Register.record(edit self, event: Event, terms: Terms) {
  match event {
    :file(submission) => @file(submission, terms)
    :amend(amendment) => @amend(amendment, terms)
    :agree(agreement) => @agree(agreement)
    :arrive(arrival) => @arrive(arrival)
    :leave(departure) => @moved.extend(@fleet.leave(departure.satellite))
  }
}

fn Register.file(edit self, submission: Submission, terms: Terms) {
  if @filings.has(submission.filing) { fail Problem.already_filed(submission.filing) }
  check_spacing_covers(@rules, submission.bands)

  var filing = Filing.new(submission.position)
  filing.add(submission.bands, terms)
  @filings[submission.filing] = filing
}

fn Register.amend(edit self, amendment: Amendment, terms: Terms) {
  edit filing = @filings.get(amendment.filing) else fail Problem.unknown_filing(amendment.filing)
  check_spacing_covers(@rules, amendment.add)
  check_withdrawal(filing, amendment)

  filing.withdraw(amendment.withdraw, terms.today)
  filing.add(amendment.add, terms)
}

fn Register.agree(edit self, agreement: Agreement) {
  for name in [agreement.filing, agreement.neighbor] {
    if not @filings.has(name) { fail Problem.unknown_filing(name) }
  }

  if agreement.filing == agreement.neighbor { fail Problem.agrees_with_itself(agreement.filing) }
  @agreements.get_or_insert(pair(agreement.filing, agreement.neighbor), []).push(agreement)
}

// An agreement binds both filings, whichever it names first.
fn pair(a: Str, b: Str) -> (Text, Text) {
  if a < b { (a, b) } else { (b, a) }
}

fn Register.arrive(edit self, arrival: Arrival) {
  filing = @filings.get(arrival.filing) else fail Problem.unknown_filing(arrival.filing)
  @fleet.arrive(arrival, filing.position)
  @moved.add(arrival.filing)
}

// Slices only see the outcome of a day's moves, so that a handover on one day leaves no gap.
fn Register.finish_moves(edit self, terms: Terms) {
  for name in replace(edit @moved, Set()) { @filings[name].serve(@fleet.bands_for(name), terms) }
}

// With no rule, a frequency would have no neighbors, and could be wrongly reported as protected.
fn check_spacing_covers(rules: Rules, bands: [Band]) {
  ruled = rules.spacing.map(rule => rule.band)
  if first_gap(bands, ruled) is some(gap) { fail Problem.no_spacing_rule(gap) }
}

// Either mistake could cost the office a priority date that it meant to keep.
fn check_withdrawal(filing: Filing, amendment: Amendment) {
  filed = filing.holdings.slices.map(slice => slice.band)
  if first_gap(amendment.withdraw, filed) is some(gap) { fail Problem.never_filed(gap) }
  for band in amendment.withdraw {
    if amendment.add.filter_map(added => added.overlap(band)).first() is some(overlap) {
      fail Problem.added_and_withdrawn(overlap)
    }
  }
}

// Returns the lowest part of `wanted` that isn't in `allowed`.
fn first_gap(wanted: [Band], allowed: [Band]) -> Band? {
  gaps = tabulate(edges_of(wanted) + edges_of(allowed), frequency => {
    if covers(wanted, frequency) and not covers(allowed, frequency) { some(true) } else { none }
  })

  gaps.slices.first()?.band
}
