// Checks which histories are refused: first by examples, and then against a model that's a plain
// reading of NOTES.md and README.md.
import random
import ./helpers { agree, amend, arrive, day, extend, file, leave, mhz, refusal_of, usual_rules }
import ./orbit { Longitude }
import ./register { replay }

// Returns why an event is refused after A has filed 10-20.
fn problem_with(events: [Event]) -> Problem? {
  refusal_of([file("2020-01-01", "A", 10, "10-20")] + events, day("9999-12-31"))?.problem
}

test "a refusal names the event by its place in the history as given" {
  history = [file("2020-01-01", "A", 10, "10-20"), amend("2019-12-31", "A", add: "20-30")]
  refusal = Refusal { index: 1, date: day("2019-12-31"), problem: :unknown_filing("A") }
  expect replay(usual_rules(), history, day("2020-01-01")) fails refusal
  expect "{refusal}" == "event [1] on 2019-12-31: A hasn't been filed by then"
}

test "a mistake after the report's day is ignored, and the earliest of several is named" {
  history = [
    leave("2022-01-01", "one"),
    file("2020-01-01", "A", 10, "10-20"),
    agree("2021-01-01", "A", "A"),
  ]
  expect refusal_of(history, day("2020-12-31")) is none
  expect refusal_of(history, day(each("2021-01-01", "2022-01-01")))?.index == 2
}

test "filings and amendments that can't be right are refused" {
  date = "2021-01-01"
  expect problem_with([file(date, "A", 50, "30-40")]) == :already_filed("A")
  expect problem_with([file(date, "B", 50, "90-210")]) == :no_spacing_rule(mhz("200-210"))
  expect problem_with([amend(date, "A", add: "300-310")]) == :no_spacing_rule(mhz("300-310"))
  expect problem_with([amend(date, "A", withdraw: "15-25")]) == :never_filed(mhz("20-25"))
  expect problem_with([amend(date, "A", add: "15-30", withdraw: "10-18")])
    == :added_and_withdrawn(mhz("15-18"))
  expect problem_with([amend(date, "A", add: "18-30", withdraw: "10-18")]) is none
  expect problem_with([amend("9999-01-01", "A", add: "20-30")]) == :past_the_calendar
}

test "an agreement needs two different filings that exist" {
  expect problem_with([agree("2021-01-01", "A", "B")]) == :unknown_filing("B")
  expect problem_with([agree("2021-01-01", "B", "A")]) == :unknown_filing("B")
  expect problem_with([agree("2021-01-01", "A", "A")]) == :agrees_with_itself("A")
}

test "a satellite can't be in two places, or leave where it isn't" {
  date = "2021-01-01"
  at_a = arrive(date, "one", "A", "10-20")
  at_b = arrive(date, "one", "B", "10-20")
  b = file(date, "B", 50, "10-20")
  expect problem_with([at_b]) == :unknown_filing("B")
  expect problem_with([at_a, at_a]) == :still_in_place("one", "A")
  expect problem_with([b, at_a, at_b]) == :still_in_place("one", "A")
  earlier_at_a = arrive("2020-12-31", "one", "A", "10-20")
  expect problem_with([b, earlier_at_a, leave(date, "one"), at_b]) is none
  expect problem_with([leave(date, "one")]) == :not_in_place("one")
}

test "a satellite can't leave after it has arrived that day, at any filing" {
  date = "2021-01-01"
  start = [file("2020-01-01", "B", 10, "10-20"), arrive("2020-06-01", "one", "A", "10-20")]
  at_b = arrive(date, "one", "B", "10-20")
  gone = leave(date, "one")
  expect problem_with(start + [at_b, gone]) == :left_after_arriving("one")
  expect problem_with(start + [gone, at_b, gone]) == :left_after_arriving("one")
  expect problem_with(start + [gone, at_b]) is none
  expect problem_with(start + [arrive(date, "two", "B", "10-20"), gone]) is none
}

test "an arrival has to carry something that its own filing has filed by the end of the day" {
  date = "2021-01-01"
  elsewhere = [file(date, "B", 10, "20-30"), amend(date, "B", add: "30-40")]
  arrival = arrive(date, "one", "A", "20-40")
  expect problem_with(elsewhere + [arrival]) == :carries_nothing_filed("one", "A")
  expect problem_with([arrival, amend(date, "A", add: "39-50")]) is none
  expect problem_with([
    amend("2020-06-01", "A", withdraw: "10-20"),
    arrive(date, "one", "A", "10-11"),
  ]) is none
}

test "extensions that can't be right are refused" {
  date = "2021-01-01"
  expect problem_with([extend(date, "B", until: date)]) == :unknown_filing("B")
  expect problem_with([extend(date, "A", until: date, extended: "15-25")])
    == :extended_but_never_filed(mhz("20-25"))
  expect problem_with([extend(date, "A", until: "2020-12-31")])
    == :extended_into_the_past(day("2020-12-31"))
  expect problem_with([extend(date, "A", until: each(date, "9999-12-31"))]) is none
  expect problem_with([extend("2030-01-01", "A", until: "2031-01-01", extended: "12-18")])
    == :extended_too_late(mhz("12-18"), day("2027-01-02"))
}

test "an extension is too late for what's withdrawn, unless it also covers a deadline" {
  date = "2021-01-01"
  withdrawal = amend(date, "A", withdraw: "10-15")
  whole = extend(date, "A", until: date)
  too_late = Problem.extended_too_late(mhz("10-15"), day(date))
  expect problem_with([extend(date, "A", until: date, extended: "10-15"), withdrawal]) == too_late
  expect problem_with([whole, withdrawal]) is none

  // The first stay has its last day to go, and the second is complete at the end of today.
  expect problem_with([whole, withdrawal, arrive("2020-10-05", "one", "A", "10-20")]) is none
  expect problem_with([whole, withdrawal, arrive("2020-10-04", "one", "A", "10-20")]) == too_late
}

fn reason(problem: Problem) -> Text {
  refusal = Refusal { index: 0, date: day("2020-01-01"), problem }
  "{refusal}".trim_prefix("event [0] on 2020-01-01: ")
}

test reason {
  :already_filed("A")              => "A has already been filed"
  :never_filed(mhz("1-2"))         => "1-2 MHz can't be withdrawn, as it was never filed"
  :added_and_withdrawn(mhz("1-2")) => "1-2 MHz is both added and withdrawn"
  :agrees_with_itself("A")         => "A can't agree with itself"
  :still_in_place("one", "A")      => "one hasn't left A"
  :not_in_place("one")             => "one can't leave, as it isn't in place"
  :past_the_calendar               => "its deadlines would fall after the year 9999"
}

// The rest of this file is the model. Its events are drawn from so few names and channels that most
// of them touch each other.

// A and B are in one place, and C is in another.
table Network | east: Int | position: Longitude {
  a           | 180       | 180
  b           | 180       | -180
  c           | 10        | 10
}

// No spacing rule covers the last channel.
table Channel | band: Str {
  low         | "180-190"
  high        | "190-200"
  unruled     | "200-210"
}

type Satellite = one | two

type Step =
  | file(Network, Channel)
  | amend(Network, add: Channel, withdraw: Channel?)
  | agree(Network, Network)
  | arrive(Satellite, Network, Channel)
  | leave(Satellite)
  | extend(Network, Channel?, days: Int)

fn Step.event(self, date: Str) -> Event {
  match self {
    :file(network, channel) => file(date, network.name, network.position, channel.band)
    :amend(network, add, withdraw) => amend(date, network.name, add.band, withdraw?.band else "")
    :agree(network, other) => agree(date, network.name, other.name)
    :arrive(satellite, network, channel) => {
      // It also carries a band that nobody files.
      arrive(date, satellite.name, network.name, "18-19 {channel.band}")
    }
    :leave(satellite) => leave(date, satellite.name)
    :extend(network, channel, days) => {
      until = day(date).plus_days(days) else panic("in range")
      extend(date, network.name, "{until}", channel?.band)
    }
  }
}

// The order in which a day's steps apply.
fn Step.rank(self) -> Int {
  match self {
    :file(_, _) => 0
    :arrive(_, _, _) | :leave(_) => 1
    :amend(_, _, _) => 2
    :agree(_, _) => 3
    :extend(_, _, _) => 4
  }
}

// Everything happens on 1 January, so a deadline is a year. `is_in_use` is as of the day before.
type Life { deadline: Int, is_in_use: Bool = false, is_lost: Bool = false }

type World {
  year: Int = 1999,
  filed: Map<(Network, Channel), Life> = Map(),
  in_place: List<(Satellite, Network, Channel)> = [],
}

fn World.has(self, network: Network) -> Bool { @filed.any(((other, _), _) => other == network) }

fn World.is_served(self, network: Network, channel: Channel) -> Bool {
  @in_place.any(((_, at, carried)) => at == network and carried == channel)
}

fn World.has_deadline(self, network: Network, channel: Channel) -> Bool {
  life = @filed[(network, channel)]
  not life.is_lost and not (life.is_in_use and @is_served(network, channel))
}

// Returns the filed channels that an extension is about.
fn World.covered(self, network: Network, named: Channel?) -> List<Channel> {
  Channel.all.filter(channel => @filed.has((network, channel)) and (named else channel) == channel)
}

// Returns the new year's date.
fn World.pass_year(edit self) -> Text {
  @year += 1
  for (network, channel) in @filed.keys() {
    is_served = @is_served(network, channel)
    edit life = @filed[(network, channel)]
    life.is_in_use = is_served
    if is_served { life.deadline = @year + 3 }
    if life.deadline < @year { life.is_lost = true }
  }

  "{@year}-01-01"
}

// `earlier` and `later` have the steps of the same day that apply before this one, and after it.
fn World.allows(self, step: Step, earlier: [Step] = [], later: [Step] = []) -> Bool {
  match step {
    :file(network, channel) => not @has(network) and channel != :unruled
    :amend(network, add, withdraw) => @has(network)
      and add != :unruled
      and if withdraw is some(gone) { gone != add and @filed.has((network, gone)) } else { true }
    :agree(network, other) => network != other and @has(network) and @has(other)
    :arrive(satellite, network, channel) => @has(network)
      and (@filed.has((network, channel))
        or later.any(other => other is :amend(to, added, _) and to == network and added == channel))
      and @in_place.all(((name, at, _)) => {
        name != satellite or (at != network and at.east == network.east)
      })
    :leave(satellite) => @in_place.any(((name, _, _)) => name == satellite)
      and not earlier.any(other => other is :arrive(name, _, _) and name == satellite)
    :extend(network, named, days) => {
      covered = @covered(network, named)
      is_late = covered.any(channel => @filed[(network, channel)].is_lost)
        and not covered.any(channel => @has_deadline(network, channel))
      days >= 0 and not covered.is_empty() and not is_late
    }
  }
}

fn World.apply(edit self, step: Step) {
  match step {
    :file(network, channel) | :amend(network, channel, _) => {
      is_held = @filed.get((network, channel)) is some(life) and not life.is_lost
      if not is_held { @filed[(network, channel)] = Life { deadline: @year + 7 } }
      if step is :amend(_, _, some(gone)) { @filed[(network, gone)].is_lost = true }
    }
    :agree(_, _) => {}
    :extend(network, named, days) => for channel in @covered(network, named) {
      if not @has_deadline(network, channel) { continue }
      edit life = @filed[(network, channel)]
      life.deadline = max(life.deadline, @year + days / 365)
    }
    :arrive(satellite, network, channel) => @in_place.push((satellite, network, channel))
    :leave(satellite) => @in_place.retain(((name, _, _)) => name != satellite)
  }
}

fn every_step() -> List<Step> {
  var steps: List<Step> = Satellite.all.map(satellite => Step.leave(satellite))
  for network in Network.all {
    for channel in Channel.all {
      steps.push(:file(network, channel))
      steps.push(:amend(network, channel, none))
      for gone in Channel.all { steps.push(:amend(network, channel, gone)) }
      for satellite in Satellite.all { steps.push(:arrive(satellite, network, channel)) }
    }

    for other in Network.all { steps.push(:agree(network, other)) }
    for days in [-1, 0, 3000] { steps.push(:extend(network, none, days)) }
    for channel in Channel.all { steps.push(:extend(network, channel, 3000)) }
  }

  steps
}

// A step is taken each year, so slices also lapse along the way.
test "after any valid history, just the events that can't happen next are refused" (seed: u32) {
  var rng = random.new(seed), world = World {}, history = List<Event>()
  for _ in 0..12 {
    date = world.pass_year()
    for step in every_step() {
      expected = if world.allows(step) { none } else { some(history.size) }
      expect refusal_of(history + [step.event(date)], day(date))?.index == expected
    }

    allowed = every_step().filter(step => world.allows(step))
    step = allowed[rng.below(allowed.size)]
    world.apply(step)
    history.push(step.event(date))
  }
}

// Applies one day's steps, and returns the place in the list of the first that can't happen.
fn World.pass_day(edit self, steps: [Step]) -> Int? {
  places = List.filled_by(steps.size, place => place).sorted_by(place => steps[place].rank())
  in_order = places.map(place => steps[place])
  for at, step in in_order {
    if not @allows(step, earlier: in_order[..at], later: in_order[at + 1..]) { return places[at] }
    @apply(step)
  }

  none
}

test "on a busy day, the first event that can't happen is refused, however they're listed" (
  seed: u32,
) {
  // Moves depend most on the rest of their day, so each kind is as likely as all the others.
  all = every_step()
  kinds = [
    all.filter(step => step is :arrive(_, _, _)),
    all.filter(step => step is :leave(_)),
    all.filter(step => step is :file(_, _) | :amend(_, _, none)),
    all,
  ]

  var rng = random.new(seed), world = World {}, history = List<Event>()
  for _ in 0..12 {
    date = world.pass_year()
    var accepted = List<Step>()
    for _ in 0..60 {
      // Each try adds a step or two, anywhere among those that have been accepted.
      var steps = copy accepted
      for _ in 0..=rng.below(2) {
        kind = kinds[rng.below(kinds.size)]
        steps.insert(rng.below(steps.size + 1), kind[rng.below(kind.size)])
      }

      var tried = copy world
      expected = tried.pass_day(steps).map(place => history.size + place)
      events = steps.map(step => step.event(date))
      expect refusal_of(history + events, day(date))?.index == expected
      if expected is none and steps.size <= 3 { accepted = steps }
    }

    _ = world.pass_day(accepted)
    history += accepted.map(step => step.event(date))
  }
}
