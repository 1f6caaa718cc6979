// Compares the library with a slow model that has no slices and no stages. It follows each
// channel of 1 MHz by itself, a day at a time, and calls none of the library's code.
import random
import time { Date }
import ./agenda { Asks, Item }
import ./band { Band }
import ./deadlines { Deadlines }
import ./helpers { refusal_of }
import ./history { Agreement, Amendment, Arrival, Departure, Event, Extension, Submission }
import ./orbit { Degrees, Spacing }
import ./refusal { Problem }
import ./register { replay }
import ./rules { Rules }
import ./stage { Cause, Loss }
import ./status { Action, Standing, Status, Stay }

const channels = 6

// Channels below 3 are under the first spacing rule, those above it under the second, and channel 3
// is under both. The widest rule is for a band that nobody files, so the model doesn't know of it.
type Office { deadlines: Deadlines, low_degrees: Arc = 2, high_degrees: Arc = 4 }
type Arc = Int where 0 <= it <= 5

fn Office.rules(self) -> Rules {
  Rules {
    deadlines: @deadlines,
    spacing: [
      Spacing { band: span(0, 4), within_degrees: Degrees.units(@low_degrees * 1000) },
      Spacing { band: span(3, 6), within_degrees: Degrees.units(@high_degrees * 1000) },
      Spacing { band: span(6, 7), within_degrees: 180 },
    ],
  }
}

table Network | east: Int {
  a           | 177
  b           | 179
  c           | -179
  d           | 179
}

fn degrees_apart(one: Network, other: Network) -> Int {
  min((one.east - other.east).floor_mod(360), (other.east - one.east).floor_mod(360))
}

fn Office.are_close(self, one: Network, other: Network, channel: Int) -> Bool {
  apart = degrees_apart(one, other)
  (channel <= 3 and apart <= @low_degrees) or (channel >= 3 and apart <= @high_degrees)
}

// One channel of one filing, since it was last filed.
type Channel {
  priority: Date,
  deadline: Date,
  days_served: Int = 0,
  has_been_used: Bool = false,
  agreed: List<Network> = [],
  loss: Loss? = none,
}

type Satellite { name: Text, network: Network, channels: List<Int> }

type Model {
  office: Office,
  today: Date,
  networks: List<Network> = [],
  channels: Map<(Network, Int), Channel> = Map(),
  satellites: List<Satellite> = [],
}

fn months_after(date: Date, months: Int) -> Date { date.plus_months(months) else panic("in range") }
fn days_after(date: Date, days: Int) -> Date { date.plus_days(days) else panic("in range") }

fn Model.is_served(self, network: Network, number: Int) -> Bool {
  @satellites.any(satellite => satellite.network == network and satellite.channels.has(number))
}

fn Model.is_held(self, network: Network, number: Int) -> Bool {
  @channels.get((network, number)) is some(channel) and channel.loss is none
}

fn Channel.pass_day(edit self, deadlines: Deadlines, today: Date, is_served: Bool) {
  if @loss is not none { return }
  if not is_served {
    if @days_served >= deadlines.continuous_use_days {
      @deadline = months_after(today, deadlines.suspension_months)
    }

    @days_served = 0
  }

  if @days_served == 0 and today > @deadline {
    @loss = Loss { on: today, cause: if @has_been_used { Cause.not_resumed } else { :never_used } }
  } else if is_served {
    @days_served += 1
    if @days_served >= deadlines.continuous_use_days { @has_been_used = true }
  }
}

fn Model.add(edit self, network: Network, numbers: [Int]) {
  for number in numbers {
    if @is_held(network, number) { continue }
    deadline = months_after(@today, @office.deadlines.first_use_months)
    var channel = Channel { priority: @today, deadline }
    channel.pass_day(@office.deadlines, @today, @is_served(network, number))
    @channels[(network, number)] = channel
  }
}

fn Model.status(self, network: Network, number: Int) -> Status? {
  channel = try @channels.get((network, number))
  priority = channel.priority
  if channel.loss is some(loss) {
    next = if loss.cause == :withdrawn { Action.nothing } else { :file_again }
    return Status { priority, standing: :lost(loss), coordinate_with: [], next }
  }

  blockers = @networks.filter(other => {
    other != network
      and @office.are_close(network, other, number)
      and @is_held(other, number)
      and @channels[(other, number)].priority <= priority
      and not (channel.agreed.has(other) and @channels[(other, number)].agreed.has(network))
  })

  stay_days = @office.deadlines.continuous_use_days
  is_in_use = channel.days_served >= stay_days
  standing: Standing = if is_in_use and blockers.is_empty() {
    :protected
  } else if channel.has_been_used and not is_in_use {
    :suspended
  } else {
    :pending
  }

  next: Action = if is_in_use {
    if blockers.is_empty() { :nothing } else { :coordinate }
  } else if channel.days_served > 0 {
    through = days_after(@today, stay_days - channel.days_served)
    :keep_in_place(Stay { through, deadline: channel.deadline })
  } else if channel.has_been_used {
    :resume_use(channel.deadline)
  } else if blockers.is_empty() {
    :bring_into_use(channel.deadline)
  } else {
    :coordinate_and_use(channel.deadline)
  }

  Status { priority, standing, coordinate_with: blockers.map(other => other.name), next }
}

fn span(low: Int, high: Int) -> Band { Band.read("{low}-{high}") else panic("a rising range") }

fn as_bands(numbers: [Int]) -> List<Band> { numbers.map(number => span(number, number + 1)) }

// An extension that's left out of the history, and the day on which each of its lost channels was
// lost.
type LateExtension { event: Event, losses: List<(Int, Date)> }

// Names the lowest run of channels that were lost on one day.
fn LateExtension.problem(self) -> Problem {
  (low, lost_on) = @losses[0]
  var high = low
  while @losses.has((high, lost_on)) { high += 1 }
  :extended_too_late(span(low, high), lost_on)
}

// Makes up a valid history, and keeps the model in step with it.
type Story {
  rng: random.Rng,
  model: Model,
  history: List<Event> = [],
  arrived_today: List<Satellite> = [],
  late_extensions: List<LateExtension> = [],
}

fn Story.some_channels(edit self) -> List<Int> {
  low = @rng.below(channels)
  List.filled_by(1 + @rng.below(channels - low), offset => low + offset)
}

fn Story.some_network(edit self) -> Network? {
  if @model.networks.is_empty() { none } else { @model.networks[@rng.below(@model.networks.size)] }
}

fn Story.file(edit self) {
  network = Network.all[@rng.below(Network.all.size)]
  if @model.networks.has(network) { return }
  numbers = @some_channels()
  position = Degrees.units(network.east * 1000)
  @history.push(:file(Submission {
    date: @model.today,
    filing: network.name,
    position,
    bands: as_bands(numbers),
  }))

  @model.networks.push(network)
  @model.add(network, numbers)
}

// Each position has two satellites, which take turns at arriving and leaving. One may leave and
// come back on the same day, but not the other way round.
fn Story.move(edit self) {
  network = @some_network() else return
  name = "{network.east}/{@rng.below(2)}"
  if @model.satellites.any(satellite => satellite.name == name and satellite.network == network) {
    if @arrived_today.any(satellite => satellite.name == name) { return }
    @history.push(:leave(Departure { date: @model.today, satellite: name }))
    @model.satellites.retain(satellite => satellite.name != name)
  } else {
    numbers = @some_channels()
    @history.push(:arrive(Arrival {
      date: @model.today,
      satellite: name,
      filing: network.name,
      bands: as_bands(numbers),
    }))

    satellite = Satellite { name, network, channels: numbers }
    @model.satellites.push(satellite)
    @arrived_today.push(satellite)
  }
}

fn Story.amend(edit self) {
  network = @some_network() else return
  added = if @rng.below(3) == 0 { List<Int>() } else { @some_channels() }
  withdrawn = @some_channels()
    .filter(number => @model.channels.has((network, number)) and not added.has(number))
  @history.push(:amend(Amendment {
    date: @model.today,
    filing: network.name,
    add: as_bands(added),
    withdraw: as_bands(withdrawn),
  }))

  @model.add(network, added)
  for number in withdrawn {
    if @model.is_held(network, number) {
      @model.channels[(network, number)].loss = Loss { on: @model.today, cause: :withdrawn }
    }
  }
}

// An arrival has to carry something that's filed by the end of its day, so this adds what's needed.
fn Story.file_for_arrivals(edit self) {
  for Satellite { network, channels: numbers, .. } in copy @arrived_today {
    if numbers.any(number => @model.channels.has((network, number))) { continue }
    add = as_bands(numbers[..1])
    @history.push(:amend(Amendment { date: @model.today, filing: network.name, add }))
    @model.add(network, numbers[..1])
  }
}

fn Story.agree(edit self) {
  one = @some_network() else return
  other = @some_network() else return
  if one == other { return }
  numbers = @some_channels()
  @history.push(:agree(Agreement {
    date: @model.today,
    filing: one.name,
    neighbor: other.name,
    bands: as_bands(numbers),
  }))

  for number in numbers {
    if @model.is_held(one, number) and @model.is_held(other, number) {
      @model.channels[(one, number)].agreed.push(other)
      @model.channels[(other, number)].agreed.push(one)
    }
  }
}

// Half of the extensions name no bands. The others may name channels that are in use or lost.
fn Story.extend(edit self) {
  network = @some_network() else return
  is_whole = @rng.below(2) == 0
  wanted = if is_whole { List.filled_by(channels, number => number) } else { @some_channels() }
  numbers = wanted.filter(number => @model.channels.has((network, number)))
  if numbers.is_empty() { return }
  until = days_after(@model.today, @rng.below(90))
  event = Event.extend(Extension {
    date: @model.today,
    filing: network.name,
    bands: if is_whole { none } else { as_bands(numbers) },
    until,
  })

  losses = numbers.filter_map(number => (number, (try @model.channels[(network, number)].loss).on))
  with_deadlines = numbers.filter(number => {
    channel = @model.channels[(network, number)]
    channel.loss is none and channel.days_served < @model.office.deadlines.continuous_use_days
  })

  if with_deadlines.is_empty() and not losses.is_empty() {
    @late_extensions.push(LateExtension { event, losses })
    return
  }

  @history.push(event)
  for number in with_deadlines {
    edit channel = @model.channels[(network, number)]
    if channel.deadline < until { channel.deadline = until }
  }
}

// About one day in `calm` has an event of each kind.
fn Story.pass_day(edit self, calm: Int) {
  @model.today = days_after(@model.today, 1)
  @arrived_today.clear()
  while @rng.below(calm) == 0 { @file() }

  filed = @model.channels.keys()
  while @rng.below(calm) == 0 { @move() }
  for (network, number) in filed {
    is_served = @model.is_served(network, number)
    @model.channels[(network, number)].pass_day(@model.office.deadlines, @model.today, is_served)
  }

  while @rng.below(calm * 2) == 0 { @amend() }
  @file_for_arrivals()
  while @rng.below(calm) == 0 { @agree() }
  while @rng.below(calm * 2) == 0 { @extend() }
}

// Returns the history in any order that keeps its meaning: only a day's events of one kind stay in
// the order that they happened.
fn Story.shuffled(edit self) -> List<Event> {
  var places = List.filled_by(@history.size, place => place)
  @rng.shuffle(edit places)
  var shuffled = copy @history, done = 0
  for run in @history.chunks_by(event => (event.date(), kind(event))) {
    for at, place in places[done..done + run.size].sorted() { shuffled[place] = run[at] }
    done += run.size
  }

  shuffled
}

fn kind(event: Event) -> Text {
  match event {
    :file(_) => "filing"
    :arrive(_) | :leave(_) => "move"
    :amend(_) => "amendment"
    :agree(_) => "agreement"
    :extend(_) => "extension"
  }
}

type Calm = Int where 2 <= it <= 20

test "reports and agendas on a made-up history match the model" (seed: u32, calm: Calm) {
  deadlines = Deadlines { first_use_months: 2, suspension_months: 1, continuous_use_days: 10 }
  compare_reports(Office { deadlines }, seed, calm)
}

test "they match with a stay of a day or two, or one as long as the other periods or longer" {
  continuous_use_days = each(1, 2, 31, 45, 70)
  deadlines = Deadlines { first_use_months: 2, suspension_months: 1, continuous_use_days }
  compare_reports(Office { deadlines }, seed: u32(each(0..4)), calm: each(4, 12, 20))
}

type Months = Int where 1 <= it <= 4
type Days = Int where 1 <= it <= 100

test "they match under any rules" (
  first_use_months: Months,
  suspension_months: Months,
  continuous_use_days: Days,
  low_degrees: Arc,
  high_degrees: Arc,
  seed: u32,
  calm: Calm,
) {
  deadlines = Deadlines { first_use_months, suspension_months, continuous_use_days }
  compare_reports(Office { deadlines, low_degrees, high_degrees }, seed, calm)
}

fn compare_reports(office: Office, seed: u32, calm: Calm) {
  start = Date { year: 2023, month: 11, day: 20 }
  var story = Story { rng: random.new(seed), model: Model { office, today: start } }
  var days = List<Model>()
  for _ in 0..300 {
    story.pass_day(calm)
    days.push(story.model)
  }

  // The library is given the future too.
  history = story.shuffled()
  for _ in 0..8 {
    model = days[story.rng.below(days.size)]
    register = replay(office.rules(), history, model.today)
    expect register.names() == model.networks.map(network => "{network.name}")
    for network in model.networks {
      report = register.report(network.name) else panic("it was filed")
      expect report.slices.map(slice => (slice.band, slice.value)) == model.slices(network)
      expect register.agenda(network.name) == model.agenda(network)
    }
  }

  story.rng.shuffle(edit story.late_extensions)
  for late in story.late_extensions.first_items(4) {
    refusal = refusal_of([late.event] + history, late.event.date(), office.rules())
    expect refusal?.index == 0
    expect refusal?.problem == late.problem()
  }
}

// Joins each run of channels that have the same status.
fn Model.slices(self, network: Network) -> List<(Band, Status)> {
  numbers = List.filled_by(channels, number => number)
  numbers.chunks_by(number => @status(network, number)).filter_map(run => {
    (span(run[0], run[0] + run.size), try @status(network, run[0]))
  })
}

// Reads the agenda off the two sides' statuses, and joins each run of channels that are alike.
fn Model.agenda(self, network: Network) -> List<Item> {
  numbers = List.filled_by(channels, number => number)
  var items = List<Item>()
  for apart in 0..=180 {
    for other in @networks.filter(other => degrees_apart(network, other) == apart) {
      for run in numbers.chunks_by(number => @outstanding(network, other, number)) {
        (asks, due, they_lapse) = @outstanding(network, other, run[0]) else continue
        items.push(Item {
          filing: network.name,
          neighbor: other.name,
          apart: Degrees.units(apart * 1000),
          band: span(run[0], run[0] + run.size),
          asks,
          due,
          they_lapse,
        })
      }
    }
  }

  items
}

// Returns who asks, when our action is due, and when their channel lapses.
fn Model.outstanding(self, us: Network, them: Network, number: Int) -> (Asks, Date?, Date?)? {
  ours = try @status(us, number)
  theirs = try @status(them, number)
  they_ask = theirs.coordinate_with.has(us.name)
  if not ours.coordinate_with.has(them.name) {
    return if they_ask { (Asks.they, none, @lapse(them, number)) } else { none }
  }

  due: Date? = match ours.next {
    :coordinate_and_use(date) | :bring_into_use(date) | :resume_use(date) => date
    :keep_in_place(stay) => if stay.deadline < stay.through { stay.deadline } else { stay.through }
    :coordinate | :file_again | :nothing => none
  }

  (if they_ask { Asks.both } else { :we }, due, @lapse(them, number))
}

// Lets the days pass with no events, until a channel that has no satellite is lost.
fn Model.lapse(self, network: Network, number: Int) -> Date? {
  if @is_served(network, number) { return none }
  var channel = copy @channels[(network, number)], today = @today
  while channel.loss is none {
    today = days_after(today, 1)
    channel.pass_day(@office.deadlines, today, is_served: false)
  }

  today
}
