// Lists the coordination that a filing has outstanding, neighbor by neighbor.
import time { Date }
import ./band { Band, Mhz }
import ./filing { Filing, Name }
import ./neighbor { Neighbor }
import ./orbit { Separation, separation }
import ./spectrum { Spectrum, tabulate }
import ./status { due_date }

// Who has to coordinate with the other: the filing, its neighbor, or each of them.
pub type Asks = we | they | both

// A row of an agenda.
pub data Item {
  filing: Name,
  neighbor: Name,
  apart: Separation,
  band: Band,
  asks: Asks,
  due: Date?,         // when our slice's next action is due, unless only they ask
  they_lapse: Date?,  // the day from which their slice would be lost if nothing more happened
}

// What an item says of each frequency in its band.
data Matter { asks: Asks, due: Date?, they_lapse: Date? }

// Neighbors that are equally far keep the order that they're given in.
internal fn list_items(name: Name, own: Filing, neighbors: [Neighbor], day: Date) -> List<Item> {
  priorities = own.priorities(day)
  dues = tabulate(own.holdings.edges(), frequency => due_date(try own.held(frequency, day), day))
  var items = List<Item>()
  for neighbor in neighbors {
    apart = separation(own.position, neighbor.filing.position)
    for slice in with_dues(undated_matters(neighbor, priorities, day), dues).slices {
      Matter { asks, due, they_lapse } = slice.value
      band = slice.band
      items.push(Item { filing: name, neighbor: neighbor.name, apart, band, asks, due, they_lapse })
    }
  }

  items.sort_by(item => item.apart)
  items
}

// Returns what's outstanding with the neighbor, with no due dates yet. Like the report, it only
// looks at our priority dates, which may have far fewer edges than our slices.
fn undated_matters(neighbor: Neighbor, priorities: Spectrum<Date>, day: Date) -> Spectrum<Matter> {
  tabulate(priorities.edges() + neighbor.edges(), frequency => {
    asks = try who_asks(neighbor, frequency, try priorities.at(frequency), day)
    theirs = try neighbor.filing.held(frequency, day)
    Matter { asks, due: none, they_lapse: theirs.stage.lapses_on() }
  })
}

// Adds our due dates wherever we ask. Their edges elsewhere would only slow it down.
fn with_dues(matters: Spectrum<Matter>, dues: Spectrum<Date>) -> Spectrum<Matter> {
  if matters.slices.all(slice => slice.value.asks is :they) { return matters }
  due_edges = dues.edges().filter(edge => matters.at(edge)?.asks is some(:we | :both))
  tabulate(matters.edges() + due_edges, frequency => {
    matter = try matters.at(frequency)
    if matter.asks is :they { matter } else { Matter { ..matter, due: dues.at(frequency) } }
  })
}

// `priority` is the date under which we hold the frequency.
fn who_asks(neighbor: Neighbor, frequency: Mhz, priority: Date, day: Date) -> Asks? {
  match (neighbor.blocks(frequency, priority, day), neighbor.is_blocked(frequency, priority, day)) {
    (true, true) => :both
    (true, false) => :we
    (false, true) => :they
    (false, false) => none
  }
}
