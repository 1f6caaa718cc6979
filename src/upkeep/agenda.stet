// Lists the coordination that a filing has outstanding, neighbor by neighbor.
import time { Date }
import ./band { Band, Mhz }
import ./filing { Filing, Name }
import ./neighbor { Neighbor, are_distinct }
import ./orbit { Separation, separation }
import ./spectrum { Spectrum, tabulate }
import ./status { due_date }

// Who has to coordinate with the other: the filing, its neighbor, or each of them.
pub type Asks = we | they | both

// A row of an agenda.
pub data Item {
  filing: Name,
  neighbor: Name,
  apart: Separation,
  band: Band,
  asks: Asks,
  due: Date?,         // when our slice's next action is due, unless only they ask
  they_lapse: Date?,  // the day from which their slice would be lost if nothing more happened
}

// What an item says of each frequency in its band.
internal data Matter { asks: Asks, due: Date?, they_lapse: Date? }

internal spec fn Item.matter(self) -> Matter {
  Matter { asks: @asks, due: @due, they_lapse: @they_lapse }
}

// Returns what's outstanding between a filing and its neighbor on one frequency.
internal spec fn matter_at(own: Filing, neighbor: Neighbor, frequency: Mhz, day: Date) -> Matter? {
  ours = try own.held(frequency, day)
  theirs = try neighbor.filing.held(frequency, day)
  asks = try who_asks(neighbor, frequency, ours.priority, day)
  due = if asks is :they { none } else { due_date(ours, day) }
  Matter { asks, due, they_lapse: theirs.stage.lapses_on() }
}

// Says that the item is about this neighbor, and is right about every frequency in its band.
internal spec fn Item.describes(self, own: Filing, neighbor: Neighbor, day: Date) -> Bool {
  @neighbor == neighbor.name
    and @apart == separation(own.position, neighbor.filing.position)
    and every frequency: Mhz {
      if @band.has(frequency) { matter_at(own, neighbor, frequency, day) == @matter() }
    }
}

internal spec fn lists(items: [Item], neighbor: Name, frequency: Mhz) -> Bool {
  any item in items { item.neighbor == neighbor and item.band.has(frequency) }
}

// Says that each neighbor's bands rise, so that none has a frequency twice.
internal spec fn do_bands_rise(items: [Item]) -> Bool {
  every j in 0..items.size {
    every i in 0..j {
      if items[i].neighbor == items[j].neighbor { items[i].band.high <= items[j].band.low }
    }
  }
}

// Neighbors that are equally far keep the order that they're given in.
internal fn list_items(name: Name, own: Filing, neighbors: [Neighbor], day: Date) -> List<Item> {
  proved require are_distinct(neighbors)
  claim every item in result {
    item.filing == name and any neighbor in neighbors { item.describes(own, neighbor, day) }
  }

  claim every neighbor in neighbors {
    every frequency: Mhz {
      if matter_at(own, neighbor, frequency, day) is not none {
        lists(result, neighbor.name, frequency)
      }
    }
  }

  claim do_bands_rise(result)
  claim every i in 1..result.size { result[i - 1].apart <= result[i].apart }

  priorities = own.priorities(day)
  dues = tabulate(own.holdings.edges(), frequency => due_date(try own.held(frequency, day), day))
  var items = List<Item>()
  for at, neighbor in neighbors {
    invariant every item in items {
      item.filing == name and any done in neighbors[..at] { item.describes(own, done, day) }
    }

    invariant every done in neighbors[..at] {
      every frequency: Mhz {
        if matter_at(own, done, frequency, day) is not none { lists(items, done.name, frequency) }
      }
    }

    invariant do_bands_rise(items)

    apart = separation(own.position, neighbor.filing.position)
    matters = with_dues(undated_matters(neighbor, priorities, day), dues)
    prove every frequency: Mhz {
      matters.at(frequency) == matter_at(own, neighbor, frequency, day)
    }

    items += as_items(name, neighbor.name, apart, matters)
  }

  items.sort_by(item => item.apart)
  items
}

fn as_items(
  filing: Name,
  neighbor: Name,
  apart: Separation,
  matters: Spectrum<Matter>,
) -> List<Item> {
  claim do_bands_rise(result)
  claim every frequency: Mhz {
    if matters.at(frequency) is not none { lists(result, neighbor, frequency) }
  }

  claim every item in result {
    item.filing == filing
      and item.neighbor == neighbor
      and item.apart == apart
      and every frequency: Mhz {
        if item.band.has(frequency) { matters.at(frequency) == item.matter() }
      }
  }

  matters.slices.map(slice => {
    Matter { asks, due, they_lapse } = slice.value
    Item { filing, neighbor, apart, band: slice.band, asks, due, they_lapse }
  })
}

// Returns what's outstanding with the neighbor, with no due dates yet. Like the report, it only
// looks at our priority dates, which may have far fewer edges than our slices.
fn undated_matters(neighbor: Neighbor, priorities: Spectrum<Date>, day: Date) -> Spectrum<Matter> {
  tabulate(priorities.edges() + neighbor.edges(), frequency => {
    asks = try who_asks(neighbor, frequency, try priorities.at(frequency), day)
    theirs = try neighbor.filing.held(frequency, day)
    Matter { asks, due: none, they_lapse: theirs.stage.lapses_on() }
  })
}

// Adds our due dates wherever we ask. Their edges elsewhere would only slow it down.
fn with_dues(matters: Spectrum<Matter>, dues: Spectrum<Date>) -> Spectrum<Matter> {
  claim every frequency: Mhz {
    result.at(frequency) == matters.at(frequency).map(matter => matter.with_due(dues.at(frequency)))
  }

  if matters.slices.all(slice => slice.value.asks is :they) { return matters }
  due_edges = dues.edges().filter(edge => matters.at(edge)?.asks is some(:we | :both))
  tabulate(matters.edges() + due_edges, frequency => {
    (try matters.at(frequency)).with_due(dues.at(frequency))
  })
}

fn Matter.with_due(self, due: Date?) -> Matter {
  if @asks is :they { self } else { Matter { ..self, due } }
}

// `priority` is the date under which we hold the frequency.
fn who_asks(neighbor: Neighbor, frequency: Mhz, priority: Date, day: Date) -> Asks? {
  match (neighbor.blocks(frequency, priority, day), neighbor.is_blocked(frequency, priority, day)) {
    (true, true) => :both
    (true, false) => :we
    (false, true) => :they
    (false, false) => none
  }
}
