// Lists the coordination that a filing has outstanding, neighbor by neighbor.
import time { Date }
import ./band { Band, Mhz }
import ./filing { Filing, Name }
import ./neighbor { Neighbor }
import ./orbit { Separation, separation }
import ./spectrum { Spectrum, tabulate }
import ./status { due_date }

// Who has to coordinate with the other: the filing, its neighbor, or each of them.
pub type Asks = we | they | both

// A row of an agenda.
pub data Item {
  filing: Name,
  neighbor: Name,
  apart: Separation,
  band: Band,
  asks: Asks,
  due: Date?,         // when our slice's next action is due, unless only they ask
  they_lapse: Date?,  // the day from which their slice would be lost if nothing more happened
}

// What an item says of each frequency in its band.
data Matter { asks: Asks, due: Date?, they_lapse: Date? }

// Neighbors that are equally far keep the order that they're given in.
internal fn list_items(name: Name, own: Filing, neighbors: [Neighbor], day: Date) -> List<Item> {
  var items = List<Item>()
  for neighbor in neighbors {
    apart = separation(own.position, neighbor.filing.position)
    for slice in matters_with(own, neighbor, day).slices {
      Matter { asks, due, they_lapse } = slice.value
      band = slice.band
      items.push(Item { filing: name, neighbor: neighbor.name, apart, band, asks, due, they_lapse })
    }
  }

  items.sort_by(item => item.apart)
  items
}

fn matters_with(own: Filing, neighbor: Neighbor, day: Date) -> Spectrum<Matter> {
  tabulate(own.holdings.edges() + neighbor.edges(), frequency => {
    ours = try own.held(frequency, day)
    asks = try who_asks(neighbor, frequency, ours.priority, day)
    Matter {
      asks,
      due: if asks is :they { none } else { due_date(ours, day) },
      they_lapse: (try neighbor.filing.held(frequency, day)).stage.lapses_on(),
    }
  })
}

// `priority` is the date under which we hold the frequency.
fn who_asks(neighbor: Neighbor, frequency: Mhz, priority: Date, day: Date) -> Asks? {
  match (neighbor.blocks(frequency, priority, day), neighbor.is_blocked(frequency, priority, day)) {
    (true, true) => :both
    (true, false) => :we
    (false, true) => :they
    (false, false) => none
  }
}
