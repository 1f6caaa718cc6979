// The rules that the office supplies.
import json { Json }
import ./band { Mhz }
import ./deadlines { Deadlines }
import ./filing { Name }
import ./history { Event }
import ./orbit { Spacing }

pub data Rules is Json { deadlines: Deadlines, spacing: List<Spacing> }

pub spec fn Rules.cover(self, frequency: Mhz) -> Bool {
  any rule in @spacing { rule.band.has(frequency) }
}

// Says that there's a spacing rule for each frequency that the event files.
pub spec fn Rules.allow(self, event: Event) -> Bool {
  every name: Name, frequency: Mhz { @cover(frequency) or not event.files(name, frequency) }
}
