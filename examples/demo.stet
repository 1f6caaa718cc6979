// Uses the library to list what one filing needs next.
import time { Date }
import /src/upkeep/upkeep

const rules_json: Str = embed "rules.json"
const history_json: Str = embed "history.json"

fn main() {
  rules = upkeep.read_rules(rules_json)
  history = upkeep.read_history(history_json)
  register = upkeep.replay(rules, history, Date { year: 2027, month: 1, day: 8 })
  report = register.report("AURORA") else panic("the example's history files AURORA")
  for slice in report.slices {
    Console.print("{slice.band} MHz is {slice.value.standing}. Next: {slice.value.next}")
  }
}
