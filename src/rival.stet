// Looks for a later rule that disagrees with a rule about some points.

import ./remainder { Remainder }
import ./rule_table { Table }

// A point, and the position of a rule that would give it the wrong outcome.
pub data Rival { rule: Size, point: List<Int> }

// Returns the first rule after this one that would give any of these points another outcome.
internal fn find_rival(table: Table, rule: Size, take rest: Remainder) -> Rival? {
  require rule < table.rules.size
  claim every point: List<Int> {
    if (old rest).has(point) {
      table.falls_alike(rule, result?.rule else table.regions.size, point)
    }
  }

  for later in rule + 1..table.regions.size {
    invariant every point: List<Int> {
      if (old rest).has(point) {
        table.falls_alike(rule, later, point)
          and (rest.has(point) or any done in rule + 1..later { table.regions[done].has(point) })
      }
    }

    region = table.regions[later]
    if table.outcome(later) == table.outcome(rule) {
      rest.remove(region)
    } else if rest.find_in(region) is some(point) {
      return Rival { rule: later, point }
    }
  }

  none
}
