// Says what each rule of a short table stands on, and what's left that none of them does.

import ./conversion { Conversion }
import ./pairs { Pairs }
import ./policy { SettledRow }
import ./remainder { Remainder, deciders }
import ./rule_table { Table, rule_position }
import ./view { View }

// A finished migration whose table has nothing needless. Its lists are in the user's order.
pub data Shortened {
  table: Table,
  trails: List<Trail>,   // One for each of the table's rules, and then one for its `otherwise`.
  lost: List<LostRule>,  // The old rules that nothing carries on.
  idle: List<Size>,      // The positions of the rulings that settled no input.
}

// An old rule is given by its position, or by none for the old `otherwise`.
pub data Trail {
  carries_on: List<Size?>,  // The old rules with its outcome that are behind some of its inputs.
  rests_on: List<Size>,     // The rulings that settled some of its inputs.
}

pub data LostRule { rule: Size?, loss: Loss }

// A rule is overruled if it decided some old input, and otherwise it was never used.
pub type Loss = never_used | overruled

internal fn with_trails(
  take table: Table,
  view: View,
  conversion: Conversion,
  settled: [SettledRow],
  ruling_count: Size,
) -> Shortened {
  claim identical(result.table, old table)
  claim every rule: Size? {
    every outcome: Text {
      if view.has_rule(rule, outcome) { result.accounts_for(rule, outcome) }
    }
  }

  rests_on = rulings_behind(table, settled)
  used = Set.of(rests_on.flat_map(rulings => rulings))
  idle = List<Size>.filled_by(ruling_count, ruling => ruling).filter(ruling => not used.has(ruling))

  pairs = Pairs(view, conversion, table.regions)
  count = view.rules.size
  old_rules = List<Size>.filled_by(count, at => at)
  heirs = old_rules.map(at => heirs_of(at, view.outcomes[view.rules[at].outcome], table, pairs))
  trails = List.filled_by(table.regions.size, rule => Trail {
    carries_on: old_rules.filter(at => heirs[at].has(rule)).map(at => rule_position(at, count)),
    rests_on: rests_on[rule],
  })

  lost = old_rules.filter(at => heirs[at].is_empty()).map(at => LostRule {
    rule: rule_position(at, count),
    loss: if is_used(at, pairs) { :overruled } else { :never_used },
  })

  prove every at in 0..view.rules.size {
    (any each in lost { each.rule == rule_position(at, count) }) == heirs[at].is_empty()
      and every rule, trail in trails {
        trail.carries_on.has(rule_position(at, count)) == heirs[at].has(rule)
      }
  } by {
    prove old_rules[at] == at and old_rules.has(at)
  }

  short = Shortened { table, trails, lost, idle }
  prove every rule: Size? {
    every outcome: Text {
      if view.has_rule(rule, outcome) { short.accounts_for(rule, outcome) }
    }
  } by {
    spec at = rule else view.rules.size - 1
    prove every heir, trail in short.trails { trail.carries_on.has(rule) == heirs[at].has(heir) }
    prove (any each in short.lost { each.rule == rule }) == heirs[at].is_empty()
    prove every heir in heirs[at] {
      heir < short.trails.size and short.table.outcome(heir) == outcome
    }

    prove heirs[at].is_empty() or short.trails[heirs[at][0]].carries_on.has(rule)
  }

  short
}

// Returns the new rules that carry on an old one, which has this outcome.
fn heirs_of(old_rule: Size, outcome: Str, table: Table, pairs: Pairs) -> List<Size> {
  claim every rule in result { rule < table.regions.size and table.outcome(rule) == outcome }

  decided = pairs.decided_by(old_rule, among: pairs.old_rules[old_rule])
  deciders(decided, pairs.new_rules, pairs.ties, rule => table.outcome(rule) == outcome)
}

// Whether an old rule decided any old input.
fn is_used(old_rule: Size, pairs: Pairs) -> Bool {
  region = pairs.old_rules[old_rule]
  Remainder(region, pairs.old_rules[..old_rule]).find_in(region, pairs.ties) is not none
}

// Returns the rulings that each rule rests on.
fn rulings_behind(table: Table, settled: [SettledRow]) -> List<List<Size>> {
  var rulings = List.filled(table.regions.size, Set<Size>())
  parts = settled.map(part => part.region)
  for at, part in settled {
    ruling = part.ruling else continue
    inputs = Remainder(part.region, parts[..at])
    for rule in deciders(inputs, table.regions, [], each => table.outcome(each) == part.outcome) {
      rulings[rule].add(ruling)
    }
  }

  rulings.map(own => own.keys().sorted())
}

// Texts are for people, so they count rules and rulings from 1.
pub Shortened is Shown {
  fn text(self) -> Text {
    rules = @table.rules.map(rule => "{rule}") + ["otherwise -> {@table.otherwise}"]
    var parts: List<Text> = [
      List.filled_by(rules.size, at => "{at + 1}. {rules[at]}\n  {@trails[at]}").join("\n"),
    ]

    if not @lost.is_empty() {
      parts.push("lost rules:\n{@lost.map(rule => "  {rule}").join("\n")}")
    }

    if not @idle.is_empty() { parts.push("idle rulings: {rulings_text(@idle)}") }
    parts.join("\n\n")
  }
}

pub Trail is Shown {
  fn text(self) -> Text {
    rules = if @carries_on.is_empty() {
      "nothing"
    } else {
      @carries_on.map(old_rule_text).join(", ")
    }

    rulings = if @rests_on.is_empty() { "no ruling" } else { rulings_text(@rests_on) }
    "carries on {rules}; rests on {rulings}"
  }
}

pub LostRule is Shown {
  fn text(self) -> Text {
    loss = match @loss {
      :never_used => "never used"
      :overruled => "overruled"
    }

    "{old_rule_text(@rule)}: {loss}"
  }
}

fn old_rule_text(rule: Size?) -> Text {
  if rule is some(at) { "old rule {at + 1}" } else { "the old otherwise" }
}

fn rulings_text(rulings: [Size]) -> Text { rulings.map(at => "ruling {at + 1}").join(", ") }

// Whether an old rule is either carried on or lost, and not both, and whatever carries it on has
// its outcome.
pub spec fn Shortened.accounts_for(self, rule: Size?, outcome: Text) -> Bool {
  @trails.size == @table.rules.size + 1
    and (any trail in @trails { trail.carries_on.has(rule) })
      != (any each in @lost { each.rule == rule })
    and every at, trail in @trails {
      not trail.carries_on.has(rule)
        or (@table.rules.get(at)?.outcome else @table.otherwise) == outcome
    }
}
