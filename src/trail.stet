// Says what each rule of a short table stands on, and what's left that none of them does.

import ./conversion { Conversion }
import ./pairs { Pairs }
import ./policy { SettledRow }
import ./region { Region }
import ./remainder { Remainder }
import ./rule_table { Table }
import ./tie { Tie }
import ./view { View }

// A finished migration whose table has nothing needless. Its lists are in the user's order.
pub data Shortened {
  table: Table,
  trails: List<Trail>,   // One for each of the table's rules, and then one for its `otherwise`.
  lost: List<LostRule>,  // The old rules that nothing carries on.
  idle: List<Size>,      // The positions of the rulings that settled no input.
}

// An old rule is given by its position, or by none for the old `otherwise`.
pub data Trail {
  carries_on: List<Size?>,  // The old rules with its outcome that are behind some of its inputs.
  rests_on: List<Size>,     // The rulings that settled some of its inputs.
}

pub data LostRule { rule: Size?, loss: Loss }

// A rule is overruled if it decided some old input, and otherwise it was never used.
pub type Loss = never_used | overruled

internal fn with_trails(
  take table: Table,
  view: View,
  conversion: Conversion,
  settled: [SettledRow],
  ruling_count: Size,
) -> Shortened {
  claim identical(result.table, old table)

  var trails = rulings_behind(table, settled).map(rests_on => Trail { carries_on: [], rests_on })
  used = Set.of(trails.flat_map(trail => trail.rests_on))
  idle = List<Size>.filled_by(ruling_count, ruling => ruling).filter(ruling => not used.has(ruling))

  pairs = Pairs(view, conversion, table.regions)
  var lost = List<LostRule>()
  for at, region in pairs.old_rules {
    rule: Size? = if at + 1 < pairs.old_rules.size { at } else { none }
    outcome = view.outcomes[view.rules[at].outcome][..]
    var decided = Remainder(region, pairs.old_rules[..at])
    if decided.find_in(region, pairs.ties) is none {
      lost.push(LostRule { rule, loss: :never_used })
      continue
    }

    for impossible in pairs.impossible { decided.remove(impossible) }
    heirs = deciders(decided, pairs.new_rules, pairs.ties, each => table.outcome(each) == outcome)
    for heir in heirs { trails[heir].carries_on.push(rule) }
    if heirs.is_empty() { lost.push(LostRule { rule, loss: :overruled }) }
  }

  Shortened { table, trails, lost, idle }
}

// Returns the rulings that each rule rests on.
fn rulings_behind(table: Table, settled: [SettledRow]) -> List<List<Size>> {
  var rulings = List.filled(table.regions.size, Set<Size>())
  parts = settled.map(part => part.region)
  for at, part in settled {
    ruling = part.ruling else continue
    inputs = Remainder(part.region, parts[..at])
    for rule in deciders(inputs, table.regions, [], each => table.outcome(each) == part.outcome) {
      rulings[rule].add(ruling)
    }
  }

  rulings.map(own => own.keys().sorted())
}

// Returns the rules that are the first to match any of some points, among those that are wanted.
fn deciders(
  take rest: Remainder,
  rules: [Region],
  ties: [Tie],
  is_wanted: fn(Size) -> Bool,
) -> List<Size> {
  var found = List<Size>()
  for rule, region in rules {
    if is_wanted(rule) and rest.find_in(region, ties) is not none { found.push(rule) }
    rest.remove(region)
  }

  found
}

// Texts are for people, so they count rules and rulings from 1.
pub Shortened is Shown {
  fn text(self) -> Text {
    rules = @table.rules.map(rule => "{rule}") + ["otherwise -> {@table.otherwise}"]
    var parts: List<Text> = [
      List.filled_by(rules.size, at => "{at + 1}. {rules[at]}\n  {@trails[at]}").join("\n"),
    ]

    if not @lost.is_empty() {
      parts.push("lost rules:\n{@lost.map(rule => "  {rule}").join("\n")}")
    }

    if not @idle.is_empty() { parts.push("idle rulings: {rulings_text(@idle)}") }
    parts.join("\n\n")
  }
}

pub Trail is Shown {
  fn text(self) -> Text {
    rules = if @carries_on.is_empty() {
      "nothing"
    } else {
      @carries_on.map(old_rule_text).join(", ")
    }

    rulings = if @rests_on.is_empty() { "no ruling" } else { rulings_text(@rests_on) }
    "carries on {rules}; rests on {rulings}"
  }
}

pub LostRule is Shown {
  fn text(self) -> Text {
    loss = match @loss {
      :never_used => "never used"
      :overruled => "overruled"
    }

    "{old_rule_text(@rule)}: {loss}"
  }
}

fn old_rule_text(rule: Size?) -> Text {
  if rule is some(at) { "old rule {at + 1}" } else { "the old otherwise" }
}

fn rulings_text(rulings: [Size]) -> Text { rulings.map(at => "ruling {at + 1}").join(", ") }
