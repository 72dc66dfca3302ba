// Finds where a policy has moved a blurred line onto one that rounding left in place.

import ../conversion { Conversion }
import ../int_set { IntSet }
import ../pairs { Pairs }
import ../remainder { Remainder, deciders }
import ../rule_table { Table }
import ../view { View }
import ./limits { Wording, both_ways }

// Returns the wording of each field of a resolved table, with those lines drawn both ways.
pub fn settled_wordings(resolved: Table, view: View, conversion: Conversion) -> List<Wording> {
  if view.axes.all(axis => axis.lines_at_risk.is_empty()) {
    return view.axes.flat_map(axis => axis.wordings)
  }

  pairs = Pairs(view, conversion, resolved.regions)
  var wordings = List<Wording>()
  for at, axis in view.axes {
    var own = copy axis.wordings
    for line in axis.lines_at_risk {
      if not is_overruled(at, line.old_code, resolved, view, pairs) { continue }
      own[0].limits.extend(both_ways(line.edge))
    }

    wordings.append(own)
  }

  wordings
}

// Whether the resolved table changes the outcome of some old input with this code on a scaled axis.
fn is_overruled(axis: Size, code: Int, resolved: Table, view: View, pairs: Pairs) -> Bool {
  inputs = pairs.old_rules[view.rules.size - 1].narrowed(axis, IntSet.only(code))
  deciders(Remainder(inputs, []), pairs.old_rules, pairs.ties, _ => true).any(old_rule => {
    outcome = view.outcomes[view.rules[old_rule].outcome][..]
    decided = pairs.decided_by(old_rule, among: inputs)
    not deciders(decided, pairs.new_rules, pairs.ties, rule => resolved.outcome(rule) != outcome)
      .is_empty()
  })
}
