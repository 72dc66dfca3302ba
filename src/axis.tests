import ./change { Case, Change, Formula }
import ./condition { Condition }
import ./number { Number }
import ./rule_table { Rule }
import ./vocabulary { Field }

// Shows each cell as its new codes, and the lowest code of each old class that it may stand for.
fn cells_of(conditions: [Condition], change: Change) -> List<Text> {
  table = Table([Field.numbers("x", 0, 29)], conditions.map(each => Rule([each], "yes")), "no")
  axis = Axis(change.link(table.vocabulary), table)
  axis.cells.map(cell => {
    starts = cell.classes.members().map(class => axis.classes[class].lowest()[0])
    "{cell.region.sides[0].edges()} {if cell.is_converted { "from" } else { "like" }} {starts}"
  })
}

test "a band that holds a threshold stands for both sides of it" {
  bands = Change.band("x", "y", [("a", 0), ("b", 15), ("c", 20), ("unused", 30)])
  expect cells_of([:below("x", 18)], bands) == [
    "[0, 1] from [0]",
    "[1, 2] from [15, 18]",
    "[2, 3] from [20]",
    "[3, 4] like [0, 15, 18, 20]",
  ]
}

test "a rounded value is a cell of its own if it comes from both sides of a threshold" {
  tens = Change.rescale("x", "y", Formula { over: 10, rounding: :floor })
  expect cells_of([:below("x", 18)], tens)
    == ["[0, 1] from [0]", "[1, 2] from [10, 18]", "[2, 3] from [20]"]
  expect cells_of([:below("x", 20)], tens) == ["[0, 2] from [0]", "[2, 3] from [20]"]
}

test "values between two old ones go by how the threshold was written" {
  tenths = Change.rescale("x", "y", Formula { times: 10 })
  expect cells_of([:at_most("x", 5)], tenths)[1] == "[51, 60] like [6]"
  expect cells_of([:below("x", 6)], tenths)[1] == "[51, 60] like [0]"
  expect cells_of([:at_most("x", 5), :at_least("x", 6)], tenths)[1] == "[51, 60] like [0, 6]"
  expect cells_of([:below("x", 5.5)], tenths)[1] == "[51, 60] like [0, 6]"
}

test "a scale may run backward" {
  negated = Change.rescale("x", "y", Formula { times: -1 })
  expect cells_of([:below("x", 18)], negated) == ["[-17, 1] from [0]", "[-29, -17] from [18]"]
}

// Merges three fields, by a case for each value of the first, under a rule for each of the second.
fn is_coarse(cases: Int, rules: Int) -> Bool {
  fields = [
    Field.numbers("x", 1, Number(cases)),
    Field.numbers("y", 1, Number(rules)),
    Field.numbers("z", 0, 1),
  ]
  table =
    Table(fields, List.filled_by(rules, n => Rule([:equals("y", Number(n + 1))], "yes")), "no")
  merge = Change.recode(
    ["x", "y", "z"],
    [],
    List.filled_by(cases, n => Case([:equals("x", Number(n + 1))], [])),
  )
  Axis(merge.link(table.vocabulary), table).is_coarse
}

test "an axis is only coarse if that's cheaper than listing its classes" {
  expect is_coarse(100, 100)
  expect not is_coarse(30, 30)
  expect not is_coarse(3000, 8)
}
