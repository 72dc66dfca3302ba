import carryover { Field, Formula, Migration, Rule, Table }

test "a problem's message says what to mend" {
  table = Table([Field.numbers("age", 0, 120)], [Rule([:below("age", 18)], "half")], "full")
  expect (table.decide([:number("age", 17.5)]) catch e { "{e}" })
    == "17.5 isn't a multiple of age's step"
  expect ("{Migration(table, [:band("age", "group", [("adult", 18)])])}" catch e { "{e}" })
    == "no band or case covers age = 0"
  flat = Formula { times: 0, was_cut_down: true }
  expect ("{Migration(table, [:rescale("age", "months", flat)])}" catch e { "{e}" })
    == "the formula for months multiplies by 0, so it can't be worked backwards"
  migration = Migration(table, [:band("age", "group", [("young", 0), ("older", 16)])])
  expect ("{migration.resolve([])}" catch e { "{e}" })
    == "row 2 is ambiguous, and no ruling applies to group = older"
}
