const kg = Field.numbers("kg", 0, 30)

test "a limit names a value, and the side of it that its line is on" {
  expect limits_of(each(:at_most("kg", 5), :above("kg", 5)), kg) == [:after(5)]
  expect limits_of(each(:below("kg", 6), :at_least("kg", 6)), kg) == [:before(6)]
  expect limits_of(:equals("kg", 5), kg) == [:before(5), :after(5)]
  expect both_ways(6).all(limit => limit.edge() == 6)
}

test "a limit that's written between two steps is read as one on each" {
  expect limits_of(each(:below("kg", 5.5), :above("kg", 5.5)), kg) == [:after(5), :before(6)]
}

test "a wording is only filled in at the lines that it doesn't draw" {
  other = Wording { limits: Set.of(both_ways(6)[..] + both_ways(9)[..]) }
  expect Wording { limits: Set.of([Limit.after(5)]) }.filled_from(other).limits
    == Set.of([Limit.after(5), :after(8), :before(9)])
}

test "the values in a gap go by the limit, and are in doubt if the line is drawn both ways" {
  expect Wording { limits: Set.of([Limit.after(5)]) }.gap_at(6) is :goes_above
  expect Wording { limits: Set.of([Limit.before(6)]) }.gap_at(6) is :goes_below
  expect Wording { limits: Set.of(both_ways(6)) }.gap_at(6) is :in_doubt
}
