fn parcels() -> Vocabulary {
  Vocabulary([Field.categories("zone", ["near", "far"]), Field.numbers("kg", -1, 30, step: 0.5)])
}

test "an input is read in any order, and written in the order of the fields" {
  point = parcels().encode([:number("kg", 2.5), :category("zone", "far")])
  expect point == [1, 5]
  expect parcels().decode(point).map(fact => "{fact}") == ["zone = far", "kg = 2.5"]
}

test "an input that doesn't fit the fields is refused" {
  fields = parcels()
  far = Fact.category("zone", "far")
  expect fields.encode([far]) fails :missing_field("kg")
  expect fields.encode([far, far]) fails :repeated_field("zone")
  expect fields.encode([far, :number("lb", 1)]) fails :unknown_field("lb")
  expect fields.encode([far, :number("kg", 30.5)]) fails :out_of_range("kg", _)
  expect fields.encode([far, :number("kg", -1.5)]) fails :out_of_range("kg", _)
  expect fields.encode([far, :number("kg", 0.25)]) fails :between_steps("kg", _)
  expect fields.encode([far, :category("kg", "1")]) fails :not_categorical("kg")
  expect fields.encode([:number("zone", 1)]) fails :not_numeric("zone")
  expect fields.encode([:category("zone", "Far")]) fails :unknown_category("zone", "Far")
}

test "a field that makes no sense is refused" {
  age = Field.numbers("age", 0, 120)
  expect Vocabulary([age, age]) fails :repeated_field("age")
  expect Vocabulary([Field.numbers("age", 1, 0)]) fails :no_values("age")
  expect Vocabulary([Field.numbers("age", 0, 9, step: each(0, -1))]) fails :bad_step("age")
  expect Vocabulary([Field.numbers("age", 0, 9, step: 2)]) fails :between_steps("age", _)
  expect Vocabulary([Field.categories("plan", [])]) fails :no_values("plan")
  expect Vocabulary([Field.categories("plan", ["a", "a"])]) fails :repeated_category("plan", "a")
}

test "the widest field holds every number" (number: Number) {
  widest = Vocabulary([Field.numbers("n", -9_000_000_000_000, 9_000_000_000_000, step: 0.000001)])
  expect widest.decode(widest.encode([:number("n", number)])) == [Fact.number("n", number)]
}
