import reasons { Case, Field, Space, Value }

fn is_possible(case: Case) -> Bool { case.number("age") >= 18 or not case.flag("married") }

fn people() -> Space {
  fields = [
    Field.range("age", 0, 120),
    Field.numbers("rooms", [3, 1, 3, 2]),
    Field.texts("region", ["north", "south", "north"]),
    Field.flag("married"),
  ]

  Space.new(fields, is_possible)
}

fn person(age: Value) -> List<(Text, Value)> {
  [("married", :flag(true)), ("age", age), ("rooms", :number(3)), ("region", :text("south"))]
}

test "a case gives back its values" {
  case = people().case(person(:number(40)))
  expect case.number("age") == 40 and case.number("rooms") == 3
  expect case.text("region") == "south" and case.flag("married")
  expect case.get("age") == :number(40) and case.get("height") is none
  expect "{case}" == `age = 40, rooms = 3, region = "south", married = true`
}

test "a field needs a value, and a name of its own" {
  expect Field.range("age", 1, 0) fails :no_values("age")
  expect Field.numbers("age", []) fails :no_values("age")
  expect Field.texts("region", []) fails :no_values("region")
  expect Space.new([Field.flag("a"), Field.range("a", 0, 1)]) fails :repeated_field("a")
}

test "a case needs one value for each field" {
  values = person(:number(40))
  expect people().case(values[1..]) fails :missing_field("married")
  expect people().case(values + [("age", :number(40))]) fails :repeated_field("age")
  expect people().case(values + [("height", :number(2))]) fails :unknown_field("height")
}

test "a value that isn't allowed is refused" {
  age = each(Value.number(-1), Value.number(121), Value.text("40"), Value.flag(true))
  expect people().case(person(age)) fails :not_allowed("age", _)
}

test "a case that breaks the space's rule is refused" {
  expect people().case(person(:number(17))) fails :invalid_case
}

test "a list allows just its own numbers" (numbers: List<i8>, other: i8) {
  space = Space.new([Field.numbers("n", numbers.map(n => Int(n)) + [1000])])
  for number in numbers {
    expect space.case([("n", :number(number))]).number("n") == number
  }

  if not numbers.has(other) {
    expect space.case([("n", :number(other))]) fails :not_allowed(_, _)
  }
}

test "a banded field needs a range, and thresholds that cut it" {
  expect Field.banded("income", 1, 0, []) fails :no_values("income")
  expect Field.banded("income", 0, 200_000, [0]) fails :threshold_out_of_range("income", 0)
  expect Field.banded("income", 0, 200_000, [40_000, 200_001]) fails :threshold_out_of_range(
    "income",
    200_001,
  )
}

test "the order of thresholds and their repeats don't matter" {
  expect Field.banded("income", 0, 200_000, [200_000, 40_000, 40_000, 1])
    == Field.banded("income", 0, 200_000, [1, 40_000, 200_000])
}

test "a banded field allows any number in its range, and no other" {
  space = Space.new([Field.banded("income", 0, 200_000, [40_000])])
  income = each(0, 25_317, 200_000)
  expect space.case([("income", :number(income))]).number("income") == income
  expect space.case([("income", :number(each(-1, 200_001)))]) fails :not_allowed("income", _)
}
