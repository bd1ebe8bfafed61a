import ./cases { Space }
import ./fields { Field }

test "a tally counts each case once, up to its limit" (numbers: List<i8>, limit: u8) {
  space = Space.new([Field.range("n", -128, 127)])
  var tally = Tally { limit }
  for number in numbers { tally.add(space.case([("n", :number(number))])) }
  expect tally.count() == min(Set.of(numbers).size, limit)
}
