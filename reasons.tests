import sim
import tasks

fn is_even(case: Case) -> Bool { case.number("n") % 2 == 0 }

// A user can't make an invalid case, so this test is inside the package.
test "a case that breaks its space's rule is refused" {
  sim.allow_panics(2)
  valid = Space.new([Field.range("n", 0, 9)], is_even).case([("n", :number(0))])
  var invalid = copy valid
  invalid.set_pick(0, 1)
  answer = Answer { decision: true }
  expect tasks.isolated(() => check(invalid, _ => answer)) fails _
  expect tasks.isolated(() => check_all([valid, invalid], _ => answer)) fails _
  expect tasks.isolated(() => check_all([valid], _ => answer)).verdict() == :passed
}
