import ./cases { Space }
import ./fields { Field, Value }

test "a tally counts each case once, up to its limit" (numbers: List<i8>, limit: u8) {
  space = Space.new([Field.range("n", -128, 127)])
  var tally = Tally { limit }
  for number in numbers { tally.add(space.case([("n", :number(number))])) }
  expect tally.count() == min(Set.of(numbers).size, limit)
}

// A case of flags, which has those set that are bits of the mask.
fn flags_case(mask: Int) -> Case {
  fields = List.filled_by(6, bit => Field.flag("{bit}"))
  Space.new(fields).case(List.filled_by(6, bit => ("{bit}", Value.flag((mask >> bit) % 2 == 1))))
}

fn mask_of(case: Case) -> Int {
  List.filled_by(6, bit => Int(case.flag("{bit}")) << bit).sum()
}

test "with enough budget, no part of the changes that are left is a match" (others: List<u8>) {
  matches = others.map(mask => Int(mask) % 64) + [63]
  left = mask_of(
    undo_spare_changes(flags_case(0), flags_case(63), 1000, case => matches.has(mask_of(case)))
  )

  expect matches.filter(mask => (mask & left) == mask).all(mask => mask == left)
  expect matches.has(left)
}

test "undoing changes keeps to its budget" {
  // Six fields are each tried alone, and then the first two together.
  (budget, expected) = each((6, 0b111111), (7, 0b111100))
  left = undo_spare_changes(
    flags_case(0),
    flags_case(63),
    budget,
    case => mask_of(case) is 0b111111 | 0b111100,
  )
  expect mask_of(left) == expected
}

test "each group comes once, and the smaller ones first" {
  count = each(0..=8)
  var group = List<Size>(), seen: List<List<Size>> = [[]]
  while next_group(edit group, count) { seen.push(group) }
  expect seen.size == 1 << count and Set.of(seen).size == seen.size
  expect seen.map(members => members.size).is_sorted()
  expect seen.all(
    members => members == List.filled_by(count, at => Size(at)).filter(at => members.has(at))
  )
}
