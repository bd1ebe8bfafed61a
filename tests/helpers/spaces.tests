// The cases that several test files check, and the rules of their spaces.
import reasons { Case, Field, Space }

pub fn owes_no_more_than_income(case: Case) -> Bool { case.number("debt") <= case.number("income") }

// A southern applicant, in a space of just 48 cases.
pub fn applicant(income: Int, debt: Int) -> Case {
  fields = [
    Field.numbers("income", [10, 20, 40, 60]),
    Field.numbers("debt", [0, 10, 20, 50]),
    Field.texts("region", ["north", "south", "west"]),
  ]

  Space.new(fields, owes_no_more_than_income)
    .case([("income", :number(income)), ("debt", :number(debt)), ("region", :text("south"))])
}

pub fn banded_income(thresholds: List<Int> = [40_000], highest: Int = 200_000) -> Field {
  Field.banded("income", 0, highest, thresholds)
}

pub fn plain_income(highest: Int = 200_000) -> Field { Field.range("income", 0, highest) }

fn is_anyone(_case: Case) -> Bool { true }

// An applicant who has a realistic income and a region. `field` says which incomes there are.
pub fn earning(
  income: Int,
  field: Field = banded_income(),
  region: Str = "north",
  take is_valid: fn(Case) -> Bool = is_anyone,
) -> Case {
  Space.new([field, Field.texts("region", ["north", "south"])], is_valid)
    .case([("income", :number(income)), ("region", :text(region))])
}

pub fn started_at_16_or_later(case: Case) -> Bool {
  case.number("age") - case.number("years") >= 16
}

pub fn mortgage_applicant() -> Case {
  fields = [
    Field.banded("income", 0, 300_000, [40_000]),
    Field.banded("debt", 0, 100_000, [20_001]),
    Field.banded("score", 300, 850, [620]),
    Field.banded("age", 18, 90, [21]),
    Field.banded("years", 0, 40, []),
    Field.texts("region", List.filled_by(8, at => "region {at}")),
  ]

  Space.new(fields, started_at_16_or_later).case([
    ("income", :number(52_340)),
    ("debt", :number(8100)),
    ("score", :number(601)),
    ("age", :number(34)),
    ("years", :number(10)),
    ("region", :text("region 3")),
  ])
}

// Makes two flags change together.
pub fn twins_agree(case: Case) -> Bool { case.flag("twin_a") == case.flag("twin_b") }
