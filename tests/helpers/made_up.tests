// Makes up small programs at random, for the model.
import random
import reasons { Advice, Change, Field, Target, Value }
import ./grids { Column, Grid, once_each }
import ./model { Program, no_such_field }

const max_cases = 96

pub fn made_up(seed: Int, has_bands: Bool = false) -> Program {
  var rng = random.new(seed)
  grid = made_up_grid(edit rng, has_bands)
  case_count = grid.rows.size
  start = rng.below(case_count)
  density = [1.0, 0.8, 0.3][rng.below(3)]
  valid = List.filled_by(case_count, number => number == start or rng.chance(density))

  // Each rule decides the cases that agree with some example on some fields.
  var decisions = List.filled(case_count, 0)
  for _ in 0..rng.below(6) {
    example = if rng.chance(0.5) { start } else { rng.below(case_count) }
    tested = grid.names().filter(_ => rng.chance(0.5))
    decision = rng.below(3)
    for number in 0..case_count {
      if not grid.changed_fields(example, number).any(name => tested.has(name)) {
        decisions[number] = decision
      }
    }
  }

  // Some banded fields have the right thresholds, as each band gets the decisions of its lowest
  // number.
  for at, column in grid.columns {
    if column.thresholds is none or rng.chance(0.4) { continue }
    for number in 0..case_count { decisions[number] = decisions[grid.neighbors(number, at)[0]] }
  }

  var cited = grid.names().filter(_ => rng.chance(0.6))
  if rng.chance(0.1) { cited.push(no_such_field) }
  cited.append(cited.filter(_ => rng.chance(0.1)))
  rng.shuffle(edit cited)
  advice = List.filled_by([0, 1, 3, 3][rng.below(4)], _ => Advice {
    changes: List.filled_by(rng.below(4), _ => made_up_change(edit rng, grid)),
    promise: rng.below(2),
  })

  Program { grid, valid, decisions, start, cited, advice }
}

// A program whose decision only differs in a few odd cases, which a sample would tend to miss.
pub fn with_odd_cases(seed: Int) -> Program {
  given = made_up(seed, has_bands: true)
  var rng = random.new(seed), decisions = given.decisions.map(_ => 0)
  for _ in 0..3 { decisions[rng.below(decisions.size)] = 1 }
  Program {
    ..given,
    decisions,
    advice: given.advice.map(advice => Advice { ..advice, promise: 0 }),
  }
}

// Up to six fields of any kinds, which may have just one value each.
fn made_up_grid(edit rng: random.Rng, has_bands: Bool) -> Grid {
  var columns = List<Column>(), rows: List<List<Value>> = [[]]
  var names: List<Text> = ["a", "b", "c", "ab", "A", ""]
  rng.shuffle(edit names)
  for name in names.first_items([0, 1, 2, 3, 4, 4, 4, 5, 6, 6][rng.below(10)]) {
    column = if has_bands and rng.chance(0.6) {
      made_up_banded_column(edit rng, name)
    } else {
      made_up_column(edit rng, name)
    }

    if rows.size * column.values.size > max_cases { continue }
    rows = rows.flat_map(row => column.values.map(value => row + [value]))
    columns.push(column)
  }

  Grid { columns, rows }
}

fn made_up_column(edit rng: random.Rng, name: Text) -> Column {
  size = [1, 2, 2, 3, 3, 4][rng.below(6)]
  match rng.below(4) {
    0 => {
      low = [-1, 0, 2, Int.min_value(), Int.max_value() - (size - 1)][rng.below(5)]
      values = List.filled_by(size, at => Value.number(low + at))
      Column { name, field: Field.range(name, low, low + (size - 1)), values }
    }
    1 => {
      numbers = List.filled_by(size, _ => made_up_number(edit rng))
      Column {
        name,
        field: Field.numbers(name, numbers),
        values: once_each(numbers.map(number => Value.number(number))),
      }
    }
    2 => {
      texts = List.filled_by(size, _ => made_up_text(edit rng))
      Column {
        name,
        field: Field.texts(name, texts),
        values: once_each(texts.map(text => Value.text(text))),
      }
    }
    else => Column { name, field: Field.flag(name), values: [Value.flag(false), Value.flag(true)] }
  }
}

fn made_up_banded_column(edit rng: random.Rng, name: Text) -> Column {
  size = [1, 2, 3, 5, 6, 8, 12, 30][rng.below(8)]
  low = [-3, -1, 0, Int.min_value(), Int.max_value() - (size - 1)][rng.below(5)]
  thresholds = List.filled_by(rng.below(min(size, 4)), _ => low + rng.between(1, size - 1))
  Column {
    name,
    field: Field.banded(name, low, low + (size - 1), thresholds),
    values: List.filled_by(size, at => Value.number(low + at)),
    thresholds,
  }
}

fn made_up_change(edit rng: random.Rng, grid: Grid) -> Change {
  if grid.columns.is_empty() or rng.chance(0.03) {
    return Change { field: no_such_field, to: :at_least(0) }
  }

  column = grid.columns[rng.below(grid.columns.size)]
  value = column.values[rng.below(column.values.size)]
  bound = if value is :number(number) and rng.chance(0.5) {
    number
  } else {
    made_up_number(edit rng)
  }

  to: Target = match rng.below(10) {
    0 | 1 => :at_least(bound)
    2 | 3 => :at_most(bound)
    4 => :exactly(if rng.chance(0.5) { :number(bound) } else { :text(made_up_text(edit rng)) })
    else => :exactly(value)
  }

  Change { field: column.name, to }
}

fn made_up_number(edit rng: random.Rng) -> Int {
  if rng.chance(0.2) {
    [Int.min_value(), Int.max_value()][rng.below(2)]
  } else {
    rng.between(-2, 5)
  }
}

fn made_up_text(edit rng: random.Rng) -> Text { ["", "0", "t", "T", "é"][rng.below(5)] }
