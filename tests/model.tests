// Compares the checker with a plain model, on small programs that are made up at random. The model
// lists every case and every set of fields, and shares no code with the package.
import random
import reasons {
  Advice, Answer, Case, Change, Field, Options, Report, Space, Target, Value, Verdict, check,
  check_all,
}

const max_cases = 96
const no_such_field = "gone"

// A field, and the model's own list of its values. Only a banded field has thresholds.
data Column { name: Text, field: Field, values: List<Value>, thresholds: List<Int>? = none }

// A case is a position in `rows`, which has every combination of the columns' values.
data Grid { columns: List<Column>, rows: List<List<Value>> }

// Up to six fields of any kinds, which may have just one value each.
fn made_up_grid(edit rng: random.Rng, has_bands: Bool) -> Grid {
  var columns = List<Column>(), rows: List<List<Value>> = [[]]
  var names: List<Text> = ["a", "b", "c", "ab", "A", ""]
  rng.shuffle(edit names)
  for name in names.first_items([0, 1, 2, 3, 4, 4, 4, 5, 6, 6][rng.below(10)]) {
    column = if has_bands and rng.chance(0.6) {
      made_up_banded_column(edit rng, name)
    } else {
      made_up_column(edit rng, name)
    }

    if rows.size * column.values.size > max_cases { continue }
    rows = rows.flat_map(row => column.values.map(value => row + [value]))
    columns.push(column)
  }

  Grid { columns, rows }
}

fn made_up_column(edit rng: random.Rng, name: Text) -> Column {
  size = [1, 2, 2, 3, 3, 4][rng.below(6)]
  match rng.below(4) {
    0 => {
      low = [-1, 0, 2, Int.min_value(), Int.max_value() - (size - 1)][rng.below(5)]
      values = List.filled_by(size, at => Value.number(low + at))
      Column { name, field: Field.range(name, low, low + (size - 1)), values }
    }
    1 => {
      numbers = List.filled_by(size, _ => made_up_number(edit rng))
      Column {
        name,
        field: Field.numbers(name, numbers),
        values: once_each(numbers.map(number => Value.number(number))),
      }
    }
    2 => {
      texts = List.filled_by(size, _ => made_up_text(edit rng))
      Column {
        name,
        field: Field.texts(name, texts),
        values: once_each(texts.map(text => Value.text(text))),
      }
    }
    else => Column { name, field: Field.flag(name), values: [Value.flag(false), Value.flag(true)] }
  }
}

fn made_up_banded_column(edit rng: random.Rng, name: Text) -> Column {
  size = [1, 2, 3, 5, 6, 8, 12, 30][rng.below(8)]
  low = [-3, -1, 0, Int.min_value(), Int.max_value() - (size - 1)][rng.below(5)]
  thresholds = List.filled_by(rng.below(min(size, 4)), _ => low + rng.between(1, size - 1))
  Column {
    name,
    field: Field.banded(name, low, low + (size - 1), thresholds),
    values: List.filled_by(size, at => Value.number(low + at)),
    thresholds,
  }
}

fn made_up_number(edit rng: random.Rng) -> Int {
  if rng.chance(0.2) {
    [Int.min_value(), Int.max_value()][rng.below(2)]
  } else {
    rng.between(-2, 5)
  }
}

fn made_up_text(edit rng: random.Rng) -> Text { ["", "0", "t", "T", "é"][rng.below(5)] }

fn once_each<T: Equal + Copy + Owned>(items: [T]) -> List<T> {
  var distinct = List<T>()
  for item in items { distinct.push_unique(item) }
  distinct
}

fn Grid.names(self) -> List<Text> { @columns.map(column => column.name) }

fn Grid.numbers(self) -> List<Int> { List.filled_by(@rows.size, number => number) }

fn Grid.number_of(self, case: Case) -> Int {
  row = @columns.map(column => case.get(column.name) else panic("a field is missing"))
  @rows.find(row) else panic("a value isn't allowed")
}

fn Grid.changed_fields(self, a: Int, b: Int) -> List<Text> {
  List
    .filled_by(@columns.size, at => at)
    .filter(at => @rows[a][at] != @rows[b][at])
    .map(at => @columns[at].name)
}

fn Grid.amount(self, number: Int, at: Int) -> Int {
  :number(amount) = @rows[number][at] else panic("a banded field has a value that isn't a number")
  amount
}

// The case that has another value than this one in one field.
fn Grid.changing(self, number: Int, at: Int, value: Value) -> Int {
  var row = copy @rows[number]
  row[at] = value
  @rows.find(row) else panic("a change left the grid")
}

// The cases that differ from this one in no other field than a banded one, and are in the same band
// of it. They're in rising order, and include this one.
fn Grid.neighbors(self, number: Int, at: Int) -> List<Int> {
  thresholds = @columns[at].thresholds else panic("the field isn't banded")
  @numbers().filter(other => {
    @rows[other][..at] == @rows[number][..at]
      and @rows[other][at + 1..] == @rows[number][at + 1..]
      and thresholds.all(limit => (@amount(other, at) >= limit) == (@amount(number, at) >= limit))
  })
}

data Program {
  grid: Grid,
  valid: List<Bool>,
  decisions: List<Int>,
  start: Int,
  cited: List<Text>,
  advice: List<Advice<Int>>,
}

fn made_up(seed: Int, has_bands: Bool = false) -> Program {
  var rng = random.new(seed)
  grid = made_up_grid(edit rng, has_bands)
  case_count = grid.rows.size
  start = rng.below(case_count)
  density = [1.0, 0.8, 0.3][rng.below(3)]
  valid = List.filled_by(case_count, number => number == start or rng.chance(density))

  // Each rule decides the cases that agree with some example on some fields.
  var decisions = List.filled(case_count, 0)
  for _ in 0..rng.below(6) {
    example = if rng.chance(0.5) { start } else { rng.below(case_count) }
    tested = grid.names().filter(_ => rng.chance(0.5))
    decision = rng.below(3)
    for number in 0..case_count {
      if not grid.changed_fields(example, number).any(name => tested.has(name)) {
        decisions[number] = decision
      }
    }
  }

  // Some banded fields have the right thresholds, as each band gets the decisions of its lowest
  // number.
  for at, column in grid.columns {
    if column.thresholds is none or rng.chance(0.4) { continue }
    for number in 0..case_count { decisions[number] = decisions[grid.neighbors(number, at)[0]] }
  }

  var cited = grid.names().filter(_ => rng.chance(0.6))
  if rng.chance(0.1) { cited.push(no_such_field) }
  cited.append(cited.filter(_ => rng.chance(0.1)))
  rng.shuffle(edit cited)
  advice = List.filled_by([0, 1, 3, 3][rng.below(4)], _ => Advice {
    changes: List.filled_by(rng.below(4), _ => made_up_change(edit rng, grid)),
    promise: rng.below(2),
  })

  Program { grid, valid, decisions, start, cited, advice }
}

fn made_up_change(edit rng: random.Rng, grid: Grid) -> Change {
  if grid.columns.is_empty() or rng.chance(0.03) {
    return Change { field: no_such_field, to: :at_least(0) }
  }

  column = grid.columns[rng.below(grid.columns.size)]
  value = column.values[rng.below(column.values.size)]
  bound = if value is :number(number) and rng.chance(0.5) {
    number
  } else {
    made_up_number(edit rng)
  }

  to: Target = match rng.below(10) {
    0 | 1 => :at_least(bound)
    2 | 3 => :at_most(bound)
    4 => :exactly(if rng.chance(0.5) { :number(bound) } else { :text(made_up_text(edit rng)) })
    else => :exactly(value)
  }

  Change { field: column.name, to }
}

fn is_listed(case: Case, grid: Grid, valid: [Bool]) -> Bool { valid[grid.number_of(case)] }

fn Program.case(self) -> Case {
  space = Space.new(@grid.columns.map(column => column.field), is_listed(_, @grid, @valid))
  values =
    List.filled_by(@grid.columns.size, at => (@grid.columns[at].name, @grid.rows[@start][at]))
  space.case(values.reversed())
}

fn Program.run(self, options: Options) -> Report<Int> {
  check(@case(), other => {
    number = @grid.number_of(other)
    if not @valid[number] { panic("the program was given an invalid case") }

    // The other cases explain themselves differently, which mustn't matter.
    if number != @start {
      return Answer { decision: @decisions[number], cited: ["case {number}"] }
    }

    Answer { decision: @decisions[number], cited: @cited, advice: @advice }
  }, options)
}

// The cases that keep these fields, whether or not they're valid.
fn Program.variations(self, held: [Text]) -> List<Int> {
  @grid.numbers()
    .filter(number => not @grid.changed_fields(@start, number).any(name => held.has(name)))
}

fn Program.keeping(self, held: [Text]) -> List<Int> {
  @variations(held).filter(number => @valid[number])
}

fn Program.suffices(self, held: [Text]) -> Bool {
  @keeping(held).all(number => @decisions[number] == @decisions[@start])
}

fn Program.is_minimal(self, held: [Text]) -> Bool {
  @suffices(held) and held.all(name => not @suffices(held.filter(other => other != name)))
}

fn Program.is_cause(self, name: Text) -> Bool {
  var sets: List<List<Text>> = [[name]]
  for other in @grid.names() {
    if other != name { sets.append(sets.map(set => set + [other])) }
  }

  sets.any(set => @is_minimal(set))
}

// The cases that make these changes, whether or not they're valid.
fn Program.attempts(self, changes: [Change]) -> List<Int> {
  @grid.numbers().filter(number => {
    @grid.changed_fields(@start, number).all(name => changes.any(change => change.field == name))
      and changes.all(change => {
        value = @grid.rows[number][@grid.names().find(change.field) else return false]
        match change.to {
          :exactly(wanted) => value == wanted
          :at_least(bound) => value is :number(n) and n >= bound
          :at_most(bound) => value is :number(n) and n <= bound
        }
      })
  })
}

fn Program.following(self, changes: [Change]) -> List<Int> {
  @attempts(changes).filter(number => @valid[number])
}

// The cases that move one number of this one to its field's next value toward the start's.
fn Program.steps(self, number: Int) -> List<Int> {
  var steps = List<Int>()
  for at, column in @grid.columns {
    :number(from) = @grid.rows[number][at] else continue
    own = @grid.amount(@start, at)
    amounts = column.values.filter_map(value => if value is :number(n) { n } else { none })
    next = if from < own {
      amounts.filter(amount => from < amount <= own).min()
    } else {
      amounts.filter(amount => own <= amount < from).max()
    }

    steps.push(@grid.changing(number, at, :number(next else continue)))
  }

  steps
}

// Whether no step leaves a valid case that changes the same fields, and the decision.
fn Program.is_near(self, number: Int) -> Bool {
  not @steps(number).any(step => {
    @valid[step]
      and @grid.changed_fields(@start, step) == @grid.changed_fields(@start, number)
      and @decisions[step] != @decisions[@start]
  })
}

fn Program.verdict(self) -> Verdict {
  is_right = @suffices(@cited) and @cited.all(name => @is_cause(name)) and @advice.all(advice => {
    ways = @following(advice.changes)
    not ways.is_empty() and ways.all(way => @decisions[way] == advice.promise)
  })

  if is_right { :passed } else { :failed }
}

// Expects all that the report says to be true. It may leave open the questions that are over the
// budget, and only those.
fn Program.expect_truth(self, report: Report<Int>, budget: Int) {
  findings = report.explanation
  cited = once_each(@cited)
  match findings.sufficiency {
    :proven(checked) => {
      expect @suffices(cited) and checked == @keeping(cited).size
      expect @variations(cited).size <= budget
    }
    :insufficient(found) => { expect findings.counterexamples.first() == found }
    :unconfirmed(checked) => {
      expect findings.counterexamples.is_empty()
      expect checked <= budget < @variations(cited).size
      expect checked <= @keeping(cited).size
    }
  }

  for found in findings.counterexamples {
    number = @grid.number_of(found.case)
    expect @keeping(cited).has(number) and found.changed == @grid.changed_fields(@start, number)
    expect found.decision == @decisions[number] and found.decision != @decisions[@start]
    expect @is_near(number)
  }

  expect findings.omitted == findings.counterexamples.flat_map(found => found.changed)
  expect findings.omitted.size == Set.of(findings.omitted).size
  if findings.improved is some(improved) { expect @suffices(improved) and improved != cited }

  // A repair is offered if it can be confirmed, and so is dropping a field.
  if @variations(cited).size <= budget {
    better = findings.improved else cited
    expect @suffices(better)
    for dropped in better {
      rest = better.filter(name => name != dropped)
      expect @variations(rest).size > budget or not @suffices(rest)
    }
  }

  expect findings.reasons.map(reason => reason.field) == cited
  for reason in findings.reasons {
    others = (cited + findings.omitted).filter(name => name != reason.field)
    expect (reason.role is :unknown_field) == (reason.field == no_such_field)
    match reason.role {
      :needed(found) => {
        number = @grid.number_of(found.case)
        expect @keeping(others).has(number) and found.changed.has(reason.field)
        expect @decisions[number] != @decisions[@start] and found.decision == @decisions[number]
        expect found.changed == @grid.changed_fields(@start, number) and @is_near(number)
      }
      :redundant => { expect @suffices(others) and @is_cause(reason.field) }
      :irrelevant => { expect @suffices(others) and not @is_cause(reason.field) }
      :droppable => { expect @suffices(others) and @grid.rows.size > budget }
      :unconfirmed => { expect @variations(others).size > budget }
      :unknown_field => {}
    }
  }

  expect report.advice.map(followed => followed.advice) == @advice
  for followed in report.advice {
    ways = @following(followed.advice.changes)
    promise = followed.advice.promise

    // Every way was tried, so any that refutes the explanation has been seen.
    if @attempts(followed.advice.changes).size <= budget
        and @keeping(cited).any(way => ways.has(way) and @decisions[way] != @decisions[@start]) {
      expect findings.sufficiency is :insufficient(_)
    }

    match followed.result {
      :works(case) => {
        expect ways.has(@grid.number_of(case)) and ways.all(way => @decisions[way] == promise)
      }
      :broken(found) => {
        number = @grid.number_of(found.case)
        expect ways.has(number) and @decisions[number] != promise
        expect found.decision == @decisions[number]
        expect found.changed == @grid.changed_fields(@start, number)
        expect not @steps(number).any(step => ways.has(step) and @decisions[step] != promise)
      }
      :impossible(obstacle) => {
        expect ways.is_empty()
        expect (obstacle is :no_valid_case) == (@attempts(followed.advice.changes).size > 0)
      }
      :unconfirmed => { expect @attempts(followed.advice.changes).size > budget }
    }
  }

  expect report.verdict() == :unconfirmed or report.verdict() == @verdict()
}

test "whatever the budget, all that's reported is true" (seed: Int, share: Size) {
  program = made_up(seed)
  budget = 1 + share % program.grid.rows.size
  program.expect_truth(program.run(Options { max_variations: budget, seed }), budget)
}

test "with a budget for the whole space, every question is settled" (seed: Int) {
  program = made_up(seed)
  budget = program.grid.rows.size
  report = program.run(Options { max_variations: budget })
  program.expect_truth(report, budget)

  findings = report.explanation
  expect findings.sufficiency is not :unconfirmed(_)
  expect findings.reasons.all(reason => reason.role is not (:unconfirmed | :droppable))
  expect report.advice.all(followed => followed.result is not :unconfirmed)
  expect findings.omitted.all(name => program.is_cause(name))
  expect program.is_minimal(findings.improved else program.cited)
  expect report.verdict() == program.verdict()

  // The better explanation drops added causes first, and then cited fields from the last.
  var kept = once_each(program.cited) + findings.omitted
  for name in (copy kept).reversed() {
    rest = kept.filter(other => other != name)
    if program.suffices(rest) { kept = rest }
  }

  expect (findings.improved else once_each(program.cited)) == kept
}

test "a sample counts just the cases in which it would catch another decision" (seed: Int) {
  given = made_up(seed)
  steady = Program { ..given, decisions: given.decisions.map(_ => 0), cited: [], advice: [] }
  options = Options { max_variations: max(given.grid.rows.size / 2, 1), seed }
  :unconfirmed(checked) = steady.run(options).explanation.sufficiency else return

  caught = steady.keeping([]).count(odd => {
    planted = Program { ..steady, decisions: steady.grid.numbers().map(at => Int(at == odd)) }
    odd != steady.start and planted.run(options).verdict() == :failed
  })

  // The original case may have been tried too, and it can't differ from itself.
  expect caught <= checked <= caught + 1
}

fn Program.has_missed_threshold(self, at: Int) -> Bool {
  @grid.numbers().any(a => {
    @valid[a] and @grid.neighbors(a, at).any(b => @valid[b] and @decisions[a] != @decisions[b])
  })
}

// `reach` is the budget of the search for a missed threshold.
fn Program.trial_values(self, at: Int, reach: Int) -> List<Int> {
  name = @grid.columns[at].name
  changes = @advice.flat_map(advice => advice.changes).filter(change => change.field == name)
  line = @variations(@grid.names().filter(other => other != name))
  var amounts = List<Int>()
  for number in line {
    amount = @grid.amount(number, at)
    band = @grid.neighbors(number, at)
    targets: List<Target> = [:exactly(:number(amount)), :at_least(amount), :at_most(amount)]
    is_tried = band.first() == number
      or band.last() == number
      or amount == @grid.amount(@start, at)
      or changes.any(change => targets.has(change.to))
    if not is_tried { continue }
    amounts.push(amount)
    if @valid[number] { continue }
    nearby =
      band.filter(other => @valid[other] and (@grid.amount(other, at) - amount).abs() <= reach)
    if nearby.last_where(other => other < number) is some(below) {
      amounts.push(@grid.amount(below, at))
    }

    if nearby.first_where(other => other > number) is some(above) {
      amounts.push(@grid.amount(above, at))
    }
  }

  once_each(amounts.sorted())
}

// The same program, with a plain field in place of one of its columns.
fn Program.listing(self, at: Int, field: Field, values: [Value]) -> Program {
  kept = @grid.numbers().filter(number => values.has(@grid.rows[number][at]))
  var columns = copy @grid.columns
  columns[at] = Column { name: field.name, field, values: copy values }
  Program {
    ..self,
    grid: Grid { columns, rows: kept.map(number => @grid.rows[number]) },
    valid: kept.map(number => @valid[number]),
    decisions: kept.map(number => @decisions[number]),
    start: kept.find(@start) else panic("the case's own value isn't listed"),
  }
}

// Expects a missed threshold's line to give all that it takes to get from the start to its two
// cases, and none of those changes to be spare.
fn Program.expect_true_of_the_start(self, lower: Int, higher: Int, at: Int, printed: Str) {
  var changes = List<Text>()
  for other, name in @grid.names() {
    own = @grid.rows[@start][other]
    if other == at or @grid.rows[lower][other] == own { continue }
    changes.push("{name} = {@grid.rows[lower][other]}")
    (a, b) = (@grid.changing(lower, other, own), @grid.changing(higher, other, own))
    expect not (@valid[a] and @valid[b] and @decisions[a] != @decisions[b])
  }

  line = "  missed threshold: {@grid.columns[at].name} = {@grid.amount(lower, at)} gives {@decisions[lower]}, and {@grid.amount(higher, at)} gives {@decisions[higher]}"
  expect printed.lines()
    .has(if changes.is_empty() { line } else { "{line}, with {changes.join(" and ")}" })
}

// Expects all that the report says of the banded fields to be true, and returns the program that
// lists their permitted variations.
fn Program.expect_true_coverage(self, report: Report<Int>, budget: Int) -> Program {
  expect report.banded.map(banded => banded.field)
    == @grid.columns.filter(column => column.thresholds is not none).map(column => column.name)

  var listed = copy self
  for banded in report.banded {
    at = @grid.names().find(banded.field) else panic("there's no such field")
    match banded.coverage {
      :tried_at(numbers) => {
        expect numbers == @trial_values(at, budget)
        expect @grid.rows.size > budget or not @has_missed_threshold(at)
        values = numbers.map(number => Value.number(number))
        listed = listed.listing(at, Field.numbers(banded.field, numbers), values)
      }
      :missed(missed) => {
        (a, b) = (@grid.number_of(missed.lower.case), @grid.number_of(missed.higher.case))
        expect a < b and @valid[a] and @valid[b] and @grid.neighbors(a, at).has(b)
        expect missed.lower.decision == @decisions[a] and missed.higher.decision == @decisions[b]
        expect @decisions[a] != @decisions[b]
        between = @grid.neighbors(a, at).filter(number => a < number < b)
        expect between.all(number => not @valid[number])
          or between.count(number => not @valid[number]) > budget
        @expect_true_of_the_start(a, b, at, "{report}")

        range =
          Field.range(banded.field, @grid.amount(0, at), @grid.amount(@grid.rows.size - 1, at))
        listed = listed.listing(at, range, @grid.columns[at].values)
      }
    }
  }

  listed
}

// The most variations that sufficiency, a reason or a piece of advice has.
fn Program.largest_question(self, report: Report<Int>) -> Int {
  held = @cited + report.explanation.omitted
  var largest = @variations(@cited).size
  for dropped in @cited {
    largest = max(largest, @variations(held.filter(name => name != dropped)).size)
  }

  for advice in @advice { largest = max(largest, @attempts(advice.changes).size) }
  largest
}

test "banded fields are checked as if their trial values were listed" (
  seed: Int,
  shares: (Size, Size),
) {
  program = made_up(seed, has_bands: true)
  size = program.grid.rows.size
  options = Options {
    max_variations: each(size, 1 + shares.0 % size),
    max_threshold_cases: each(size, 1 + shares.1 % size),
    seed,
  }

  report = program.run(options)
  listed = program.expect_true_coverage(report, options.max_threshold_cases)
  listed.expect_truth(report, options.max_variations)
  expect report == program.run(options)

  // Only a missed threshold makes a report say more, and only of a question that's over the budget.
  if report.banded.all(banded => banded.coverage is :tried_at(_))
      or listed.largest_question(report) <= options.max_variations {
    expect "{Report { ..report, banded: [] }}" == "{listed.run(options)}"
  }
}

// The two cases of each missed threshold, and the name of its field.
fn missed_cases(report: Report<Int>) -> List<(Text, Case)> {
  report.banded.flat_map(banded => {
    :missed(missed) = banded.coverage else return List<(Text, Case)>()
    [(banded.field, missed.lower.case), (banded.field, missed.higher.case)]
  })
}

// The same program, with the trial values of every banded field listed, and the numbers that these
// cases have in the named fields.
fn Program.on_trial_values(self, reach: Int, added: [(Text, Case)] = []) -> Program {
  var listed = copy self
  for at, column in @grid.columns {
    if column.thresholds is none { continue }
    numbers = @trial_values(at, reach)
      + added.filter(((name, _)) => name == column.name).map(((name, case)) => case.number(name))
    listed = listed.listing(
      at,
      Field.numbers(column.name, numbers),
      numbers.map(number => Value.number(number)),
    )
  }

  listed
}

// Expects a report on a wider space to leave no question open that fits the budget in this one, and
// has a counterexample here.
fn Program.expect_none_hidden(self, report: Report<Int>, budget: Int) {
  findings = report.explanation
  if findings.sufficiency is :unconfirmed(_) {
    expect @variations(@cited).size > budget or @suffices(@cited)
  }

  for reason in findings.reasons {
    others = (@cited + findings.omitted).filter(name => name != reason.field)
    if reason.role is :unconfirmed {
      expect @variations(others).size > budget or @suffices(others)
    }
  }

  for followed in report.advice {
    if @attempts(followed.advice.changes).size > budget { continue }
    ways = @following(followed.advice.changes)
    if ways.any(way => @decisions[way] != followed.advice.promise) {
      expect followed.result is :broken(_)
    }

    if @keeping(@cited).any(way => ways.has(way) and @decisions[way] != @decisions[@start]) {
      expect findings.sufficiency is :insufficient(_)
    }
  }
}

// A program whose decision only differs in a few odd cases, which a sample would tend to miss.
fn with_odd_cases(seed: Int) -> Program {
  given = made_up(seed, has_bands: true)
  var rng = random.new(seed), decisions = given.decisions.map(_ => 0)
  for _ in 0..3 { decisions[rng.below(decisions.size)] = 1 }
  Program {
    ..given,
    decisions,
    advice: given.advice.map(advice => Advice { ..advice, promise: 0 }),
  }
}

test "a missed threshold never hides a counterexample that the trial values show" (seed: Int) {
  program = with_odd_cases(seed)
  reach = program.grid.rows.size
  tried = program.on_trial_values(reach)

  // Each of these budgets is just enough for some question, on the trial values.
  budgets = [tried.variations(program.cited).size]
    + program.cited.map(
      dropped => tried.variations(program.cited.filter(name => name != dropped)).size
    )
    + program.advice.map(advice => max(tried.attempts(advice.changes).size, 1))
  for budget in once_each(budgets) {
    report = program.run(Options { max_variations: budget, max_threshold_cases: reach, seed })
    program.expect_true_coverage(report, reach).expect_truth(report, budget)
    tried.expect_none_hidden(report, budget)
  }
}

test "a report never overlooks what its own missed thresholds show" (seed: Int, share: Size) {
  program = with_odd_cases(seed)
  reach = program.grid.rows.size
  budget = each(1, 1 + share % reach)
  report = program.run(Options { max_variations: budget, max_threshold_cases: reach, seed })
  listed = program.expect_true_coverage(report, reach)
  listed.expect_truth(report, budget)
  program.on_trial_values(reach, missed_cases(report)).expect_none_hidden(report, budget)

  // The cases themselves count whatever the budget, if they're permitted.
  shown = missed_cases(report).map(((_, case)) => program.grid.rows[program.grid.number_of(case)])
  Program { ..listed, valid: listed.grid.rows.map(row => shown.has(row)) }.expect_none_hidden(
    report, reach,
  )
}

test "in an audit, a missed threshold counts for every case of its space, and no other" (
  seed: Int,
  shares: (Size, Size),
) {
  given = each(made_up(seed, has_bands: true), with_odd_cases(seed))
  size = given.grid.rows.size
  (budget, reach) = (1 + shares.0 % size, 1 + shares.1 % size)
  options = Options { max_variations: budget, max_threshold_cases: reach, seed }

  // The two spaces differ in nothing but their rule.
  var rng = random.new(seed)
  programs = List.filled_by(4, _ => {
    valid = if rng.chance(0.6) { given.valid } else { given.valid.map(_ => true) }
    starts = given.grid.numbers().filter(number => valid[number])
    Program { ..given, valid, start: starts[rng.below(starts.size)] }
  })

  alone = programs.map(program => program.run(options))
  audit = check_all(
    programs.map(program => program.case()),
    case => Answer {
      decision: given.decisions[given.grid.number_of(case)],
      cited: given.cited,
      advice: given.advice,
    },
    options,
  )

  for at, program in programs {
    report = audit.reports[at]
    program.expect_true_coverage(report, reach).expect_truth(report, budget)
    program.on_trial_values(reach, missed_cases(report)).expect_none_hidden(report, budget)
    if report.banded == alone[at].banded { expect report == alone[at] }

    peers = List
      .filled_by(programs.size, peer => peer)
      .filter(peer => programs[peer].valid == program.valid)
    for entry, banded in report.banded {
      own = alone[at].banded[entry].coverage
      first = peers
        .map(peer => alone[peer].banded[entry].coverage)
        .first_where(found => found is :missed(_))
      if own is :tried_at(_) and first is some(:missed(found)) {
        // It's the same threshold, though putting a field back may bring its numbers closer.
        expect banded.coverage is :missed(taken)
          and taken.lower.case.number(banded.field) >= found.lower.case.number(banded.field)
          and taken.higher.case.number(banded.field) <= found.higher.case.number(banded.field)
      } else {
        expect banded.coverage == own
      }
    }
  }
}

test "a rule on each field's own values never makes the trial values mislead" (seed: Int) {
  given = made_up(seed, has_bands: true)
  var rng = random.new(seed), valid = given.valid.map(_ => true)
  var decisions = given.decisions.map(_ => Int(rng.chance(0.3)))
  for at, column in given.grid.columns {
    forbidden =
      column.values.filter(value => value != given.grid.rows[given.start][at] and rng.chance(0.5))
    for number, row in given.grid.rows {
      if forbidden.has(row[at]) { valid[number] = false }

      // All the thresholds are right.
      if column.thresholds is not none {
        decisions[number] = decisions[given.grid.neighbors(number, at)[0]]
      }
    }
  }

  // The model goes by every number in the range, and knows nothing of trial values.
  for column in given.grid.columns {
    :number(bound) = column.values[rng.below(column.values.size)] else continue
    targets: List<Target> = [:at_least(bound), :at_most(bound)]
    program = Program {
      ..given,
      valid,
      decisions,
      cited: given.grid.names().filter(name => name != column.name),
      advice: targets.map(to => Advice {
        changes: [Change { field: column.name, to }],
        promise: 0,
      }),
    }

    report = program.run(Options {})
    expect report.verdict() == program.verdict()
    expect (report.explanation.sufficiency is :proven(_)) == program.suffices(program.cited)
    for followed in report.advice {
      ways = program.following(followed.advice.changes)
      expect (followed.result is :impossible(_)) == ways.is_empty()
      expect (followed.result is :broken(_)) == ways.any(way => decisions[way] != 0)
    }
  }
}

test "the search for a missed threshold keeps to its budget" (seed: Int, share: Size) {
  given = made_up(seed, has_bands: true)
  steady = Program { ..given, cited: [], advice: [] }
  budget = 1 + share % max(given.grid.rows.size / 2, 1)
  options = Options { max_variations: 1, max_threshold_cases: budget, seed }

  // A case that alone gets another decision can only be caught by trying it.
  caught = steady.keeping([]).flat_map(odd => {
    planted = Program { ..steady, decisions: steady.grid.numbers().map(at => Int(at == odd)) }
    planted.run(options).banded.filter(banded => banded.coverage is :missed(_))
  })

  expect given.grid.names().all(name => caught.count(banded => banded.field == name) <= budget)
}
