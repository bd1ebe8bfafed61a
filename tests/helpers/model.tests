// A plain model of the checker. It goes through every case and every set of fields of a small
// program, and shares no code with the package.
import reasons {
  Advice, Answer, Case, Change, Field, Options, Report, Space, Target, Value, Verdict, check,
}
import ./grids { Column, Grid, once_each }

// A name that a program may cite or advise on, and that no field has.
pub const no_such_field = "gone"

// A decision function as a table, with the answer that it gives for the case at `start`.
pub data Program {
  grid: Grid,
  valid: List<Bool>,
  decisions: List<Int>,
  start: Int,
  cited: List<Text>,
  advice: List<Advice<Int>>,
}

fn is_listed(case: Case, grid: Grid, valid: [Bool]) -> Bool { valid[grid.number_of(case)] }

pub fn Program.case(self) -> Case {
  space = Space.new(@grid.columns.map(column => column.field), is_listed(_, @grid, @valid))
  values =
    List.filled_by(@grid.columns.size, at => (@grid.columns[at].name, @grid.rows[@start][at]))
  space.case(values.reversed())
}

pub fn Program.run(self, options: Options) -> Report<Int> {
  check(@case(), other => {
    number = @grid.number_of(other)
    if not @valid[number] { panic("the program was given an invalid case") }

    // The other cases explain themselves differently, which mustn't matter.
    if number != @start {
      return Answer { decision: @decisions[number], cited: ["case {number}"] }
    }

    Answer { decision: @decisions[number], cited: @cited, advice: @advice }
  }, options)
}

// The cases that keep these fields, whether or not they're valid.
pub fn Program.variations(self, held: [Text]) -> List<Int> {
  @grid.numbers()
    .filter(number => not @grid.changed_fields(@start, number).any(name => held.has(name)))
}

pub fn Program.keeping(self, held: [Text]) -> List<Int> {
  @variations(held).filter(number => @valid[number])
}

pub fn Program.suffices(self, held: [Text]) -> Bool {
  @keeping(held).all(number => @decisions[number] == @decisions[@start])
}

pub fn Program.is_minimal(self, held: [Text]) -> Bool {
  @suffices(held) and held.all(name => not @suffices(held.filter(other => other != name)))
}

pub fn Program.is_cause(self, name: Text) -> Bool {
  var sets: List<List<Text>> = [[name]]
  for other in @grid.names() {
    if other != name { sets.append(sets.map(set => set + [other])) }
  }

  sets.any(set => @is_minimal(set))
}

// The cases that make these changes, whether or not they're valid.
pub fn Program.attempts(self, changes: [Change]) -> List<Int> {
  @grid.numbers().filter(number => {
    @grid.changed_fields(@start, number).all(name => changes.any(change => change.field == name))
      and changes.all(change => {
        value = @grid.rows[number][@grid.names().find(change.field) else return false]
        match change.to {
          :exactly(wanted) => value == wanted
          :at_least(bound) => value is :number(n) and n >= bound
          :at_most(bound) => value is :number(n) and n <= bound
        }
      })
  })
}

pub fn Program.following(self, changes: [Change]) -> List<Int> {
  @attempts(changes).filter(number => @valid[number])
}

// The cases that move one number of this one to its field's next value toward the start's.
pub fn Program.steps(self, number: Int) -> List<Int> {
  var steps = List<Int>()
  for at, column in @grid.columns {
    :number(from) = @grid.rows[number][at] else continue
    own = @grid.amount(@start, at)
    amounts = column.values.filter_map(value => if value is :number(n) { n } else { none })
    next = if from < own {
      amounts.filter(amount => from < amount <= own).min()
    } else {
      amounts.filter(amount => own <= amount < from).max()
    }

    steps.push(@grid.changing(number, at, :number(next else continue)))
  }

  steps
}

// Whether no step leaves a valid case that changes the same fields, and the decision.
pub fn Program.is_near(self, number: Int) -> Bool {
  not @steps(number).any(step => {
    @valid[step]
      and @grid.changed_fields(@start, step) == @grid.changed_fields(@start, number)
      and @decisions[step] != @decisions[@start]
  })
}

pub fn Program.verdict(self) -> Verdict {
  is_right = @suffices(@cited) and @cited.all(name => @is_cause(name)) and @advice.all(advice => {
    ways = @following(advice.changes)
    not ways.is_empty() and ways.all(way => @decisions[way] == advice.promise)
  })

  if is_right { :passed } else { :failed }
}

pub fn Program.has_missed_threshold(self, at: Int) -> Bool {
  @grid.numbers().any(a => {
    @valid[a] and @grid.neighbors(a, at).any(b => @valid[b] and @decisions[a] != @decisions[b])
  })
}

// `reach` is the budget of the search for a missed threshold.
pub fn Program.trial_values(self, at: Int, reach: Int) -> List<Int> {
  name = @grid.columns[at].name
  changes = @advice.flat_map(advice => advice.changes).filter(change => change.field == name)
  line = @variations(@grid.names().filter(other => other != name))
  var amounts = List<Int>()
  for number in line {
    amount = @grid.amount(number, at)
    band = @grid.neighbors(number, at)
    targets: List<Target> = [:exactly(:number(amount)), :at_least(amount), :at_most(amount)]
    is_tried = band.first() == number
      or band.last() == number
      or amount == @grid.amount(@start, at)
      or changes.any(change => targets.has(change.to))
    if not is_tried { continue }
    amounts.push(amount)
    if @valid[number] { continue }
    nearby =
      band.filter(other => @valid[other] and (@grid.amount(other, at) - amount).abs() <= reach)
    if nearby.last_where(other => other < number) is some(below) {
      amounts.push(@grid.amount(below, at))
    }

    if nearby.first_where(other => other > number) is some(above) {
      amounts.push(@grid.amount(above, at))
    }
  }

  once_each(amounts.sorted())
}

// The same program, with a plain field in place of one of its columns.
pub fn Program.listing(self, at: Int, field: Field, values: [Value]) -> Program {
  kept = @grid.numbers().filter(number => values.has(@grid.rows[number][at]))
  var columns = copy @grid.columns
  columns[at] = Column { name: field.name, field, values: copy values }
  Program {
    ..self,
    grid: Grid { columns, rows: kept.map(number => @grid.rows[number]) },
    valid: kept.map(number => @valid[number]),
    decisions: kept.map(number => @decisions[number]),
    start: kept.find(@start) else panic("the case's own value isn't listed"),
  }
}

// The same program, with the trial values of every banded field listed, and the numbers that these
// cases have in the named fields.
pub fn Program.on_trial_values(self, reach: Int, added: [(Text, Case)] = []) -> Program {
  var listed = copy self
  for at, column in @grid.columns {
    if column.thresholds is none { continue }
    numbers = @trial_values(at, reach)
      + added.filter(((name, _)) => name == column.name).map(((name, case)) => case.number(name))
    listed = listed.listing(
      at,
      Field.numbers(column.name, numbers),
      numbers.map(number => Value.number(number)),
    )
  }

  listed
}

// The most variations that sufficiency, a reason or a piece of advice has.
pub fn Program.largest_question(self, report: Report<Int>) -> Int {
  held = @cited + report.explanation.omitted
  var largest = @variations(@cited).size
  for dropped in @cited {
    largest = max(largest, @variations(held.filter(name => name != dropped)).size)
  }

  for advice in @advice { largest = max(largest, @attempts(advice.changes).size) }
  largest
}
