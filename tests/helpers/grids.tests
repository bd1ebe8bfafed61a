// The model's own picture of a space, which lists every case.
import reasons { Case, Field, Value }

// A field, and the model's own list of its values. Only a banded field has thresholds.
pub data Column { name: Text, field: Field, values: List<Value>, thresholds: List<Int>? = none }

// A case is a position in `rows`, which has every combination of the columns' values.
pub data Grid { columns: List<Column>, rows: List<List<Value>> }

pub fn Grid.names(self) -> List<Text> { @columns.map(column => column.name) }

pub fn Grid.numbers(self) -> List<Int> { List.filled_by(@rows.size, number => number) }

pub fn Grid.number_of(self, case: Case) -> Int {
  row = @columns.map(column => case.get(column.name) else panic("a field is missing"))
  @rows.find(row) else panic("a value isn't allowed")
}

pub fn Grid.changed_fields(self, a: Int, b: Int) -> List<Text> {
  List
    .filled_by(@columns.size, at => at)
    .filter(at => @rows[a][at] != @rows[b][at])
    .map(at => @columns[at].name)
}

pub fn Grid.amount(self, number: Int, at: Int) -> Int {
  :number(amount) = @rows[number][at] else panic("a banded field has a value that isn't a number")
  amount
}

// The case that has another value than this one in one field.
pub fn Grid.changing(self, number: Int, at: Int, value: Value) -> Int {
  var row = copy @rows[number]
  row[at] = value
  @rows.find(row) else panic("a change left the grid")
}

// The cases that differ from this one in no other field than a banded one, and are in the same band
// of it. They're in rising order, and include this one.
pub fn Grid.neighbors(self, number: Int, at: Int) -> List<Int> {
  thresholds = @columns[at].thresholds else panic("the field isn't banded")
  @numbers().filter(other => {
    @rows[other][..at] == @rows[number][..at]
      and @rows[other][at + 1..] == @rows[number][at + 1..]
      and thresholds.all(limit => (@amount(other, at) >= limit) == (@amount(number, at) >= limit))
  })
}

pub fn once_each<T: Equal + Copy + Owned>(items: [T]) -> List<T> {
  var distinct = List<T>()
  for item in items { distinct.push_unique(item) }
  distinct
}
