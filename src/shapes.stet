// A Shape describes a set of rows without holding them: their fields, and where they may be. Each
// kind of step has a function here that checks it and works out the shape of its result.
import ./policy { Label }
import ./values { Amount, Comparison, Value }

// An `amount` is a number that can be added up. A `reference` is a number that doesn't stand for
// its own row, such as one that a join looked up, so adding it up would miscount.
pub type Kind = text | amount | reference

pub data Column { name: Text, kind: Kind, label: Label }

pub fn Column.read(self, cell: Str) -> Value? {
  if @kind is :text { :text(cell) } else { :number(try Amount.read(cell)) }
}

pub data Shape {
  columns: List<Column>,
  // What can be learned from which rows are there. It applies whichever columns are kept.
  row_label: Label = Label {},
  tables: List<Text>,  // The source tables whose rows these rows stand for.
}

// Something wrong with a step, which doesn't depend on any table's rows.
pub type Mistake =
  | no_such_field(Text)
  | not_a_number(field: Text, value: Text)
  | repeated_field(Text)
  | different_kinds(Text, Text)

pub fn Mistake.message(self) -> Text {
  match self {
    :no_such_field(field) => "its input has no field {field}"
    :not_a_number(field, value) => "{field} holds numbers, and \"{value}\" isn't one"
    :repeated_field(field) => "it would have two fields named {field}"
    :different_kinds(one, other) => "it matches {one} with {other}, but only one of them holds text"
  }
}

pub fn Shape.permits(self, country: Str) -> Bool {
  @row_label.permits(country) and @columns.all(column => column.label.permits(country))
}

pub fn Shape.fields(self) -> List<Text> { @columns.map(column => column.name) }

pub fn Shape.position(self, field: Str) -> Size {
  claim if succeeds { result < @columns.size and @columns[result].name == field }

  @columns.find_where(column => column.name == field) else fail Mistake.no_such_field(field)
}

pub fn Shape.positions(self, fields: [Text]) -> List<Size> { fields.map(field => @position(field)) }

fn Shape.column(self, field: Str) -> Column { @columns[@position(field)] }

pub fn Shape.selected(self, fields: [Text]) -> Shape {
  // Dropping fields doesn't loosen the label of any that's left, or of the rows.
  claim if succeeds {
    result.row_label == @row_label and result.columns.size == fields.size
  }

  claim if succeeds {
    every at, column in result.columns { column.name == fields[at] and @columns.has(column) }
  }

  Shape { ..self, columns: fields.map(field => @column(field)) }
}

// Keeps the rows whose `field` compares with `value` in this way.
pub data Filter { field: Text, comparison: Comparison, value: Text }

pub fn Shape.operand(self, filter: Filter) -> Value {
  @column(filter.field).read(filter.value)
    else fail Mistake.not_a_number(filter.field, filter.value)
}

pub fn Shape.filtered(self, filter: Filter) -> Shape {
  // The rows that pass may go only where the tested field may.
  claim if succeeds {
    every country: Text {
      result.row_label.permits(country)
        == (@row_label.permits(country) and @column(filter.field).label.permits(country))
    }
  }

  claim if succeeds { result.columns == @columns }

  _ = @operand(filter)
  Shape { ..self, row_label: @row_label.combined(@column(filter.field).label) }
}

// Extends each row with the fields `bring` of the one row of another dataset whose `keys` equal its
// `on`. A row is never repeated, so a later total can't count it twice.
pub data Join { on: List<Text>, keys: List<Text>, bring: List<Text>, drops_unmatched: Bool }
  where on.size == keys.size

pub fn Shape.joined(self, lookup: Shape, join: Join) -> Shape {
  // The joined rows may go only where the matched fields of both sides may.
  claim if succeeds {
    every country: Text {
      result.row_label.permits(country)
        == (@selected(join.on).permits(country) and lookup.selected(join.keys).permits(country))
    }
  }

  // Every field keeps the label that it came with.
  claim if succeeds {
    result.columns
      == @columns + lookup.selected(join.bring).columns.map(column => column.looked_up())
  }

  matched = @selected(join.on)
  keys = lookup.selected(join.keys)
  for at, column in matched.columns { check_alike(column, keys.columns[at]) }

  columns = @columns + lookup.selected(join.bring).columns.map(column => column.looked_up())
  check_distinct(columns)
  Shape { columns, row_label: matched.whole_label().combined(keys.whole_label()), tables: @tables }
}

fn Column.looked_up(self) -> Column {
  claim result.label == @label and result.name == @name

  Column { ..self, kind: if @kind is :text { :text } else { :reference } }
}

// Returns the label of something that's derived from all of these fields and rows.
pub fn Shape.whole_label(self) -> Label {
  claim every country: Text { result.permits(country) == @permits(country) }

  var label = @row_label
  for at, column in @columns {
    invariant every country: Text {
      label.permits(country)
        == (@row_label.permits(country) and @columns[..at].all(done => done.label.permits(country)))
    }

    label = label.combined(column.label)
  }

  label
}

fn check_alike(one: Column, other: Column) {
  if (one.kind is :text) != (other.kind is :text) {
    fail Mistake.different_kinds(one.name, other.name)
  }
}

pub fn check_distinct(columns: [Column]) {
  for at, column in columns {
    if columns[..at].any(earlier => earlier.name == column.name) {
      fail Mistake.repeated_field(column.name)
    }
  }
}
