// A Shape describes a set of rows without holding them: their fields, and where they may be. Each
// kind of step has a function here that checks it and works out the shape of its result.
import ./policy { Label }
import ./values { Amount, Comparison, Value }

// An `amount` is a number that can be added up. A `reference` is a number that doesn't stand for
// its own row, such as one that a join looked up, so adding it up would miscount.
pub type Kind = text | amount | reference

pub data Column { name: Text, kind: Kind, label: Label }

pub fn Column.read(self, cell: Str) -> Value? {
  if @kind is :text { :text(cell) } else { :number(try Amount.read(cell)) }
}

pub data Shape {
  columns: List<Column>,
  // What can be learned from which rows are there. It applies whichever columns are kept.
  row_label: Label = Label {},
  tables: List<Text>,  // The source tables whose rows these rows stand for.
}

// Something wrong with a step, which doesn't depend on any table's rows.
pub type Mistake = no_such_field(Text) | not_a_number(field: Text, value: Text)

pub fn Mistake.message(self) -> Text {
  match self {
    :no_such_field(field) => "its input has no field {field}"
    :not_a_number(field, value) => "{field} holds numbers, and \"{value}\" isn't one"
  }
}

pub fn Shape.permits(self, country: Str) -> Bool {
  @row_label.permits(country) and @columns.all(column => column.label.permits(country))
}

pub fn Shape.fields(self) -> List<Text> { @columns.map(column => column.name) }

pub fn Shape.position(self, field: Str) -> Size {
  claim if succeeds { result < @columns.size and @columns[result].name == field }

  @columns.find_where(column => column.name == field) else fail Mistake.no_such_field(field)
}

pub fn Shape.positions(self, fields: [Text]) -> List<Size> { fields.map(field => @position(field)) }

fn Shape.column(self, field: Str) -> Column { @columns[@position(field)] }

pub fn Shape.selected(self, fields: [Text]) -> Shape {
  // Dropping fields doesn't loosen the label of any that's left, or of the rows.
  claim if succeeds {
    result.row_label == @row_label and result.columns.size == fields.size
  }

  claim if succeeds {
    every at, column in result.columns { column.name == fields[at] and @columns.has(column) }
  }

  Shape { ..self, columns: fields.map(field => @column(field)) }
}

// Keeps the rows whose `field` compares with `value` in this way.
pub data Filter { field: Text, comparison: Comparison, value: Text }

pub fn Shape.operand(self, filter: Filter) -> Value {
  @column(filter.field).read(filter.value)
    else fail Mistake.not_a_number(filter.field, filter.value)
}

pub fn Shape.filtered(self, filter: Filter) -> Shape {
  // The rows that pass may go only where the tested field may.
  claim if succeeds {
    every country: Text {
      result.row_label.permits(country)
        == (@row_label.permits(country) and @column(filter.field).label.permits(country))
    }
  }

  claim if succeeds { result.columns == @columns }

  _ = @operand(filter)
  Shape { ..self, row_label: @row_label.combined(@column(filter.field).label) }
}
