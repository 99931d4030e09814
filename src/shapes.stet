// A Shape describes a set of rows without holding them: their fields, and where they may be. Each
// kind of step has a file in shapes/ that checks it and works out the shape of its result.
part shapes/filter, shapes/join, shapes/stack, shapes/total, shapes/calculation, proofs/shapes

import ./formulas { Formula }
import ./fractions { Rounding }
import ./mistakes { Mistake, Unsummable }
import ./picks { Pick }
import ./policy { Approval, Country, Label, Limit }
import ./values { Amount, Comparison, Value }

// An `amount` is a number that can be added up. A `reference` is a number that doesn't stand for
// its own row, such as one that a join looked up, so adding it up would miscount. So would adding
// up a `factor`, which is any calculated number that isn't an amount, or a `pick`, which is a
// group's lowest or highest number.
pub table Kind | why_unsummable: Unsummable? {
  text         | :text_or_reference
  amount       | none
  reference    | :text_or_reference
  factor       | :factor
  pick         | :pick
}

pub data Column { name: Text, kind: Kind, label: Label }

pub fn Column.read(self, cell: Str) -> Value? {
  if @kind is :text { :text(cell) } else { :number(try Amount.read(cell)) }
}

pub data Shape {
  columns: List<Column>,
  // What can be learned from which rows are there. It applies whichever columns are kept.
  row_label: Label = Label {},
  tables: List<Text>,  // The source tables whose rows these rows stand for.
}

pub fn Shape.permits(self, country: Country) -> Bool {
  @row_label.permits(country) and @columns.all(column => column.label.permits(country))
}

pub fn Shape.fields(self) -> List<Text> { @columns.map(column => column.name) }

pub fn Shape.position(self, field: Str) -> Size {
  claim if succeeds { result < @columns.size and @columns[result].name == field }
  claim if succeeds { @columns.map(column => column.name).find(field) == result }

  @columns.find_where(column => column.name == field) else fail Mistake.no_such_field(field)
}

pub fn Shape.positions(self, fields: [Text]) -> List<Size> {
  claim if succeeds {
    result.size == fields.size and every at, position in result {
      position < @columns.size and @columns[position].name == fields[at]
    }
  }

  fields.map(field => @position(field))
}

fn Shape.column(self, field: Str) -> Column {
  claim if succeeds { result.name == field and @columns.has(result) }

  @columns[@position(field)]
}

pub fn Shape.selected(self, fields: [Text]) -> Shape {
  // Dropping fields doesn't loosen the label of any that's left, or of the rows.
  claim if succeeds {
    result.row_label == @row_label and result.columns.size == fields.size
  }

  claim if succeeds {
    every at, column in result.columns { column.name == fields[at] and @columns.has(column) }
  }

  claim if succeeds { result.tables == @tables }

  Shape { ..self, columns: fields.map(field => @column(field)) }
}

// Returns the label of something that's derived from all of these fields and rows.
pub fn Shape.whole_label(self) -> Label {
  claim every country: Country { result.permits(country) == @permits(country) }

  claim every limit: Limit {
    result.limits.has(limit)
      == (@row_label.limits.has(limit) or @columns.any(column => column.label.limits.has(limit)))
  }

  var label = @row_label
  for column in @columns { label = label.combined(column.label) }

  label
}

fn check_alike(one: Column, other: Column) {
  if (one.kind is :text) != (other.kind is :text) {
    fail Mistake.different_kinds(one.name, other.name)
  }
}

pub spec fn are_distinct(names: [Text]) -> Bool {
  every i in 0..names.size {
    every j in 0..i { names[j] != names[i] }
  }
}

pub fn check_distinct(columns: [Column]) {
  claim succeeds == are_distinct(columns.map(column => column.name))

  for at, column in columns {
    if columns[..at].any(earlier => earlier.name == column.name) {
      fail Mistake.repeated_field(column.name)
    }
  }
}
