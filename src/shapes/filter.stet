// The rules of a filter, and the shape of its result.
part of shapes

// Keeps the rows whose `field` compares with `value` in this way.
pub data Filter { field: Text, comparison: Comparison, value: Text }

pub fn Shape.operand(self, filter: Filter) -> Value {
  @column(filter.field).read(filter.value)
    else fail Mistake.not_a_number(filter.field, filter.value)
}

pub fn Shape.filtered(self, filter: Filter) -> Shape {
  // The rows that pass gain the tested field's limits.
  claim if succeeds {
    result.row_label.is_union_of([@row_label, @column(filter.field).label])
  }

  claim if succeeds { result.columns == @columns and result.tables == @tables }

  _ = @operand(filter)
  Shape { ..self, row_label: @row_label.combined(@column(filter.field).label) }
}
