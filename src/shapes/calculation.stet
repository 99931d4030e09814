// The rules of a calculation, and the shape of its result.
part of shapes

// Renames fields, all at once, and then adds others in order. `renames` has the new name for each
// old one.
pub data Calculation { renames: Map<Text, Text>, additions: List<Addition> }

pub data Addition { name: Text, content: Content }
pub type Content = text(Text) | number(Formula, Rounding)

// The fields that it's worked out from, by their new names.
pub fn Addition.operands(self) -> List<Text> {
  :number(formula, _) = @content else return []
  formula.fields
}

// Whether this is the field that the addition gives, where `operands` are the fields that it names.
pub spec fn Column.is_made_by(self, addition: Addition, operands: [Column]) -> Bool {
  @name == addition.name
    and @label.is_union_of(operands.map(operand => operand.label))
    and (@kind is :text) == (addition.content is :text(_))
    and (every operand in operands { operand.kind is not :text })
    and (@kind is not :amount
      or (addition.content is :number(formula, _)
        and formula.is_zero_without(operands.map(operand => operand.kind is :amount))))
}

pub spec fn Column.is_added_after(self, earlier: [Column], addition: Addition) -> Bool {
  any operands: List<Column> {
    operands.map(operand => operand.name) == addition.operands()
      and (every operand in operands { earlier.has(operand) })
      and @is_made_by(addition, operands)
  }
}

pub spec fn is_added_at(columns: [Column], place: Int, addition: Addition) -> Bool {
  0 <= place < columns.size and columns[place].is_added_after(columns[..place], addition)
}

pub fn Shape.calculated(self, calculation: Calculation) -> Shape {
  // The rows gain no restriction, and stand for the same tables.
  claim if succeeds { result.row_label == @row_label and result.tables == @tables }
  claim if succeeds {
    result.columns.size == @columns.size + calculation.additions.size
  }

  claim if succeeds { are_distinct(result.fields()) }

  // Nothing but its name changes in a field that was there.
  claim if succeeds {
    every at, column in @columns {
      result.columns[at]
        == Column { ..column, name: calculation.renames.get(column.name) else column.name }
    }
  }

  // An added field has just the restrictions of its operands, which come before it.
  claim if succeeds {
    every at, addition in calculation.additions {
      is_added_at(result.columns, @columns.size + at, addition)
    }
  }

  // The result may be wherever its input may, and nowhere else.
  claim if succeeds {
    every country: Country { result.permits(country) == @permits(country) }
  }

  var shape = @renamed(calculation.renames)
  for addition in calculation.additions { shape.columns.push(shape.added(addition)) }

  check_distinct(shape.columns)
  shape
}

fn Shape.renamed(self, renames: Map<Text, Text>) -> Shape {
  _ = @positions(renames.keys())
  columns = @columns.map(column => {
    Column { ..column, name: renames.get(column.name) else column.name }
  })

  Shape { ..self, columns }
}

// The field that an addition puts after these.
fn Shape.added(self, addition: Addition) -> Column {
  claim if succeeds { result.is_added_after(@columns, addition) }
  claim if succeeds {
    every country: Country {
      if @permits(country) { result.label.permits(country) }
    }
  }

  name = addition.name
  :number(formula, _) = addition.content else {
    column = Column { name, kind: :text, label: Label {} }
    prove column.is_made_by(addition, List<Column>())
    return column
  }

  operands = formula.fields.map(field => {
    @column(field) catch _ { fail Mistake.unknown_operand(name, field) }
  })

  var label = Label {}
  for at, operand in operands {
    invariant label.is_union_of(operands[..at].map(done => done.label))
    invariant every done in operands[..at] { done.kind is not :text }

    if operand.kind is :text { fail Mistake.text_operand(name, operand.name) }
    label = label.combined(operand.label)
  }

  is_summable = formula.is_summable(operands.map(operand => operand.kind is :amount))
  column = Column { name, kind: if is_summable { :amount } else { :factor }, label }
  prove operands.map(operand => operand.name) == addition.operands()
  column
}

// Returns the input's name for a field of the result, or none if the field is added.
pub fn Calculation.source_of(self, field: Text) -> Text? {
  if @additions.any(addition => addition.name == field) { return none }
  for old_name, new_name in @renames {
    if new_name == field { return old_name }
  }

  field
}
